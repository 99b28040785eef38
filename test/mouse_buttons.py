#!/usr/bin/env python3
# Only a mouse's left and right buttons mark or choose squares. A scene's tab has no others, so this
# presses them in Chromium, on the built server.
import sys

sys.dont_write_bytecode = True
from helpers.chromium import BUTTONS, Tab, browser
from helpers.forum import CHAIR, MARKS, drawn, forum

SYMBOLS = {name: symbol for symbol, name in MARKS.items()}


def square(row, column):
    return f"#square-{row - 1}-{column - 1}"


def row_of(grid, row):
    return "".join(SYMBOLS[mark] for mark in grid["marks"][4 * (row - 1) :][:4])


def wait_until_saved(tab):
    tab.wait_for(".toolbar .status.success")


def other_buttons_only_navigate(tab, list_address, address, target):
    for button in ["back", "forward", "middle"]:
        tab.visit(list_address)
        tab.click(f"a[href='{address}']")
        tab.click(target, button)
        expected = list_address if button == "back" else address
        tab.until("it => location.pathname == it", expected)
        if button != "back":
            wait_until_saved(tab)

    assert tab.browser.questions == [], tab.browser.questions


# ## Every way of pressing one button or two, along row 3


def gestures():
    """Gives each one's steps, and the columns that it means."""
    for first in BUTTONS:
        # A stroke is a press of the left or the right button, and ends where that's let go.
        def meant(*columns):
            return list(columns) if first in ["left", "right"] else []

        yield [("push", first, 1), ("let_go", first, 2)], meant(1, 2)
        yield [("begin_by_keyboard", None, 1), ("push", first, 2), ("let_go", first, 2)], meant(2)
        for second in [it for it in BUTTONS if it != first]:
            both = [("push", first, 1), ("push", second, 2)]
            yield both + [("let_go", first, 3), ("let_go", second, 4)], meant(1, 2, 3)
            yield both + [("let_go", second, 3), ("let_go", first, 4)], meant(1, 2, 3, 4)


def perform(tab, steps):
    for step, button, column in steps:
        tab.point_at(square(3, column))
        if step == "begin_by_keyboard":
            tab.run("it => document.querySelector(it).focus()", square(3, column))
            tab.key("ArrowRight", with_shift=True)
        else:
            getattr(tab, step)(button)

    tab.key("Escape")


def stay_at(tab, address):
    tab.visit(address)
    tab.ask("Page.resetNavigationHistory")  # Back and Forward now lead nowhere.


def each_gesture_marks_what_it_means(tab, saved_grid):
    before = row_of(saved_grid(), 3)
    for steps, meant in gestures():
        perform(tab, steps)
        wait_until_saved(tab)
        after = row_of(saved_grid(), 3)
        assert [i + 1 for i in range(4) if after[i] != before[i]] == meant, (steps, after)
        if meant:
            tab.click("[aria-label=Undo]")
            wait_until_saved(tab)


def each_gesture_chooses_what_it_means(tab):
    for steps, meant in gestures():
        tab.click(square(1, 1))
        perform(tab, steps)
        if len(meant) > 1:
            expected = f"Row 3, columns {meant[0]}–{meant[-1]}"
        else:
            expected = f"Row 3, column {meant[0]}" if meant else "Row 1, column 1"
        assert tab.texts("#talk h2") == [expected], steps


def main():
    with browser() as chromium, forum() as people:
        sari, budi = Tab(chromium, "sari"), Tab(chromium, "budi")
        draft = drawn(people.sari, "Kursi", CHAIR)
        draft_address, puzzle_address = f"/studio/{draft}", f"/puzzles/{people.puzzle}"

        def picture():
            return people.sari("drafts/one", id=draft)["picture"]

        def marks():
            return people.budi("solving/sheet", id=people.puzzle)["marks"]

        other_buttons_only_navigate(sari, "/studio", draft_address, square(3, 3))
        assert row_of(picture(), 3) == "####"
        other_buttons_only_navigate(budi, "/", puzzle_address, square(1, 2))
        assert row_of(marks(), 1) == "#..." and budi.texts(".gist") == ["Start with the 1"]

        budi.click(square(2, 1))
        budi.click(square(2, 2), "right")
        wait_until_saved(budi)
        assert row_of(marks(), 2) == "#.??"

        budi.press("New comment")
        budi.click(square(1, 1), "middle")
        assert budi.texts("#talk h2") == ["Choose some squares"]

        stay_at(sari, draft_address)
        each_gesture_marks_what_it_means(sari, picture)
        stay_at(budi, puzzle_address)
        each_gesture_marks_what_it_means(budi, marks)
        budi.press("New comment")
        each_gesture_chooses_what_it_means(budi)


if __name__ == "__main__":
    main()
