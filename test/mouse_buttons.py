#!/usr/bin/env python3
# Only a mouse's left and right buttons mark or choose squares. A scene's tab has no others, so this
# presses them in Chromium, on the built server.
import sys

sys.dont_write_bytecode = True
from chromium import MARKS, Tab, browser, drawn_chair, forum

SYMBOLS = {name: symbol for symbol, name in MARKS.items()}


def square(row, column):
    return f"#square-{row - 1}-{column - 1}"


def row_of(grid, row):
    return "".join(SYMBOLS[mark] for mark in grid["marks"][4 * (row - 1) :][:4])


def wait_until_saved(tab):
    tab.wait_for(".toolbar .status.success")


def other_buttons_only_navigate(tab, list_address, address, target):
    for button in ["back", "forward", "middle"]:
        tab.visit(list_address)
        tab.click(f"a[href='{address}']")
        tab.click(target, button)
        expected = list_address if button == "back" else address
        tab.until("it => location.pathname == it", expected)
        if button != "back":
            wait_until_saved(tab)

    assert tab.browser.questions == [], tab.browser.questions


def main():
    with browser() as chromium, forum() as people:
        sari, budi = Tab(chromium, "sari"), Tab(chromium, "budi")
        draft = drawn_chair(people.sari)
        other_buttons_only_navigate(sari, "/studio", f"/studio/{draft}", square(3, 3))
        assert row_of(people.sari("drafts/one", id=draft)["picture"], 3) == "####"

        other_buttons_only_navigate(budi, "/", f"/puzzles/{people.puzzle}", square(1, 2))
        assert row_of(people.budi("solving/sheet", id=people.puzzle)["marks"], 1) == "#..."
        assert budi.texts(".gist") == ["Start with the 1"]

        budi.click(square(2, 1))
        budi.click(square(2, 2), "right")
        wait_until_saved(budi)
        assert row_of(people.budi("solving/sheet", id=people.puzzle)["marks"], 2) == "#.??"

        budi.press("New comment")
        budi.click(square(1, 1), "middle")
        assert budi.texts("#talk h2") == ["Choose some squares"]
        budi.click(square(1, 1))
        assert budi.texts("#talk h2") == ["Row 1, column 1"]


if __name__ == "__main__":
    main()
