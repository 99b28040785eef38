#!/usr/bin/env python3
# Nobody's name changes how anything outside it reads. A scene only sees text in the order that it's
# written, so this asks Chromium where each character is drawn, on the built server.
import itertools, random, sys

sys.dont_write_bytecode = True
from helpers.chromium import Tab, browser
from helpers.forum import CHAIR, ROW_1, changes_for, forum, rename

# Gives the characters that show in each paragraph under an element, with the middle of each one.
PARAGRAPHS = """selector => {
  const paragraphs = new Map(), range = new Range()
  const texts = document.createTreeWalker(document.querySelector(selector), NodeFilter.SHOW_TEXT)
  while (texts.nextNode()) {
    let text = texts.currentNode, block = text.parentElement
    while (getComputedStyle(block).display == "inline") block = block.parentElement
    if (!paragraphs.has(block)) paragraphs.set(block, [])
    for (let i = 0; i < text.length; i++) {
      range.setStart(text, i)
      range.setEnd(text, i + 1)
      const { x, y, width, height } = range.getBoundingClientRect()
      if (width > 0) paragraphs.get(block).push([text.data[i], x + width / 2, y + height / 2])
    }
  }
  return [...paragraphs.values()].filter(it => it.length)
}"""


def left_to_right(tab, selector):
    """For an element that has one line."""
    tab.wait_for(selector)
    [line] = tab.run(PARAGRAPHS, selector)
    return "".join(char for char, _, _ in sorted(line, key=lambda it: it[1]))


# ## Any name, on every screen

# Each kind of character that has a say in direction. None of them is in the page's own words.
LETTERS = "Ωأيوא٣７¡⟨⟩"
CONTROLS = "\u202a\u202b\u202c\u202d\u202e\u2066\u2067\u2068\u2069\u200e\u200f\u061c"
PARAGRAPH_ENDS = "\n\r\x1c\x1d\x1e\x85\u2029"
IN_NAMES = LETTERS + CONTROLS + PARAGRAPH_ENDS + "\ufffd"
ARABIC_COMMENT = "سلم"


def odd_names():
    yield from ["أيو", "Ω\u2069\u202e", "Ω\u2067أيو", "Ω\u2029أيو", "\u202e", CONTROLS + "א"]
    draw = random.Random(1)
    for _ in range(4):
        yield "".join(draw.choices(IN_NAMES, k=12)) + draw.choice("אو")


def is_before(first, second):
    (_, x, y), (_, later_x, later_y) = first, second
    return x < later_x if abs(later_y - y) < 8 else y < later_y


def expect_reads_in_order(tab):
    """All that's written reads from left to right, taking each name and Arabic comment as one piece."""

    def piece(drawn):
        return "name" if drawn[0] in IN_NAMES else "comment" if drawn[0] in ARABIC_COMMENT else drawn

    for paragraph in tab.run(PARAGRAPHS, "body"):
        inked = [it for it in paragraph if it[0] != " "]
        pieces = [list(chars) for _, chars in itertools.groupby(inked, piece)]
        for first, second in zip(pieces, pieces[1:]):
            is_in_order = all(is_before(*pair) for pair in itertools.product(first, second))
            assert is_in_order, ascii("".join(char for char, _, _ in paragraph))


def show_each_name(people, sari, citra):
    """Brings up each thing that shows a name, and yields its tab."""
    address = f"/puzzles/{people.puzzle}"
    for screen in ["/", "/account", address]:
        citra.visit(screen)
        yield citra

    citra.visit(f"{address}?thread={people.thread}")
    for item, shown in [("Answer this", "#answering"), ("Report a spoiler", ".report-form")]:
        citra.click(".posts > :first-child .byline button")
        citra.press(item)
        citra.until("it => document.querySelector(it).innerText", shown)
        yield citra

    sari.visit(f"{address}?thread={people.thread}")
    for item in ["Remove", "Remove all their comments"]:
        sari.click(".posts > :first-child .byline button")
        sari.press(item)
        sari.wait_for("dialog[open]")
        yield sari
        sari.press("Cancel")

    sari.visit("/reports")
    for button in ["Remove the comment", "Dismiss reports"]:
        sari.press(button)
        sari.wait_for("dialog[open]")
        yield sari
        sari.press("Cancel")

    # A form quotes a name that has changed since it was opened.
    sari.visit("/people")
    sari.click("[aria-label='Manage budi@example.com']")
    sari.press("Rename")
    sari.type("dialog input", "Bo")
    rename(people.budi, people.budi("account/my_name") + "\u202eأيو")
    sari.press("Save")
    sari.wait_for("dialog .field-error")
    yield sari
    sari.press("Cancel")


def no_name_scrambles_any_screen(people, sari, citra):
    people.budi("comments/reply", thread_id=people.thread, text=ARABIC_COMMENT)
    reply = people.budi("comments/list", thread_id=people.thread)[-1]["id"]
    people.ayu("comments/reply", thread_id=people.thread, text="And you", answered_id=reply)
    area = ROW_1 | {"bottom": 1}
    people.ayu("reports/send", thread_id=people.thread, comment_id=reply, area=area, note="")
    for name in odd_names():
        # Admins can't share a name, so each has a different number of zero-width spaces.
        for i, person in enumerate([people.ayu, people.budi, people.citra, people.sari]):
            rename(person, name + "\u200b" * i)

        for tab in show_each_name(people, sari, citra):
            expect_reads_in_order(tab)


def main():
    with browser() as chromium, forum() as people:
        for solver in [people.budi, people.ayu, people.citra]:
            solver("solving/save_marks", id=people.puzzle, changes=changes_for(CHAIR))

        mine = people.budi("threads/start", puzzle_id=people.puzzle, area=ROW_1, text="Mine")
        people.ayu("comments/reply", thread_id=mine, text="Yours", answered_id=mine)
        citra, address = Tab(chromium, "citra"), f"/puzzles/{people.puzzle}"
        for name in ["Budi\u202e", "Budi\u2069\u202e"]:
            rename(people.budi, name)
            citra.visit(address)
            heading = left_to_right(citra, "hgroup p")
            assert heading.endswith("Solved by Budi, Ayu, Citra"), ascii(heading)
            assert left_to_right(citra, ".threads > :last-child small") == "Budi · 2 comments"
            citra.visit(f"{address}?thread={mine}")
            assert left_to_right(citra, ".quotation") == "Budi: Mine"

        rename(people.ayu, "أيو")
        citra.visit(address)
        assert left_to_right(citra, ".threads > :first-child small") == "أيو"[::-1] + " · 2 comments"

        no_name_scrambles_any_screen(people, Tab(chromium, "sari"), citra)


if __name__ == "__main__":
    main()
