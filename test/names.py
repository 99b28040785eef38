#!/usr/bin/env python3
# Nobody's name changes how anything outside it reads. A scene only sees text in the order that it's
# written, so this asks Chromium where each character is drawn, on the built server.
import sys

sys.dont_write_bytecode = True
from chromium import CHAIR, ROW_1, Tab, browser, changes_for, forum, rename

# Gives the characters that show in each paragraph under an element, with the middle of each one.
PARAGRAPHS = """selector => {
  const paragraphs = new Map(), range = new Range()
  const texts = document.createTreeWalker(document.querySelector(selector), NodeFilter.SHOW_TEXT)
  while (texts.nextNode()) {
    let text = texts.currentNode, block = text.parentElement
    while (getComputedStyle(block).display == "inline") block = block.parentElement
    if (!paragraphs.has(block)) paragraphs.set(block, [])
    for (let i = 0; i < text.length; i++) {
      range.setStart(text, i)
      range.setEnd(text, i + 1)
      const { x, y, width, height } = range.getBoundingClientRect()
      if (width > 0) paragraphs.get(block).push([text.data[i], x + width / 2, y + height / 2])
    }
  }
  return [...paragraphs.values()].filter(it => it.length)
}"""


def left_to_right(tab, selector):
    """For an element that has one line."""
    tab.wait_for(selector)
    [line] = tab.run(PARAGRAPHS, selector)
    return "".join(char for char, _, _ in sorted(line, key=lambda it: it[1]))


def main():
    with browser() as chromium, forum() as people:
        for solver in [people.budi, people.ayu, people.citra]:
            solver("solving/save_marks", id=people.puzzle, changes=changes_for(CHAIR))

        mine = people.budi("threads/start", puzzle_id=people.puzzle, area=ROW_1, text="Mine")
        people.ayu("comments/reply", thread_id=mine, text="Yours", answered_id=mine)
        citra, address = Tab(chromium, "citra"), f"/puzzles/{people.puzzle}"
        for name in ["Budi\u202e", "Budi\u2069\u202e"]:
            rename(people.budi, name)
            citra.visit(address)
            heading = left_to_right(citra, "hgroup p")
            assert heading.endswith("Solved by Budi, Ayu, Citra"), ascii(heading)
            assert left_to_right(citra, ".threads > :last-child small") == "Budi · 2 comments"
            citra.visit(f"{address}?thread={mine}")
            assert left_to_right(citra, ".quotation") == "Budi: Mine"

        rename(people.ayu, "أيو")
        citra.visit(address)
        assert left_to_right(citra, ".threads > :first-child small") == "أيو"[::-1] + " · 2 comments"


if __name__ == "__main__":
    main()
