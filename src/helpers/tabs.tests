// Pressing and reading the puzzle's screen, in someone's tab.
import test_tabs { BrowserTab, css, role }
import server/scenarios { TestClient }
import ../../share/grid { Mark, grid_of }

pub fn open_thread(reader: TestClient, puzzle: Str, thread: Str) -> BrowserTab {
  reader.open_tab("/puzzles/{puzzle}?thread={thread}")
}

pub fn click_all(tab: BrowserTab, buttons: [Str]) {
  for button in buttons { tab.click(button) }
}

// Rows and columns count from 1 here, as they do on the page.
pub fn square(row: Int, column: Int) -> Text { css("#square-{row - 1}-{column - 1}") }

pub fn shows(tab: BrowserTab, rows: Str) -> Bool {
  expected = grid_of(rows)
  marks_shown(tab, expected.width) == expected.marks
}

pub fn marks_shown(tab: BrowserTab, width: Int) -> List<Mark> {
  List.filled_by(tab.count(css(".square")), i => {
    name = tab.attribute(square(i / width + 1, i % width + 1), "data-mark") else ""
    Mark.from_name(name) else panic("every square has a mark")
  })
}

pub fn choose(tab: BrowserTab, author: Str) {
  click_all(tab, ["Options for {author}'s comment", "Answer this"])
}

// What the reply box says that it's answering, and what's typed in it.
pub fn reply_box(tab: BrowserTab) -> (List<Text>, Text) {
  (tab.texts(css("#answering")), tab.value("Your reply"))
}

pub fn begin_report(tab: BrowserTab, author: Str) {
  tab.click("Options for {author}'s comment")
  tab.click(role(:menuitem, "Report a spoiler"))
}
