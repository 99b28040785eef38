// Reaching every row of a board, whatever is beside it and however small the window.
import calls { Edit, Seen }
import test_tabs { BoundingBox, BrowserTab, css }
import server/scenarios { TestClient, wait }
import ./comments
import ./drafts { Details }
import ./helpers/accounts { as_artist, joined }
import ./helpers/puzzles { drawn, mark, published, row_1 }
import ./helpers/tabs { begin_report, square }
import ./main { play }
import ./publishing
import ./threads

with scenarios, test_tabs

// Returns the address of the sample that's 15 by 15.
fn eastbound(sari: TestClient, thread_count: Int) -> Text {
  sari.send(Server.drafts.add_samples())
  draft = sari.send(Server.drafts.list()).first_where(it => it.details.title == "Eastbound")
    else panic("it's a sample")
  with_threads(sari, sari.send(Server.publishing.publish(Seen.of(draft))), thread_count)
}

fn with_threads(sari: TestClient, puzzle: Str, count: Int) -> Text {
  for _ in 0..count {
    _ = sari.send(Server.threads.start(puzzle, row_1, "Look at this"))
  }

  "/puzzles/{puzzle}"
}

data Viewport { width: Int, height: Int }

fn opened(person: TestClient, address: Str, window: Viewport) -> BrowserTab {
  tab = person.open_tab(address)
  tab.resize(window.width, window.height)
  tab
}

fn scroll(tab: BrowserTab, pixels: Int) {
  tab.scroll_by(css(".shell > header"), 0.0, F64(pixels))
  wait(1s)
}

// The top and the bottom of what the bars leave of the window. A phone's links are at the bottom.
fn room_in(tab: BrowserTab, window: Viewport) -> (F64, F64) {
  (bar, links) = (tab.bounding_box(css(".shell > header")), tab.bounding_box(css(".shell nav")))
  (bar.y + bar.height, if links.y > bar.height { links.y } else { F64(window.height) })
}

// A browser scrolls by whole pixels, so it may leave a fraction of one outside.
fn is_inside(box: BoundingBox, room: (F64, F64)) -> Bool {
  box.y > room.0 - 1.0 and box.y + box.height < room.1 + 1.0
}

fn is_in_view(tab: BrowserTab, target: Str, window: Viewport) -> Bool {
  is_inside(tab.bounding_box(target), room_in(tab, window))
}

fn expect_key_shows_row(tab: BrowserTab, key: Str, row: Int, window: Viewport) {
  tab.press(key)
  expect tab.is_focused(square(row, 1)) and is_in_view(tab, square(row, 1), window)
}

test "in a short window, conversations don't keep the last row out of reach" {
  set_time_limit(3m)
  window = Viewport { width: 1280, height: each(593, 500) }
  play(() => {
    (sari, ayu) = (as_artist(), joined("Ayu"))
    quiet = opened(ayu, eastbound(sari, 0), window)
    last = quiet.bounding_box(square(15, 1))
    pixels = (last.y + last.height).ceil().to_int_clamped(0, 9_999) - window.height
    scroll(quiet, pixels)
    expect pixels > 0 and is_in_view(quiet, square(15, 1), window)

    busy = opened(ayu, eastbound(sari, 12), window)
    for more in [pixels, 600 - pixels] {
      scroll(busy, more)
      expect is_in_view(busy, square(15, 1), window)
    }

    scroll(busy, -600)
    busy.focus(square(1, 1))
    for row in 2..=15 { expect_key_shows_row(busy, "down", row, window) }
    for row in reverse 1..15 { expect_key_shows_row(busy, "up", row, window) }
  })
}

test "in a tall window, the whole board stays beside a long list" {
  set_time_limit(2m)
  window = Viewport { width: 1280, height: 1000 }
  play(() => {
    tab = opened(joined("Ayu"), eastbound(as_artist(), 12), window)
    for _ in 0..5 {
      scroll(tab, 200)
      expect is_in_view(tab, css(".desk"), window)
    }

    expect is_in_view(tab, css(".threads > :last-child"), window)
  })
}

// ## Any board, in any window

type Screen = puzzle | draft

// Its rows are filled and empty in turn, which gives a column the most numbers. Beside it are 12
// conversations or a long closing note, if it's busy.
fn stripes(sari: TestClient, screen: Screen, rows: Int, is_busy: Bool) -> Text {
  picture = List.filled_by(rows, row => if row % 2 == 0 { "####" } else { "...." }).join(" ")
  if screen == :puzzle {
    return with_threads(sari, published(sari, rows: picture), if is_busy { 12 } else { 0 })
  }

  draft = drawn(sari, "Stripes", picture)
  if is_busy {
    noted = Details { ..draft.details, closing_note: "A line\n".repeat(60) }
    _ = sari.send(Server.drafts.update(draft.id, Edit.of(draft.details, noted)))
  }

  "/studio/{draft.id}"
}

fn reader_of(sari: TestClient, screen: Screen) -> TestClient {
  if screen == :puzzle { joined("Ayu") } else { sari }
}

fn rows_in_view(tab: BrowserTab, window: Viewport) -> List<Int> {
  room = room_in(tab, window)
  var rows = List<Int>()
  for i, box in tab.bounding_boxes(css(".square[id$='-0']")) {
    if is_inside(box, room) { rows.push(i + 1) }
  }

  rows
}

test "scrolling shows each row that it would with nothing beside the board, and all of one that fits" {
  set_time_limit(5m)
  (screen, rows) = (each(Screen.puzzle, :draft), each(5, 10, 15))
  play(() => {
    sari = as_artist()
    reader = reader_of(sari, screen)
    quiet = reader.open_tab(stripes(sari, screen, rows, false))
    busy = reader.open_tab(stripes(sari, screen, rows, true))
    for height in 400..=1_000 by 150 {
      window = Viewport { width: 1280, height }
      for tab in [copy quiet, copy busy] {
        tab.resize(window.width, height)
        scroll(tab, -9_999)
      }

      // It fits if there's room for the bar above it, and the page's margin below.
      fits = busy.bounding_box(css(".desk")).height + 100.0 <= F64(height)
      for pixels in [150, 150, 300, 9_999] {
        for tab in [copy quiet, copy busy] { scroll(tab, pixels) }
        shown = rows_in_view(busy, window)
        expect rows_in_view(quiet, window).filter(row => not shown.has(row)) == []
        expect not fits or is_in_view(busy, css(".desk"), window)
      }
    }
  })
}

test "the keyboard brings its square into view, however far the page has been scrolled" {
  set_time_limit(5m)
  screen = each(Screen.puzzle, :draft)
  play(() => {
    sari = as_artist()
    tab = reader_of(sari, screen).open_tab(stripes(sari, screen, 15, true))
    for (width, height) in [(1280, 400), (1280, 593), (1280, 1_000), (360, 400)] {
      window = Viewport { width, height }
      tab.resize(width, height)
      for pixels in [-9_999, 600] {
        tab.focus(square(1, 1))
        scroll(tab, pixels)
        for row in 2..=15 { expect_key_shows_row(tab, "down", row, window) }
        scroll(tab, pixels)
        for row in reverse 1..15 { expect_key_shows_row(tab, "up", row, window) }

        tab.press("shift+tab")
        scroll(tab, pixels)
        expect_key_shows_row(tab, "tab", 1, window)
      }
    }
  })
}

test "beginning a report far down a thread brings the first square into view" {
  set_time_limit(2m)
  window = Viewport { width: 1280, height: 500 }
  play(() => {
    (sari, ayu) = (as_artist(), joined("Ayu"))
    puzzle = published(sari, rows: "#### ".repeat(15))
    mark(ayu, puzzle, "#### ???? ????")
    thread = sari.send(Server.threads.start(puzzle, row_1, "On and on.\n".repeat(60)))
    ayu.send(Server.comments.reply(thread, "It's all filled"))
    tab = opened(ayu, "/puzzles/{puzzle}?thread={thread}", window)
    begin_report(tab, "Ayu")
    expect tab.is_focused(square(1, 1)) and is_in_view(tab, square(1, 1), window)
  })
}
