// Reaching every row of a board, whatever is beside it and however small the window.
import calls { Seen }
import test_tabs { BrowserTab, css }
import server/scenarios { TestClient, wait }
import ./account { joined }
import ./drafts { as_artist }
import ./main { play }
import ./reports { row_1 }
import ./solving { square }
import ./publishing
import ./threads

with scenarios, test_tabs

// Returns the address of the sample that's 15 by 15.
fn eastbound(sari: TestClient, thread_count: Int) -> Text {
  sari.send(Server.drafts.add_samples())
  draft = sari.send(Server.drafts.list()).first_where(it => it.details.title == "Eastbound")
    else panic("it's a sample")
  with_threads(sari, sari.send(Server.publishing.publish(Seen.of(draft))), thread_count)
}

fn with_threads(sari: TestClient, puzzle: Str, count: Int) -> Text {
  for _ in 0..count {
    _ = sari.send(Server.threads.start(puzzle, row_1, "Look at this"))
  }

  "/puzzles/{puzzle}"
}

data Size { width: Int, height: Int }

fn opened(person: TestClient, address: Str, window: Size) -> BrowserTab {
  tab = person.open_tab(address)
  tab.resize(window.width, window.height)
  tab
}

fn scroll(tab: BrowserTab, pixels: Int) {
  tab.scroll_by(css(".shell > header"), 0.0, F64(pixels))
  wait(1s)
}

// Whether all of it is in the window, and under no bar. A browser scrolls by whole pixels.
fn is_in_view(tab: BrowserTab, target: Str, window: Size) -> Bool {
  (box, bar) = (tab.bounding_box(target), tab.bounding_box(css(".shell > header")))
  links = tab.bounding_box(css(".shell nav"))
  bottom = if links.y > bar.height { links.y } else { F64(window.height) }
  box.y > bar.y + bar.height - 1.0 and box.y + box.height < bottom + 1.0
}

fn expect_arrows_keep_focus_in_view(tab: BrowserTab, rows: Int, window: Size) {
  for row in 2..=rows {
    tab.press("down")
    expect tab.is_focused(square(row, 1)) and is_in_view(tab, square(row, 1), window)
  }

  for row in reverse 1..rows {
    tab.press("up")
    expect tab.is_focused(square(row, 1)) and is_in_view(tab, square(row, 1), window)
  }
}

test "in a short window, conversations don't keep the last row out of reach" {
  set_time_limit(3m)
  window = Size { width: 1280, height: each(593, 500) }
  play(() => {
    (sari, ayu) = (as_artist(), joined("ayu"))
    quiet = opened(ayu, eastbound(sari, 0), window)
    last = quiet.bounding_box(square(15, 1))
    pixels = (last.y + last.height).ceil().to_int_clamped(0, 9_999) - window.height
    scroll(quiet, pixels)
    expect pixels > 0 and is_in_view(quiet, square(15, 1), window)

    busy = opened(ayu, eastbound(sari, 12), window)
    for more in [pixels, 600 - pixels] {
      scroll(busy, more)
      expect is_in_view(busy, square(15, 1), window)
    }

    scroll(busy, -600)
    busy.focus(square(1, 1))
    expect_arrows_keep_focus_in_view(busy, 15, window)
  })
}

test "in a tall window, the whole board stays beside a long list" {
  set_time_limit(2m)
  window = Size { width: 1280, height: 1000 }
  play(() => {
    tab = opened(joined("ayu"), eastbound(as_artist(), 12), window)
    for _ in 0..5 {
      scroll(tab, 200)
      expect is_in_view(tab, css(".desk"), window)
    }

    expect is_in_view(tab, css(".threads > :last-child"), window)
  })
}
