import tasks
import test_tabs { BrowserTab, css }
import server/scenarios { anonymous, becomes_true, kill, wait }
import ../share/grid { chair }
import ../share/patch { corner }
import ./account
import ./helpers/accounts { signed_in }
import ./helpers/forum { Forum }
import ./helpers/puzzles { corner_solved, mark, published, row_1, wider }
import ./helpers/tabs { click_all, open_thread, shows, square }
import ./helpers/talk { comments_in, expect_closed, gists_on, texts_in }
import ./main { play }

with scenarios

test "everyone sees a thread's outline, and it opens once its patch is solved" {
  play(() => {
    Forum { ayu, budi, puzzle, thread, .. } = Forum()
    expect anonymous().send(Server.threads.list(puzzle)) fails e and e.kind is :signed_out
    closed = Outline {
      id: thread,
      patch: corner,
      is_widened: false,
      starter: "Ayu",
      comment_count: 1,
      preview: none,
      has_news: false,
    }

    expect budi.send(Server.threads.list(puzzle)) == [closed]
    expect_closed(budi, puzzle)

    mark(budi, puzzle, "#.## #.## ....")
    budi.send(Server.comments.reply(thread, "So it does!"))
    expect gists_on(budi, puzzle)[0] == "The 5 gives you this."
    expect texts_in(ayu, thread) == ["The 5 gives you this.", "So it does!"]
  })
}

test "one wrong or blank square keeps a thread closed" {
  play(() => {
    Forum { budi, puzzle, .. } = Forum()
    for marks in ["#.?? #??? ????", "#.?? ##?? ????", "..?? #.?? ????"] {
      mark(budi, puzzle, marks)
      expect_closed(budi, puzzle)
    }
  })
}

test "a thread closes again if its marks are spoiled, even for its author" {
  play(() => {
    Forum { ayu, puzzle, .. } = Forum()
    mark(ayu, puzzle, "?#?? ???? ????")
    expect_closed(ayu, puzzle)
  })
}

test "solving another puzzle with the same picture opens nothing" {
  play(() => {
    Forum { sari, budi, puzzle, .. } = Forum()
    mark(budi, published(sari, title: "Twin"), chair)
    expect_closed(budi, puzzle)
  })
}

test "the puzzle's artist reads every thread, but an admin has to solve it" {
  play(() => {
    Forum { sari, puzzle, thread, .. } = Forum()
    expect texts_in(sari, thread) == ["The 5 gives you this."]
    expect_closed(signed_in("admin"), puzzle)
  })
}

test "a thread starts only on a solved patch, inside the puzzle, with something to say" {
  play(() => {
    Forum { sari, ayu, puzzle, .. } = Forum()
    expect ayu.send(Server.threads.start(puzzle, Patch { ..corner, right: 2 }, "Hi")) fails e
      and e.message.contains("Save the right mark for every square")
    expect sari.send(Server.threads.start(puzzle, Patch { ..corner, right: 4 }, "Hi")) fails e
      and e.message == "That patch goes outside the puzzle."

    // No page could send these two, since they don't fit the types.
    for (top, text) in [(2, "Upside down"), (0, " ")] {
      area = `{"left":0,"right":1,"bottom":1,"top":` + "{top}" + `}`
      body = "\{\"puzzle_id\":\"{puzzle}\",\"area\":{area},\"text\":\"{text}\"}"
      expect ayu.post("/_calls/threads/start", body).contains(`"kind":"invalid"`)
    }

    expect ayu.send(Server.threads.list(puzzle)).size == 1
  })
}

test "a solver can't bury a puzzle in threads" {
  play(() => {
    Forum { ayu, budi, puzzle, .. } = Forum()
    for _ in 0..30 {
      _ = ayu.post_call(Server.threads.start(puzzle, corner, "Spam"))
    }

    expect budi.send(Server.threads.list(puzzle)).size == 20
  })
}

test "a solver's limit on threads holds back nobody else, no other puzzle and no reply" {
  play(() => {
    Forum { sari, ayu, budi, puzzle, thread, .. } = Forum()
    starting = Server.threads.start(puzzle, corner, "And this")
    for _ in 1..20 { _ = ayu.send(starting) }
    expect ayu.send(starting) fails e
      and e.message.starts_with("You can start up to 20 conversations")

    for _ in 0..25 { _ = sari.send(starting) }
    mark(budi, puzzle, corner_solved)
    ayu.send(Server.comments.reply(budi.send(starting), "Yes"))
    twin = published(sari, title: "Twin")
    mark(ayu, twin, corner_solved)
    _ = ayu.send(Server.threads.start(twin, corner, "Here too"))

    // Removing one makes room for another.
    ayu.send(Server.comments.remove(calls.Seen.of(comments_in(ayu, thread)[0].comment)))
    _ = ayu.send(starting)
  })
}

test "a thread counts toward its starter's 20 until everyone's comments in it have gone" {
  play(() => {
    Forum { ayu, budi, puzzle, .. } = Forum.on_row_1()
    starting = Server.threads.start(puzzle, row_1, "And this")
    first = budi.send(starting)
    for _ in 1..20 { _ = budi.send(starting) }
    ayu.send(Server.comments.reply(first, "Yes"))
    budi.send(Server.comments.remove_own(first))
    expect budi.send(starting) fails e
      and e.message == "You can start up to 20 conversations on a puzzle. Reply to one instead."

    ayu.send(Server.comments.remove_own(first))
    _ = budi.send(starting)
  })
}

test "threads that are started at once can't pass the limit together" {
  play(() => {
    Forum { ayu, puzzle, .. } = Forum()
    starting = Server.threads.start(puzzle, corner, "Me too")
    statuses = tasks.map_index(22, _ => ayu.post_call(starting).status())
    expect (statuses.count(it => it == 200), statuses.count(it => it == 403)) == (19, 3)
  })
}

// `start` and `reply` are proved not to panic, apart from these checks.
test "the store's checks of its indexes pass after a restart, and for an id too long to index" {
  play(() => {
    Forum { ayu, puzzle, thread, .. } = Forum()
    kill()
    scenarios.start([])
    _ = ayu.send(Server.threads.start(puzzle, corner, "Hi"))
    ayu.send(Server.comments.reply(thread, "Hi"))

    too_long = "x".repeat(40_000)
    expect ayu.send(Server.threads.start(too_long, corner, "Hi")) fails e and e.kind is :not_found
    expect ayu.send(Server.comments.reply(too_long, "Hi")) fails e and e.kind is :not_found
  })
}

// ## Widening

test "widening closes a comment and its replies until the new squares are solved" {
  play(() => {
    Forum { sari, ayu, budi, puzzle, thread, .. } = Forum()
    mark(budi, puzzle, corner_solved)
    budi.send(Server.comments.reply(thread, "And row 3 is full."))
    sari.send(Server.threads.widen(thread, wider))
    expect_closed(ayu, puzzle)
    expect_closed(budi, puzzle)
    expect texts_in(budi, thread) fails e and e.message.ends_with("rows 1–3, columns 1–2.")

    mark(budi, puzzle, "???? ???? ##??")
    expect texts_in(budi, thread) == ["The 5 gives you this.", "And row 3 is full."]
  })
}

test "only the puzzle's artist widens a patch, and can't shrink it or leave the grid" {
  play(() => {
    Forum { sari, ayu, puzzle, thread, .. } = Forum()
    for other in [ayu, signed_in("admin")] {
      expect other.send(Server.threads.widen(thread, wider)) fails e
        and e.message == "Only this puzzle's artist can do that."
    }

    expect sari.send(Server.threads.widen(thread, Patch { ..wider, top: 1 })) fails e
      and e.message == "A patch can only grow, so it has to keep rows 1–2, columns 1–2."
    expect sari.send(Server.threads.widen(thread, Patch { ..wider, bottom: 5 })) fails e
      and e.message == "That patch goes outside the puzzle."
    expect sari.send(Server.threads.list(puzzle))[0].patch == corner
  })
}

test "a thread says that it was widened to everyone, once its patch has grown" with test_tabs {
  play(() => {
    Forum { sari, ayu, budi, puzzle, thread, .. } = Forum()
    sari.send(Server.threads.widen(thread, corner))
    expect not ayu.open_tab("/puzzles/{puzzle}").is_visible("Widened by the artist")

    for _ in 0..2 { sari.send(Server.threads.widen(thread, wider)) }
    for person in [sari, ayu, budi] {
      for address in ["/puzzles/{puzzle}", "/puzzles/{puzzle}?thread={thread}"] {
        expect person.open_tab(address).is_visible("Widened by the artist")
      }
    }
  })
}

test "a reply that races a widening is either saved or refused, and its author is told which" {
  play(() => {
    simulate(only: [], () => {
      Forum { sari, ayu, puzzle, thread, .. } = Forum()
      statuses = tasks.map_index(2, i => match i {
        0 => ayu.post_call(Server.comments.reply(thread, "Just in time?")).status()
        else => sari.post_call(Server.threads.widen(thread, wider)).status()
      })

      expect (statuses[0], texts_in(sari, thread).size) is (200, 2) | (403, 1)
      expect_closed(ayu, puzzle)
    })
  })
}

// ## Through the page

test "a solver watches a thread open as they mark its squares, and replies" with test_tabs {
  play(() => {
    Forum { ayu, budi, puzzle, thread, .. } = Forum()
    tab = budi.open_tab("/puzzles/{puzzle}")
    expect tab.texts(css(".thread > *"))
      == ["A", "Rows 1–2, columns 1–2", "4 squares left to mark", "Ayu · 1 comment"]
    for (row, column) in [(1, 1), (2, 1), (1, 2)] { tab.click(square(row, column)) }
    expect tab.texts(css(".gist")) == ["1 square left to mark"]
    tab.right_click(square(2, 2))
    expect tab.texts(css(".gist")) == ["Something here isn't right yet"]
    expect tab.is_visible("0 of 1 open to you") and tab.count(css(".outline.waiting")) == 1
    expect not tab.received_text().contains("The 5 gives")

    tab.right_click(square(1, 2))
    expect tab.received_text().contains("The 5 gives")
    expect tab.is_visible("You've opened 1 conversation.") and tab.is_visible("1 of 1 open to you")
    tab.click("Go to conversation A")
    expect tab.address() == "/puzzles/{puzzle}?thread={thread}"
    watching = ayu.open_tab(tab.address())
    tab.type("Your reply", "So it does!")
    tab.click("Reply")
    expect tab.value("Your reply") == "" and tab.texts(css(".byline strong")) == ["Ayu", "Budi"]
    expect becomes_true(
      5s,
      () => watching.texts(css(".words")) == ["The 5 gives you this.", "So it does!"],
    )
    wait(1s)
    tab.click("All conversations")
    expect tab.texts(css(".thread small")) == ["Ayu · 2 comments"]
  })
}

test "each outline is drawn over its own squares, unless they're switched off" with test_tabs {
  set_time_limit(2m)
  play(() => {
    Forum { sari, ayu, puzzle, .. } = Forum()
    _ = sari.send(
      Server.threads.start(puzzle, Patch { top: 3, left: 1, bottom: 4, right: 3 }, "Legs")
    )
    tab = ayu.open_tab("/puzzles/{puzzle}")
    frame = tab.bounding_box(css(".outline.waiting"))
    (first, last) = (tab.bounding_box(square(4, 2)), tab.bounding_box(square(5, 4)))
    expect (frame.x - first.x).abs() < 1.0 and (frame.y - first.y).abs() < 1.0
    expect (frame.x + frame.width - last.x - last.width).abs() < 1.0
    expect (frame.y + frame.height - last.y - last.height).abs() < 1.0
    tab.click("Outlines")
    expect tab.count(css(".outline")) == 0
  })
}

test "a comment on unsolved squares is refused, and its words stay for a second try"
    with test_tabs {
  play(() => {
    Forum { ayu, puzzle, .. } = Forum()
    tab = ayu.open_tab("/puzzles/{puzzle}")
    tab.click("New comment")
    expect tab.is_disabled("Post")
    tab.click(square(3, 1))
    tab.type("Your comment", "Start on the left.")
    tab.click("Post")
    expect tab.has_text(css("#talk"), "Save the right mark for every square of this patch")

    wait(1s)
    tab.focus(square(1, 1))
    for key in "shift+down space".words() { tab.press(key) }
    tab.click("Post")
    expect tab.texts(css("#talk h2 span")) == ["B", "Rows 1–2, column 1"]
    expect tab.texts(css(".words")) == ["Start on the left."]
    expect shows(tab, "#.?? #.?? ???? ???? ????")
  })
}

test "one solver's long name doesn't push the puzzle off another's phone" with test_tabs {
  set_time_limit(2m)
  play(() => {
    Forum { ayu, budi, puzzle, .. } = Forum()
    _ = ayu.send(
      Server.account.rename(
        calls.Edit.of("Ayu", "ayu_pecinta_nonogram_dari_yogyakarta_sejak_tahun_2019")
      )
    )
    tab = budi.open_tab("/puzzles/{puzzle}")
    tab.resize(360, 800)
    expect not tab.overflows_horizontally(css("html"))
  })
}

test "letters go on past Z, and move up only when a thread's last comment goes" with test_tabs {
  play(() => {
    Forum { sari, ayu, budi, citra, puzzle, thread, .. } = Forum.on_row_1()
    for number in 2..=27 {
      _ = sari.send(Server.threads.start(puzzle, row_1, "Number {number}"))
    }

    tab = budi.open_tab("/puzzles/{puzzle}")
    expect tab.texts(css(".thread .pin"))[25..] == ["Z", "AA"]

    ayu.send(Server.comments.remove_own(thread))
    expect becomes_true(5s, () => first_and_last(tab) == ["A", "Nice start", "AA", "Number 27"])
    expect tab.count(css(".thread")) == 27

    citra.send(Server.comments.remove_own(thread))
    expect becomes_true(5s, () => first_and_last(tab) == ["A", "Number 2", "Z", "Number 27"])
    expect tab.count(css(".thread")) == 26
  })
}

fn first_and_last(tab: BrowserTab) -> List<Text> {
  tab.texts(css(".threads > :is(:first-child, :last-child) :is(.pin, .gist)"))
}

test "a link to a closed thread says how to open it" with test_tabs {
  play(() => {
    Forum { budi, puzzle, thread, .. } = Forum()
    tab = open_thread(budi, puzzle, thread)
    expect tab.is_visible("4 squares left to mark") and not tab.is_visible("Reply")
    expect not tab.received_text().contains("The 5 gives")
  })
}

test "the artist widens an outline, and it closes on a solver who is typing a reply"
    with test_tabs {
  play(() => {
    Forum { sari, ayu, puzzle, thread, .. } = Forum()
    (artist, solver) = (open_thread(sari, puzzle, thread), open_thread(ayu, puzzle, thread))
    solver.type("Your reply", "Half a thought")
    expect solver.is_visible("The 5 gives you this.") and not solver.is_visible("Widen the outline")

    artist.click("Widen the outline")
    expect artist.is_disabled("Widen")
    artist.click(square(3, 2))
    expect artist.is_visible("New outline: rows 1–3, columns 1–2")
    click_all(artist, ["Widen", "Widen for good"])
    expect artist.texts(css("#talk h2 span")) == ["A", "Rows 1–3, columns 1–2"]

    expect becomes_true(5s, () => solver.is_visible("2 squares left to mark"))
    expect not solver.is_visible("The 5 gives you this.")
    expect solver.has_text(css("body"), "Half a thought")
  })
}

test "nothing that a solver or the artist presses breaks the page" with test_tabs {
  set_time_limit(5m)
  play(() => {
    Forum { sari, ayu, puzzle, thread, .. } = Forum()
    for person in [ayu, sari] { open_thread(person, puzzle, thread).run_random_steps(80) }
  })
}
