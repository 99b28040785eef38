import tasks
import test_tabs { BrowserTab, css, role }
import server/scenarios { becomes_true, wait }
import ../share/grid { Square, chair }
import ./comments
import ./helpers/accounts { as_artist, joined }
import ./helpers/forum { Forum }
import ./helpers/puzzles {
  mark, published, row_1, row_1_solved, rows_1_to_2, rows_1_to_3, rub_out, whole,
}
import ./helpers/tabs { begin_report, click_all, open_thread, shows, square }
import ./helpers/talk { decide, held, held_for, replied, report, reword, sent_by, withdraw_latest }
import ./main { play }
import ./threads

with scenarios

test "a report is refused from the artist or an outsider, or with a bad rectangle or note" {
  play(() => {
    Forum { sari, budi, puzzle, thread, .. } = Forum.with_spoiler()
    eka = joined("eka")
    expect report(sari, thread, thread, whole) fails e
      and e.message.starts_with("This is your puzzle")
    expect report(eka, thread, thread, whole) fails e and e.message.starts_with("This opens once")
    for area in [row_1, Patch { ..rows_1_to_3, top: 1 }, Patch { ..whole, right: 2 }] {
      expect report(budi, thread, thread, area) fails e
        and e.message == "Choose a rectangle that covers row 1, columns 1–4, and is larger."
    }

    for area in [Patch { ..whole, bottom: 5 }, Patch { ..whole, right: 4 }] {
      expect report(budi, thread, thread, area) fails e
        and e.message == "That patch goes outside the puzzle."
    }

    expect report(budi, thread, "nothing", whole) fails e and e.kind is :not_found

    // No page could send this, since it doesn't fit the type.
    ids = "\"thread_id\":\"{thread}\",\"comment_id\":\"{thread}\""
    area = `"area":{"top":0,"left":0,"bottom":4,"right":3}`
    too_long = "\{{ids},{area},\"note\":\"{"é".repeat(301)}\"}"
    expect budi.post("/_calls/reports/send", too_long).contains("Keep your note to 300 characters.")
    for person in [sari, eka, copy budi] { expect sent_by(person, puzzle).is_empty() }

    report(budi, thread, thread, whole, note: "é".repeat(300))
    expect sent_by(budi, puzzle).map(it => (it.area, it.note)) == [(whole, "é".repeat(300))]
  })
}

test "each person has one report waiting on a comment, and five on a puzzle" {
  play(() => {
    Forum { sari, ayu, budi, citra, puzzle, thread, reply, .. } = Forum.with_spoiler()
    report(citra, thread, thread, rows_1_to_2)
    expect report(citra, thread, thread, whole) fails e
      and e.message == "You already have a report waiting on this comment."
    expect report(budi, thread, thread, whole) fails e
      and e.message.starts_with("That comment is held as a possible spoiler")

    // One of the five is of her own comment, and three are in other threads.
    report(citra, thread, reply, rows_1_to_2)
    others = List.filled_by(4, _ => ayu.send(Server.threads.start(puzzle, row_1, "Look")))
    for other in others[..3] { report(citra, other, other, rows_1_to_2) }
    sixth = copy others[3]
    expect report(citra, sixth, sixth, whole) fails e
      and e.message.starts_with("You can have up to 5 reports waiting")

    // That holds back nobody else, and no other puzzle.
    report(ayu, sixth, sixth, rows_1_to_2)
    twin = published(sari, title: "Twin")
    mark(citra, twin, row_1_solved)
    on_twin = citra.send(Server.threads.start(twin, row_1, "Here too"))
    report(citra, on_twin, on_twin, whole)

    withdraw_latest(citra, puzzle)
    report(citra, sixth, sixth, whole)
    expect sent_by(citra, puzzle).map(it => it.comment_id)
      == [sixth, others[1], others[0], reply, thread]
  })
}

test "reports that are sent at once can't pass the limits together" {
  play(() => {
    Forum { ayu, puzzle, thread, .. } = Forum.with_spoiler()
    ids = List.filled_by(7, _ => replied(ayu, thread, "Look"))
    statuses = tasks.map_index(14, i => {
      ayu.post_call(Server.reports.send(thread, ids[i / 2], whole, "")).status()
    })

    expect (statuses.count(it => it == 200), statuses.count(it => it == 403)) == (5, 9)
    expect Set.of(sent_by(ayu, puzzle).map(it => it.comment_id)).size == 5
  })
}

test "a report is withdrawn even from a closed thread, but not by a call for an earlier one" {
  play(() => {
    Forum { budi, puzzle, thread, .. } = Forum.with_spoiler()
    report(budi, thread, thread, whole)
    late = Server.reports.withdraw(thread, thread, sent_by(budi, puzzle)[0].id)
    budi.send(late)
    report(budi, thread, thread, whole)
    expect budi.send(late) fails e and e.kind is :not_found

    mark(budi, puzzle, ".??? ???? ????")
    withdraw_latest(budi, puzzle)
    expect sent_by(budi, puzzle).is_empty()
  })
}

// ## Through the page

const note_label = "Note for the artist (optional)"

test "a solver drags out a report on a phone, which marks no square and holds the comment"
    with test_tabs {
  set_time_limit(2m)
  play(() => {
    Forum { budi, dewi, puzzle, thread, .. } = Forum.with_spoiler()
    tab = open_thread(budi, puzzle, thread)
    watching = dewi.open_tab(tab.address())
    tab.resize(360, 800)
    begin_report(tab, "Ayu")
    expect tab.texts(css("blockquote")) == ["It's a chair"] and tab.is_disabled("Send report")

    // The rectangle is stretched to take in the patch.
    tab.drag(square(2, 1), square(3, 2))
    expect tab.is_visible("Gives away rows 1–3, columns 1–4")
    tab.type(note_label, "Names it")
    tab.click("Send report")
    expect sent_by(budi, puzzle).map(it => (it.area, it.note)) == [(rows_1_to_3, "Names it")]
    expect tab.texts(css(".held, .words")) == [held(rows_1_to_3), "Nice start"]
    expect shows(tab, "#... ???? ???? ???? ????") and tab.is_visible("Fill")
    expect tab.has_text(css(".toasts"), "Thank you.")
      and not tab.has_text(css("body"), "It's a chair")
    expect becomes_true(5s, () => watching.texts(css(".words")) == ["Nice start"])
  })
}

test "a report can be made with the keyboard alone" with test_tabs {
  play(() => {
    Forum { ayu, puzzle, thread, reply, .. } = Forum.with_spoiler()
    tab = open_thread(ayu, puzzle, thread)
    tab.focus("Options for Citra's comment")
    for key in "enter down enter".words() { tab.press(key) }
    expect tab.is_focused(square(1, 1))
    for key in "shift+down space".words() { tab.press(key) }
    for _ in 0..10 {
      if not tab.is_focused("Send report") { tab.press("tab") }
    }

    tab.press("enter")
    expect sent_by(ayu, puzzle).map(it => (it.comment_id, it.area, it.note))
      == [(reply, rows_1_to_2, "")]
    expect tab.is_focused(css("#talk"))
  })
}

test "a long note is refused and kept, and a second report is refused before it's begun"
    with test_tabs {
  play(() => {
    Forum { sari, citra, puzzle, thread, .. } = Forum.with_spoiler()
    tab = open_thread(citra, puzzle, thread)
    begin_report(tab, "Citra")
    tab.click("Whole picture")
    tab.type(note_label, "x".repeat(301))
    tab.click("Send report")
    expect tab.is_visible("Keep your note to 300 characters.") and tab.value(note_label).size == 301
    tab.type(note_label, "Sorry")
    wait(1s)
    tab.click("Send report")
    expect sent_by(citra, puzzle).map(it => it.area) == [whole]

    wait(1s)
    begin_report(tab, "Citra")
    expect tab.is_visible("You already have a report waiting on this comment.")
    expect not tab.is_visible("Send report")

    artist = sari.open_tab(tab.address())
    artist.click("Options for Ayu's comment")
    expect artist.texts(css("[role=menuitem]"))
      == ["Answer this", "Remove", "Remove all their comments"]
  })
}

test "a comment on the whole picture can't be reported, and its reader is told why" with test_tabs {
  play(() => {
    Forum { sari, citra, puzzle, .. } = Forum.on_row_1()
    thread = sari.send(Server.threads.start(puzzle, whole, "My chair"))
    mark(citra, puzzle, chair)
    tab = open_thread(citra, puzzle, thread)
    begin_report(tab, "Sari")
    expect tab.is_visible("Only those who have solved the whole picture can read this comment.")
    expect tab.count(css(".report-form")) == 0 and held_for(sari).is_empty()
  })
}

test "a dismissed comment can be reported again once it's edited, even back to the same words"
    with test_tabs {
  play(() => {
    Forum { sari, ayu, budi, puzzle, thread, .. } = Forum.on_row_1()
    report(budi, thread, thread, rows_1_to_3)
    decide(sari, :dismiss)
    tab = open_thread(budi, puzzle, thread)
    begin_report(tab, "Ayu")
    expect tab.is_visible(
      "The artist has let this comment stand. It can be reported if its words change."
    )
    expect tab.count(css(".report-form")) == 0

    reword(ayu, thread, thread, "Start with the 1", "Start left")
    reword(ayu, thread, thread, "Start left", "Start with the 1")
    wait(2s)
    expect tab.texts(css(".posts > :first-child :is(small, .words)"))
      == ["now · edited", "Start with the 1"]
    begin_report(tab, "Ayu")
    click_all(tab, [square(3, 1), "Send report"])
    expect sent_by(budi, puzzle).map(it => (it.area, it.outcome))
      == [(rows_1_to_3, none), (rows_1_to_3, :dismissed)]
  })
}

type Interruption = held | removed | closed

fn interrupt(forum: Forum, interruption: Interruption) {
  match interruption {
    :held => report(forum.dewi, forum.thread, forum.thread, whole)
    :removed => forum.ayu.send(Server.comments.remove_own(forum.thread))
    :closed => forum.sari.send(Server.threads.widen(forum.thread, whole))
  }
}

test "the board goes back to marking if the comment is held, removed or closed during a report"
    with test_tabs {
  interruption = each(Interruption.held, :removed, :closed)
  play(() => {
    forum = Forum.with_spoiler()
    tab = open_thread(forum.budi, forum.puzzle, forum.thread)
    begin_report(tab, "Ayu")
    expect not tab.is_visible("Fill")
    interrupt(forum, interruption)
    expect becomes_true(5s, () => tab.is_visible("Fill"))
    expect not tab.is_visible("Send report") and not tab.has_text(css("body"), "It's a chair")
  })
}

type Hand = mouse | finger | keyboard

// Drags along row 2, and in the middle of that waits for the board to go back to marking.
fn drag_through(tab: BrowserTab, hand: Hand, meanwhile: fn()) {
  match hand {
    :mouse => {
      tab.hover(square(2, 1))
      tab.pointer_down()
    }
    :finger => tab.finger_down(square(2, 1), 5.0, 5.0)
    :keyboard => tab.press_in(square(2, 1), "shift+right")
  }

  meanwhile()
  expect becomes_true(5s, () => tab.is_visible("Fill"))
  match hand {
    :mouse => {
      tab.hover(square(2, 2))
      tab.pointer_up()
    }
    :finger => {
      tab.finger_move(square(2, 2), 5.0, 5.0)
      tab.finger_up()
    }
    :keyboard => tab.press("space")
  }
}

test "a drag that's begun for a report marks nothing, however the report is interrupted"
    with test_tabs {
  set_time_limit(2m)
  (interruption, hand) = (each(Interruption.all), each(Hand.all))
  play(() => {
    forum = Forum.with_spoiler()
    tab = open_thread(forum.budi, forum.puzzle, forum.thread)
    begin_report(tab, "Ayu")
    drag_through(tab, hand, () => interrupt(forum, interruption))
    expect shows(tab, "#... ???? ???? ???? ????")

    // The next one is meant.
    tab.press_in(square(3, 1), "space")
    expect shows(tab, "#... ???? #??? ???? ????")
  })
}

test "nor does a finisher's, for a new comment, if they rub out a square on another device"
    with test_tabs {
  set_time_limit(2m)
  hand = each(Hand.all)
  play(() => {
    Forum { ayu, puzzle, .. } = Forum.with_spoiler()
    tab = ayu.open_tab("/puzzles/{puzzle}")
    drag_through(tab, hand, () => rub_out(ayu, puzzle, Square { row: 4, column: 3 }))
    expect shows(tab, "#... #... #### #..# #..?")
  })
}

test "a reporter sees what became of each report, and withdraws one from a closed thread"
    with test_tabs {
  play(() => {
    Forum { sari, ayu, budi, puzzle, thread, reply, .. } = Forum.with_spoiler()
    lone = ayu.send(Server.threads.start(puzzle, row_1, "A chair, surely"))
    report(budi, lone, lone, whole, note: "Gone")
    decide(sari, :remove)
    report(budi, thread, reply, rows_1_to_3)
    decide(sari, :dismiss)
    report(budi, thread, replied(ayu, thread, "The seat"), rows_1_to_2)
    report(budi, thread, thread, whole, note: "Names it")
    decide(sari, :widen)

    tab = open_thread(budi, puzzle, thread)
    expect tab.is_visible("4 squares left to mark")
    expect tab.texts(css(".own-reports :is(strong, small, p, .badge, button)")) == [
      "Rows 1–5, columns 1–4", "Conversation A", "Names it", "Waiting", "Withdraw",
      "Rows 1–2, columns 1–4", "Conversation A", "Widened",
      "Rows 1–3, columns 1–4", "Conversation A", "Dismissed",
      "Rows 1–5, columns 1–4", "Gone", "Removed",
    ]

    expect not tab.received_text().contains("chair")
    click_all(tab, ["Withdraw your report of rows 1–5, columns 1–4", "All conversations"])
    expect tab.texts(css(".own-reports .badge")) == ["Widened", "Dismissed", "Removed"]
    expect not ayu.open_tab("/puzzles/{puzzle}").is_visible("Your reports")
  })
}

test "How to play explains reports, from its top even on a small phone" with test_tabs {
  set_time_limit(2m)
  play(() => {
    tab = joined("Ayu").open_tab("/puzzles/{published(as_artist())}")
    tab.resize(360, 640)
    tab.click("How to play")
    expect tab.has_text(css("dialog"), "choose “Report a spoiler” from its menu")
    expect tab.bounding_box(css("dialog h2")).y >= 0.0
    tab.click("Got it")
    expect tab.count(css("dialog")) == 0
  })
}
