import calls { Edit, Seen }
import test_tabs { css }
import server/scenarios { becomes_true, kill, start }
import ../share/grid { Square }
import ./comments
import ./helpers/accounts { signed_in }
import ./helpers/forum { Forum }
import ./helpers/puzzles {
  mark, row_1, row_1_solved, rows_1_to_3, rows_1_to_3_solved, rub_out, whole,
}
import ./helpers/tabs { open_thread }
import ./helpers/talk {
  comments_in, expect_closed, gists_on, held, is_new_to, outcomes, replied, report, reword, sent_by,
  texts_in, withdraw_latest,
}
import ./main { play }
import ./reading
import ./threads

with scenarios

test "a reported comment is held from those who haven't solved its hold, through a restart and an edit" {
  play(() => {
    Forum { sari, ayu, budi, citra, dewi, puzzle, thread, .. } = Forum.with_spoiler()
    report(budi, thread, thread, rows_1_to_3, note: "Names it")
    for has_restarted in [false, true] {
      if has_restarted {
        kill()
        start([])
      }

      for solver in [copy budi, copy dewi] {
        expect texts_in(solver, thread) == [held(rows_1_to_3), "Nice start"]
        expect gists_on(solver, puzzle) == [held(rows_1_to_3)]
      }

      for reader in [copy ayu, copy citra, copy sari] {
        expect texts_in(reader, thread) == ["It's a chair", "Nice start"]
        expect gists_on(reader, puzzle) == ["It's a chair"]
      }

      expect dewi.send(Server.threads.list(puzzle)).map(it => (it.patch, it.comment_count))
        == [(row_1, 2)]
    }

    for solver in [budi, copy dewi] { solver.send(Server.comments.reply(thread, "Hi")) }
    reword(ayu, thread, thread, "It's a chair", "It's a stool")
    expect texts_in(dewi, thread) == [held(rows_1_to_3), "Nice start", "Hi", "Hi"]
    mark(dewi, puzzle, rows_1_to_3_solved)
    expect texts_in(dewi, thread)[0] == "It's a stool"
    rub_out(dewi, puzzle, Square { row: 2, column: 3 })
    expect texts_in(dewi, thread)[0] == held(rows_1_to_3)
  })
}

test "an author reads their held comment without solving its hold, but only in an open thread" {
  play(() => {
    Forum { budi, citra, puzzle, thread, reply, .. } = Forum.with_spoiler()
    report(budi, thread, reply, whole)
    reword(citra, thread, reply, "Nice start", "Good start")
    expect texts_in(citra, thread) == ["It's a chair", "Good start"]
    rub_out(citra, puzzle, Square { row: 0, column: 0 })
    expect_closed(citra, puzzle)
  })
}

test "an admin can't read or remove a held comment, or test a guess at it, until they solve its hold" {
  play(() => {
    Forum { sari, budi, puzzle, thread, .. } = Forum.with_spoiler()
    admin = signed_in("admin")
    mark(admin, puzzle, row_1_solved)
    comment = copy comments_in(admin, thread)[0].comment
    report(budi, thread, thread, rows_1_to_3)
    expect texts_in(admin, thread)[0] == held(rows_1_to_3)
    refusal =
      "That comment is held as a possible spoiler, until you've solved rows 1–3, columns 1–4."
    for guess in [copy comment, comments.CommentVersion { ..comment, text: "It's a stool" }] {
      expect admin.send(Server.comments.remove(Seen.of(guess))) fails e and e.message == refusal
      expect admin.send(Server.comments.update(thread, thread, Edit.of(guess.text, "Hi"))) fails e
        and e.message == refusal
    }

    mark(admin, puzzle, rows_1_to_3_solved)
    admin.send(Server.comments.remove(Seen.of(comment)))
    expect texts_in(sari, thread) == ["Nice start"] and outcomes(budi, puzzle) == [:removed]
  })
}

// ## Settling

test "a hold joins its reports, and a widening settles just those that it covers" {
  play(() => {
    Forum { sari, ayu, budi, citra, dewi, puzzle, thread, .. } = Forum.with_spoiler()
    other = ayu.send(Server.threads.start(puzzle, Patch { ..row_1, right: 0 }, "The back"))
    report(budi, other, other, row_1)
    report(citra, other, other, Patch { ..rows_1_to_3, right: 0 })
    mark(dewi, puzzle, "#??? #??? #??? #??? #???")
    expect texts_in(dewi, other) == [held(rows_1_to_3)]

    // This covers both rectangles, but in another thread.
    sari.send(Server.threads.widen(thread, whole))
    expect outcomes(budi, puzzle) == [none]

    sari.send(Server.threads.widen(other, row_1))
    expect outcomes(budi, puzzle) == [:widened] and outcomes(citra, puzzle) == [none]
    expect texts_in(dewi, other) == [held(rows_1_to_3)]
    withdraw_latest(citra, puzzle)
    expect texts_in(dewi, other) == ["The back"] and sent_by(citra, puzzle).is_empty()
  })
}

test "each kind of removal settles the reports of just the comments that it takes" {
  play(() => {
    Forum { sari, budi, citra, dewi, puzzle, thread, reply, .. } = Forum.with_spoiler()
    report(budi, thread, reply, rows_1_to_3)
    report(budi, thread, thread, whole)
    sari.send(Server.comments.remove_all(thread, thread))
    expect sent_by(budi, puzzle).map(it => (it.area, it.outcome))
      == [(rows_1_to_3, none), (whole, :removed)]
    expect texts_in(dewi, thread) == [held(rows_1_to_3)]
      and gists_on(dewi, puzzle) == [held(rows_1_to_3)]

    rub_out(citra, puzzle, Square { row: 0, column: 1 })
    citra.send(Server.comments.remove_own(thread))
    expect gists_on(sari, puzzle).is_empty() and outcomes(budi, puzzle) == [:removed, :removed]
    expect withdraw_latest(budi, puzzle) fails e and e.kind is :not_found
  })
}

test "a reporter keeps the 20 reports that were settled last, however long ago they were sent" {
  play(() => {
    Forum { sari, budi, dewi, puzzle, thread, reply, .. } = Forum.with_spoiler()
    report(budi, thread, thread, whole, note: "Still waits")
    report(budi, thread, reply, rows_1_to_3, note: "Settled last")
    for i in 1..=22 {
      sender = if i == 1 { dewi } else { budi }
      own = sender.send(Server.threads.start(puzzle, row_1, "Oops"))
      report(sender, own, own, whole, note: "{i}")
      sender.send(Server.comments.remove_own(own))
    }

    sari.send(Server.threads.widen(thread, rows_1_to_3))
    latest: List<Text> = ["Still waits", "Settled last"]
    expect sent_by(budi, puzzle).map(it => it.note) == latest + List.filled_by(19, i => "{22 - i}")
    expect sent_by(dewi, puzzle).map(it => it.note) == ["1"]
  })
}

// ## What's new

test "a held reply isn't new, and is once it's released, even after a visit" with test_tabs {
  play(() => {
    Forum { budi, dewi, puzzle, thread, reply, .. } = Forum.with_spoiler()
    dewi.send(Server.reading.mark_read(thread, thread))
    report(budi, thread, reply, rows_1_to_3)
    expect not is_new_to(dewi, puzzle)
    expect dewi.send(Server.reading.mark_read(thread, reply)) fails e and e.kind is :forbidden

    tab = dewi.open_tab("/puzzles/{puzzle}")
    tab.click(css(".thread"))
    tab.click("All conversations")
    expect tab.count(css(".thread .news")) == 0
    withdraw_latest(budi, puzzle)
    expect is_new_to(dewi, puzzle)
    expect becomes_true(5s, () => tab.texts(css(".thread .news")) == ["New"])
  })
}

test "an unread comment is still new behind held ones, until it has been shown" with test_tabs {
  play(() => {
    Forum { ayu, budi, dewi, puzzle, thread, reply, .. } = Forum.with_spoiler()
    for id in [reply, replied(ayu, thread, "Four legs")] { report(budi, thread, id, whole) }
    expect is_new_to(dewi, puzzle)
    _ = open_thread(dewi, puzzle, thread)
    expect becomes_true(5s, () => not is_new_to(dewi, puzzle))
  })
}

// ## Through the page

test "a held comment shows only its author and its hold, in the list and in the thread"
    with test_tabs {
  play(() => {
    Forum { budi, dewi, puzzle, thread, .. } = Forum.with_spoiler()
    report(budi, thread, thread, rows_1_to_3)
    notice = "Held as a possible spoiler · Rows 1–3, columns 1–4"
    tab = dewi.open_tab("/puzzles/{puzzle}")
    expect tab.texts(css(".gist, .thread small")) == [notice, "Ayu · 2 comments"]
    tab.click(css(".thread"))
    expect tab.texts(css(".byline strong, .held, .words")) == ["Ayu", notice, "Citra", "Nice start"]
    expect not tab.is_visible("Options for Ayu's comment") and tab.is_visible("Reply")
    expect not tab.received_text().contains("a chair")

    mark(dewi, puzzle, rows_1_to_3_solved)
    expect becomes_true(5s, () => tab.texts(css(".held, .words")) == ["It's a chair", "Nice start"])
  })
}
