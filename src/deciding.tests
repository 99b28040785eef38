import calls
import tasks
import test_tabs { BrowserTab, css }
import server/scenarios { TestClient, becomes_true, kill, start, wait }
import ../share/grid { chair, grid_of }
import ./helpers/accounts { id_of, invited, signed_in }
import ./helpers/forum { Forum }
import ./helpers/puzzles { mark, published, row_1, row_1_solved, rows_1_to_2, rows_1_to_3, whole }
import ./helpers/tabs { begin_report, click_all, open_thread, square }
import ./helpers/talk {
  Decision, call_to_decide, decide, expect_closed, held, held_for, outcomes, report, reword,
  sent_by, texts_in, withdraw_latest,
}
import ./main { play }
import ./people
import ./reports
import ./threads

with scenarios

fn words_for(artist: TestClient) -> List<Text> {
  words = held_for(artist).map(it => Text(it.case.text))
  expect artist.send(Server.deciding.count()) == words.size
  words
}

test "a held comment is listed once, with its present words, its hold and each report" {
  play(() => {
    Forum { sari, ayu, budi, citra, puzzle, .. } = Forum.with_spoiler()
    expect words_for(sari).is_empty()
    (top_left, column) = (Patch { ..row_1, right: 0 }, Patch { ..rows_1_to_3, right: 0 })
    thread = ayu.send(Server.threads.start(puzzle, top_left, "The back"))
    report(budi, thread, thread, row_1, note: "Too much")
    report(citra, thread, thread, column)
    reword(ayu, thread, thread, "The back", "Its back")

    expect words_for(sari) == ["Its back"]
    listed = copy held_for(sari)[0]
    expect (listed.title, listed.author, listed.picture) == ("Kursi", "Ayu", grid_of(chair))
    expect (listed.case.patch, listed.hold) == (top_left, rows_1_to_3)
    expect listed.reports.map(it => (it.sender, it.area, it.note))
      == [("Budi", row_1, "Too much"), ("Citra", column, "")]
  })
}

test "the longest waiting is first, across all of the artist's puzzles" {
  play(() => {
    Forum { sari, ayu, budi, citra, puzzle, thread, reply, .. } = Forum.with_spoiler()
    twin = published(sari, title: "Twin")
    mark(ayu, twin, row_1_solved)
    on_twin = ayu.send(Server.threads.start(twin, row_1, "Here too"))
    report(citra, thread, reply, rows_1_to_2)
    report(ayu, on_twin, on_twin, whole)
    report(budi, thread, thread, whole)
    report(ayu, thread, reply, whole)
    expect words_for(sari) == ["Nice start", "Here too", "It's a chair"]

    withdraw_latest(citra, puzzle)
    expect words_for(sari) == ["Here too", "It's a chair", "Nice start"]
  })
}

test "only the puzzle's artist is sent its reports and decides, whatever their role is now" {
  decision = each(Decision.widen, :remove, :dismiss)
  play(() => {
    Forum { sari, ayu, budi, thread, .. } = Forum.with_spoiler()
    (admin, (wayan, _)) = (signed_in("admin"), invited("wayan", :artist))
    report(budi, thread, thread, rows_1_to_3, note: "Names it")
    expect words_for(admin).is_empty() and words_for(wayan).is_empty()
    expect held_for(ayu) fails e and e.kind is :forbidden
    expect ayu.send(Server.deciding.count()) is none

    admin.send(Server.people.set_role(id_of(admin, "Sari"), :solver))
    expect words_for(sari) == ["It's a chair"]
    decide(sari, decision)
    expect words_for(sari).is_empty()
  })
}

test "disabling the artist or the reporter leaves a report waiting" {
  name = each("Sari", "Budi")
  play(() => {
    Forum { budi, citra, dewi, puzzle, thread, .. } = Forum.with_spoiler()
    for sender in [budi, copy citra] { report(sender, thread, thread, rows_1_to_3) }
    admin = signed_in("admin")
    admin.send(Server.people.set_disabled(id_of(admin, name), true))
    expect outcomes(citra, puzzle) == [none]
    withdraw_latest(citra, puzzle)
    expect texts_in(dewi, thread)[0] == held(rows_1_to_3)
  })
}

// ## Decisions

test "a dismissal releases a comment, and nobody can report it until its words change" {
  play(() => {
    Forum { sari, ayu, budi, citra, puzzle, thread, reply, .. } = Forum.with_spoiler()
    report(budi, thread, thread, whole)
    report(ayu, thread, reply, whole)
    decide(sari, :dismiss)
    expect texts_in(budi, thread) == ["It's a chair", held(whole)]
    expect outcomes(budi, puzzle) == [:dismissed] and outcomes(ayu, puzzle) == [none]

    refusal = "The artist has let this comment stand. It can be reported if its words change."
    expect report(citra, thread, thread, whole) fails e and e.message == refusal
    reword(ayu, thread, thread, "It's a chair", "It's a chair")
    kill()
    start([])
    expect report(citra, thread, thread, whole) fails e and e.message == refusal
    reword(ayu, thread, thread, "It's a chair", "It's a stool")
    report(citra, thread, thread, whole)
  })
}

test "widening to a hold settles its reports, and any others in the thread that it covers" {
  play(() => {
    Forum { sari, ayu, budi, citra, dewi, puzzle, thread, reply } = Forum.with_spoiler()
    report(budi, thread, thread, rows_1_to_3)
    report(dewi, thread, reply, rows_1_to_2)
    report(ayu, thread, reply, whole)
    decide(sari, :widen)
    expect [copy budi, dewi, ayu].map(it => outcomes(it, puzzle))
      == [[:widened], [:widened], [none]]
    expect held_for(sari).map(it => (it.case.patch, it.hold)) == [(rows_1_to_3, whole)]
    expect_closed(budi, puzzle)
    expect texts_in(citra, thread) == ["It's a chair", "Nice start"]
  })
}

type Meanwhile = edited | widened | reported | withdrawn | sent_again | all_withdrawn | dismissed

test "a decision changes nothing if the words, the patch or the reports have changed" {
  set_time_limit(2m)
  meanwhile =
    each(Meanwhile.edited, :widened, :reported, :withdrawn, :sent_again, :all_withdrawn, :dismissed)
  play(() => {
    Forum { sari, ayu, budi, citra, puzzle, thread, .. } = Forum.with_spoiler()
    for sender in [copy budi, copy citra] { report(sender, thread, thread, rows_1_to_3) }
    seen = copy held_for(sari)[0].case
    if meanwhile is :withdrawn | :sent_again | :all_withdrawn { withdraw_latest(citra, puzzle) }
    match meanwhile {
      :edited => reword(ayu, thread, thread, "It's a chair", "It's a stool")
      :widened => sari.send(Server.threads.widen(thread, rows_1_to_2))
      :reported => report(ayu, thread, thread, rows_1_to_2)
      :withdrawn => {}
      :sent_again => report(citra, thread, thread, rows_1_to_3, note: "Another reason")
      :all_withdrawn => withdraw_latest(budi, puzzle)
      :dismissed => decide(sari, :dismiss)
    }

    before = (held_for(sari), sari.send(Server.threads.list(puzzle)), sent_by(budi, puzzle))
    for decision in Decision.all {
      expect call_to_decide(sari, decision, seen).send().text_at("code") == "changed_elsewhere"
      expect (held_for(sari), sari.send(Server.threads.list(puzzle)), sent_by(budi, puzzle))
        == before
    }
  })
}

test "a comment that nobody has reported can't be dismissed" {
  play(() => {
    Forum { sari, budi, thread, .. } = Forum.with_spoiler()
    case = Case {
      thread_id: thread,
      comment_id: thread,
      text: "It's a chair",
      patch: row_1,
      report_ids: [],
    }

    expect sari.send(Server.deciding.dismiss(Seen.of(case))) fails e and e.kind is :not_found
    report(budi, thread, thread, whole)
  })
}

test "nobody else decides on a report or withdraws it, whatever they guess" {
  play(() => {
    Forum { sari, ayu, budi, citra, puzzle, thread, .. } = Forum.with_spoiler()
    report(budi, thread, thread, rows_1_to_3, note: "Names it")
    case = copy held_for(sari)[0].case
    withdrawing = Server.reports.withdraw(thread, thread, case.report_ids[0])
    for other in [ayu, citra, invited("wayan", :artist).0, signed_in("admin")] {
      expect other.send(withdrawing) fails e and e.kind is :not_found
      for decision in Decision.all {
        for guess in [copy case, Case { ..case, text: "It's a stool" }] {
          expect call_to_decide(other, decision, guess).send().text_at("message")
            == "Only this puzzle's artist can do that."
        }
      }
    }

    expect sari.send(withdrawing) fails e and e.kind is :not_found
    expect budi.send(Server.deciding.dismiss(Seen.of(case))) fails e and e.kind is :forbidden
    expect outcomes(budi, puzzle) == [none]
  })
}

test "a report that races a dismissal is never dismissed unseen" {
  play(() => {
    Forum { sari, budi, citra, puzzle, thread, .. } = Forum.with_spoiler()
    report(budi, thread, thread, rows_1_to_3)
    dismissing = Server.deciding.dismiss(Seen.of(held_for(sari)[0].case))
    accepted = simulate(only: [], () => tasks.map_index(2, i => match i {
      0 => sari.post_call(dismissing).status() == 200
      else => citra.post_call(Server.reports.send(thread, thread, whole, "")).status() == 200
    }))

    expect accepted[0] != accepted[1]
    expect outcomes(budi, puzzle) + outcomes(citra, puzzle)
      == if accepted[0] { [:dismissed] } else { [none, none] }
  })
}

test "a decision settles every report or none, even if the server crashes or its disk fails" {
  set_time_limit(2m)
  play(() => {
    Forum { sari, budi, citra, puzzle, thread, .. } = Forum.with_spoiler()
    for sender in [copy budi, copy citra] { report(sender, thread, thread, rows_1_to_3) }
    removing = Server.deciding.remove(Seen.of(held_for(sari)[0].case))
    reply = simulate(() => sari.post_call(removing))
    is_removed = texts_in(sari, thread) == ["Nice start"]
    expect is_removed or reply.end != :status(200)
    for sender in [budi, citra] {
      expect outcomes(sender, puzzle) == if is_removed { [:removed] } else { [none] }
    }
  })
}

// ## Through the page

const reports_link = "nav a[href='/reports']"

test "the Reports screen shows each held comment, and its link counts them" with test_tabs {
  play(() => {
    Forum { sari, ayu, budi, citra, puzzle, thread, reply, .. } = Forum.with_spoiler()
    tab = sari.open_tab("/reports")
    expect tab.is_visible("No reports are waiting.") and tab.texts(css(reports_link)) == ["Reports"]
    expect ayu.open_tab("/").count(css(reports_link)) == 0

    report(budi, thread, reply, rows_1_to_2, note: "Row 2 too")
    report(citra, thread, reply, rows_1_to_3)
    report(budi, thread, thread, whole, note: "Names it")
    expect becomes_true(5s, () => tab.texts(css("{reports_link} .badge")) == ["2"])
    expect tab.texts(css(".case :is(h2, hgroup p, blockquote)"))
      == ["Kursi", "Citra wrote:", "Nice start", "Kursi", "Ayu wrote:", "It's a chair"]
    expect tab.texts(css(".patch-key")) == List.filled(2, "Patch: row 1, columns 1–4")
    expect tab.texts(css(".hold-key"))
      == ["Hold: rows 1–3, columns 1–4", "Hold: rows 1–5, columns 1–4"]
    expect tab.texts(css(".case strong")) == ["Budi", "Citra", "Budi"].map(it => "Reported by {it}")
    expect tab.texts(css(".case li :is(small, p)"))
      == [rows_1_to_2.label(), "Row 2 too", rows_1_to_3.label(), whole.label(), "Names it"]

    first = ".case:first-of-type"
    expect tab.count(css("{first} rect[data-mark=filled]")) == 10
    for (kind, height) in [("waiting", "1"), ("hold", "3")] {
      box = ["x", "y", "width", "height"].map(it => tab.attribute(css("{first} rect.{kind}"), it))
      expect box == ["0", "0", "4", height]
    }

    wait(1s)
    tab.click(css("{first} a"))
    expect tab.address() == "/puzzles/{puzzle}?thread={thread}"
  })
}

table buttons_for(decision: Decision) -> (Str, Str) {
  :widen   => ("Widen to the hold", "Widen for good")
  :remove  => ("Remove the comment", "Remove it")
  :dismiss => ("Dismiss reports", "Dismiss them")
}

test "each decision asks first, and works by keyboard for an artist who is now a solver"
    with test_tabs {
  (decision, outcome) =
    each((Decision.widen, state.Outcome.widened), (:remove, :removed), (:dismiss, :dismissed))
  play(() => {
    Forum { sari, budi, puzzle, thread, .. } = Forum.with_spoiler()
    report(budi, thread, thread, rows_1_to_3)
    admin = signed_in("admin")
    admin.send(Server.people.set_role(id_of(admin, "Sari"), :solver))
    tab = sari.open_tab("/")
    tab.click(css(reports_link))
    (button, accept) = buttons_for(decision)
    tab.press_in(button, "enter")
    tab.press("escape")
    expect outcomes(budi, puzzle) == [none]

    wait(1s)
    for it in [button, accept] { tab.press_in(it, "enter") }
    expect outcomes(budi, puzzle) == [outcome] and tab.is_visible("No reports are waiting.")
  })
}

// Returns what the open dialog asks, and leaves it with Escape.
fn question_in(tab: BrowserTab) -> List<Text> {
  question = tab.texts(css("dialog :is(h2, p, button)"))
  tab.press("escape")
  wait(1s)
  question
}

test "Reports and the thread ask the same before a widening or a removal, and Escape changes nothing"
    with test_tabs {
  widening: List<Text> = [
    "Widen to rows 1–3, columns 1–4?",
    "It closes to anyone who hasn't solved the new squares, and can't be narrowed again.",
    "Cancel",
    "Widen for good",
  ]
  removal: List<Text> = [
    "Remove Ayu's comment?",
    "Any replies to it will stay.",
    "Cancel",
    "Remove it",
  ]

  play(() => {
    Forum { sari, budi, puzzle, thread, .. } = Forum.on_row_1()
    report(budi, thread, thread, rows_1_to_3)
    tab = sari.open_tab("/reports")
    tab.click("Widen to the hold")
    expect question_in(tab) == widening
    tab.click("Remove the comment")
    expect question_in(tab) == removal

    click_all(tab, ["Open the conversation", "Options for Ayu's comment", "Remove"])
    expect question_in(tab) == removal
    click_all(tab, ["Widen the outline", square(3, 1), "Widen"])
    expect question_in(tab) == widening

    expect sari.send(Server.threads.list(puzzle)).map(it => it.patch) == [row_1]
    expect outcomes(budi, puzzle) == [none]
    expect tab.is_visible("New outline: rows 1–3, columns 1–4")
  })
}

test "a dismissal is refused if a report comes while the artist confirms, and she widens instead"
    with test_tabs {
  has_page_heard = each(false, true)
  play(() => {
    Forum { sari, ayu, budi, citra, dewi, puzzle, thread, .. } = Forum.with_spoiler()
    report(budi, thread, thread, rows_1_to_3)
    tab = sari.open_tab("/reports")
    tab.click("Dismiss reports")
    if not has_page_heard { tab.set_network(:offline) }
    report(citra, thread, thread, whole)
    wait(2s)
    expect tab.has_text(css(".case"), "Hold: rows 1–5") == has_page_heard
    tab.set_network(:ok)
    tab.click("Dismiss them")
    expect outcomes(budi, puzzle) + outcomes(citra, puzzle) == [none, none]
    expect tab.has_text(css("body"), "changed")

    wait(2s)
    tab.click("Widen to the hold")
    expect tab.is_visible("Widen to rows 1–5, columns 1–4?")
    tab.click("Widen for good")
    expect outcomes(budi, puzzle) + outcomes(citra, puzzle) == [:widened, :widened]
    expect tab.is_visible("No reports are waiting.") and tab.texts(css(reports_link)) == ["Reports"]
    for solver in [budi, citra, dewi] {
      expect_closed(solver, puzzle)
      expect solver.open_tab("/puzzles/{puzzle}").is_visible("Widened by the artist")
    }

    expect texts_in(ayu, thread) == ["It's a chair", "Nice start"]
  })
}

test "the question goes if the last report is withdrawn while the artist confirms" with test_tabs {
  play(() => {
    Forum { sari, budi, puzzle, thread, .. } = Forum.with_spoiler()
    report(budi, thread, thread, rows_1_to_3)
    tab = sari.open_tab("/reports")
    tab.click("Remove the comment")
    withdraw_latest(budi, puzzle)
    expect becomes_true(5s, () => not tab.is_visible("Remove it"))
    expect texts_in(sari, thread) == ["It's a chair", "Nice start"]
  })
}

test "nothing that a reporter or the artist presses breaks the page" with test_tabs {
  set_time_limit(5m)
  play(() => {
    Forum { sari, budi, citra, puzzle, thread, reply, .. } = Forum.with_spoiler()
    for id in [copy thread, reply] { report(budi, thread, id, rows_1_to_3) }
    tab = open_thread(citra, puzzle, thread)
    begin_report(tab, "Ayu")
    tab.run_random_steps(40)
    open_thread(budi, puzzle, thread).run_random_steps(30)
    sari.open_tab("/reports").run_random_steps(30)
  })
}
