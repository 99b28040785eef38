// Answering a comment that's been chosen, and the quotation above the answer.
import calls { Edit, Seen }
import tasks
import test_tabs { BrowserTab, css }
import server/scenarios { TestClient, becomes_true, kill, start, wait }
import ../share/grid { chair }
import ../share/outline { Outline }
import ../share/patch { Patch }
import ./account
import ./comments { CommentText }
import ./helpers/forum { Forum }
import ./helpers/puzzles { mark, row_1, rows_1_to_3, rows_1_to_3_solved }
import ./helpers/tabs { begin_report, choose, click_all, open_thread, reply_box, square }
import ./helpers/talk { comments_in, held, replied, report, reword, texts_in, withdraw_latest }
import ./main { play }
import ./reading
import ./threads

with scenarios

fn answered_ids(reader: TestClient, thread: Str) -> List<Text?> {
  comments_in(reader, thread).map(it => it.answered_id)
}

fn remove(person: TestClient, thread_id: Text, id: Text, text: CommentText) {
  person.send(Server.comments.remove(Seen.of(comments.CommentVersion { thread_id, id, text })))
}

fn outline_for(reader: TestClient, puzzle: Str) -> Outline {
  reader.send(Server.threads.list(puzzle))[0]
}

test "an answer is a reply that keeps pointing at its comment, through a restart, edits and removals" {
  play(() => {
    Forum { sari, ayu, budi, citra, puzzle, thread, reply, .. } = Forum.on_row_1()
    for reader in [copy ayu, copy citra] { reader.send(Server.reading.mark_read(thread, reply)) }
    answer = replied(budi, thread, "Why there?", answering: thread)
    expect [ayu, budi, citra].map(it => outline_for(it, puzzle).has_news) == [true, false, true]
    expect outline_for(sari, puzzle).comment_count == 3
    budi.send(Server.comments.reply(thread, "Oh, I see"))
    kill()
    start([])
    expect texts_in(ayu, thread) == ["Start with the 1", "Nice start", "Why there?", "Oh, I see"]
    expect answered_ids(ayu, thread) == [none, none, thread, none]

    reword(budi, thread, answer, "Why there?", "Why on the left?")
    remove(sari, thread, thread, "Start with the 1")
    expect answered_ids(ayu, thread) == [none, thread, none]
  })
}

test "an answer is refused unless its comment is in that thread, and nothing is saved" {
  play(() => {
    Forum { ayu, budi, puzzle, thread, reply, .. } = Forum.on_row_1()
    second = ayu.send(Server.threads.start(puzzle, Patch { ..row_1, right: 0 }, "The top left"))
    for id in [reply, copy thread, "", "x".repeat(40_000)] {
      expect budi.send(Server.comments.reply(second, "Why there?", id)) fails e
        and e.kind is :not_found
    }

    expect texts_in(ayu, second) == ["The top left"] and texts_in(ayu, thread).size == 2
  })
}

test "answers and replies share the limit of 100" {
  play(() => {
    Forum { budi, thread, reply, .. } = Forum.on_row_1()
    both = [Server.comments.reply(thread, "Why?", reply), Server.comments.reply(thread, "I see")]
    for i in 0..100 { budi.send(both[i % 2]) }
    for call in both {
      expect budi.send(call) fails e
        and e.message == "You can have up to 100 comments in one conversation."
    }

    expect texts_in(budi, thread).size == 102
  })
}

test "a held comment is only answered by those who can read it" {
  play(() => {
    Forum { sari, ayu, budi, citra, thread, .. } = Forum.on_row_1()
    report(citra, thread, thread, rows_1_to_3)
    answering = Server.comments.reply(thread, "Why there?", thread)
    expect budi.send(answering) fails e and e.message.starts_with("That comment is held")
    for reader in [ayu, copy sari] { reader.send(answering) }
    expect answered_ids(sari, thread) == [none, none, thread, thread]
  })
}

test "an answer that races its comment's removal is kept as an answer to it, or refused" {
  play(() => {
    Forum { sari, ayu, budi, citra, thread, reply, .. } = Forum.on_row_1()
    statuses = simulate(only: [], () => tasks.map_index(3, i => match i {
      0 => budi.post_call(Server.comments.reply(thread, "Thanks", reply)).status()
      1 => citra.post_call(Server.comments.remove_own(thread)).status()
      else => ayu.post_call(Server.comments.reply(thread, "Hello")).status()
    }))

    expect (statuses[0], statuses[1], statuses[2]) is (200 | 404, 200, 200)
    left = comments_in(sari, thread).filter(it => it.comment.text == "Thanks")
    expect left.map(it => it.answered_id) == if statuses[0] == 200 { [some(reply)] } else { [] }
  })
}

// ## Quotations

// Each comment's quotation, if it has one, and then its own words.
fn lines(tab: BrowserTab) -> List<Text> { tab.texts(css(".posts .quotation, .words")) }

fn quotations(tab: BrowserTab) -> List<Text> { tab.texts(css(".posts .quotation")) }

fn post(position: Int) -> Text { css(".posts > li:nth-child({position})") }

test "everyone sees the quotation above an answer, and none above a plain reply, after a restart too"
    with test_tabs {
  play(() => {
    Forum { sari, ayu, budi, citra, puzzle, thread, .. } = Forum.on_row_1()
    _ = replied(budi, thread, "Why there?", answering: thread)
    budi.send(Server.comments.reply(thread, "Oh, I see"))
    if each(false, true) {
      kill()
      start([])
    }

    for reader in [sari, ayu, budi, citra] {
      expect lines(open_thread(reader, puzzle, thread))
        == ["Start with the 1", "Nice start", "Ayu: Start with the 1", "Why there?", "Oh, I see"]
    }
  })
}

test "a quotation follows an edit and a new name, which don't make its answer edited or new"
    with test_tabs {
  play(() => {
    Forum { sari, ayu, budi, citra, puzzle, thread, .. } = Forum.on_row_1()
    answer = replied(budi, thread, "Why there?", answering: thread)
    citra.send(Server.reading.mark_read(thread, answer))
    watching = open_thread(sari, puzzle, thread)
    reword(ayu, thread, thread, "Start with the 1", "Start on the left")
    _ = ayu.send(Server.account.rename(Edit.of("Ayu", "Ayu L")))
    expect becomes_true(5s, () => quotations(watching) == ["Ayu L: Start on the left"])
    expect not watching.screen().contains("with the 1")
    expect not watching.has_text(post(3), "edited") and not outline_for(citra, puzzle).has_news

    own = open_thread(budi, puzzle, thread)
    click_all(own, ["Options for Budi's comment", "Edit"])
    own.type("Your comment", "Why on the left?")
    own.click("Save")
    expect lines(own)[2..] == ["Ayu L: Start on the left", "Why on the left?"]
  })
}

test "a quotation has 80 characters on one line, which don't count toward the answer's 2,000"
    with test_tabs {
  cases: List<(CommentText, Text)> = [
    ("a".repeat(80), "a".repeat(80)),
    ("a".repeat(81), "a".repeat(80) + "…"),
    ("🪑".repeat(81), "🪑".repeat(80) + "…"),
    ("Left\nfirst", "Left first"),
  ]

  play(() => {
    Forum { ayu, budi, puzzle, thread, .. } = Forum.on_row_1()
    for (text, _) in cases {
      _ = replied(budi, thread, "🪑".repeat(2_000), answering: replied(ayu, thread, text))
    }

    expect quotations(open_thread(budi, puzzle, thread)) == cases.map(it => "Ayu: {it.1}")
  })
}

test "a quotation has no other in it, and leads to its comment by finger or by keyboard"
    with test_tabs {
  set_time_limit(2m)
  is_by_finger = each(true, false)
  play(() => {
    Forum { ayu, budi, citra, puzzle, thread, .. } = Forum.on_row_1()
    answer = replied(budi, thread, "Why there?", answering: thread)
    for _ in 0..3 {
      ayu.send(Server.comments.reply(thread, "On and on. ".repeat(100)))
    }

    _ = replied(citra, thread, "It's the only fit", answering: answer)
    tab = open_thread(citra, puzzle, thread)
    tab.resize(360, 640)
    expect quotations(tab) == ["Ayu: Start with the 1", "Budi: Why there?"]

    tab.focus("Budi: Why there?")
    expect tab.bounding_box(post(3)).y < 0.0
    if is_by_finger { tab.tap("Budi: Why there?") } else { tab.press("enter") }

    wait(1s)
    (shown, bar) = (tab.bounding_box(post(3)), tab.bounding_box(css(".shell > header")))
    expect tab.is_focused(post(3))
    expect shown.y >= max(bar.y + bar.height, 0.0) and shown.y + shown.height < 500.0
  })
}

test "a removed comment leaves nothing in its quotation, which is in no list" with test_tabs {
  play(() => {
    Forum { sari, budi, citra, puzzle, thread, reply, .. } = Forum.on_row_1()
    _ = replied(budi, thread, "Why there?", answering: thread)
    tab = open_thread(citra, puzzle, thread)
    remove(sari, thread, thread, "Start with the 1")
    expect becomes_true(5s, () => {
      lines(tab) == ["Nice start", "Answering a removed comment", "Why there?"]
    })

    expect tab.count(css("button.quotation")) == 0 and not tab.has_text(css("#talk"), "Ayu")
    tab.click("All conversations")
    remove(citra, thread, reply, "Nice start")
    expect becomes_true(5s, () => {
      tab.texts(css(".gist, .thread small")) == ["Why there?", "Budi · 1 comment"]
    })

    expect not open_thread(budi, puzzle, thread).received_text().contains("Start with")
  })
}

test "a held comment's words are in no quotation, and a held answer has none" with test_tabs {
  play(() => {
    Forum { sari, ayu, budi, citra, puzzle, thread, .. } = Forum.on_row_1()
    answer = replied(budi, thread, "Why there?", answering: thread)
    report(citra, thread, thread, rows_1_to_3)
    tab = open_thread(budi, puzzle, thread)
    expect lines(tab) == ["Nice start", "Ayu: {held(rows_1_to_3)}", "Why there?"]
    expect not tab.received_text().contains("Start with")
    tab.click(css(".quotation"))
    expect tab.is_focused(post(1))
    for reader in [sari, copy ayu] {
      expect quotations(open_thread(reader, puzzle, thread)) == ["Ayu: Start with the 1"]
    }

    withdraw_latest(citra, puzzle)
    expect becomes_true(5s, () => quotations(tab) == ["Ayu: Start with the 1"])
    report(citra, thread, answer, rows_1_to_3)
    expect lines(open_thread(ayu, puzzle, thread)) == ["Start with the 1", "Nice start"]
  })
}

// ## Choosing

test "a comment is answered from its menu, and sending clears the choice" with test_tabs {
  play(() => {
    Forum { budi, puzzle, thread, .. } = Forum.on_row_1()
    tab = open_thread(budi, puzzle, thread)
    choose(tab, "Ayu")
    expect tab.is_focused("Your reply") and reply_box(tab) == (["Answering Ayu"], "")
    tab.type("Your reply", "Why there?")
    tab.set_network(each(:ok, :lost_reply(1)))
    tab.click("Reply")
    expect becomes_true(30s, () => reply_box(tab) == ([], ""))
    wait(1s)
    tab.type("Your reply", "Oh, I see")
    tab.click("Reply")
    expect lines(tab)[2..] == ["Ayu: Start with the 1", "Why there?", "Oh, I see"]
  })
}

test "a choice that's made while an answer is on its way stays, even of the same comment"
    with test_tabs {
  (author, words) = each(("Citra", "Nice start"), ("Ayu", "Start with the 1"))
  play(() => {
    Forum { budi, puzzle, thread, .. } = Forum.on_row_1()
    tab = open_thread(budi, puzzle, thread)
    choose(tab, "Ayu")
    tab.type("Your reply", "Why there?")
    tab.set_network(:late_request(5s), only: "comments/reply")
    tab.click("Reply")
    choose(tab, author)
    tab.type("Your reply", "Thanks")
    expect lines(tab).size == 2
    wait(6s)
    expect reply_box(tab) == (["Answering {author}"], "Thanks")

    tab.click("Reply")
    expect lines(tab)[2..] == ["Ayu: Start with the 1", "Why there?", "{author}: {words}", "Thanks"]
    expect reply_box(tab) == ([], "")
  })
}

test "one's own comment can be chosen by keyboard, and cancelling keeps what's typed"
    with test_tabs {
  play(() => {
    Forum { ayu, puzzle, thread, .. } = Forum.on_row_1()
    tab = open_thread(ayu, puzzle, thread)
    tab.type("Your reply", "Or the 4")
    tab.focus("Options for Ayu's comment")
    for _ in 0..2 { tab.press("enter") }
    expect tab.is_focused("Your reply") and reply_box(tab) == (["Answering Ayu"], "Or the 4")
    for key in ["shift+tab", "enter"] { tab.press(key) }
    expect tab.is_focused("Your reply") and reply_box(tab) == ([], "Or the 4")
    tab.click("Reply")
    expect lines(tab) == ["Start with the 1", "Nice start", "Or the 4"]
  })
}

test "on a phone, choosing brings the whole reply box out from behind the bar at the bottom"
    with test_tabs {
  set_time_limit(2m)
  play(() => {
    Forum { budi, puzzle, thread, .. } = Forum.on_row_1()
    tab = open_thread(budi, puzzle, thread)
    tab.resize(360, 640)
    choose(tab, "Citra")
    wait(1s)
    (form, bar) = (tab.bounding_box(css("#reply-form")), tab.bounding_box(css(".shell nav")))
    expect tab.is_focused("Your reply") and form.y > 60.0 and form.y + form.height <= bar.y
  })
}

test "leaving the thread clears the choice, whichever way it's left" with test_tabs {
  way_out = each("All conversations", "Go to conversation B", "Puzzles")
  play(() => {
    Forum { ayu, budi, puzzle, thread, .. } = Forum.on_row_1()
    _ = ayu.send(Server.threads.start(puzzle, Patch { ..row_1, left: 3 }, "The top right"))
    tab = open_thread(budi, puzzle, thread)
    choose(tab, "Citra")
    tab.click(way_out)
    wait(1s)
    expect tab.count(css("#answering")) == 0 and not tab.screen().contains("removed")
    if way_out == "Puzzles" { tab.back() } else { tab.click("Go to conversation A") }
    expect lines(tab) == ["Start with the 1", "Nice start"] and reply_box(tab) == ([], "")
  })
}

test "an answer to a comment that has since been removed isn't posted, and its words stay"
    with test_tabs {
  has_heard = each(true, false)
  play(() => {
    Forum { sari, budi, citra, puzzle, thread, reply, .. } = Forum.on_row_1()
    tab = open_thread(budi, puzzle, thread)
    choose(tab, "Ayu")
    tab.type("Your reply", "Thanks")
    choose(tab, "Citra")
    expect reply_box(tab) == (["Answering Citra"], "Thanks")

    if not has_heard { tab.set_network(:offline) }
    remove(citra, thread, reply, "Nice start")
    wait(2s)
    expect reply_box(tab).0
      == [if has_heard { "Answering a removed comment" } else { "Answering Citra" }]
    tab.click("Reply")
    tab.set_network(:ok)
    expect becomes_true(30s, () => tab.is_visible("That comment has been removed."))
    expect tab.value("Your reply") == "Thanks" and texts_in(sari, thread) == ["Start with the 1"]

    wait(1s)
    click_all(tab, ["Cancel answering", "Reply"])
    expect lines(tab) == ["Start with the 1", "Thanks"]
  })
}

test "nor is one to a comment that has since been held from its sender" with test_tabs {
  play(() => {
    Forum { sari, ayu, budi, puzzle, thread, reply, .. } = Forum.on_row_1()
    tab = open_thread(budi, puzzle, thread)
    choose(tab, "Citra")
    tab.type("Your reply", "Thanks")
    report(ayu, thread, reply, rows_1_to_3)
    wait(2s)
    tab.click("Reply")
    expect tab.has_text(css("#talk form"), "That comment is held as a possible spoiler")
    expect reply_box(tab) == (["Answering Citra"], "Thanks") and texts_in(sari, thread).size == 2
  })
}

test "the words stay even if the thread goes with the comment that's being answered"
    with test_tabs {
  has_heard = each(true, false)
  play(() => {
    Forum { ayu, budi, puzzle, .. } = Forum.on_row_1()
    second = ayu.send(Server.threads.start(puzzle, row_1, "Oops"))
    tab = open_thread(budi, puzzle, second)
    choose(tab, "Ayu")
    tab.type("Your reply", "Never mind")
    if not has_heard { tab.set_network(:offline) }
    ayu.send(Server.comments.remove_own(second))
    wait(2s)
    expect not tab.is_visible("That conversation has been removed.")
    tab.click("Reply")
    tab.set_network(:ok)
    expect becomes_true(
      30s,
      () => tab.has_text(css("#reply-form"), "That conversation has been removed."),
    )
    expect tab.has_text(css("#talk"), "The comment that you were answering has been removed")
    expect reply_box(tab) == (["Answering a removed comment"], "Never mind")
    expect lines(tab).is_empty() and not tab.is_visible("Cancel answering")

    wait(1s)
    tab.click("All conversations")
    expect tab.texts(css(".thread small")) == ["Ayu · 2 comments"] and not tab.is_visible("Reply")
  })
}

test "those words outlast a touch of the board that opens a new comment" with test_tabs {
  set_time_limit(2m)
  (is_artist, is_by_finger) = (each(false, true), each(false, true))
  play(() => {
    Forum { sari, ayu, citra, puzzle, .. } = Forum.on_row_1()
    mark(citra, puzzle, chair)
    second = ayu.send(Server.threads.start(puzzle, row_1, "Oops"))
    tab = open_thread(if is_artist { sari } else { citra }, puzzle, second)
    if is_by_finger { tab.resize(360, 640) }
    choose(tab, "Ayu")
    tab.type("Your reply", "Never mind")
    ayu.send(Server.comments.remove_own(second))
    wait(2s)

    if is_by_finger { tab.tap(square(3, 2)) } else { tab.click(square(3, 2)) }
    expect tab.is_visible("Row 3, column 2") and not tab.is_visible("Reply")
    if is_by_finger { tab.tap("Cancel") } else { tab.click("Cancel") }
    expect reply_box(tab) == (["Answering a removed comment"], "Never mind")
  })
}

// What can come between typing an answer and sending it. A choice is a report or a widening.
type Detour = touch_board | begin_choice | cancel | thread_goes

fn take_detour(tab: BrowserTab, detour: Detour, ayu: TestClient, thread: Str) {
  has_thread = tab.is_visible("Options for Ayu's comment")
  match detour {
    :touch_board => tab.click(square(3, 2))
    :begin_choice if tab.is_visible("Widen the outline") => tab.click("Widen the outline")
    :begin_choice if has_thread and not tab.is_visible("Widen") => begin_report(tab, "Ayu")
    :cancel if tab.is_visible(cancel_button()) => tab.click(cancel_button())
    :thread_goes if has_thread => ayu.send(Server.comments.remove_own(thread))
    else => {}
  }

  wait(2s)
}

fn cancel_button() -> Text { css("#talk button:not([aria-label])", text: "Cancel") }

test "an answer's words stay in the box through anything but sending them or leaving"
    with test_tabs {
  set_time_limit(5m)
  is_artist = each(false, true)
  detours = [each(Detour.all), each(Detour.all), each(Detour.cancel, :touch_board), :cancel]
  play(() => {
    Forum { sari, ayu, citra, puzzle, .. } = Forum.on_row_1()
    mark(citra, puzzle, chair)
    second = ayu.send(Server.threads.start(puzzle, row_1, "Oops"))
    tab = open_thread(if is_artist { sari } else { citra }, puzzle, second)
    choose(tab, "Ayu")
    tab.type("Your reply", "Never mind")
    for detour in detours { take_detour(tab, detour, ayu, second) }
    answering = if detours.has(:thread_goes) { "a removed comment" } else { "Ayu" }
    expect reply_box(tab) == (["Answering {answering}"], "Never mind")
  })
}

test "a thread that closes forgets the choice, and shows no quotation" with test_tabs {
  play(() => {
    Forum { sari, budi, puzzle, thread, .. } = Forum.on_row_1()
    _ = replied(budi, thread, "Why there?", answering: thread)
    tab = open_thread(budi, puzzle, thread)
    choose(tab, "Ayu")
    sari.send(Server.threads.widen(thread, rows_1_to_3))
    expect becomes_true(5s, () => tab.is_visible("8 squares left to mark"))
    expect not tab.screen().contains("Start with") and not tab.is_visible("Reply")
    mark(budi, puzzle, rows_1_to_3_solved)
    expect becomes_true(5s, () => quotations(tab) == ["Ayu: Start with the 1"])
    expect reply_box(tab) == ([], "")
  })
}
