// Writing, reading, reporting and deciding, by the calls that the page would make.
import calls { Edit, Seen }
import server/scenarios { Call, TestClient }
import ../../share/patch { Patch }
import ../comments { CommentText, Readable }
import ../deciding { Case, HeldComment }
import ../gallery
import ../reports { NoteText, Outcome, Sent }
import ../threads

// Returns the reply's id.
pub fn replied(
  author: TestClient,
  thread: Str,
  text: CommentText,
  answering: Text? = none,
) -> Text {
  author.send(Server.comments.reply(thread, text, answering))
  author.send(Server.comments.list(thread)).last()?.id else panic("it was just added")
}

pub fn reword(author: TestClient, thread: Str, id: Str, was: CommentText, text: CommentText) {
  _ = author.send(Server.comments.update(thread, id, Edit.of(was, text)))
}

// For a thread in which nothing is held from this client.
pub fn comments_in(client: TestClient, thread: Str) -> List<Readable> {
  client.send(Server.comments.list(thread)).map(post => {
    :readable(body) = post.body else panic("a comment is held")
    body
  })
}

// A comment that's held from this client is given as its hold.
pub fn texts_in(client: TestClient, thread: Str) -> List<Text> {
  client.send(Server.comments.list(thread)).map(post => match post.body {
    :readable(body) => Text(body.comment.text)
    :held(hold) => held(hold)
  })
}

pub fn held(hold: Patch) -> Text { "Held as a possible spoiler · {hold.label()}" }

// The same for each open thread's line in the list.
pub fn gists_on(client: TestClient, puzzle: Str) -> List<Text?> {
  client.send(Server.threads.list(puzzle)).map(outline => outline.preview.map(it => match it.gist {
    :words(words) => words
    :held(hold) => held(hold)
  }))
}

// Tries each way into the puzzle's first thread.
pub fn expect_closed(client: TestClient, puzzle: Str) {
  outline = copy client.send(Server.threads.list(puzzle))[0]
  expect not outline.is_open()
  expect texts_in(client, outline.id) fails e and e.message.contains("opens once you've saved")
  expect client.send(Server.comments.reply(outline.id, "Hi")) fails e and e.kind is :forbidden
}

// For the puzzle's first thread. The gallery has to agree with the list.
pub fn is_new_to(client: TestClient, puzzle: Str) -> Bool {
  has_news = client.send(Server.threads.list(puzzle))[0].has_news
  expect client.send(Server.gallery.list(none)).cards[0].new_count == if has_news { 1 } else { 0 }
  has_news
}

// ## Reports

pub fn report(sender: TestClient, thread: Str, comment: Str, area: Patch, note: NoteText = "") {
  sender.send(Server.reports.send(thread, comment, area, note))
}

pub fn sent_by(sender: TestClient, puzzle: Str) -> List<Sent> {
  sender.send(Server.reports.mine(puzzle))
}

pub fn outcomes(sender: TestClient, puzzle: Str) -> List<Outcome?> {
  sent_by(sender, puzzle).map(it => it.outcome)
}

pub fn withdraw_latest(sender: TestClient, puzzle: Str) {
  Sent { thread_id, comment_id, id, .. } = sent_by(sender, puzzle)[0]
  sender.send(Server.reports.withdraw(thread_id, comment_id, id))
}

pub fn held_for(artist: TestClient) -> List<HeldComment> { artist.send(Server.deciding.list()) }

pub type Decision = widen | remove | dismiss

pub fn call_to_decide(client: TestClient, decision: Decision, case: Case) -> Call {
  match decision {
    :widen => client.new_call(Server.deciding.widen(Seen.of(case)))
    :remove => client.new_call(Server.deciding.remove(Seen.of(case)))
    :dismiss => client.new_call(Server.deciding.dismiss(Seen.of(case)))
  }
}

// Decides on the comment that has waited longest.
pub fn decide(artist: TestClient, decision: Decision) {
  expect call_to_decide(artist, decision, held_for(artist)[0].case).send().status() == 200
}
