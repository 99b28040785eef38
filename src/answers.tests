// Answering a comment that's been chosen, and the quotation above the answer.
import calls { Edit, Seen }
import tasks
import server/scenarios { TestClient, kill, start }
import ../share/patch { Patch }
import ./account { joined }
import ./comments { CommentText }
import ./drafts { as_artist }
import ./main { play }
import ./publishing { published }
import ./reading
import ./reports { replied, report, row_1, row_1_solved, rows_1_to_3 }
import ./solving { mark }
import ./threads { comments_in, texts_in }

with scenarios

// Sari has published the chair, and the others have solved row 1. Ayu has started `thread` there
// with "Start with the 1", which has the same id, and Citra's `reply` is "Nice start".
data Chat {
  sari: TestClient,
  ayu: TestClient,
  budi: TestClient,
  citra: TestClient,
  puzzle: Text,
  thread: Text,
  reply: Text,
}

fn Chat.new() -> Chat {
  (sari, ayu, budi, citra) = (as_artist(), joined("Ayu"), joined("Budi"), joined("Citra"))
  puzzle = published(sari)
  for solver in [copy ayu, copy budi, copy citra] { mark(solver, puzzle, row_1_solved) }
  thread = ayu.send(Server.threads.start(puzzle, row_1, "Start with the 1"))
  reply = replied(citra, thread, "Nice start")
  Chat { sari, ayu, budi, citra, puzzle, thread, reply }
}

// Returns the answer's id.
fn answered(author: TestClient, thread: Str, id: Text, text: CommentText) -> Text {
  author.send(Server.comments.reply(thread, text, id))
  author.send(Server.comments.list(thread)).last()?.id else panic("it was just added")
}

fn answered_ids(reader: TestClient, thread: Str) -> List<Text?> {
  comments_in(reader, thread).map(it => it.answered_id)
}

fn remove(person: TestClient, thread_id: Text, id: Text, text: CommentText) {
  person.send(Server.comments.remove(Seen.of(comments.Comment { thread_id, id, text })))
}

fn reword(author: TestClient, thread: Str, id: Str, was: CommentText, text: CommentText) {
  _ = author.send(Server.comments.update(thread, id, Edit.of(was, text)))
}

fn outline_for(reader: TestClient, puzzle: Str) -> threads.Outline {
  reader.send(Server.threads.list(puzzle))[0]
}

test "an answer is a reply that keeps pointing at its comment, through a restart, edits and removals" {
  play(() => {
    Chat { sari, ayu, budi, citra, puzzle, thread, reply } = Chat()
    for reader in [copy ayu, copy citra] { reader.send(Server.reading.mark_read(thread, reply)) }
    answer = answered(budi, thread, thread, "Why there?")
    expect [ayu, budi, citra].map(it => outline_for(it, puzzle).has_news) == [true, false, true]
    expect outline_for(sari, puzzle).comment_count == 3
    budi.send(Server.comments.reply(thread, "Oh, I see"))
    kill()
    start([])
    expect texts_in(ayu, thread) == ["Start with the 1", "Nice start", "Why there?", "Oh, I see"]
    expect answered_ids(ayu, thread) == [none, none, thread, none]

    reword(budi, thread, answer, "Why there?", "Why on the left?")
    remove(sari, thread, thread, "Start with the 1")
    expect answered_ids(ayu, thread) == [none, thread, none]
  })
}

test "an answer is refused unless its comment is in that thread, and nothing is saved" {
  play(() => {
    Chat { ayu, budi, puzzle, thread, reply, .. } = Chat()
    second = ayu.send(Server.threads.start(puzzle, Patch { ..row_1, right: 0 }, "The top left"))
    for id in [reply, copy thread, "", "x".repeat(40_000)] {
      expect budi.send(Server.comments.reply(second, "Why there?", id)) fails e
        and e.kind is :not_found
    }

    expect texts_in(ayu, second) == ["The top left"] and texts_in(ayu, thread).size == 2
  })
}

test "answers and replies share the limit of 100" {
  play(() => {
    Chat { budi, thread, reply, .. } = Chat()
    both = [Server.comments.reply(thread, "Why?", reply), Server.comments.reply(thread, "I see")]
    for i in 0..100 { budi.send(both[i % 2]) }
    for call in both {
      expect budi.send(call) fails e
        and e.message == "You can have up to 100 comments in one conversation."
    }

    expect texts_in(budi, thread).size == 102
  })
}

test "a held comment is only answered by those who can read it" {
  play(() => {
    Chat { sari, ayu, budi, citra, thread, .. } = Chat()
    report(citra, thread, thread, rows_1_to_3)
    answering = Server.comments.reply(thread, "Why there?", thread)
    expect budi.send(answering) fails e and e.message.starts_with("That comment is held")
    for reader in [ayu, copy sari] { reader.send(answering) }
    expect answered_ids(sari, thread) == [none, none, thread, thread]
  })
}

test "an answer that races its comment's removal is kept as an answer to it, or refused" {
  play(() => {
    Chat { sari, ayu, budi, citra, thread, reply, .. } = Chat()
    statuses = simulate(only: [], () => tasks.map_index(3, i => match i {
      0 => budi.post_call(Server.comments.reply(thread, "Thanks", reply)).status()
      1 => citra.post_call(Server.comments.remove_own(thread)).status()
      else => ayu.post_call(Server.comments.reply(thread, "Hello")).status()
    }))

    expect (statuses[0], statuses[1], statuses[2]) is (200 | 404, 200, 200)
    left = comments_in(sari, thread).filter(it => it.comment.text == "Thanks")
    expect left.map(it => it.answered_id) == if statuses[0] == 200 { [some(reply)] } else { [] }
  })
}
