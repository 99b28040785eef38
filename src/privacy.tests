// `two_worlds.run` can't take a picture as its secret, since it compares whole replies, and another
// picture has other numbers. So these tests play both worlds themselves, and leave out the numbers.
import calls { Edit, Seen }
import server/scenarios { Call, TestClient, served_routes }
import ../share/grid { chair }
import ../share/patch { corner }
import ./deciding { Case }
import ./helpers/accounts { as_artist, joined, signed_in }
import ./helpers/puzzles { changes_for, drawn, mark, requests_for_draft }
import ./helpers/talk { Decision, call_to_decide }
import ./main { play }
import ./publishing
import ./reading
import ./reports
import ./solving

with scenarios

const shelf = "#... #... #### #... ####"

// Two of these marks are wrong for the chair, and a third for the shelf. All three are in `legs`.
const almost = "#... #... #### #..# ####"
const legs = Patch { top: 3, left: 0, bottom: 4, right: 3 }

test "only its numbers tell which picture was published, or which marks are wrong" {
  (name, marks) = (each("Ayu", "admin"), each(none, some(almost)))
  expect replies_to(name, marks, chair) == replies_to(name, marks, shelf)
}

// Sari publishes the picture and starts two threads. Then the outsider calls every route.
fn replies_to(name: Str, marks: Str?, rows: Str) -> List<Text> {
  var replies = List<Text>()
  play(() => {
    (sari, outsider) = (as_artist(), if name == "admin" { signed_in(name) } else { joined(name) })
    draft = drawn(sari, "Kursi", rows)
    puzzle = sari.send(Server.publishing.publish(Seen.of(draft)))
    thread_ids = [corner, legs].map(area => sari.send(Server.threads.start(puzzle, area, "Look")))
    if marks is some(saved) { mark(outsider, puzzle, saved) }

    requests = requests_about(outsider, puzzle, thread_ids) + requests_for_draft(outsider, draft)
    expect routes_left_out(requests) == []

    // Each world has its own ids and times.
    var ids = [puzzle] + thread_ids
    for request in requests {
      reply = request.send()
      if request.path == "/_calls/drafts/begin" and reply.status() == 200 { ids.push(reply.body) }
      var body = without(without(reply.body, `"clues":`, '}'), `"written_at":`, ',')
      for i, id in ids { body = body.replace(id, "id {i}") }
      replies.push("{request.path} {reply.status()} {body}")
    }
  })

  replies
}

fn requests_about(client: TestClient, puzzle: Str, thread_ids: [Text]) -> List<Call> {
  about_puzzle: List<Call> = [
    client.new_call(Server.gallery.list(none)),
    client.new_call(Server.solving.sheet(puzzle)),
    client.new_call(Server.solving.finishers(puzzle)),
    client.new_call(Server.threads.list(puzzle)),
    client.new_call(Server.reports.mine(puzzle)),
    client.new_call(Server.deciding.count()),
    client.new_call(Server.deciding.list()),
    client.new_call(Server.threads.start(puzzle, legs, "Hi")),
    client.new_call(Server.publishing.rename(puzzle, Edit.of("Kursi", "Rak"))),
    client.new_call(Server.solving.save_marks(puzzle, changes_for(almost))),
  ]

  about_puzzle + thread_ids.flat_map(
    id => [
      client.new_call(Server.comments.list(id)),
      client.new_call(Server.comments.has_own(id)),
      client.new_call(Server.reports.send(id, id, Patch.whole(4, 5), "")),
      client.new_call(Server.reports.withdraw(id, id, id)),
      client.new_call(Server.comments.reply(id, "Hi")),
      client.new_call(Server.comments.reply(id, "Hi", id)),
      client.new_call(Server.comments.update(id, id, Edit.of("Look", "Hi"))),
      client.new_call(Server.comments.remove(Seen.of(comments.CommentVersion {
        thread_id: id,
        id,
        text: "Look",
      }))),
      client.new_call(Server.comments.remove_own(id)),
      client.new_call(Server.comments.remove_all(id, id)),
      client.new_call(Server.reading.mark_read(id, id)),
      client.new_call(Server.threads.widen(id, Patch.whole(4, 5))),
    ]
      + Decision.all.map(decision => {
        case = Case { thread_id: id, comment_id: id, text: "Look", patch: corner, report_ids: [] }
        call_to_decide(client, decision, case)
      })
  )
}

// A new route fails the test until it's called above, unless it's Stet's own or about accounts.
fn routes_left_out(requests: [Call]) -> List<Text> {
  exempt: [Str] = ["account", "people", "reset", "live", "session", "sign_out"]
  served_routes().map(route => route.1).filter(path => {
    path.strip_prefix("/_calls/") is some(name)
      and not exempt.has(name.cut('/').0)
      and not requests.any(request => request.path == path)
  })
}

// Cuts out a field, from its name to the first `end` after that.
fn without(body: Str, field: Str, end: u8) -> Text {
  (before, some(rest)) = body.cut_text(field) else return body
  "{before}{rest.cut(end).1 else ""}"
}
