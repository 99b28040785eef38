// Takes generated steps on the real server and in a plain model of the brief, and compares what
// everyone then sees. That covers what the proofs don't: signing in, the wire format and restarts.
import server/scenarios { TestClient, kill, start }
import ../share/grid { Change, Mark, Square, chair }
import ../share/patch { Patch }
import ./account { joined, signed_in }
import ./drafts { as_artist }
import ./main { play }
import ./publishing { published }
import ./solving { marks_of }
import ./threads { texts_in }

with scenarios

type Person = ayu | admin | sari

// The chair has 5 rows and 4 columns, so the last of these goes outside it.
table Area | patch: Patch {
  back     | Patch { top: 1, left: 0, bottom: 1, right: 1 }
  corner   | Patch { top: 0, left: 0, bottom: 1, right: 1 }
  gap      | Patch { top: 4, left: 2, bottom: 4, right: 2 }
  lower    | Patch { top: 1, left: 0, bottom: 4, right: 3 }
  whole    | Patch { top: 0, left: 0, bottom: 4, right: 3 }
  too_wide | Patch { top: 0, left: 0, bottom: 4, right: 4 }
}

type Step =
  | solve(Area)
  | paint(Area, Mark)
  | comment(Area)
  | reply(thread: u8)
  | widen(thread: u8, area: Area)
  | crash

type Steps = List<(Person, Step)> where it.size <= 24

data Talk { id: Text, patch: Patch, texts: List<Text> }
data Model { marks: Map<(Person, Square), Mark> = Map(), talks: List<Talk> = [] }

test "the server agrees with a plain model of the forum" (steps: Steps) {
  set_time_limit(2m)
  play(() => {
    clients = [joined("ayu"), signed_in("admin"), as_artist()]
    puzzle = published(clients[Int(Person.sari)])
    var model = Model {}
    model.take_step(clients[Int(Person.sari)], :sari, puzzle, :comment(:back), "Welcome")
    for i, (person, step) in steps {
      model.take_step(clients[Int(person)], person, puzzle, step, "Step {i}")
      for viewer in Person.all { model.expect_view(clients[Int(viewer)], viewer, puzzle) }
    }
  })
}

fn Model.take_step(
  edit self,
  client: TestClient,
  person: Person,
  puzzle: Str,
  step: Step,
  text: comments.CommentText,
) {
  match step {
    :solve(area) => @save(client, person, puzzle, area, none)
    :paint(area, mark) => @save(client, person, puzzle, area, mark)
    :comment(area) => {
      reply = client.post_call(Server.threads.start(puzzle, area.patch, text))
      is_allowed = area != :too_wide and @is_open(person, area.patch)
      expect was_accepted(reply) == is_allowed
      if is_allowed {
        @talks.push(Talk { id: reply.text_at(""), patch: area.patch, texts: [text] })
      }
    }
    :reply(thread) => {
      at = Int(thread) % @talks.size
      is_allowed = @is_open(person, @talks[at].patch)
      expect was_accepted(client.post_call(Server.comments.reply(@talks[at].id, text)))
        == is_allowed
      if is_allowed { @talks[at].texts.push(text) }
    }
    :widen(thread, area) => {
      edit talk = @talks[Int(thread) % @talks.size]
      grows = talk.patch.squares().all(square => area.patch.squares().has(square))
      is_allowed = person == :sari and area != :too_wide and grows
      expect was_accepted(client.post_call(Server.threads.widen(talk.id, area.patch))) == is_allowed
      if is_allowed { talk.patch = area.patch }
    }
    :crash => {
      kill()
      start([])
    }
  }
}

// Without a mark, each square gets its right one.
fn Model.save(edit self, client: TestClient, person: Person, puzzle: Str, area: Area, mark: Mark?) {
  changes =
    area.patch.squares().map(square => Change { square, mark: mark else right_mark(square) })
  is_allowed = person != :sari and area != :too_wide
  expect was_accepted(client.post_call(Server.solving.save_marks(puzzle, changes))) == is_allowed
  if is_allowed {
    for change in changes { @marks[(person, change.square)] = change.mark }
  }
}

fn Model.expect_view(self, client: TestClient, person: Person, puzzle: Str) {
  expect marks_of(client, puzzle).marks
    == Area.whole.patch.squares().map(square => @mark(person, square))
  outlines = client.send(Server.threads.list(puzzle))
  expect outlines.map(it => (it.patch, it.comment_count))
    == @talks.map(it => (it.patch, Int(it.texts.size)))
  for i, talk in @talks {
    if @is_open(person, talk.patch) {
      expect texts_in(client, talk.id) == talk.texts and outlines[i].preview?.words == talk.texts[0]
    } else {
      expect outlines[i].preview is none
      expect texts_in(client, talk.id) fails e and e.kind is :forbidden
    }
  }
}

fn Model.is_open(self, person: Person, patch: Patch) -> Bool {
  patch.squares().all(square => @mark(person, square) == right_mark(square))
}

fn Model.mark(self, person: Person, square: Square) -> Mark {
  if person == :sari { right_mark(square) } else { @marks.get((person, square)) else :blank }
}

fn right_mark(square: Square) -> Mark {
  if chair.words().list()[square.row].bytes.get(square.column) == '#' { :filled } else { :empty }
}

// A route has to refuse by itself, and not by breaking a rule or panicking.
fn was_accepted(reply: scenarios.Reply) -> Bool {
  if reply.status() == 200 { return true }
  expect reply.text_at("kind") is "invalid" | "forbidden"
  false
}
