// Takes generated steps on the real server and in a plain model of the brief, and compares what
// everyone then sees. That covers what the proofs don't: signing in, the wire format and restarts.
import calls { Seen }
import server/scenarios { TestClient, kill, start }
import ../share/grid { Change, Mark, Square, chair }
import ../share/patch { Patch }
import ./account { joined, signed_in }
import ./drafts { as_artist }
import ./main { play }
import ./publishing { published }
import ./solving { marks_of }
import ./threads { comments_in, gists_on, texts_in }

with scenarios

type Person = ayu | admin | sari

// The chair has 5 rows and 4 columns, so the last of these goes outside it.
table Area | patch: Patch {
  back     | Patch { top: 1, left: 0, bottom: 1, right: 1 }
  corner   | Patch { top: 0, left: 0, bottom: 1, right: 1 }
  gap      | Patch { top: 4, left: 2, bottom: 4, right: 2 }
  lower    | Patch { top: 1, left: 0, bottom: 4, right: 3 }
  whole    | Patch { top: 0, left: 0, bottom: 4, right: 3 }
  too_wide | Patch { top: 0, left: 0, bottom: 4, right: 4 }
}

type Step =
  | solve(Area)
  | paint(Area, Mark)
  | comment(Area)
  | reply(thread: u8)
  | remove(thread: u8, comment: u8)
  | remove_own(thread: u8)
  | remove_all(thread: u8, comment: u8)
  | widen(thread: u8, area: Area)
  | crash

type Steps = List<(Person, Step)> where it.size <= 24

data Said { author: Person, text: Text }
data Talk { id: Text, patch: Patch, comments: List<Said> }
data Model { marks: Map<(Person, Square), Mark> = Map(), talks: List<Talk> = [] }

test "the server agrees with a plain model of the forum" (steps: Steps) {
  set_time_limit(2m)
  play(() => {
    clients = [joined("ayu"), signed_in("admin"), as_artist()]
    puzzle = published(clients[Int(Person.sari)])
    var model = Model {}
    for i, (person, step) in steps {
      if model.talks.is_empty() {
        model.take_step(clients, :sari, puzzle, :comment(:back), "Welcome")
      }

      model.take_step(clients, person, puzzle, step, "Step {i}")
      for viewer in Person.all { model.expect_view(clients[Int(viewer)], viewer, puzzle) }
    }
  })
}

fn Model.take_step(
  edit self,
  clients: [TestClient],
  person: Person,
  puzzle: Str,
  step: Step,
  text: comments.CommentText,
) {
  (client, artist) = (clients[Int(person)], clients[Int(Person.sari)])
  match step {
    :solve(area) => @save(client, person, puzzle, area, none)
    :paint(area, mark) => @save(client, person, puzzle, area, mark)
    :comment(area) => {
      reply = client.post_call(Server.threads.start(puzzle, area.patch, text))
      is_allowed = area != :too_wide and @is_open(person, area.patch)
      expect was_accepted(reply) == is_allowed
      if is_allowed {
        @talks.push(Talk {
          id: reply.text_at(""),
          patch: area.patch,
          comments: [Said { author: person, text }],
        })
      }
    }
    :reply(thread) => {
      at = Int(thread) % @talks.size
      is_allowed = @is_open(person, @talks[at].patch)
      expect was_accepted(client.post_call(Server.comments.reply(@talks[at].id, text)))
        == is_allowed
      if is_allowed { @talks[at].comments.push(Said { author: person, text }) }
    }
    :remove(thread, comment) => {
      (at, position) = @choose(thread, comment)
      is_allowed = @is_open(person, @talks[at].patch)
        and (@talks[at].comments[position].author == person or person is :sari | :admin)
      seen = Seen.of(comments_in(artist, @talks[at].id)[position].comment)
      expect was_accepted(client.post_call(Server.comments.remove(seen))) == is_allowed
      if is_allowed { @talks[at].comments.remove(position) }
    }
    :remove_own(thread) => {
      edit talk = @talks[Int(thread) % @talks.size]
      expect client.post_call(Server.comments.remove_own(talk.id)).status()
        == if talk.comments.any(it => it.author == person) { 200 } else { 404 }
      talk.comments.retain(it => it.author != person)
    }
    :remove_all(thread, comment) => {
      (at, position) = @choose(thread, comment)
      author = @talks[at].comments[position].author
      is_allowed = person == :sari and author != :sari
      id = copy comments_in(artist, @talks[at].id)[position].comment.id
      expect was_accepted(client.post_call(Server.comments.remove_all(@talks[at].id, id)))
        == is_allowed
      if is_allowed {
        for edit talk in @talks { talk.comments.retain(it => it.author != author) }
      }
    }
    :widen(thread, area) => {
      edit talk = @talks[Int(thread) % @talks.size]
      grows = talk.patch.squares().all(square => area.patch.squares().has(square))
      is_allowed = person == :sari and area != :too_wide and grows
      expect was_accepted(client.post_call(Server.threads.widen(talk.id, area.patch))) == is_allowed
      if is_allowed { talk.patch = area.patch }
    }
    :crash => {
      kill()
      start([])
    }
  }

  @talks.retain(talk => not talk.comments.is_empty())
}

fn Model.choose(self, thread: u8, comment: u8) -> (Int, Int) {
  at = Int(thread) % @talks.size
  (at, Int(comment) % @talks[at].comments.size)
}

// Without a mark, each square gets its right one.
fn Model.save(edit self, client: TestClient, person: Person, puzzle: Str, area: Area, mark: Mark?) {
  changes =
    area.patch.squares().map(square => Change { square, mark: mark else right_mark(square) })
  is_allowed = person != :sari and area != :too_wide
  expect was_accepted(client.post_call(Server.solving.save_marks(puzzle, changes))) == is_allowed
  if is_allowed {
    for change in changes { @marks[(person, change.square)] = change.mark }
  }
}

fn Model.expect_view(self, client: TestClient, person: Person, puzzle: Str) {
  expect marks_of(client, puzzle).marks
    == Area.whole.patch.squares().map(square => @mark(person, square))
  outlines = client.send(Server.threads.list(puzzle))
  expect outlines.map(it => (it.patch, it.comment_count))
    == @talks.map(it => (it.patch, Int(it.comments.size)))
  for i, talk in @talks {
    expect client.send(Server.comments.has_own(talk.id))
      == talk.comments.any(it => it.author == person)
    if @is_open(person, talk.patch) {
      texts = talk.comments.map(it => it.text)
      expect texts_in(client, talk.id) == texts and gists_on(client, puzzle)[i] == texts[0]
    } else {
      expect outlines[i].preview is none
      expect texts_in(client, talk.id) fails e and e.kind is :forbidden
    }
  }
}

fn Model.is_open(self, person: Person, patch: Patch) -> Bool {
  patch.squares().all(square => @mark(person, square) == right_mark(square))
}

fn Model.mark(self, person: Person, square: Square) -> Mark {
  if person == :sari { right_mark(square) } else { @marks.get((person, square)) else :blank }
}

fn right_mark(square: Square) -> Mark {
  if chair.words().list()[square.row].bytes.get(square.column) == '#' { :filled } else { :empty }
}

// A route has to refuse by itself, and not by breaking a rule or panicking.
fn was_accepted(reply: scenarios.Reply) -> Bool {
  if reply.status() == 200 { return true }
  expect reply.text_at("kind") is "invalid" | "forbidden"
  false
}
