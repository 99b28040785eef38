// Takes generated steps on the real server and in a plain model of the brief, and compares what
// everyone then sees. That covers what the proofs don't: signing in, the wire format and restarts.
import calls { Edit, Seen }
import server/scenarios { TestClient, kill, start }
import ../share/grid { Change, Mark, Square, chair }
import ../share/patch { Patch }
import ./deciding
import ./helpers/accounts { as_artist, joined, signed_in }
import ./helpers/puzzles { mark, marks_of, published, whole }
import ./helpers/talk {
  Decision, call_to_decide, comments_in, gists_on, held, held_for, sent_by, texts_in,
}
import ./main { play }
import ./reports
import ./solving
import ./state { Outcome }
import ./threads

with scenarios

type Person = ayu | admin | sari

// The chair has 5 rows and 4 columns, so the last of these goes outside it.
table Area | patch: Patch {
  back     | Patch { top: 1, left: 0, bottom: 1, right: 1 }
  corner   | Patch { top: 0, left: 0, bottom: 1, right: 1 }
  gap      | Patch { top: 4, left: 2, bottom: 4, right: 2 }
  lower    | Patch { top: 1, left: 0, bottom: 4, right: 3 }
  whole    | Patch { top: 0, left: 0, bottom: 4, right: 3 }
  too_wide | Patch { top: 0, left: 0, bottom: 4, right: 4 }
}

type Step =
  | solve(Area)
  | paint(Area, Mark)
  | comment(Area)
  | reply(thread: u8)
  | remove(thread: u8, comment: u8)
  | remove_own(thread: u8)
  | remove_all(thread: u8, comment: u8)
  | widen(thread: u8, area: Area)
  | crash
  | reword(thread: u8, comment: u8, is_same: Bool)
  | report(thread: u8, comment: u8, area: Area)
  | withdraw(report: u8)
  | decide(report: u8, decision: Decision)
  | answer(thread: u8, chosen_thread: u8, comment: u8)

type Steps = List<(Person, Step)> where it.size <= 24

data Said {
  id: Text,
  author: Person,
  text: Text,
  is_dismissed: Bool = false,
  answers: Text? = none,
}

data Talk { id: Text, patch: Patch, comments: List<Said>, is_widened: Bool = false }
data Flag { sender: Person, talk_id: Text, comment_id: Text, patch: Patch, note: Text }

// The oldest is first in each list.
data Model {
  marks: Map<(Person, Square), Mark> = Map(),
  talks: List<Talk> = [],
  waiting: List<Flag> = [],
  settled: List<(Flag, Outcome)> = [],
}

test "the server agrees with a plain model of the forum" (steps: Steps) {
  set_time_limit(2m)
  compare(steps)
}

// Generated steps seldom get as far as a report by themselves.
test "the server agrees with the model once comments are held" (steps: Steps) {
  set_time_limit(2m)
  opening: List<(Person, Step)> = [
    (:ayu, :solve(:corner)),
    (:admin, :solve(:lower)),
    (:ayu, :reply(0)),
    (:admin, :reply(0)),
    (:ayu, :report(0, 0, :corner)),
    (:admin, :report(0, 2, :lower)),
    (:ayu, :answer(0, 0, 0)),
  ]

  compare(opening + steps)
}

fn compare(steps: [(Person, Step)]) {
  play(() => {
    clients: List<TestClient> = [joined("Ayu"), signed_in("admin"), as_artist()]
    puzzle = published(clients[Int(Person.sari)])
    var model = Model {}
    for i, (person, step) in steps {
      if model.talks.is_empty() {
        model.take_step(Turn { clients, puzzle, person: :sari, text: "Welcome" }, :comment(:back))
      }

      model.take_step(Turn { clients, puzzle, person, text: "Step {i}" }, step)
      for viewer in Person.all {
        model.expect_view(clients[Int(viewer)], viewer, puzzle)
        model.expect_reports(clients[Int(viewer)], viewer, puzzle)
      }
    }
  })
}

// ## Steps
// Each `try_` makes its call, expects the reply that the model predicts, and updates the model.

// Who is taking a step, and the words that they use if it needs any.
data Turn { clients: List<TestClient>, puzzle: Text, person: Person, text: comments.CommentText }

fn Turn.client(self) -> TestClient { @clients[Int(@person)] }
fn Turn.artist(self) -> TestClient { @clients[Int(Person.sari)] }

fn Model.take_step(edit self, turn: Turn, step: Step) {
  match step {
    :solve(area) => @try_marks(turn, area, none)
    :paint(area, mark) => @try_marks(turn, area, mark)
    :comment(area) => @try_comment(turn, area)
    :reply(thread) => @try_reply(turn, thread)
    :answer(thread, chosen_thread, comment) => @try_answer(turn, thread, chosen_thread, comment)
    :remove(thread, comment) => @try_remove(turn, thread, comment)
    :remove_own(thread) => @try_remove_own(turn, thread)
    :remove_all(thread, comment) => @try_remove_all(turn, thread, comment)
    :widen(thread, area) => @try_widen(turn, thread, area)
    :reword(thread, comment, is_same) => @try_reword(turn, thread, comment, is_same)
    :report(thread, comment, area) => @try_report(turn, thread, comment, area)
    :withdraw(report) => @try_withdraw(turn, report)
    :decide(report, decision) => @try_decide(turn, report, decision)
    :crash => {
      kill()
      start([])
    }
  }

  @talks.retain(talk => not talk.comments.is_empty())
  left = @talks.flat_map(talk => talk.comments.map(it => it.id))
  @settle(:removed, flag => not left.has(flag.comment_id))
}

// Without a mark, each square gets its right one.
fn Model.try_marks(edit self, turn: Turn, area: Area, mark: Mark?) {
  Turn { person, puzzle, .. } = turn
  changes =
    area.patch.squares().map(square => Change { square, mark: mark else right_mark(square) })
  is_allowed = person != :sari and area != :too_wide
  expect was_accepted(turn.client().post_call(Server.solving.save_marks(puzzle, changes)))
    == is_allowed
  if is_allowed {
    for change in changes { @marks[(person, change.square)] = change.mark }
  }
}

fn Model.try_comment(edit self, turn: Turn, area: Area) {
  Turn { person, puzzle, text, .. } = turn
  reply = turn.client().post_call(Server.threads.start(puzzle, area.patch, text))
  is_allowed = area != :too_wide and @is_open(person, area.patch)
  expect was_accepted(reply) == is_allowed
  if is_allowed {
    @talks.push(Talk {
      id: reply.text_at(""),
      patch: area.patch,
      comments: [Said { id: reply.text_at(""), author: person, text }],
    })
  }
}

fn Model.try_reply(edit self, turn: Turn, thread: u8) {
  Turn { person, text, .. } = turn
  at = Int(thread) % @talks.size
  is_allowed = @is_open(person, @talks[at].patch)
  expect was_accepted(turn.client().post_call(Server.comments.reply(@talks[at].id, text)))
    == is_allowed
  if is_allowed {
    id = copy comments_in(turn.artist(), @talks[at].id)[@talks[at].comments.size].comment.id
    @talks[at].comments.push(Said { id, author: person, text })
  }
}

fn Model.try_answer(edit self, turn: Turn, thread: u8, chosen_thread: u8, comment: u8) {
  Turn { person, text, .. } = turn
  (at, (chosen_at, position)) = (Int(thread) % @talks.size, @choose(chosen_thread, comment))
  chosen = copy @talks[chosen_at].comments[position]
  reply = turn.client().post_call(Server.comments.reply(@talks[at].id, text, chosen.id))
  if chosen_at != at {
    expect reply.status() == if @is_open(person, @talks[at].patch) { 404 } else { 403 }
  } else if @can_read(person, @talks[at], chosen) {
    expect was_accepted(reply)
    id = copy comments_in(turn.artist(), @talks[at].id)[@talks[at].comments.size].comment.id
    @talks[at].comments.push(Said { id, author: person, text, answers: chosen.id })
  } else {
    expect not was_accepted(reply)
  }
}

fn Model.try_remove(edit self, turn: Turn, thread: u8, comment: u8) {
  Turn { person, .. } = turn
  (at, position) = @choose(thread, comment)
  is_allowed = @can_read(person, @talks[at], @talks[at].comments[position])
    and (@talks[at].comments[position].author == person or person is :sari | :admin)
  seen = Seen.of(comments_in(turn.artist(), @talks[at].id)[position].comment)
  expect was_accepted(turn.client().post_call(Server.comments.remove(seen))) == is_allowed
  if is_allowed { @talks[at].comments.remove(position) }
}

fn Model.try_remove_own(edit self, turn: Turn, thread: u8) {
  Turn { person, .. } = turn
  edit talk = @talks[Int(thread) % @talks.size]
  expect turn.client().post_call(Server.comments.remove_own(talk.id)).status()
    == if talk.comments.any(it => it.author == person) { 200 } else { 404 }
  talk.comments.retain(it => it.author != person)
}

fn Model.try_remove_all(edit self, turn: Turn, thread: u8, comment: u8) {
  Turn { person, .. } = turn
  (at, position) = @choose(thread, comment)
  author = @talks[at].comments[position].author
  is_allowed = person == :sari and author != :sari
  id = copy comments_in(turn.artist(), @talks[at].id)[position].comment.id
  expect was_accepted(turn.client().post_call(Server.comments.remove_all(@talks[at].id, id)))
    == is_allowed
  if is_allowed {
    for edit talk in @talks { talk.comments.retain(it => it.author != author) }
  }
}

fn Model.try_widen(edit self, turn: Turn, thread: u8, area: Area) {
  Turn { person, .. } = turn
  talk = copy @talks[Int(thread) % @talks.size]
  is_allowed = person == :sari and area != :too_wide and is_within(talk.patch, area.patch)
  expect was_accepted(turn.client().post_call(Server.threads.widen(talk.id, area.patch)))
    == is_allowed
  if is_allowed { @widen(talk.id, area.patch) }
}

fn Model.try_reword(edit self, turn: Turn, thread: u8, comment: u8, is_same: Bool) {
  Turn { person, text, .. } = turn
  (at, position) = @choose(thread, comment)
  said = copy @talks[at].comments[position]
  was = comments.CommentText.of(said.text) else panic("it was saved")
  change = Edit.of(was, if is_same { was } else { text })
  is_allowed = said.author == person and @is_open(person, @talks[at].patch)
  expect was_accepted(
    turn.client().post_call(Server.comments.update(@talks[at].id, said.id, change))
  ) == is_allowed
  if is_allowed and not is_same {
    @talks[at].comments[position] = Said { ..said, text, is_dismissed: false }
  }
}

fn Model.try_report(edit self, turn: Turn, thread: u8, comment: u8, area: Area) {
  Turn { person, text, .. } = turn
  (at, position) = @choose(thread, comment)
  (talk, said) = (copy @talks[at], copy @talks[at].comments[position])
  own = @waiting.filter(it => it.sender == person)
  is_allowed = person != :sari
    and @can_read(person, talk, said)
    and not said.is_dismissed
    and area != :too_wide
    and is_within(talk.patch, area.patch)
    and not is_within(area.patch, talk.patch)
    and own.size < 5
    and not own.any(it => it.comment_id == said.id)
  note = reports.NoteText.of(text) else panic("it's short")
  expect was_accepted(
    turn.client().post_call(Server.reports.send(talk.id, said.id, area.patch, note))
  ) == is_allowed
  if is_allowed {
    @waiting.push(Flag {
      sender: person,
      talk_id: talk.id,
      comment_id: said.id,
      patch: area.patch,
      note,
    })
  }
}

fn Model.try_withdraw(edit self, turn: Turn, report: u8) {
  Turn { person, puzzle, .. } = turn
  flag = @choose_flag(report) else return
  sent = sent_by(turn.clients[Int(flag.sender)], puzzle).first_where(it => it.note == flag.note)
    else panic("it's waiting")
  expect turn.client()
      .post_call(Server.reports.withdraw(flag.talk_id, flag.comment_id, sent.id))
      .status()
    == if person == flag.sender { 200 } else { 404 }
  if person == flag.sender { @waiting.retain(it => it != flag) }
}

fn Model.try_decide(edit self, turn: Turn, report: u8, decision: Decision) {
  Turn { person, .. } = turn
  flag = @choose_flag(report) else return
  listed = held_for(turn.artist()).first_where(it => it.case.comment_id == flag.comment_id)
    else panic("it's held")
  if person != :sari {
    expect not was_accepted(call_to_decide(turn.client(), decision, listed.case).send())
  }

  expect was_accepted(call_to_decide(turn.artist(), decision, listed.case).send())
  @decide(flag, decision)
}

// ## What everyone sees

fn Model.expect_view(self, client: TestClient, person: Person, puzzle: Str) {
  expect marks_of(client, puzzle).marks
    == Area.whole.patch.squares().map(square => @mark(person, square))
  outlines = client.send(Server.threads.list(puzzle))
  expect outlines.map(it => (it.patch, it.is_widened, it.comment_count))
    == @talks.map(it => (it.patch, it.is_widened, Int(it.comments.size)))
  for i, talk in @talks {
    expect client.send(Server.comments.has_own(talk.id))
      == talk.comments.any(it => it.author == person)
    if @is_open(person, talk.patch) {
      texts = talk.comments.map(it => {
        if @can_read(person, talk, it) { it.text } else { held(@hold(talk, it.id) else talk.patch) }
      })

      expect texts_in(client, talk.id) == texts and gists_on(client, puzzle)[i] == texts[0]
      for position, post in client.send(Server.comments.list(talk.id)) {
        expect post.id == talk.comments[position].id
        if post.body is :readable(body) {
          expect body.answered_id == talk.comments[position].answers
        }
      }
    } else {
      expect not outlines[i].is_open()
      expect texts_in(client, talk.id) fails e and e.kind is :forbidden
    }
  }
}

// Each note is different, and too few reports are settled for any to be forgotten.
fn Model.expect_reports(self, client: TestClient, person: Person, puzzle: Str) {
  waiting: List<(Flag, Outcome?)> = @waiting.map(flag => (flag, none))
  own = (waiting + @settled.map(((flag, outcome)) => (flag, some(outcome)))).filter(
    it => it.0.sender == person
  )
  expect sent_by(client, puzzle).map(it => (it.note, it.area, it.outcome)).sorted_by(it => it.0[..])
    == own.map(((flag, outcome)) => (flag.note, flag.patch, outcome)).sorted_by(it => it.0[..])

  if person == :ayu { return }
  received = if person == :sari { @waiting } else { [] }
  comment_ids = Set.of(received.map(it => it.comment_id)).into_list()
  expect client.send(Server.deciding.count()) == comment_ids.size
  expect held_for(client).map(it => it.reports.map(report => report.note))
    == comment_ids.map(id => received.filter(it => it.comment_id == id).map(it => it.note))
}

// ## The model's rules

fn Model.decide(edit self, flag: Flag, decision: Decision) {
  at = @talks.find_where(it => it.id == flag.talk_id) else panic("it has a report")
  match decision {
    :widen => {
      hold = @hold(@talks[at], flag.comment_id) else panic("it has a report")
      @widen(flag.talk_id, hold)
    }
    :remove => @talks[at].comments.retain(it => it.id != flag.comment_id)
    :dismiss => {
      for edit said in @talks[at].comments {
        if said.id == flag.comment_id { said.is_dismissed = true }
      }

      @settle(:dismissed, it => it.comment_id == flag.comment_id)
    }
  }
}

fn Model.widen(edit self, talk_id: Str, patch: Patch) {
  for edit talk in @talks {
    if talk.id == talk_id and talk.patch != patch {
      talk = Talk { ..talk, patch, is_widened: true }
    }
  }

  @settle(:widened, it => it.talk_id == talk_id and is_within(it.patch, patch))
}

fn Model.settle(edit self, outcome: Outcome, is_meant: fn(Flag) -> Bool) {
  @settled.append(@waiting.filter(is_meant).map(flag => (flag, outcome)))
  @waiting.retain(flag => not is_meant(flag))
}

fn Model.choose_flag(self, report: u8) -> Flag? {
  @waiting.get(Int(report) % max(@waiting.size, 1))
}

fn is_within(inner: Patch, outer: Patch) -> Bool {
  inner.squares().all(square => outer.squares().has(square))
}

fn Model.hold(self, talk: Talk, comment_id: Str) -> Patch? {
  reported = @waiting.filter(it => it.comment_id == comment_id).flat_map(it => it.patch.squares())
  if reported.is_empty() { return none }
  squares = reported + talk.patch.squares()
  (rows, columns) = (squares.map(it => it.row), squares.map(it => it.column))
  Patch {
    top: try rows.min(),
    left: try columns.min(),
    bottom: try rows.max(),
    right: try columns.max(),
  }
}

fn Model.can_read(self, person: Person, talk: Talk, said: Said) -> Bool {
  @is_open(person, talk.patch)
    and (said.author == person or @is_open(person, @hold(talk, said.id) else talk.patch))
}

fn Model.choose(self, thread: u8, comment: u8) -> (Int, Int) {
  at = Int(thread) % @talks.size
  (at, Int(comment) % @talks[at].comments.size)
}

fn Model.is_open(self, person: Person, patch: Patch) -> Bool {
  patch.squares().all(square => @mark(person, square) == right_mark(square))
}

fn Model.mark(self, person: Person, square: Square) -> Mark {
  if person == :sari { right_mark(square) } else { @marks.get((person, square)) else :blank }
}

fn right_mark(square: Square) -> Mark {
  if chair.words().list()[square.row].bytes.get(square.column) == '#' { :filled } else { :empty }
}

// A route has to refuse by itself, and not by breaking a rule or panicking.
fn was_accepted(reply: scenarios.Reply) -> Bool {
  if reply.status() == 200 { return true }
  expect reply.text_at("kind") is "invalid" | "forbidden"
  false
}
