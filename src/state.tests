// These tests break each rule in `State.rules` on purpose. The mutations never do, so nothing else
// would notice if a rule were weakened or removed.

import ../share/grid { chair, grid_of, picture_of }
import ../share/patch { corner }

const artist_rank = Role.artist.rank()

// Saves a puzzle without any of a mutation's checks.
fn publish(edit db: State, id: Str, artist_id: Str, rows: Str = chair) {
  picture = picture_of(rows)
  puzzle = Puzzle {
    artist_id,
    title: "Kursi",
    published_at: Moment.epoch(),
    width: picture.width,
    height: picture.height,
    clues: Clues(picture),
    difficulty: :steady,
  }

  db.puzzles.put(id, puzzle)
  db.solutions.put(id, Private(artist_id, Solution { picture }))
}

// Sari has published the chair, Ayu and Citra have solved its corner, and Ayu has commented on
// that.
fn sample_state() -> State {
  var db = State {}
  publish(edit db, "chair", "sari")
  for solver_id in ["ayu", "citra"] { set_marks(edit db, solver_id, "#.?? #.?? ???? ???? ????") }
  start(edit db, "first", "ayu", corner)
  db
}

// Returns whether the rules let `user_id` make this edit.
fn is_allowed(user_id: Str, role: Int = 0, make_edit: fn(edit State)) -> Bool {
  is_allowed_in(sample_state(), user_id, role, make_edit)
}

fn is_allowed_in(before: State, user_id: Str, role: Int = 0, make_edit: fn(edit State)) -> Bool {
  var after = copy before, tx = saved_state.fake_tx(user_id, Moment.epoch(), role)
  make_edit(edit after)
  saved_state.run_rules(before, after, edit tx)
  tx.broken_rule is none
}

test "only an artist can set someone else's name" {
  expect is_allowed("ayu", db => db.names.put("ayu", "Ayu"))
  expect not is_allowed("budi", db => db.names.put("ayu", "Ayu"))
  expect is_allowed("sari", artist_rank, db => db.names.put("ayu", "Ayu"))
}

// Returns the new account's id.
fn add_member(edit tx: saved_state.Tx, email: Str, role: Role) -> Text {
  id = members.add_account(edit tx, email, members.no_password(), database).id
  members.set_role(edit tx, id, role.rank(), members.allowed_by_app(), database)
  id
}

test "nobody renames another whom they couldn't disable" {
  (own_role, their_role) = (each(Role.solver, :artist, :admin), each(Role.solver, :artist, :admin))
  var after = State {}, tx = saved_state.fake_tx("ann", Moment.epoch(), own_role.rank())
  after.names.put(add_member(edit tx, "bo@example.com", their_role), "Renamed")
  saved_state.run_rules(State {}, after, edit tx)
  expect (tx.broken_rule is none) == ((own_role, their_role) is (:artist, :solver) | (:admin, _))
}

test "nobody takes an artist's or an admin's name" {
  their_role = each(Role.solver, :artist, :admin)
  var before = State {}, tx = saved_state.fake_tx("ann", Moment.epoch(), each(0, artist_rank))
  before.names.put(add_member(edit tx, "bo@example.com", their_role), "Bo")
  var after = copy before
  after.names.put("ann", "b o")
  saved_state.run_rules(before, after, edit tx)
  expect (tx.broken_rule is none) == (their_role == :solver)
}

test "only its artist changes a draft" {
  drawing = Private("sari", Drawing { title: "Kursi", picture: picture_of(chair) })
  expect is_allowed("sari", artist_rank, db => db.drafts.put(("sari", "new"), drawing))
  expect not is_allowed("wayan", artist_rank, db => db.drafts.put(("sari", "new"), drawing))
}

test "only an artist publishes, in their own name" {
  expect is_allowed("sari", artist_rank, db => publish(edit db, "new", "sari"))
  expect not is_allowed("ayu", db => publish(edit db, "new", "ayu"))
  expect not is_allowed("wayan", artist_rank, db => publish(edit db, "new", "sari"))
}

test "a published picture never changes" {
  stool = Private("sari", Solution { picture: picture_of(".... .... #### #..# #..#") })
  expect not is_allowed("sari", artist_rank, db => db.solutions.put("chair", stool))
  expect not is_allowed("sari", artist_rank, db => db.solutions.remove("chair"))
}

fn may_edit_chair(user_id: Str, make_edit: fn(edit Puzzle)) -> Bool {
  is_allowed(user_id, artist_rank, db => { _ = db.puzzles.update("chair", make_edit) })
}

test "a puzzle can only be renamed, by its artist" {
  expect may_edit_chair("sari", puzzle => { puzzle.title = "Bangku" })
  expect not may_edit_chair("wayan", puzzle => { puzzle.title = "Bangku" })
  expect not may_edit_chair("sari", puzzle => { puzzle.clues.rows[0] = [2] })
  expect not is_allowed("sari", artist_rank, db => db.puzzles.remove("chair"))
}

test "a puzzle's numbers lead to its picture" {
  expect not is_allowed("sari", artist_rank, db => publish(edit db, "new", "sari", "#.. .#. ..."))
  expect not is_allowed("sari", artist_rank, db => {
    publish(edit db, "new", "sari")
    db.solutions.put("new", Private("sari", Solution {
      picture: picture_of("...# ...# #### #..# #..#"),
    }))
  })
}

fn set_marks(edit db: State, solver_id: Str, rows: Str) {
  db.progress.put(("chair", solver_id), Private(solver_id, Progress { marks: grid_of(rows) }))
}

test "nobody changes another's marks" {
  expect is_allowed("budi", db => set_marks(edit db, "budi", chair))
  expect not is_allowed(each("ayu", "sari"), artist_rank, db => set_marks(edit db, "budi", chair))
}

test "a finisher has solved every square" {
  rows = each(chair, "#... #... #### #..# #.?#")
  is_listed = is_allowed("budi", db => {
    set_marks(edit db, "budi", rows)
    db.finishes.put(("chair", "budi"), Moment.epoch())
  })

  expect is_listed == (rows == chair)
}

fn start(edit db: State, id: Str, starter_id: Str, area: Patch) {
  db.threads.put(id, Thread { puzzle_id: "chair", patch: area, starter_id })
  write(edit db, id, id, starter_id, "Hello")
}

fn write(edit db: State, thread_id: Str, id: Str, author_id: Str, text: CommentText) {
  comment = Comment { author_id, text, written_at: Moment.epoch() }
  db.comments.put((thread_id, id), Private(thread_id, comment))
}

fn may_start(user_id: Str, starter_id: Str, area: Patch) -> Bool {
  is_allowed(user_id, db => db.threads.put("new", Thread {
    puzzle_id: "chair",
    patch: area,
    starter_id,
  }))
}

test "a thread starts on a patch that's solved" {
  expect may_start("ayu", "ayu", corner) and may_start("sari", "sari", corner)
  expect not may_start("ayu", "ayu", Patch { ..corner, bottom: 2 })
  expect not may_start("budi", "budi", corner)
  expect not may_start("ayu", "citra", corner)
}

fn may_edit_thread(user_id: Str, make_edit: fn(edit Thread)) -> Bool {
  is_allowed(user_id, artist_rank, db => { _ = db.threads.update("first", make_edit) })
}

fn may_widen(user_id: Str, area: Patch) -> Bool {
  may_edit_thread(user_id, it => { it = Thread { ..it, patch: area, is_widened: true } })
}

test "a patch only grows, and only by its artist" {
  expect may_widen("sari", Patch.whole(4, 5))
  expect not may_widen(each("ayu", "wayan"), Patch.whole(4, 5))
  expect not may_widen("sari", Patch { ..corner, left: 1, right: 3 })
  expect not may_widen("sari", corner)
  expect not may_edit_thread("sari", it => { it.patch = Patch.whole(4, 5) })
  expect not may_edit_thread("sari", it => { it.starter_id = "sari" })
}

test "a patch is inside its puzzle" {
  too_large = each(Patch.whole(5, 5), Patch.whole(4, 6))
  expect not may_widen("sari", too_large)
  expect not may_start("sari", "sari", too_large)
}

test "nobody writes in a thread that's closed to them" {
  expect is_allowed("citra", db => write(edit db, "first", "reply", "citra", "Hi"))
  expect not is_allowed("budi", db => write(edit db, "first", "reply", "budi", "Hi"))
  expect not is_allowed("citra", db => write(edit db, "no thread", "reply", "citra", "Hi"))
}

test "nobody writes in another's name" {
  expect is_allowed("ayu", db => write(edit db, "first", "first", "ayu", "Edited"))
  expect not is_allowed("citra", db => write(edit db, "first", "reply", "ayu", "Hi"))
  author_id = each("ayu", "sari")
  expect not is_allowed("sari", db => write(edit db, "first", "first", author_id, "Edited"))
}

// Citra writes it, in the first thread.
fn answer(edit db: State, answered_id: Text?, text: CommentText = "Why?") {
  comment = Comment { author_id: "citra", text, written_at: Moment.epoch(), answered_id }
  db.comments.put(("first", "answer"), Private("first", comment))
}

test "an answer is to a readable comment in its thread" {
  var before = sample_state()
  start(edit before, "second", "ayu", corner)
  id: Text = each("first", "second", "answer", "nothing")
  expect is_allowed_in(before, "citra", db => answer(edit db, id)) == (id == "first")
  expect not is_allowed_in(reported_state(), "citra", db => answer(edit db, "first"))
}

test "an answer never points at another comment" {
  was: Text? = each(none, some("first"))
  now: Text? = each(none, some("first"), some("reply"))
  var before = sample_state()
  write(edit before, "first", "reply", "ayu", "Hi")
  answer(edit before, was)
  expect is_allowed_in(before, "citra", db => answer(edit db, now, "Edited")) == (now == was)
}

fn remove_first(edit db: State) {
  db.comments.remove(("first", "first"))
  db.threads.remove("first")
}

test "only its author, the artist or an admin who can read it removes a comment" {
  expect is_allowed(each("ayu", "sari"), db => remove_first(edit db))
  expect not is_allowed("citra", artist_rank, db => remove_first(edit db))
  expect is_allowed("citra", Role.admin.rank(), db => remove_first(edit db))
  expect not is_allowed("budi", Role.admin.rank(), db => remove_first(edit db))
}

test "a thread stays while it has comments" {
  expect not is_allowed("sari", db => db.threads.remove("first"))
  expect is_allowed("sari", db => remove_first(edit db))
}

test "a thread goes with its last comment" {
  expect not is_allowed("ayu", db => db.comments.remove(("first", "first")))
  expect is_allowed("ayu", db => {
    db.comments.remove(("first", "first"))
    write(edit db, "first", "reply", "ayu", "Hi")
  })
}

test "no solver floods a puzzle with threads" {
  (user_id, count) = (each("citra", "sari"), each(20, 21))
  is_saved = is_allowed(user_id, db => {
    for i in 0..count { start(edit db, "thread {i}", user_id, corner) }
  })

  expect is_saved == (count == 20 or user_id == "sari")
}

test "no solver floods a thread with comments" {
  (user_id, count) = (each("citra", "sari"), each(100, 101))
  is_saved = is_allowed(user_id, db => {
    for i in 0..count { write(edit db, "first", "reply {i}", user_id, "Hi") }
  })

  expect is_saved == (count == 100 or user_id == "sari")
}

test "nobody marks a thread as read for another" {
  expect is_allowed("citra", db => db.bookmarks.put(("first", "citra"), "first"))
  expect not is_allowed("ayu", db => db.bookmarks.put(("first", "citra"), "first"))
}

// ## Reports

const wider = Patch { ..corner, bottom: 2 }

fn report(edit db: State, sender_id: Str, area: Patch = wider, comment_id: Str = "first") {
  sent = Report { id: "report", puzzle_id: "chair", area, note: Private(sender_id, "Names it") }
  db.reports.put(("first", comment_id, sender_id), sent)
}

// Citra has reported Ayu's comment.
fn reported_state() -> State {
  var db = sample_state()
  report(edit db, "citra")
  db
}

const citras_report = ("first", "first", "citra")

test "a report is from a solver who can read the comment" {
  sender_id = each("ayu", "budi", "citra", "sari")
  expect is_allowed(sender_id, db => report(edit db, sender_id)) == (sender_id is "ayu" | "citra")
  expect not is_allowed("ayu", db => report(edit db, "citra"))
  expect not is_allowed("ayu", db => report(edit db, "ayu", comment_id: "nothing"))
}

test "a held comment is neither reported nor removed by someone who can't read it" {
  var before = reported_state()
  rows = each("#.?? #.?? ???? ???? ????", "#.?? #.?? ##?? ???? ????")
  set_marks(edit before, "budi", rows)
  can_read = rows.contains("##")
  expect is_allowed_in(before, "budi", db => report(edit db, "budi")) == can_read
  is_removed = is_allowed_in(before, "budi", Role.admin.rank(), db => {
    remove_first(edit db)
    db.reports.remove(citras_report)
  })

  expect is_removed == can_read
}

test "a report is larger than its patch, and fits" {
  area = each(corner, Patch { ..wider, top: 1 }, Patch.whole(4, 6))
  expect not is_allowed("citra", db => report(edit db, "citra", area))
}

test "nobody floods a puzzle with reports" {
  count = each(5, 6)
  var before = sample_state()
  for i in 0..count { write(edit before, "first", "reply {i}", "ayu", "Hi") }
  is_saved = is_allowed_in(before, "citra", db => {
    for i in 0..count { report(edit db, "citra", comment_id: "reply {i}") }
  })

  expect is_saved == (count == 5)
}

test "a report waits until it's withdrawn or settled" {
  user_id = each("ayu", "citra", "sari")
  expect is_allowed_in(reported_state(), user_id, db => db.reports.remove(citras_report))
    == (user_id == "citra")
  expect not is_allowed_in(
    reported_state(),
    user_id,
    db => report(edit db, "citra", Patch.whole(4, 5)),
  )
}

test "a widening settles a report only by covering its rectangle" {
  area = each(wider, Patch { ..corner, right: 3 })
  is_saved = is_allowed_in(reported_state(), "sari", db => {
    _ = db.threads.update("first", it => { it = Thread { ..it, patch: area, is_widened: true } })
    db.reports.remove(citras_report)
  })

  expect is_saved == (area == wider)
}

test "a removal settles its comments' reports" {
  expect not is_allowed_in(reported_state(), "ayu", db => remove_first(edit db))
  expect is_allowed_in(reported_state(), "ayu", db => {
    remove_first(edit db)
    db.reports.remove(citras_report)
  })
}

fn dismiss(edit db: State) {
  db.reports.remove(citras_report)
  db.dismissals.put(("first", "first"), Moment.epoch())
}

test "only the puzzle's artist dismisses" {
  user_id = each("ayu", "citra", "sari")
  expect is_allowed_in(reported_state(), user_id, Role.admin.rank(), db => dismiss(edit db))
    == (user_id == "sari")
}

test "a dismissal stands until the words change" {
  var before = reported_state()
  dismiss(edit before)
  expect not is_allowed_in(before, "citra", db => report(edit db, "citra"))
  text: CommentText = each("Hello", "Edited")
  is_saved = is_allowed_in(before, "ayu", db => {
    write(edit db, "first", "first", "ayu", text)
    db.dismissals.remove(("first", "first"))
  })

  expect is_saved == (text == "Edited")
}
