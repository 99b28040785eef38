// Who may see and do what. Queries and mutations get their rows from these functions, and don't
// test the user themselves. main.stet lists the few that may look inside a private row.
import calls
import server/backend { Staff, Tx, User }
import server/members { Member, Members }
import server/private_rows { Private }
import ../share/grid { Grid, Picture }
import ../share/patch { Patch }
import ./holds
import ./roles { Role }
import ./state { Comment, Drawing, Puzzle, State, Thread }

// Whoever is asking. One can only be made from a call's own user, so no query or mutation can ask
// as someone else.
pub check Viewer { pub readonly id: Text, pub readonly rank: Int }

pub fn reader(user: User) -> Viewer { Viewer { id: user.id, rank: user.role } }
pub fn staff_reader(staff: Staff) -> Viewer { Viewer { id: staff.id, rank: staff.role } }
pub fn writer(tx: Tx) -> Viewer { Viewer { id: tx.user_id, rank: tx.role } }

// Returns none if the row is someone else's.
pub fn own<T>(viewer: Viewer, stored: Private<T>) -> read T? {
  from stored

  claim if result is not none { stored.owner == viewer.id }

  stored.read(private_rows.read_as(viewer.id))
}

// ## What's stored
// Claims read private rows through these, and not through the functions that they're about.

pub spec fn stored_drawing(db: State, artist_id: Str, id: Str) -> Drawing? {
  (try db.drafts.row((artist_id, id))).read(private_rows.read_as(artist_id))
}

pub spec fn stored_picture(db: State, artist_id: Str, puzzle_id: Str) -> Picture? {
  (try db.solutions.row(puzzle_id)).read(private_rows.read_as(artist_id))?.picture
}

pub spec fn stored_marks(db: State, solver_id: Str, puzzle_id: Str) -> Grid? {
  (try db.progress.row((puzzle_id, solver_id))).read(private_rows.read_as(solver_id))?.marks
}

pub spec fn stored_comment(db: State, thread_id: Str, id: Str) -> Comment? {
  stored = try db.comments.row((thread_id, id))
  stored.read(private_rows.read_as(stored.owner))
}

// ## People

// Disabling goes by Stet's own test, `members.as_staff`, and people.tests compares the two.
pub fn may_disable(viewer: Viewer, member: Member) -> Bool {
  member.role < viewer.rank
    or (member.role == viewer.rank and viewer.rank >= Role.admin.rank() and member.id != viewer.id)
}

// Whether an artist or an admin has this name, on any account but `id`. A disabled account counts,
// and so does one that's only invited.
pub fn is_name_reserved(db: State, accounts: Members, id: Str, name: Str) -> Bool {
  db.names.all_with_key(it => it.spelling, state.name_key(name)).keys().any(holder_id => {
    holder_id != id
      and accounts.get(holder_id) is some(holder)
      and holder.role >= Role.artist.rank()
  })
}

pub fn check_may_rename(tx: Tx, id: Str) {
  member = tx.members.get(id) else fail calls.not_found("There's no such account.")
  if not may_disable(writer(tx), member) {
    fail calls.forbidden("You can only rename someone whom you could disable.")
  }
}

// ## Drafts and puzzles

pub fn drawing(db: State, viewer: Viewer, id: Str) -> Drawing {
  if db.drafts.get((viewer.id, id)) is some(stored) and own(viewer, stored) is some(found) {
    return found
  }

  fail calls.not_found("That draft has been published or deleted.")
}

// Everyone who is signed in may see a published puzzle.
pub fn puzzle(db: State, id: Str) -> Puzzle {
  db.puzzles.get(id) else fail calls.not_found("There's no such puzzle.")
}

pub fn own_puzzle(db: State, viewer: Viewer, id: Str) -> Puzzle {
  found = puzzle(db, id)
  if found.artist_id != viewer.id {
    fail calls.forbidden("Only this puzzle's artist can do that.")
  }

  found
}

// ## Marks

fn saved_marks(db: State, viewer: Viewer, puzzle_id: Str) -> Grid? {
  stored = try db.progress.get((puzzle_id, viewer.id))
  own(viewer, stored)?.marks
}

// The artist gets their picture, and anyone else their own marks.
pub fn grid_for(db: State, viewer: Viewer, puzzle_id: Str) -> Grid {
  claim succeeds == (db.puzzles.row(puzzle_id) is not none)
  claim if succeeds and db.puzzles.row(puzzle_id) is some(found) {
    if found.artist_id != viewer.id {
      result == (stored_marks(db, viewer.id, puzzle_id) else Grid(found.width, found.height))
    } else if stored_picture(db, viewer.id, puzzle_id) is some(picture) {
      result == picture
    }
  }

  Puzzle { artist_id, width, height, .. } = puzzle(db, puzzle_id)
  if artist_id == viewer.id
      and db.solutions.get(puzzle_id) is some(stored)
      and own(viewer, stored) is some(solution) {
    return solution.picture
  }

  saved_marks(db, viewer, puzzle_id) else Grid(width, height)
}

pub fn marks_to_change(db: State, viewer: Viewer, puzzle_id: Str) -> Grid {
  if puzzle(db, puzzle_id).artist_id == viewer.id {
    fail calls.forbidden(
      "This is your own picture, and it can't be changed now that it's published."
    )
  }

  grid_for(db, viewer, puzzle_id)
}

// This is the only place where a picture is read for a solver, and all that comes out is yes or no.
pub fn has_solved(db: State, viewer: Viewer, puzzle_id: Str, area: Patch) -> Bool {
  marks = saved_marks(db, viewer, puzzle_id) else return false
  stored = db.solutions.get(puzzle_id) else return false
  solution = stored.read(private_rows.read_as(stored.owner)) else return false
  area.is_solved(marks, solution.picture)
}

pub fn has_finished(db: State, viewer: Viewer, puzzle_id: Str) -> Bool {
  db.puzzles.get(puzzle_id) is some(found)
    and has_solved(db, viewer, puzzle_id, Patch.whole(found.width, found.height))
}

pub type Standing = artist | not_started | solving | finished

pub fn standing(db: State, viewer: Viewer, puzzle_id: Str) -> Standing {
  if puzzle(db, puzzle_id).artist_id == viewer.id { return :artist }
  if has_finished(db, viewer, puzzle_id) { return :finished }
  marks = saved_marks(db, viewer, puzzle_id) else return :not_started
  if marks.is_blank() { :not_started } else { :solving }
}

// ## Talk

// The brief's rule, for the claims below. It's spelled out again, without the functions that
// decide, so that a slip in one of those can't change the rule along with the code.
pub spec fn has_earned(db: State, user_id: Str, puzzle_id: Str, area: Patch) -> Bool {
  if db.puzzles.row(puzzle_id) is some(found) and found.artist_id == user_id { return true }
  stored_progress = db.progress.row((puzzle_id, user_id)) else return false
  stored_solution = db.solutions.row(puzzle_id) else return false
  progress = stored_progress.read(private_rows.read_as(user_id)) else return false
  solution = stored_solution.read(private_rows.read_as(stored_solution.owner)) else return false
  every row in area.top..=area.bottom {
    every column in area.left..=area.right {
      (progress.marks.at(row, column), solution.picture.at(row, column)) is (:filled, :filled)
        | (:empty, :empty)
    }
  }
}

pub spec fn has_earned_thread(db: State, user_id: Str, thread_id: Str) -> Bool {
  db.threads.row(thread_id) is some(found) and has_earned(db, user_id, found.puzzle_id, found.patch)
}

// Unless it's their own, they have to have solved one rectangle that covers the patch and every
// waiting report. That's so just if they've solved the smallest, which is the hold.
pub spec fn has_earned_comment(db: State, user_id: Str, thread_id: Str, id: Str) -> Bool {
  thread = db.threads.row(thread_id) else return false
  saved = stored_comment(db, thread_id, id) else return false
  if not has_earned(db, user_id, thread.puzzle_id, thread.patch) { return false }
  saved.author_id == user_id or any area: Patch {
    area.covers(thread.patch)
      and holds.covers_reports(db, thread_id, id, area)
      and has_earned(db, user_id, thread.puzzle_id, area)
  }
}

// Whether the viewer may read and write about this patch.
pub fn is_open(db: State, viewer: Viewer, puzzle_id: Str, area: Patch) -> Bool {
  claim result == has_earned(db, viewer.id, puzzle_id, area)

  is_artist_of(db, viewer, puzzle_id) or has_solved(db, viewer, puzzle_id, area)
}

pub fn is_artist_of(db: State, viewer: Viewer, puzzle_id: Str) -> Bool {
  // The rules and the mutations both call this, so only this claim would notice a slip in it.
  claim result == (db.puzzles.row(puzzle_id)?.artist_id == viewer.id)

  db.puzzles.get(puzzle_id) is some(found) and found.artist_id == viewer.id
}

pub fn check_may_start(db: State, viewer: Viewer, puzzle_id: Str, area: Patch) {
  if not is_open(db, viewer, puzzle_id, area) {
    fail calls.forbidden(
      "Save the right mark for every square of this patch before you comment on it."
    )
  }

  limit = state.max_threads_each
  if not is_artist_of(db, viewer, puzzle_id) and db.threads_by(viewer.id, puzzle_id).size >= limit {
    fail calls.forbidden(
      "You can start up to {limit} conversations on a puzzle. Reply to one instead."
    )
  }
}

fn saved_thread(db: State, id: Str) -> Thread {
  db.threads.get(id) else fail calls.not_found("That conversation has been removed.")
}

pub fn thread_to_manage(db: State, viewer: Viewer, id: Str) -> Thread {
  thread = saved_thread(db, id)
  _ = own_puzzle(db, viewer, thread.puzzle_id)
  thread
}

// The refusal names the patch, since it may have been widened after the viewer last looked.
pub fn open_thread(db: State, viewer: Viewer, id: Str) -> Thread {
  claim never panics
  claim never uses shown_comment

  thread = saved_thread(db, id)
  if is_open(db, viewer, thread.puzzle_id, thread.patch) { return thread }
  squares = thread.patch.phrase()
  fail calls.forbidden("This opens once you've saved the right mark for every square in {squares}.")
}

pub fn check_may_reply(db: State, viewer: Viewer, thread_id: Str) {
  thread = open_thread(db, viewer, thread_id)
  limit = state.max_comments_each
  if not is_artist_of(db, viewer, thread.puzzle_id)
      and db.comments_by(viewer.id, thread_id).size >= limit {
    fail calls.forbidden("You can have up to {limit} comments in one conversation.")
  }
}

// This goes by the index of authors, so it reads no words, and works on a closed thread.
pub fn check_has_comments(db: State, viewer: Viewer, thread_id: Str) {
  _ = saved_thread(db, thread_id)
  if db.comments_by(viewer.id, thread_id).is_empty() {
    fail calls.not_found("You have no comments in that conversation.")
  }
}

// What a viewer gets of a comment in a thread that's open to them.
pub type Shown = readable(Comment) | held(author_id: Text, hold: Patch)

// This is the only way to a comment's words.
pub fn shown_comment(db: State, viewer: Viewer, thread_id: Str, id: Str) -> Shown? {
  spec is_earned = has_earned_comment(db, viewer.id, thread_id, id)
  claim (result is not none)
    == (db.comments.row((thread_id, id)) is not none
      and has_earned_thread(db, viewer.id, thread_id))
  claim if result is some(:readable(found)) {
    is_earned and found == stored_comment(db, thread_id, id)
  }

  claim if result is some(:held(author_id, hold)) {
    not is_earned
      and author_id == stored_comment(db, thread_id, id)?.author_id
      and hold == holds.hold_on(db, thread_id, id)
  }

  thread = try db.threads.get(thread_id)
  if not is_open(db, viewer, thread.puzzle_id, thread.patch) { return none }
  stored = try db.comments.get((thread_id, id))
  saved = try stored.read(private_rows.read_as(stored.owner))
  if saved.author_id != viewer.id
      and holds.hold_on(db, thread_id, id) is some(hold)
      and not is_open(db, viewer, thread.puzzle_id, hold) {
    return :held(saved.author_id, hold)
  }

  :readable(saved)
}

pub fn readable_comment(db: State, viewer: Viewer, thread_id: Str, id: Str) -> Comment? {
  claim (result is not none) == has_earned_comment(db, viewer.id, thread_id, id)
  claim if result is not none { result == stored_comment(db, thread_id, id) }

  some(:readable(found)) = shown_comment(db, viewer, thread_id, id) else return none
  found
}

pub fn comment(db: State, viewer: Viewer, thread_id: Str, id: Str) -> Comment {
  match shown_comment(db, viewer, thread_id, id) {
    some(:readable(found)) => found
    some(:held(_, hold)) => fail held_refusal(hold)
    none => {
      _ = open_thread(db, viewer, thread_id)
      fail calls.not_found("That comment has been removed.")
    }
  }
}

pub fn held_refusal(hold: Patch) -> calls.CallError {
  squares = hold.phrase()
  calls.forbidden("That comment is held as a possible spoiler, until you've solved {squares}.")
}

// `remove_all` is of all that the comment's author has written on its puzzle.
pub type CommentAction = update | remove | remove_all

// Returns why the viewer may not do this to a comment that they can read, or none if they may. The
// list of comments asks this too, so the page offers only what the server would allow.
pub fn comment_refusal(
  db: State,
  viewer: Viewer,
  thread: Thread,
  saved: Comment,
  action: CommentAction,
) -> Str? {
  comment_rules(
    action,
    is_author: saved.author_id == viewer.id,
    is_artist: is_artist_of(db, viewer, thread.puzzle_id),
    is_admin: viewer.rank >= Role.admin.rank(),
  )
}

table comment_rules(
  action: CommentAction,
  is_author: Bool,
  is_artist: Bool,
  is_admin: Bool,
) -> Str? {
  :update     | true  | _     | _     => none
  :update     | _     | _     | _     => "Only its author can edit a comment."
  :remove     | false | false | false => "Only its author, the puzzle's artist or an admin can remove a comment."
  :remove     | _     | _     | _     => none
  :remove_all | _     | false | _     => "Only this puzzle's artist can do that."
  :remove_all | true  | _     | _     => "Choose someone else's comment."
  :remove_all | _     | _     | _     => none
}

pub fn comment_to_change(
  db: State,
  viewer: Viewer,
  thread_id: Str,
  id: Str,
  action: CommentAction,
) -> Comment {
  saved = comment(db, viewer, thread_id, id)
  refusal = comment_refusal(db, viewer, saved_thread(db, thread_id), saved, action)
  if refusal is some(reason) { fail calls.forbidden(reason) }
  saved
}

// ## Reports

// Returns why the viewer may not report a comment that they can read, or none if they may.
pub fn report_refusal(
  db: State,
  viewer: Viewer,
  on: Puzzle,
  thread: Thread,
  thread_id: Str,
  id: Str,
) -> Text? {
  try report_rules(
    is_artist: on.artist_id == viewer.id,
    has_reported: db.reports.has((thread_id, id, viewer.id)),
    is_dismissed: db.dismissals.has((thread_id, id)),
    is_whole: thread.patch == Patch.whole(on.width, on.height),
  )
}

table report_rules(
  is_artist: Bool,
  has_reported: Bool,
  is_dismissed: Bool,
  is_whole: Bool,
) -> Str? {
  true | _    | _    | _    => "This is your puzzle, so widen the outline or remove the comment instead."
  _    | true | _    | _    => "You already have a report waiting on this comment."
  _    | _    | true | _    => "The artist has let this comment stand. It can be reported if its words change."
  _    | _    | _    | true => "Only those who have solved the whole picture can read this comment."
  _    | _    | _    | _    => none
}

pub fn thread_to_report(db: State, viewer: Viewer, thread_id: Str, id: Str) -> Thread {
  _ = comment(db, viewer, thread_id, id)
  thread = saved_thread(db, thread_id)
  refusal = report_refusal(db, viewer, puzzle(db, thread.puzzle_id), thread, thread_id, id)
  if refusal is some(reason) { fail calls.forbidden(reason) }
  limit = state.max_reports_each
  if db.count_reports_by(viewer.id, thread.puzzle_id) >= limit {
    fail calls.forbidden(
      "You can have up to {limit} reports waiting on a puzzle. Withdraw one first."
    )
  }

  thread
}

// This is the only way to a note for anyone but its sender.
pub fn note_for_artist(db: State, viewer: Viewer, key: state.ReportKey) -> state.NoteText? {
  claim (result is not none)
    == (db.reports.row(key) is some(sent)
      and db.puzzles.row(sent.puzzle_id)?.artist_id == viewer.id)
  claim if result is not none and db.reports.row(key) is some(sent) {
    result == sent.note.read(private_rows.read_as(sent.note.owner))
  }

  report = try db.reports.get(key)
  if not is_artist_of(db, viewer, report.puzzle_id) { return none }
  report.note.read(private_rows.read_as(report.note.owner))
}

pub fn puzzles_to_manage(db: State, viewer: Viewer) -> List<Text> {
  db.puzzles.all_with_key(it => it.artist, viewer.id).keys()
}

// An artist who is made a solver still looks after what they've published.
pub fn has_reports_screen(db: State, viewer: Viewer) -> Bool {
  viewer.rank >= Role.artist.rank() or not puzzles_to_manage(db, viewer).is_empty()
}
