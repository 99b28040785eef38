// The rules that `State.rules` applies to every change. Each compares the State before the change
// with the State after it. A section begins by listing its rules, with their numbers in NOTES.md.
//
// The prover needs two statements for each rule. `keeps_rule` checks it at run time, and then
// `proved require` has `stet prove` show that no mutation breaks it. That never runs, so it can't
// make the call itself. The pair isn't put in a helper, since each such line is one claim.
import server/members { Members }
import server/private_rows { Private }
import server/saved_state { Tx }
import ../share/clues { Clues }
import ../share/fairness
import ./access { Viewer }
import ./roles { Role }
import ./state { Comment, Puzzle, State, Thread }

// ## Names

// These are checked on every change, but aren't proved.
pub fn guard_names(before: State, after: State, edit tx: Tx) {
  viewer = access.writer(tx)

  // Rule 11
  tx.guard_rule(
    "only an artist can set someone else's name",
    names_others_as_artist(before, after, viewer),
  )

  // Rule 11
  tx.guard_rule(
    "nobody renames another whom they couldn't disable",
    renames_only_whom_they_may_disable(before, after, viewer, tx.members),
  )

  // Rule 12
  tx.guard_rule(
    "nobody takes an artist's or an admin's name",
    takes_no_reserved_name(before, after, viewer, tx.members),
  )
}

fn names_others_as_artist(before: State, after: State, viewer: Viewer) -> Bool {
  after.names.all_changes(before.names, (id, _, _) => id == viewer.id)
    or viewer.rank >= Role.artist.rank()
}

// The accounts are as the change leaves them, so a withdrawn invitation has none.
fn renames_only_whom_they_may_disable(
  before: State,
  after: State,
  viewer: Viewer,
  accounts: Members,
) -> Bool {
  after.names.all_changes(before.names, (id, _, _) => {
    member = accounts.get(id) else return true
    id == viewer.id or access.may_disable(viewer, member)
  })
}

fn takes_no_reserved_name(before: State, after: State, viewer: Viewer, accounts: Members) -> Bool {
  after.names.all_changes(before.names, (id, old_name, new_name) => {
    name = new_name else return true

    // Only an admin who is added at startup gives themselves their first name.
    is_added_at_startup = old_name is none and id == viewer.id and viewer.rank >= Role.admin.rank()
    is_added_at_startup or not access.is_name_reserved(after, accounts, id, name)
  })
}

// ## Puzzles

pub fn keep_puzzles(before: State, after: State, edit tx: Tx) {
  viewer = access.writer(tx)

  // Rule 8
  var kept =
    tx.keeps_rule("only its artist changes a draft", changes_own_drafts(before, after, viewer))
  proved require kept

  // Rule 7
  kept = tx.keeps_rule(
    "only an artist publishes, in their own name",
    publishes_as_artist(before, after, viewer),
  )
  proved require kept

  // Rule 5
  kept = tx.keeps_rule("a published picture never changes", keeps_pictures(before, after))
  proved require kept

  // Rule 5
  kept = tx.keeps_rule(
    "a puzzle can only be renamed, by its artist",
    only_renames_own_puzzles(before, after, viewer),
  )
  proved require kept

  // Rule 6
  kept =
    tx.keeps_rule("a puzzle's numbers lead to its picture", publishes_fair_numbers(before, after))
  proved require kept
}

fn changes_own_drafts(before: State, after: State, viewer: Viewer) -> Bool {
  after.drafts.all_changes(before.drafts, (key, _, _) => key.0 == viewer.id)
}

fn publishes_as_artist(before: State, after: State, viewer: Viewer) -> Bool {
  after.puzzles.all_new_values(
    before.puzzles,
    puzzle => puzzle.artist_id,
    artist_id => artist_id == viewer.id and viewer.rank >= Role.artist.rank(),
  )
}

fn keeps_pictures(before: State, after: State) -> Bool {
  after.solutions.all_old_rows(before.solutions, _ => false)
}

fn only_renames_own_puzzles(before: State, after: State, viewer: Viewer) -> Bool {
  after.puzzles.all_changes(before.puzzles, (_, old_puzzle, new_puzzle) => {
    was = old_puzzle else return true
    now = new_puzzle else return false
    was.artist_id == viewer.id and now == Puzzle { ..was, title: now.title }
  })
}

fn publishes_fair_numbers(before: State, after: State) -> Bool {
  after.puzzles.all_changes(before.puzzles, (id, old_puzzle, new_puzzle) => {
    (none, some(puzzle)) = (old_puzzle, new_puzzle) else return true
    has_fair_numbers(after, id, puzzle)
  })
}

fn has_fair_numbers(db: State, id: Str, puzzle: Puzzle) -> Bool {
  // Publishing calls the same `Clues` and `judge`, so this says what passing means without them.
  claim if result {
    access.stored_picture(db, puzzle.artist_id, id) is some(published)
      and puzzle.clues.describe(published)
      and fairness.is_only_answer(published)
  }

  stored = db.solutions.get(id) else return false
  picture = stored.read(private_rows.read_as(puzzle.artist_id))?.picture else return false
  (puzzle.width, puzzle.height) == (picture.width, picture.height)
    and puzzle.clues == Clues(picture)
    and fairness.judge(picture) == :fair(puzzle.difficulty)
}

// ## Solving

pub fn keep_solving(before: State, after: State, edit tx: Tx) {
  viewer = access.writer(tx)

  // Rule 8
  var kept =
    tx.keeps_rule("nobody changes another's marks", changes_own_marks(before, after, viewer))
  proved require kept

  // No numbered rule says this, but the list of finishers rests on it.
  kept =
    tx.keeps_rule("a finisher has solved every square", lists_true_finishers(before, after, viewer))
  proved require kept
}

fn changes_own_marks(before: State, after: State, viewer: Viewer) -> Bool {
  after.progress.all_changes(before.progress, (key, _, _) => key.1 == viewer.id)
}

fn lists_true_finishers(before: State, after: State, viewer: Viewer) -> Bool {
  after.finishes.all_changes(before.finishes, (key, _, _) => {
    (puzzle_id, solver_id) = key
    solver_id == viewer.id and access.has_finished(after, viewer, puzzle_id)
  })
}

// ## Threads

pub fn keep_threads(before: State, after: State, edit tx: Tx) {
  viewer = access.writer(tx)

  // Rules 2 and 9
  var kept = tx.keeps_rule(
    "a thread starts on a patch that's solved",
    starts_threads_on_solved_patches(before, after, viewer),
  )
  proved require kept

  // Rule 4
  kept = tx.keeps_rule(
    "a patch only grows, and only by its artist",
    only_widens_as_artist(before, after, viewer),
  )
  proved require kept

  // Rule 4
  kept = tx.keeps_rule("a patch is inside its puzzle", keeps_patches_inside(before, after))
  proved require kept

  // Rule 13
  kept =
    tx.keeps_rule("a thread stays while it has comments", removes_only_empty_threads(before, after))
  proved require kept

  // Rule 13
  kept = tx.keeps_rule("a thread goes with its last comment", leaves_no_empty_thread(before, after))
  proved require kept

  // Rule 10
  kept =
    tx.keeps_rule("no solver floods a puzzle with threads", limits_threads(before, after, viewer))
  proved require kept

  // No numbered rule says this, but what's new to each person rests on it.
  kept = tx.keeps_rule(
    "nobody marks a thread as read for another",
    moves_own_bookmarks(before, after, viewer),
  )
  proved require kept
}

fn starts_threads_on_solved_patches(before: State, after: State, viewer: Viewer) -> Bool {
  after.threads.all_changes(before.threads, (_, old_thread, new_thread) => {
    (none, some(thread)) = (old_thread, new_thread) else return true
    thread.starter_id == viewer.id and access.is_open(after, viewer, thread.puzzle_id, thread.patch)
  })
}

fn only_widens_as_artist(before: State, after: State, viewer: Viewer) -> Bool {
  after.threads.all_changes(before.threads, (_, old_thread, new_thread) => {
    (some(was), some(now)) = (old_thread, new_thread) else return true
    has_grown = now.patch != was.patch
    access.is_artist_of(before, viewer, was.puzzle_id)
      and now == Thread { ..was, patch: now.patch, is_widened: was.is_widened or has_grown }
      and now.patch.covers(was.patch)
  })
}

fn keeps_patches_inside(before: State, after: State) -> Bool {
  after.threads.all_changes(before.threads, (_, _, new_thread) => {
    thread = new_thread else return true
    after.puzzles.get(thread.puzzle_id) is some(puzzle)
      and thread.patch.fits(puzzle.width, puzzle.height)
  })
}

fn removes_only_empty_threads(before: State, after: State) -> Bool {
  after.threads.all_changes(before.threads, (id, _, new_thread) => {
    new_thread is not none or after.comments.count_under(id) == 0
  })
}

fn leaves_no_empty_thread(before: State, after: State) -> Bool {
  after.comments.all_changes(before.comments, (key, _, new_comment) => {
    new_comment is not none or not after.threads.has(key.0) or after.comments.count_under(key.0) > 0
  })
}

fn limits_threads(before: State, after: State, viewer: Viewer) -> Bool {
  after.threads.all_changes(before.threads, (_, old_thread, new_thread) => {
    (none, some(thread)) = (old_thread, new_thread) else return true
    access.is_artist_of(after, viewer, thread.puzzle_id)
      or after.count_threads_by(viewer.id, thread.puzzle_id) <= state.max_threads_each
  })
}

fn moves_own_bookmarks(before: State, after: State, viewer: Viewer) -> Bool {
  after.bookmarks.all_changes(before.bookmarks, (key, _, now) => now is none or key.1 == viewer.id)
}

// ## Comments

pub fn keep_comments(before: State, after: State, edit tx: Tx) {
  viewer = access.writer(tx)

  // Rule 2
  var kept = tx.keeps_rule(
    "nobody writes in a thread that's closed to them",
    writes_in_open_threads(before, after, viewer),
  )
  proved require kept

  // Rule 9
  kept = tx.keeps_rule("nobody writes in another's name", writes_in_own_name(before, after, viewer))
  proved require kept

  // Rule 20
  kept = tx.keeps_rule(
    "an answer is to a readable comment in its thread",
    answers_what_they_read(before, after, viewer),
  )
  proved require kept

  // Rule 20
  kept = tx.keeps_rule(
    "an answer never points at another comment",
    keeps_what_is_answered(before, after),
  )
  proved require kept

  // Rule 13
  kept = tx.keeps_rule(
    "only its author, the artist or an admin who can read it removes a comment",
    removes_only_as_allowed(before, after, viewer),
  )
  proved require kept

  // Rule 10
  kept =
    tx.keeps_rule("no solver floods a thread with comments", limits_comments(before, after, viewer))
  proved require kept
}

fn writes_in_open_threads(before: State, after: State, viewer: Viewer) -> Bool {
  after.comments.all_changes(before.comments, (key, _, new_comment) => {
    if new_comment is none { return true }
    thread = after.threads.get(key.0) else return false
    access.is_open(after, viewer, thread.puzzle_id, thread.patch)
  })
}

fn writes_in_own_name(before: State, after: State, viewer: Viewer) -> Bool {
  after.comments.all_changes(before.comments, (_, old_comment, new_comment) => {
    now = new_comment else return true
    is_by(now, viewer) and is_by(old_comment else now, viewer)
  })
}

fn answers_what_they_read(before: State, after: State, viewer: Viewer) -> Bool {
  after.comments.all_changes(before.comments, (key, old_comment, new_comment) => {
    (none, some(added)) = (old_comment, new_comment) else return true
    answered_id = answered_by(added) else return true
    access.readable_comment(before, viewer, key.0, answered_id) is not none
  })
}

fn keeps_what_is_answered(before: State, after: State) -> Bool {
  after.comments.all_changes(before.comments, (_, old_comment, new_comment) => {
    (some(was), some(now)) = (old_comment, new_comment) else return true
    answered_by(now) == answered_by(was)
  })
}

fn removes_only_as_allowed(before: State, after: State, viewer: Viewer) -> Bool {
  after.comments.all_changes(before.comments, (key, old_comment, new_comment) => {
    (some(removed), none) = (old_comment, new_comment) else return true
    thread = before.threads.get(key.0) else return false
    is_by(removed, viewer)
      or access.is_artist_of(before, viewer, thread.puzzle_id)
      or (viewer.rank >= Role.admin.rank()
        and access.readable_comment(before, viewer, key.0, key.1) is not none)
  })
}

fn limits_comments(before: State, after: State, viewer: Viewer) -> Bool {
  after.comments.all_changes(before.comments, (key, old_comment, new_comment) => {
    (none, some(_)) = (old_comment, new_comment) else return true
    (thread_id, id) = key
    thread = after.threads.get(thread_id) else return false
    is_first_comment = id == thread_id
    is_first_comment
      or access.is_artist_of(after, viewer, thread.puzzle_id)
      or after.count_comments_by(viewer.id, thread_id) <= state.max_comments_each
  })
}

// ## Reports

pub fn keep_reports(before: State, after: State, edit tx: Tx) {
  viewer = access.writer(tx)

  // Rule 15
  var kept = tx.keeps_rule(
    "a report is from a solver who can read the comment",
    reports_only_what_they_read(before, after, viewer),
  )
  proved require kept

  // Rule 15
  kept = tx.keeps_rule(
    "a report is larger than its patch, and fits",
    reports_larger_rectangles(before, after),
  )
  proved require kept

  // Rule 15
  kept = tx.keeps_rule("nobody floods a puzzle with reports", limits_reports(before, after, viewer))
  proved require kept

  // Rule 16
  kept = tx.keeps_rule(
    "a report waits until it's withdrawn or settled",
    keeps_reports_waiting(before, after, viewer),
  )
  proved require kept

  // Rule 16
  kept = tx.keeps_rule(
    "a removal settles its comments' reports",
    settles_removed_comments(before, after),
  )
  proved require kept

  // Rule 16
  kept =
    tx.keeps_rule("only the puzzle's artist dismisses", dismisses_as_artist(before, after, viewer))
  proved require kept

  // Rule 17
  kept = tx.keeps_rule("a dismissal stands until the words change", keeps_dismissals(before, after))
  proved require kept
}

fn reports_only_what_they_read(before: State, after: State, viewer: Viewer) -> Bool {
  after.reports.all_changes(before.reports, (key, old_report, new_report) => {
    (none, some(report)) = (old_report, new_report) else return true
    (thread_id, comment_id, sender_id) = key
    sender_id == viewer.id
      and report.note.owner == viewer.id
      and access.readable_comment(before, viewer, thread_id, comment_id) is not none
      and not access.is_artist_of(before, viewer, report.puzzle_id)
  })
}

fn reports_larger_rectangles(before: State, after: State) -> Bool {
  after.reports.all_changes(before.reports, (key, old_report, new_report) => {
    (none, some(report)) = (old_report, new_report) else return true
    thread = after.threads.get(key.0) else return false
    puzzle = after.puzzles.get(thread.puzzle_id) else return false
    report.puzzle_id == thread.puzzle_id
      and report.area.covers(thread.patch)
      and report.area != thread.patch
      and report.area.fits(puzzle.width, puzzle.height)
  })
}

fn limits_reports(before: State, after: State, viewer: Viewer) -> Bool {
  after.reports.all_changes(before.reports, (_, old_report, new_report) => {
    (none, some(report)) = (old_report, new_report) else return true
    after.count_reports_by(viewer.id, report.puzzle_id) <= state.max_reports_each
  })
}

fn keeps_reports_waiting(before: State, after: State, viewer: Viewer) -> Bool {
  after.reports.all_changes(before.reports, (key, old_report, new_report) => {
    report = old_report else return true
    (thread_id, comment_id, sender_id) = key
    is_withdrawn = sender_id == viewer.id
    is_removed = not after.comments.has((thread_id, comment_id))
    is_covered = after.threads.get(thread_id) is some(thread) and thread.patch.covers(report.area)
    is_dismissed = after.dismissals.has((thread_id, comment_id))
    new_report is none and (is_withdrawn or is_removed or is_covered or is_dismissed)
  })
}

fn settles_removed_comments(before: State, after: State) -> Bool {
  after.comments.all_changes(before.comments, (key, _, new_comment) => {
    new_comment is not none or after.reports.count_under(key) == 0
  })
}

fn dismisses_as_artist(before: State, after: State, viewer: Viewer) -> Bool {
  after.dismissals.all_changes(before.dismissals, (key, _, new_dismissal) => {
    if new_dismissal is none { return true }
    thread = before.threads.get(key.0) else return false
    access.is_artist_of(before, viewer, thread.puzzle_id)
  })
}

fn keeps_dismissals(before: State, after: State) -> Bool {
  are_kept = after.dismissals.all_changes(before.dismissals, (key, _, new_dismissal) => {
    new_dismissal is not none
      or not after.comments.has(key)
      or words_in(after, key) != words_in(before, key)
  })

  are_kept and after.reports.all_changes(before.reports, (key, _, new_report) => {
    new_report is none or not after.dismissals.has((key.0, key.1))
  })
}

fn words_in(db: State, key: (Text, Text)) -> Text? {
  stored = try db.comments.get(key)
  stored.read(private_rows.read_as(stored.owner))?.text
}

fn answered_by(stored: Private<Comment>) -> Text? {
  stored.read(private_rows.read_as(stored.owner))?.answered_id
}

fn is_by(stored: Private<Comment>, viewer: Viewer) -> Bool {
  stored.read(private_rows.read_as(stored.owner)) is some(comment)
    and comment.author_id == viewer.id
}
