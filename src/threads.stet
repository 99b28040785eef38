// A thread is a comment on a patch of a puzzle, with its replies.
import calls
import server/backend { Tx, User }
import server/store
import ../share/outline { Gist, Outline, Preview }
import ../share/patch { Patch }
import ./access { Viewer, reader, writer }
import ./account
import ./comments
import ./holds
import ./reading
import ./state { State, Thread }

pub type CommentText = state.CommentText

const preview_bytes = 200

// Gives the oldest first.
export query list(user: User, db: State, puzzle_id: Text) -> List<Outline> {
  outlines(db, reader(user), puzzle_id)
}

pub fn outlines(db: State, viewer: Viewer, puzzle_id: Str) -> List<Outline> {
  // The proofs in privacy.stet can follow a list's `map`, but not a table's.
  db.threads.all_with_key(it => it.puzzle, puzzle_id).to_list().map(((id, thread)) => {
    Outline {
      id,
      patch: thread.patch,
      is_widened: thread.is_widened,
      starter: account.name_or_blank(db, thread.starter_id),
      comment_count: db.comments.count_under(id),
      preview: preview(db, viewer, id),
      has_news: reading.has_news(db, viewer, id),
    }
  })
}

fn preview(db: State, viewer: Viewer, thread_id: Str) -> Preview? {
  keys = db.comments.all().under(thread_id).limit(1).keys()
  (author_id, gist) = match try access.shown_comment(db, viewer, thread_id, (try keys.first()).1) {
    :readable(comment) => (comment.author_id, Gist.words(comment.text.first_bytes(preview_bytes)))
    :held(held_author_id, hold) => (held_author_id, Gist.held(hold))
  }

  Preview { author: account.name_or_blank(db, author_id), gist }
}

// Returns the thread's id, which is also its first comment's.
export mutation start(
  edit db: State,
  edit tx: Tx,
  puzzle_id: Text,
  area: Patch,
  text: CommentText,
) -> Text {
  claim never panics except [
    store.panic_key_has_wrong_type, store.panic_key_is_taken, store.panic_index_is_not_built,
    store.panic_row_is_left_out, store.panic_too_many_rows,
  ]
  claim succeeds
    == (is_inside(old db, puzzle_id, area)
      and access.has_earned(old db, tx.user_id, puzzle_id, area)
      and has_room(old db, tx.user_id, puzzle_id))
  claim if succeeds {
    db.threads.row(result) == Thread { puzzle_id, patch: area, starter_id: tx.user_id }
      and comments.is_added(old db, db, tx, result, result, text, none)
  }

  check_fits(db, puzzle_id, area)
  access.check_may_start(db, writer(tx), puzzle_id, area)
  add(edit db, edit tx, puzzle_id, area, text)
}

pub fn add(edit db: State, edit tx: Tx, puzzle_id: Str, area: Patch, text: CommentText) -> Text {
  claim never panics except [store.panic_key_has_wrong_type, store.panic_key_is_taken]

  id = tx.new_id()
  db.threads.insert(id, Thread { puzzle_id, patch: area, starter_id: tx.user_id })
  comments.add(edit db, tx, id, id, text)
  id
}

export mutation widen(edit db: State, edit tx: Tx, id: Text, area: Patch) {
  spec before = (old db).threads.row(id)

  // Only settling needs the second exception. The store panics if a call lists over 4,294,967,295
  // rows, and the prover can't rule that out for any listing, however short. Its other ways of
  // finding rows, such as `with_prefix`, would lose the proof that every covered report ends.
  // Keeping a thread's reports in one row might do, but would take a migration.
  claim never panics except [store.panic_key_has_wrong_type, store.panic_too_many_rows]
  claim succeeds
    == (before is some(was)
      and (old db).puzzles.row(was.puzzle_id)?.artist_id == tx.user_id
      and is_inside(old db, was.puzzle_id, area)
      and area.covers(was.patch))
  claim if succeeds and before is some(was) {
    db.threads.row(id)
      == Thread { ..was, patch: area, is_widened: was.is_widened or area != was.patch }
  }

  claim db.threads.differs_only_at(old db.threads, id)
  claim if succeeds {
    holds.has_settled(old db, db, key => {
      key.0 == id and (old db).reports.row(key) is some(report) and area.covers(report.area)
    })
  }

  grow(edit db, tx, id, area)
  holds.settle_covered(edit db, edit tx, id, area)
}

// All of a widening but its reports.
fn grow(edit db: State, tx: Tx, id: Str, area: Patch) {
  claim never panics except [store.panic_key_has_wrong_type]

  thread = access.thread_to_manage(db, writer(tx), id)
  check_fits(db, thread.puzzle_id, area)
  if not area.covers(thread.patch) {
    squares = thread.patch.phrase()
    fail calls.invalid("A patch can only grow, so it has to keep {squares}.")
  }

  if area != thread.patch {
    db.threads.put(id, Thread { ..thread, patch: area, is_widened: true })
  }
}

pub spec fn is_inside(db: State, puzzle_id: Str, area: Patch) -> Bool {
  db.puzzles.row(puzzle_id) is some(puzzle)
    and area.right < puzzle.width
    and area.bottom < puzzle.height
}

spec fn has_room(db: State, user_id: Text, puzzle_id: Text) -> Bool {
  db.puzzles.row(puzzle_id)?.artist_id == user_id or db.count_threads_by(user_id, puzzle_id) < 20
}

pub fn check_fits(db: State, puzzle_id: Str, area: Patch) {
  claim never panics

  puzzle = access.puzzle(db, puzzle_id)
  if not area.fits(puzzle.width, puzzle.height) {
    fail calls.invalid("That patch goes outside the puzzle.")
  }
}
