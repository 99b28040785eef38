// What people say in a thread. None of it can be read or added to while the thread is closed,
// though an author can still take theirs back.
import calls { Edit, Seen }
import server/backend { Tx, User }
import server/private_rows { Private }
import server/store
import ../share/patch { Patch }
import ./access { Viewer, reader, writer }
import ./account
import ./holds
import ./roles { Role }
import ./state { Comment, Puzzle, State, Thread }

pub type CommentText = state.CommentText

// A comment's words as someone was shown them. A removal sends this back, in case they've changed.
pub data CommentVersion { thread_id: Text, id: Text, text: CommentText }

// A comment's place in its thread. One that's held from the viewer has only its hold.
pub data Post { key id: Text, author: Text, is_by_artist: Bool, body: Body }
pub type Body = readable(Readable) | held(Patch)

// A comment, with the rest of what's shown to someone who can read it.
pub data Readable {
  comment: CommentVersion,
  written_at: Moment,
  is_edited: Bool,

  // The page quotes that comment from its own Post, so a quotation can't show any other words.
  answered_id: Text?,

  may_edit: Bool,
  may_remove: Bool,
  may_remove_all: Bool,

  // Everyone but the artist may choose to report it, and is told at once if that would be refused.
  may_report: Bool,
  report_refusal: Text?,
}

// Gives the oldest first.
export query list(user: User, db: State, thread_id: Text) -> List<Post> {
  claim succeeds
    == (access.has_earned_thread(db, user.id, thread_id)
      and db.threads.row(thread_id) is some(found)
      and db.puzzles.row(found.puzzle_id) is not none)
  claim if succeeds {
    result.size == db.comments.count_in(:under(thread_id))
      and every post in result { shows_what_is_earned(db, user.id, thread_id, post) }
  }

  viewer = reader(user)
  thread = access.open_thread(db, viewer, thread_id)
  posts = posts_in(db, viewer, access.puzzle(db, thread.puzzle_id), thread, thread_id)
  prove every post in posts { post is not none }
  posts.filter_map(post => post)
}

// Each is none if the thread is closed. The proofs in privacy.stet can't follow a `map` that fails.
pub fn posts_in(
  db: State,
  viewer: Viewer,
  puzzle: Puzzle,
  thread: Thread,
  thread_id: Str,
) -> List<Post?> {
  keys = db.comments.all().under(thread_id).keys()
  keys.map(((_, id)) => post_for(db, viewer, puzzle, thread, thread_id, id))
}

spec fn shows_what_is_earned(db: State, user_id: Text, thread_id: Str, post: Post) -> Bool {
  is_earned = access.has_earned_comment(db, user_id, thread_id, post.id)
  match post.body {
    :readable(it) => is_earned
      and access.stored_comment(db, thread_id, post.id) is some(saved)
      and saved.text == it.comment.text
      and saved.answered_id == it.answered_id
    :held(hold) => not is_earned and hold == holds.hold_on(db, thread_id, post.id)
  }
}

fn post_for(
  db: State,
  viewer: Viewer,
  puzzle: Puzzle,
  thread: Thread,
  thread_id: Str,
  id: Str,
) -> Post? {
  claim (result is not none)
    == (db.comments.row((thread_id, id)) is not none
      and access.has_earned_thread(db, viewer.id, thread_id))
  claim if result is some(post) { shows_what_is_earned(db, viewer.id, thread_id, post) }

  (author_id, body) = match try access.shown_comment(db, viewer, thread_id, id) {
    :held(held_author_id, hold) => (held_author_id, Body.held(hold))
    :readable(saved) => (
      saved.author_id,
      Body.readable(Readable {
        comment: CommentVersion { thread_id, id, text: saved.text },
        written_at: saved.written_at,
        is_edited: saved.is_edited,
        answered_id: saved.answered_id,
        may_edit: access.comment_refusal(db, viewer, thread, saved, :update) is none,
        may_remove: access.comment_refusal(db, viewer, thread, saved, :remove) is none,
        may_remove_all: access.comment_refusal(db, viewer, thread, saved, :remove_all) is none,
        may_report: not access.is_artist_of(db, viewer, thread.puzzle_id),
        report_refusal: access.report_refusal(db, viewer, puzzle, thread, thread_id, id),
      }),
    )
  }

  Post {
    id,
    author: account.name_or_blank(db, author_id),
    is_by_artist: author_id == puzzle.artist_id,
    body,
  }
}

// Whether the caller's words were saved as a new comment, and every other comment is as it was.
pub spec fn is_added(
  before: State,
  after: State,
  tx: Tx,
  thread_id: Text,
  id: Text,
  text: CommentText,
  answered_id: Text?,
) -> Bool {
  before.comments.row((thread_id, id)) is none
    and after.comments.differs_only_at(before.comments, (thread_id, id))
    and access.stored_comment(after, thread_id, id)
      == Comment { author_id: tx.user_id, text, written_at: tx.now, answered_id }
}

spec fn has_room(db: State, user_id: Text, thread_id: Text) -> Bool {
  thread = db.threads.row(thread_id) else return false
  db.puzzles.row(thread.puzzle_id)?.artist_id == user_id
    or db.count_comments_by(user_id, thread_id) < 100
}

// A reply has no patch of its own, so it always has its thread's.
export mutation reply(
  edit db: State,
  edit tx: Tx,
  thread_id: Text,
  text: CommentText,
  answered_id: Text? = none,
) {
  claim never panics except [
    store.panic_key_has_wrong_type, store.panic_key_is_taken, store.panic_index_is_not_built,
    store.panic_row_is_left_out, store.panic_too_many_rows,
  ]
  claim succeeds
    == (access.has_earned_thread(old db, tx.user_id, thread_id)
      and has_room(old db, tx.user_id, thread_id)
      and if answered_id is some(chosen) {
        access.has_earned_comment(old db, tx.user_id, thread_id, chosen)
      })

  claim if succeeds {
    any new_id: Text {
      is_added(old db, db, tx, thread_id, new_id, text, answered_id)
    }
  }

  claim if answered_id is some(chosen)
      and has_room(old db, tx.user_id, thread_id)
      and hold_against(old db, tx.user_id, thread_id, chosen) is some(hold) {
    fails calls.CallError(refusal) and refusal == access.held_refusal(hold)
  }

  access.check_may_reply(db, writer(tx), thread_id)
  if answered_id is some(chosen) { _ = access.comment(db, writer(tx), thread_id, chosen) }
  id = tx.new_id()
  add(edit db, tx, thread_id, id, text, answered_id)
}

pub fn add(
  edit db: State,
  tx: Tx,
  thread_id: Str,
  id: Str,
  text: CommentText,
  answered_id: Text? = none,
) {
  claim never panics except [store.panic_key_has_wrong_type, store.panic_key_is_taken]

  saved = Comment { author_id: tx.user_id, text, written_at: tx.now, answered_id }
  db.comments.insert((thread_id, id), Private(thread_id, saved))
}

export mutation update(
  edit db: State,
  edit tx: Tx,
  thread_id: Text,
  id: Text,
  change: Edit<CommentText>,
) -> CommentText {
  claim if succeeds {
    access.stored_comment(old db, thread_id, id) is some(was)
      and access.stored_comment(db, thread_id, id)
        == Comment { ..was, text: result, is_edited: was.is_edited or result != was.text }
  }

  claim db.comments.differs_only_at(old db.comments, (thread_id, id))

  // An edit lifts no hold, but new words can be reported afresh.
  claim identical(db.reports, old db.reports)
  claim if succeeds and access.stored_comment(old db, thread_id, id)?.text != result {
    db.dismissals.row((thread_id, id)) is none
  }

  claim if hold_against(old db, tx.user_id, thread_id, id) is some(hold) {
    fails calls.CallError(refusal) and refusal == access.held_refusal(hold)
  }

  saved = access.comment_to_change(db, writer(tx), thread_id, id, :update)
  text = change.over(saved.text)
  if text != saved.text {
    edited = Comment { ..saved, text, is_edited: true }
    db.comments.put((thread_id, id), Private(thread_id, edited))
    db.dismissals.remove((thread_id, id))
  }

  text
}

// ## Removing

// Whether just the comments that were meant have gone, along with their waiting reports, their
// dismissals and any thread that has none left. Everything else is as it was, but that bookmarks
// may go, and reports are filed as settled.
pub spec fn has_removed(before: State, after: State, is_meant: fn(Text, Text) -> Bool) -> Bool {
  State { comments, threads, bookmarks, reports, settled_reports, dismissals, .. } = after
  identical(after, State {
    ..before,
    comments,
    threads,
    bookmarks,
    reports,
    settled_reports,
    dismissals,
  })
    and holds.has_settled(before, after, key => is_meant(key.0, key.1))
    and (every key: (Text, Text) {
      dismissals.row(key) == if is_meant(key.0, key.1) { none } else { before.dismissals.row(key) }
    })
    and (every key: (Text, Text) {
      bookmarks.row(key) is none or bookmarks.row(key) == before.bookmarks.row(key)
    })
    and (every key: (Text, Text) {
      identical(
        comments.row(key),
        if is_meant(key.0, key.1) { none } else { before.comments.row(key) },
      )
    })
    and every id: Text {
      threads.row(id) == before.threads.row(id)
        or (threads.row(id) is none and comments.count_in(:under(id)) == 0)
    }
}

spec fn is_by(db: State, author_id: Text, thread_id: Text, id: Text) -> Bool {
  access.stored_comment(db, thread_id, id)?.author_id == author_id
}

// A closed thread refuses a removal just as it refuses a reader, whatever is in it or was guessed.
spec fn is_shut_out(db: State, tx: Tx, thread_id: Text, refusal: calls.CallError) -> Bool {
  access.open_thread(db, writer(tx), thread_id) fails to_reader and refusal == to_reader
}

// A comment that's held from the user gets a refusal that's made from its hold alone.
pub spec fn hold_against(db: State, user_id: Text, thread_id: Text, id: Text) -> Patch? {
  is_held_back = access.has_earned_thread(db, user_id, thread_id)
    and db.comments.row((thread_id, id)) is not none
    and not access.has_earned_comment(db, user_id, thread_id, id)
  if is_held_back { holds.hold_on(db, thread_id, id) } else { none }
}

spec fn is_removable(db: State, tx: Tx, seen: CommentVersion) -> Bool {
  thread = db.threads.row(seen.thread_id) else return false
  saved = access.stored_comment(db, seen.thread_id, seen.id) else return false
  access.has_earned_comment(db, tx.user_id, seen.thread_id, seen.id)
    and saved.text == seen.text
    and (saved.author_id == tx.user_id
      or db.puzzles.row(thread.puzzle_id)?.artist_id == tx.user_id
      or tx.role >= Role.admin.rank())
}

// Other people's replies stay, and the thread goes with its last comment.
export mutation remove(edit db: State, edit tx: Tx, seen: Seen<CommentVersion>) {
  claim succeeds == is_removable(old db, old tx, seen.value)
  claim if not access.has_earned_thread(old db, tx.user_id, seen.value.thread_id) {
    fails calls.CallError(refusal) and is_shut_out(old db, old tx, seen.value.thread_id, refusal)
  }

  claim if hold_against(old db, tx.user_id, seen.value.thread_id, seen.value.id) is some(hold) {
    fails calls.CallError(refusal) and refusal == access.held_refusal(hold)
  }

  claim if succeeds {
    has_removed(
      old db,
      db,
      (thread_id, id) => thread_id == seen.value.thread_id and id == seen.value.id,
    )
  }

  CommentVersion { thread_id, id, .. } = seen.value
  saved = access.comment_to_change(db, writer(tx), thread_id, id, :remove)
  seen.check_unchanged(CommentVersion { thread_id, id, text: saved.text })
  remove_comments(edit db, edit tx, [(thread_id, id)])
}

// Whether the user has any comments in the thread, even one that's closed to them.
export query has_own(user: User, db: State, thread_id: Text) -> Bool {
  claim never uses private_rows.read_as

  db.threads.has(thread_id) and db.count_comments_by(user.id, thread_id) > 0
}

// Removes all of the caller's comments from a thread, even one that's closed to them. It takes no
// Seen, since that would tell them whether a guess at the words was right.
export mutation remove_own(edit db: State, edit tx: Tx, thread_id: Text) {
  claim never uses private_rows.read_as
  claim succeeds
    == ((old db).threads.row(thread_id) is not none
      and any id: Text { is_by(old db, tx.user_id, thread_id, id) })
  claim if succeeds {
    has_removed(
      old db,
      db,
      (thread, id) => thread == thread_id and is_by(old db, tx.user_id, thread, id),
    )
  }

  access.check_has_comments(db, writer(tx), thread_id)
  keys = db.comments_by(tx.user_id, thread_id).into_list()
  remove_comments(edit db, edit tx, keys)
}

// Removes all that this comment's author has written on its puzzle. That's a decision about them,
// so it takes no Seen, and they can't hold it off by editing the comment.
export mutation remove_all(edit db: State, edit tx: Tx, thread_id: Text, id: Text) {
  spec puzzle_id = (old db).threads.row(thread_id)?.puzzle_id
  spec author_id = access.stored_comment(old db, thread_id, id)?.author_id
  claim if not access.has_earned_thread(old db, tx.user_id, thread_id) {
    fails calls.CallError(refusal) and is_shut_out(old db, old tx, thread_id, refusal)
  }

  claim if hold_against(old db, tx.user_id, thread_id, id) is some(hold) {
    fails calls.CallError(refusal) and refusal == access.held_refusal(hold)
  }

  claim succeeds
    == (puzzle_id is some(puzzle)
      and (old db).puzzles.row(puzzle)?.artist_id == tx.user_id
      and author_id is some(author)
      and author != tx.user_id)
  claim if succeeds and author_id is some(author) {
    has_removed(old db, db, (thread, comment) => {
      (old db).threads.row(thread)?.puzzle_id == puzzle_id
        and is_by(old db, author, thread, comment)
    })
  }

  saved = access.comment_to_change(db, writer(tx), thread_id, id, :remove_all)
  thread = access.thread_to_manage(db, writer(tx), thread_id)
  keys = written_on(db, saved.author_id, thread.puzzle_id)
  remove_comments(edit db, edit tx, keys)
}

fn written_on(db: State, author_id: Text, puzzle_id: Text) -> List<(Text, Text)> {
  claim every key: (Text, Text) {
    result.has(key)
      == (db.threads.row(key.0)?.puzzle_id == puzzle_id and is_by(db, author_id, key.0, key.1))
  }

  thread_ids = db.threads.all_with_key(it => it.puzzle, puzzle_id).keys()
  var keys = List<(Text, Text)>()
  for done, thread_id in thread_ids {
    invariant every key: (Text, Text) {
      keys.has(key) == (thread_ids[..done].has(key.0) and is_by(db, author_id, key.0, key.1))
    }

    keys.append(db.comments_by(author_id, thread_id).into_list())
  }

  keys
}

// Every removal ends here. A thread goes with its last comment.
pub fn remove_comments(edit db: State, edit tx: Tx, keys: [(Text, Text)]) {
  claim has_removed(old db, db, (thread_id, id) => keys.has((thread_id, id)))
  claim every key in keys {
    db.threads.row(key.0) is none or db.comments.count_in(:under(key.0)) > 0
  }

  holds.settle_comments(edit db, edit tx, keys, :removed)
  for key in keys {
    db.comments.remove(key)
    db.dismissals.remove(key)
  }

  for (thread_id, _) in keys {
    if db.comments.count_under(thread_id) == 0 {
      db.threads.remove(thread_id)
      _ = db.bookmarks.remove_range(:under(thread_id))
    }
  }
}
