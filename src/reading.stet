// How far each person has read in each thread, so that they can be shown what's new.
import server/backend { Tx }
import ./access { Viewer, writer }
import ./state { State }

// Whether the thread is open, and ends in someone else's comment that the viewer hasn't been shown.
// Comments that are held from them are skipped, and there can't be more of those than reports.
pub fn has_news(db: State, viewer: Viewer, thread_id: Str) -> Bool {
  most_skipped = db.reports.count_under(thread_id)
  keys = db.comments.all().under(thread_id).reversed().limit(most_skipped + 1).keys()
  (_, last_id) = keys.first_where(
    ((_, id)) => most_skipped == 0 or access.readable_comment(db, viewer, thread_id, id) is not none
  ) else return false
  last = access.readable_comment(db, viewer, thread_id, last_id) else return false
  last.author_id != viewer.id and last_id > read_through(db, viewer, thread_id)
}

// A later comment has a greater id.
fn read_through(db: State, viewer: Viewer, thread_id: Str) -> Text {
  db.bookmarks.get((thread_id, viewer.id)) else ""
}

// The page names the last comment that it showed, so one that has come since is still new.
export mutation mark_read(edit db: State, edit tx: Tx, thread_id: Text, comment_id: Text) {
  run in background

  viewer = writer(tx)
  _ = access.comment(db, viewer, thread_id, comment_id)
  if comment_id > read_through(db, viewer, thread_id) {
    db.bookmarks.put((thread_id, viewer.id), comment_id)
  }
}
