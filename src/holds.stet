// What the reports on a comment do to it while they wait, and how they're settled.
import server/backend { Tx }
import ../share/patch { Patch }
import ./state { Outcome, ReportKey, SettledReport, State }

spec fn is_reported(db: State, thread_id: Str, id: Str) -> Bool {
  any sender_id: Text { db.reports.row((thread_id, id, sender_id)) is not none }
}

spec fn covers_reports(db: State, thread_id: Str, id: Str, area: Patch) -> Bool {
  every sender_id: Text {
    if db.reports.row((thread_id, id, sender_id)) is some(report) { area.covers(report.area) }
  }
}

// The smallest rectangle that covers the patch and every waiting report, or none if there are none.
pub fn hold_on(db: State, thread_id: Str, id: Str) -> Patch? {
  claim (result is not none)
    == (db.threads.row(thread_id) is not none and is_reported(db, thread_id, id))
  claim if result is some(hold) and db.threads.row(thread_id) is some(thread) {
    every area: Patch {
      area.covers(hold) == (area.covers(thread.patch) and covers_reports(db, thread_id, id, area))
    }
  }

  reports = db.reports.all().under((thread_id, id)).values()
  if reports.is_empty() { return none }
  var smallest = (try db.threads.get(thread_id)).patch
  for report in reports { smallest = smallest.joined(report.area) }
  smallest
}

// ## Settling

// Whether just the reports that were meant have stopped waiting.
pub spec fn has_settled(before: State, after: State, is_meant: fn(ReportKey) -> Bool) -> Bool {
  every key: ReportKey {
    identical(after.reports.row(key), if is_meant(key) { none } else { before.reports.row(key) })
  }
}

pub fn settle_comment(edit db: State, edit tx: Tx, thread_id: Str, id: Str, outcome: Outcome) {
  for key in db.reports.keys_in(:under((thread_id, id))) { settle(edit db, edit tx, key, outcome) }
}

pub fn settle_covered(edit db: State, edit tx: Tx, thread_id: Str, patch: Patch) {
  for key in db.reports.keys_in(:under(thread_id)) {
    if db.reports.get(key) is some(report) and patch.covers(report.area) {
      settle(edit db, edit tx, key, :widened)
    }
  }
}

// The note is moved without being opened.
fn settle(edit db: State, edit tx: Tx, key: ReportKey, outcome: Outcome) {
  report = db.reports.get(key) else return
  (thread_id, comment_id, sender_id) = key
  db.reports.remove(key)
  settled = SettledReport { thread_id, comment_id, report, outcome }
  db.settled_reports.put((report.puzzle_id, sender_id, tx.new_id()), settled)

  latest_first = db.settled_reports.all().under((report.puzzle_id, sender_id)).reversed().keys()
  for i, kept in latest_first {
    if i >= state.max_settled_each { db.settled_reports.remove(kept) }
  }
}
