// What the reports on a comment do to it while they wait.
import ../share/patch { Patch }
import ./state { State }

spec fn is_reported(db: State, thread_id: Str, id: Str) -> Bool {
  any sender_id: Text { db.reports.row((thread_id, id, sender_id)) is not none }
}

spec fn covers_reports(db: State, thread_id: Str, id: Str, area: Patch) -> Bool {
  every sender_id: Text {
    if db.reports.row((thread_id, id, sender_id)) is some(report) { area.covers(report.area) }
  }
}

// The smallest rectangle that covers the patch and every waiting report, or none if there are none.
pub fn hold_on(db: State, thread_id: Str, id: Str) -> Patch? {
  claim (result is not none)
    == (db.threads.row(thread_id) is not none and is_reported(db, thread_id, id))
  claim if result is some(hold) and db.threads.row(thread_id) is some(thread) {
    every area: Patch {
      area.covers(hold) == (area.covers(thread.patch) and covers_reports(db, thread_id, id, area))
    }
  }

  reports = db.reports.all().under((thread_id, id)).values()
  if reports.is_empty() { return none }
  var smallest = (try db.threads.get(thread_id)).patch
  for report in reports { smallest = smallest.joined(report.area) }
  smallest
}
