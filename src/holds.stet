// What the reports on a comment do to it while they wait, and how they're settled.
import server/backend { Tx }
import server/store
import ../share/patch { Patch }
import ./state { Outcome, ReportKey, SettledReport, State }

pub spec fn waits_on(db: State, key: ReportKey, thread_id: Str, id: Str) -> Bool {
  key.0 == thread_id and key.1 == id and db.reports.row(key) is not none
}

pub spec fn is_held(db: State, thread_id: Str, id: Str) -> Bool {
  any key: ReportKey { waits_on(db, key, thread_id, id) }
}

pub spec fn covers_reports(db: State, thread_id: Str, id: Str, area: Patch) -> Bool {
  every key: ReportKey {
    if key.0 == thread_id and key.1 == id and db.reports.row(key) is some(report) {
      area.covers(report.area)
    }
  }
}

// The smallest rectangle that covers the patch and every waiting report, or none if there are none.
pub fn hold_on(db: State, thread_id: Str, id: Str) -> Patch? {
  claim (result is not none)
    == (db.threads.row(thread_id) is not none and is_held(db, thread_id, id))
  claim if result is some(hold) and db.threads.row(thread_id) is some(thread) {
    every area: Patch {
      area.covers(hold) == (area.covers(thread.patch) and covers_reports(db, thread_id, id, area))
    }
  }

  reported = try reported_area(db.reports, thread_id, id)
  (try db.threads.get(thread_id)).patch.joined(reported)
}

// This is given just the reports, so that a proof knows that nothing else can change its result.
pub fn reported_area(reports: state.Reports, thread_id: Str, id: Str) -> Patch? {
  claim (result is not none) == any key: ReportKey {
    key.0 == thread_id and key.1 == id and reports.row(key) is not none
  }

  claim if result is some(smallest) {
    every area: Patch {
      area.covers(smallest) == every key: ReportKey {
        if key.0 == thread_id and key.1 == id and reports.row(key) is some(report) {
          area.covers(report.area)
        }
      }
    }
  }

  // A walk that gave the rows themselves would add an exception to `reply`'s `never panics`.
  keys = reports.keys_in(:under((thread_id, id)))
  var so_far = area_of(reports, try keys.first())
  for done, key in keys {
    invariant every area: Patch {
      area.covers(so_far)
        == (area.covers(area_of(reports, keys[0]))
          and every it in keys[..done] { area.covers(area_of(reports, it)) })
    }

    so_far = so_far.joined(area_of(reports, key))
  }

  so_far
}

fn area_of(reports: state.Reports, key: ReportKey) -> Patch {
  require reports.has(key)

  reports.read(key, it => it.area) else panic("its key was listed")
}

// ## Settling

// Whether just the reports that were meant have stopped waiting.
pub spec fn has_settled(before: State, after: State, is_meant: fn(ReportKey) -> Bool) -> Bool {
  every key: ReportKey {
    identical(after.reports.row(key), if is_meant(key) { none } else { before.reports.row(key) })
  }
}

pub spec fn changes_only_reports(before: State, after: State) -> Bool {
  identical(after, State {
    ..before,
    reports: after.reports,
    settled_reports: after.settled_reports,
  })
}

pub fn settle_comments(edit db: State, edit tx: Tx, keys: [(Text, Text)], outcome: Outcome) {
  claim changes_only_reports(old db, db)
  claim has_settled(old db, db, key => keys.has((key.0, key.1)))

  for done, comment_key in keys {
    invariant changes_only_reports(old db, db)
    invariant has_settled(old db, db, key => keys[..done].has((key.0, key.1)))

    waiting = db.reports.keys_in(:under(comment_key))
    settle(edit db, edit tx, waiting, outcome)
  }
}

pub fn settle_covered(edit db: State, edit tx: Tx, thread_id: Str, patch: Patch) {
  claim changes_only_reports(old db, db)
  claim has_settled(old db, db, key => {
    key.0 == thread_id and (old db).reports.row(key) is some(report) and patch.covers(report.area)
  })

  covered = db.reports.keys_in(:under(thread_id)).filter(key => {
    db.reports.get(key) is some(report) and patch.covers(report.area)
  })

  settle(edit db, edit tx, covered, :widened)
}

fn settle(edit db: State, edit tx: Tx, keys: [ReportKey], outcome: Outcome) {
  claim changes_only_reports(old db, db)
  claim has_settled(old db, db, key => keys.has(key))

  for key in keys {
    report = db.reports.get(key) else continue
    (thread_id, comment_id, sender_id) = key
    db.reports.remove(key)
    file(edit db.settled_reports, sender_id, tx.new_id(), SettledReport {
      thread_id,
      comment_id,
      report,
      outcome,
    })
  }
}

// The note is moved without being opened.
fn file(
  edit all: store.Table<(Text, Text, Text), SettledReport>,
  sender_id: Str,
  id: Str,
  settled: SettledReport,
) {
  puzzle_id = settled.report.puzzle_id
  all.put((puzzle_id, sender_id, id), settled)
  latest_first = all.keys_in(:under((puzzle_id, sender_id))).reversed()
  for i, key in latest_first {
    if i >= state.max_settled_each { all.remove(key) }
  }
}
