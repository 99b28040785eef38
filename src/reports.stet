// Reporting a comment as a spoiler, and what its reporter can see and do afterwards.
import calls
import server/backend { Tx, User }
import server/private_rows { Private }
import ../share/patch { Patch }
import ./access { Viewer, reader, writer }
import ./state { Report, State }
import ./threads

pub type NoteText = state.NoteText
pub type Outcome = state.Outcome

spec fn is_acceptable(db: State, user_id: Text, thread_id: Text, id: Text, area: Patch) -> Bool {
  thread = db.threads.row(thread_id) else return false
  puzzle = db.puzzles.row(thread.puzzle_id) else return false
  access.has_earned_comment(db, user_id, thread_id, id)
    and puzzle.artist_id != user_id
    and area.covers(thread.patch)
    and area != thread.patch
    and area.right < puzzle.width
    and area.bottom < puzzle.height
    and db.reports.row((thread_id, id, user_id)) is none
    and db.dismissals.row((thread_id, id)) is none
    and db.count_reports_by(user_id, thread.puzzle_id) < 5
}

export mutation send(
  edit db: State,
  edit tx: Tx,
  thread_id: Text,
  comment_id: Text,
  area: Patch,
  note: NoteText,
) {
  spec key = (thread_id, comment_id, old tx.user_id)
  claim succeeds == is_acceptable(old db, tx.user_id, thread_id, comment_id, area)
  claim if succeeds {
    db.reports.row(key) is some(saved)
      and saved.area == area
      and saved.note.read(private_rows.read_as(tx.user_id)) == note
  }

  claim changes_only_report(old db, db, key)

  // The harm: whatever rectangle is sent, it lets nobody read a comment that they couldn't.
  claim every user_id: Text {
    every other: (Text, Text) {
      if access.has_earned_comment(db, user_id, other.0, other.1) {
        access.has_earned_comment(old db, user_id, other.0, other.1)
      }
    }
  }

  thread = access.thread_to_report(db, writer(tx), thread_id, comment_id)
  threads.check_fits(db, thread.puzzle_id, area)
  if not area.covers(thread.patch) or area == thread.patch {
    squares = thread.patch.phrase()
    fail calls.invalid("Choose a rectangle that covers {squares}, and is larger.")
  }

  report = Report {
    id: tx.new_id(),
    puzzle_id: thread.puzzle_id,
    area,
    note: Private(tx.user_id, note),
  }

  db.reports.put((thread_id, comment_id, tx.user_id), report)
}

// This works on a closed thread too. `id` keeps a late call from withdrawing a newer report.
export mutation withdraw(edit db: State, edit tx: Tx, thread_id: Text, comment_id: Text, id: Text) {
  spec own_key = (thread_id, comment_id, old tx.user_id)
  claim succeeds == ((old db).reports.row(own_key)?.id == id)
  claim if succeeds { db.reports.row(own_key) is none }
  claim changes_only_report(old db, db, own_key)

  key = (thread_id, comment_id, tx.user_id)
  if db.reports.get(key)?.id != id { fail calls.not_found("You have no such report waiting.") }
  db.reports.remove(key)
}

spec fn changes_only_report(before: State, after: State, key: state.ReportKey) -> Bool {
  identical(after, State { ..before, reports: after.reports })
    and after.reports.differs_only_at(before.reports, key)
}

// A report as its sender sees it. It has no `outcome` while it waits.
pub data Sent {
  key id: Text,
  thread_id: Text,
  comment_id: Text,
  area: Patch,
  note: Text,
  outcome: Outcome?,
}

// Gives those that wait and then those that are settled, with the latest first in each.
export query mine(user: User, db: State, puzzle_id: Text) -> List<Sent> {
  claim succeeds and every it in result { is_sent_by(db, user.id, it) }

  viewer = reader(user)
  own = (puzzle_id, viewer.id)
  waiting = db.reports
    .all_with_key(it => it.puzzle_and_sender, own)
    .to_list()
    .map(((key, report)) => { sent(viewer, key.0, key.1, report, none) })

  settled = db.settled_reports.all().under(own).to_list().map(((_, it)) => {
    sent(viewer, it.thread_id, it.comment_id, it.report, it.outcome)
  })

  prove every it in waiting { is_sent_by(db, user.id, it) }
  prove every it in settled { is_sent_by(db, user.id, it) }
  (settled + waiting.sorted_by(it => it.id[..])).reversed()
}

spec fn is_sent_by(db: State, user_id: Text, it: Sent) -> Bool {
  db.reports.row((it.thread_id, it.comment_id, user_id))?.id == it.id
    or any key: (Text, Text, Text) {
      key.1 == user_id and db.settled_reports.row(key)?.report.id == it.id
    }
}

fn sent(
  viewer: Viewer,
  thread_id: Str,
  comment_id: Str,
  report: Report,
  outcome: Outcome?,
) -> Sent {
  note = access.own(viewer, report.note) else panic("a report is kept under its sender")
  Sent { id: report.id, thread_id, comment_id, area: report.area, note, outcome }
}
