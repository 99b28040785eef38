// The held comments on an artist's puzzles, and what the artist decides about each.
import calls
import server/backend { User }
import ../share/grid { Grid }
import ../share/patch { Patch }
import ./access { Viewer, reader }
import ./account
import ./holds
import ./state { State }

pub type CommentText = state.CommentText

// All that a decision depends on.
pub data Case {
  thread_id: Text,
  comment_id: Text,
  text: CommentText,
  patch: Patch,
  report_ids: List<Text>,
}

// A case, with the rest of what's shown for it. Its oldest report is first.
pub data HeldComment {
  case: Case,
  puzzle_id: Text,
  title: Text,
  picture: Grid,
  author: Text,
  hold: Patch,
  reports: List<Received>,
}

pub data Received { key id: Text, sender: Text, area: Patch, note: Text }

// This is none for someone who has no use for the Reports screen.
export query count(user: User, db: State) -> Int? {
  if not access.has_reports_screen(db, reader(user)) { return none }
  held_keys(db, reader(user)).size
}

// Gives the longest waiting first.
export query list(user: User, db: State) -> List<HeldComment> {
  viewer = reader(user)
  if not access.has_reports_screen(db, viewer) {
    fail calls.forbidden("Only an artist has reports.")
  }

  held_keys(db, viewer).map(((thread_id, id)) => held_comment(db, viewer, thread_id, id))
}

fn held_keys(db: State, viewer: Viewer) -> List<(Text, Text)> {
  var waiting = access.puzzles_to_manage(db, viewer).flat_map(puzzle_id => {
    db.reports
      .all_with_key(it => it.puzzle, puzzle_id)
      .map(row => (row.read(it => copy it.id), row.key()))
  })

  waiting.sort()
  Set.of(waiting.map(((_, key)) => (key.0, key.1))).into_list()
}

fn held_comment(db: State, viewer: Viewer, thread_id: Str, id: Str) -> HeldComment {
  puzzle_id = access.thread_to_manage(db, viewer, thread_id).puzzle_id
  reports = db.reports.all().under((thread_id, id)).to_list().map(((key, report)) => Received {
    id: report.id,
    sender: account.name_of(db, key.2),
    area: report.area,
    note: access.note_for_artist(db, viewer, key) else panic("a report is on its thread's puzzle"),
  })

  HeldComment {
    case: case_for(db, viewer, thread_id, id),
    puzzle_id,
    title: access.puzzle(db, puzzle_id).title,
    picture: access.grid_for(db, viewer, puzzle_id),
    author: account.name_of(db, access.comment(db, viewer, thread_id, id).author_id),
    hold: present_hold(db, thread_id, id),
    reports: reports.sorted_by(it => it.id[..]),
  }
}

fn case_for(db: State, viewer: Viewer, thread_id: Str, id: Str) -> Case {
  patch = access.thread_to_manage(db, viewer, thread_id).patch
  Case {
    thread_id,
    comment_id: id,
    text: access.comment(db, viewer, thread_id, id).text,
    patch,
    report_ids: db.reports.all().under((thread_id, id)).values().map(report => report.id),
  }
}

fn present_hold(db: State, thread_id: Str, id: Str) -> Patch {
  holds.hold_on(db, thread_id, id) else fail calls.not_found("That comment has no reports waiting.")
}
