// The held comments on an artist's puzzles, and what the artist decides about each.
import calls { Seen }
import server/backend { Tx, User }
import ../share/grid { Grid }
import ../share/patch { Patch }
import ./access { Viewer, reader, writer }
import ./account
import ./comments
import ./holds
import ./state { State }
import ./threads

pub type CommentText = state.CommentText

// All that a decision depends on.
pub data Case {
  thread_id: Text,
  comment_id: Text,
  text: CommentText,
  patch: Patch,
  report_ids: List<Text>,
}

// A case, with the rest of what's shown for it. Its oldest report is first.
pub data HeldComment {
  case: Case,
  puzzle_id: Text,
  title: Text,
  picture: Grid,
  author: Text,
  hold: Patch,
  reports: List<Received>,
}

pub data Received { key id: Text, sender: Text, area: Patch, note: Text }

// This is none for someone who has no use for the Reports screen.
export query count(user: User, db: State) -> Int? {
  if not access.has_reports_screen(db, reader(user)) { return none }
  held_keys(db, reader(user)).size
}

// Gives the longest waiting first.
export query list(user: User, db: State) -> List<HeldComment> {
  claim if succeeds {
    every it in result { is_up_for_decision(db, user.id, it.case) }
  }

  viewer = reader(user)
  if not access.has_reports_screen(db, viewer) {
    fail calls.forbidden("Only an artist has reports.")
  }

  held_keys(db, viewer).map(((thread_id, id)) => held_comment(db, viewer, thread_id, id))
}

fn held_keys(db: State, viewer: Viewer) -> List<(Text, Text)> {
  var waiting = access.puzzles_to_manage(db, viewer).flat_map(puzzle_id => {
    db.reports
      .all_with_key(it => it.puzzle, puzzle_id)
      .map(row => (row.read(it => copy it.id), row.key()))
  })

  waiting.sort()
  Set.of(waiting.map(((_, key)) => (key.0, key.1))).into_list()
}

pub fn held_comment(db: State, viewer: Viewer, thread_id: Str, id: Str) -> HeldComment {
  puzzle_id = access.thread_to_manage(db, viewer, thread_id).puzzle_id
  reports = db.reports.all().under((thread_id, id)).to_list().map(((key, report)) => Received {
    id: report.id,
    sender: account.name_or_blank(db, key.2),
    area: report.area,
    note: access.note_for_artist(db, viewer, key) else panic("a report is on its thread's puzzle"),
  })

  HeldComment {
    case: case_for(db, viewer, thread_id, id),
    puzzle_id,
    title: access.puzzle(db, puzzle_id).title,
    picture: access.grid_for(db, viewer, puzzle_id),
    author: account.name_or_blank(db, access.comment(db, viewer, thread_id, id).author_id),
    hold: present_hold(db, thread_id, id),
    reports: reports.sorted_by(it => it.id[..]),
  }
}

fn case_for(db: State, viewer: Viewer, thread_id: Str, id: Str) -> Case {
  patch = access.thread_to_manage(db, viewer, thread_id).patch
  Case {
    thread_id,
    comment_id: id,
    text: access.comment(db, viewer, thread_id, id).text,
    patch,
    report_ids: waiting_ids(db, thread_id, id),
  }
}

fn waiting_ids(db: State, thread_id: Str, id: Str) -> List<Text> {
  claim every report_id: Text {
    result.has(report_id) == any key: state.ReportKey {
      holds.waits_on(db, key, thread_id, id) and db.reports.row(key)?.id == report_id
    }
  }

  db.reports.all().under((thread_id, id)).to_list().map(((_, report)) => report.id)
}

fn present_hold(db: State, thread_id: Str, id: Str) -> Patch {
  holds.hold_on(db, thread_id, id) else fail calls.not_found("That comment has no reports waiting.")
}

// ## Decisions

// Whether the comment is held, on this user's own puzzle, and is just as they saw it.
spec fn is_up_for_decision(db: State, user_id: Text, seen: Case) -> Bool {
  is_artist(db, user_id, seen.thread_id)
    and holds.hold_on(db, seen.thread_id, seen.comment_id) is not none
    and access.stored_comment(db, seen.thread_id, seen.comment_id)?.text == seen.text
    and db.threads.row(seen.thread_id)?.patch == seen.patch
    and waiting_ids(db, seen.thread_id, seen.comment_id) == seen.report_ids
}

spec fn is_artist(db: State, user_id: Text, thread_id: Text) -> Bool {
  db.threads.row(thread_id) is some(thread)
    and db.puzzles.row(thread.puzzle_id)?.artist_id == user_id
}

// Anyone else's refusal goes by the thread alone, so it says nothing of its words or its reports.
spec fn is_turned_away(db: State, tx: Tx, thread_id: Text, refusal: calls.CallError) -> Bool {
  access.thread_to_manage(db, writer(tx), thread_id) fails to_other and refusal == to_other
}

// Returns the hold.
fn check_as_seen(db: State, tx: Tx, seen: Seen<Case>) -> Patch {
  Case { thread_id, comment_id, .. } = seen.value
  current = case_for(db, writer(tx), thread_id, comment_id)
  seen.check_unchanged(current)
  present_hold(db, thread_id, comment_id)
}

export mutation widen(edit db: State, edit tx: Tx, seen: Seen<Case>) {
  spec case = seen.value
  spec old_hold = holds.hold_on(old db, case.thread_id, case.comment_id)
  claim if not is_artist(old db, tx.user_id, case.thread_id) {
    fails calls.CallError(refusal) and is_turned_away(old db, old tx, case.thread_id, refusal)
  }

  claim succeeds
    == (is_up_for_decision(old db, tx.user_id, case)
      and (old db).threads.row(case.thread_id) is some(thread)
      and old_hold is some(area)
      and threads.is_inside(old db, thread.puzzle_id, area))
  claim if succeeds {
    db.threads.row(case.thread_id)?.patch == old_hold
      and holds.hold_on(db, case.thread_id, case.comment_id) is none
  }

  hold = check_as_seen(db, tx, seen)
  threads.widen(edit db, edit tx, seen.value.thread_id, hold)
}

export mutation remove(edit db: State, edit tx: Tx, seen: Seen<Case>) {
  spec case = seen.value
  claim if not is_artist(old db, tx.user_id, case.thread_id) {
    fails calls.CallError(refusal) and is_turned_away(old db, old tx, case.thread_id, refusal)
  }

  claim succeeds == is_up_for_decision(old db, tx.user_id, case)
  claim if succeeds {
    comments.has_removed(
      old db,
      db,
      (thread, id) => thread == case.thread_id and id == case.comment_id,
    )
  }

  _ = check_as_seen(db, tx, seen)
  comments.remove_comments(edit db, edit tx, [(seen.value.thread_id, seen.value.comment_id)])
}

export mutation dismiss(edit db: State, edit tx: Tx, seen: Seen<Case>) {
  spec case = seen.value
  claim if not is_artist(old db, tx.user_id, case.thread_id) {
    fails calls.CallError(refusal) and is_turned_away(old db, old tx, case.thread_id, refusal)
  }

  claim succeeds == is_up_for_decision(old db, tx.user_id, case)
  claim if succeeds {
    holds.has_settled(old db, db, key => key.0 == case.thread_id and key.1 == case.comment_id)
      and db.dismissals.row((case.thread_id, case.comment_id)) is not none
  }

  claim identical(db.comments, old db.comments) and identical(db.threads, old db.threads)

  _ = check_as_seen(db, tx, seen)
  Case { thread_id, comment_id, .. } = seen.value
  holds.settle_comments(edit db, edit tx, [(thread_id, comment_id)], :dismissed)
  db.dismissals.put((thread_id, comment_id), tx.now)
}
