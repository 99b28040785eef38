// Proves that no query about published puzzles gives away a picture, a draft, another's marks, or
// which of the user's own marks are wrong, and that no thread gives away who has reported it.
// Nothing calls this code. Add a proof for each new query.
import server/backend { User }
import ../share/patch { Patch }
import ./access { Viewer, has_earned, has_earned_comment, has_earned_thread, reader }
import ./comments
import ./deciding
import ./gallery
import ./holds
import ./reports
import ./solving
import ./state { Puzzle, State }
import ./threads
import ./reading

// Whether two States agree on all that this user may learn from drafts, pictures and marks. That's
// their own marks and pictures, which threads and comments are open to them, and which puzzles
// they've finished.
spec fn look_alike(a: State, b: State, user: User) -> Bool {
  identical(b, State { ..a, drafts: b.drafts, solutions: b.solutions, progress: b.progress })
    and (every id: Text {
      has_earned_thread(a, user.id, id) == has_earned_thread(b, user.id, id)
    })
    and (every key: (Text, Text) {
      has_earned_comment(a, user.id, key.0, key.1) == has_earned_comment(b, user.id, key.0, key.1)
    })
    and every id: Text {
      if a.puzzles.row(id) is some(puzzle) {
        whole = Patch.whole(puzzle.width, puzzle.height)
        identical(a.progress.row((id, user.id)), b.progress.row((id, user.id)))
          and has_earned(a, user.id, id, whole) == has_earned(b, user.id, id, whole)
          and (puzzle.artist_id != user.id or identical(a.solutions.row(id), b.solutions.row(id)))
      }
    }
}

// A refusal can give a secret away too, so those are compared as well.
type Outcome<T, E> = replied(T) | refused(E)

fn outcome<T, E>(ask: fn() -> T fails E) -> Outcome<T, E> {
  :replied(ask() catch failure { return :refused(failure) })
}

pub fn sheet_keeps_secrets(a: State, b: State, user: User, id: Text) -> ProofOnly<Bool>
    fails nothing {
  claim result

  in_a = outcome(() => solving.sheet(user, a, id))
  in_b = outcome(() => solving.sheet(user, b, id))
  proof_only(if look_alike(a, b, user) { identical(in_a, in_b) })
}

pub fn finishers_keep_secrets(a: State, b: State, user: User, id: Text) -> ProofOnly<Bool>
    fails nothing {
  claim result

  in_a = outcome(() => solving.finishers(user, a, id))
  in_b = outcome(() => solving.finishers(user, b, id))
  proof_only(if look_alike(a, b, user) { identical(in_a, in_b) })
}

pub fn outlines_keep_secrets(a: State, b: State, user: User, id: Text) -> ProofOnly<Bool>
    fails nothing {
  claim result

  in_a = outcome(() => threads.list(user, a, id))
  in_b = outcome(() => threads.list(user, b, id))
  proof_only(if look_alike(a, b, user) { identical(in_a, in_b) })
}

pub fn comments_keep_secrets(a: State, b: State, user: User, id: Text) -> ProofOnly<Bool>
    fails nothing {
  claim result

  if a.threads.get(id) is some(thread) and a.puzzles.get(thread.puzzle_id) is some(puzzle) {
    posts_a = comments.posts_in(a, reader(user), puzzle, thread, id)
    posts_b = comments.posts_in(b, reader(user), puzzle, thread, id)
    prove if look_alike(a, b, user) { identical(posts_a, posts_b) }
  }

  in_a = outcome(() => comments.list(user, a, id))
  in_b = outcome(() => comments.list(user, b, id))
  proof_only(if look_alike(a, b, user) { identical(in_a, in_b) })
}

pub fn has_own_keeps_secrets(a: State, b: State, user: User, id: Text) -> ProofOnly<Bool>
    fails nothing {
  claim result

  in_a = outcome(() => comments.has_own(user, a, id))
  in_b = outcome(() => comments.has_own(user, b, id))
  proof_only(if look_alike(a, b, user) { identical(in_a, in_b) })
}

pub fn own_reports_keep_secrets(a: State, b: State, user: User, id: Text) -> ProofOnly<Bool>
    fails nothing {
  claim result

  in_a = outcome(() => reports.mine(user, a, id))
  in_b = outcome(() => reports.mine(user, b, id))
  proof_only(if look_alike(a, b, user) { identical(in_a, in_b) })
}

pub fn held_count_keeps_secrets(a: State, b: State, user: User) -> ProofOnly<Bool> fails nothing {
  claim result

  in_a = outcome(() => deciding.count(user, a))
  in_b = outcome(() => deciding.count(user, b))
  proof_only(if look_alike(a, b, user) { identical(in_a, in_b) })
}

// This covers the Reports screen one comment at a time.
pub fn held_comment_keeps_secrets(
  a: State,
  b: State,
  user: User,
  thread_id: Text,
  id: Text,
) -> ProofOnly<Bool> fails nothing {
  claim result

  in_a = outcome(() => deciding.held_comment(a, reader(user), thread_id, id))
  in_b = outcome(() => deciding.held_comment(b, reader(user), thread_id, id))
  proof_only(if look_alike(a, b, user) { identical(in_a, in_b) })
}

// A proof doesn't know which rows are on which page, so this covers the gallery's cards one by one.
pub fn card_keeps_secrets(
  a: State,
  b: State,
  user: User,
  id: Text,
  puzzle: Puzzle,
) -> ProofOnly<Bool> fails nothing {
  claim result

  outlines_a = threads.outlines(a, reader(user), id)
  outlines_b = threads.outlines(b, reader(user), id)
  prove if look_alike(a, b, user) { identical(outlines_a, outlines_b) }
  in_a = outcome(() => gallery.card_for(a, reader(user), id, puzzle))
  in_b = outcome(() => gallery.card_for(b, reader(user), id, puzzle))
  proof_only(if look_alike(a, b, user) { identical(in_a, in_b) })
}

// ## Who has reported

// Whether two States differ only in others' reports, and agree on the holds that those make and on
// how many wait in each thread. So they may have other senders and other notes.
spec fn hold_alike(a: State, b: State, user: User) -> Bool {
  identical(b, State { ..a, reports: b.reports, settled_reports: b.settled_reports })
    and (every id: Text {
      a.reports.count_in(:under(id)) == b.reports.count_in(:under(id))
    })
    and every thread_id: Text {
      every id: Text {
        identical(a.reports.row((thread_id, id, user.id)), b.reports.row((thread_id, id, user.id)))
          and holds.is_held(a, thread_id, id) == holds.is_held(b, thread_id, id)
          and every area: Patch {
            holds.covers_reports(a, thread_id, id, area)
              == holds.covers_reports(b, thread_id, id, area)
          }
      }
    }
}

proof fn same_areas(a: State, b: State, user: User) {
  claim every thread_id: Text {
    every id: Text {
      if hold_alike(a, b, user) {
        holds.reported_area(a.reports, thread_id, id)
          == holds.reported_area(b.reports, thread_id, id)
      }
    }
  }
}

proof fn same_news(a: State, b: State, user: User, viewer: Viewer) {
  require viewer.id == user.id
  claim every id: Text {
    if hold_alike(a, b, user) {
      reading.has_news(a, viewer, id) == reading.has_news(b, viewer, id)
    }
  }

  same_areas(a, b, user)
  prove every thread_id: Text {
    every id: Text {
      if hold_alike(a, b, user) {
        has_earned_comment(a, user.id, thread_id, id)
          == has_earned_comment(b, user.id, thread_id, id)
      }
    }
  }
}

pub fn outlines_hide_reporters(a: State, b: State, user: User, id: Text) -> ProofOnly<Bool>
    fails nothing {
  claim result

  proof same_areas(a, b, user)
  viewer = reader(user)
  proof same_news(a, b, user, viewer)
  in_a = outcome(() => threads.list(user, a, id))
  in_b = outcome(() => threads.list(user, b, id))
  proof_only(if hold_alike(a, b, user) { identical(in_a, in_b) })
}

pub fn comments_hide_reporters(a: State, b: State, user: User, id: Text) -> ProofOnly<Bool>
    fails nothing {
  claim result

  proof same_areas(a, b, user)
  if a.threads.get(id) is some(thread) and a.puzzles.get(thread.puzzle_id) is some(puzzle) {
    posts_a = comments.posts_in(a, reader(user), puzzle, thread, id)
    posts_b = comments.posts_in(b, reader(user), puzzle, thread, id)
    prove if hold_alike(a, b, user) { identical(posts_a, posts_b) }
  }

  in_a = outcome(() => comments.list(user, a, id))
  in_b = outcome(() => comments.list(user, b, id))
  proof_only(if hold_alike(a, b, user) { identical(in_a, in_b) })
}
