// Proves that no query about published puzzles gives away a picture, a draft, another's marks, or
// which of the user's own marks are wrong. Nothing calls this code. Add a proof for each new query.
import server/backend { User }
import ../share/patch { Patch }
import ./access { has_earned, has_earned_thread, reader }
import ./comments
import ./gallery
import ./solving
import ./state { Puzzle, State }
import ./threads

// Whether two States agree on all that this user may learn from drafts, pictures and marks. That's
// their own marks and pictures, which threads are open to them, and which puzzles they've finished.
spec fn look_alike(a: State, b: State, user: User) -> Bool {
  identical(b, State { ..a, drafts: b.drafts, solutions: b.solutions, progress: b.progress })
    and (every id: Text {
      has_earned_thread(a, user.id, id) == has_earned_thread(b, user.id, id)
    })
    and every id: Text {
      if a.puzzles.row(id) is some(puzzle) {
        whole = Patch.whole(puzzle.width, puzzle.height)
        identical(a.progress.row((id, user.id)), b.progress.row((id, user.id)))
          and has_earned(a, user.id, id, whole) == has_earned(b, user.id, id, whole)
          and (puzzle.artist_id != user.id or identical(a.solutions.row(id), b.solutions.row(id)))
      }
    }
}

// A refusal can give a secret away too, so those are compared as well.
type Outcome<T, E> = replied(T) | refused(E)

fn outcome<T, E>(ask: fn() -> T fails E) -> Outcome<T, E> {
  :replied(ask() catch failure { return :refused(failure) })
}

pub fn sheet_keeps_secrets(a: State, b: State, user: User, id: Text) -> ProofOnly<Bool>
    fails nothing {
  claim result

  in_a = outcome(() => solving.sheet(user, a, id))
  in_b = outcome(() => solving.sheet(user, b, id))
  proof_only(if look_alike(a, b, user) { identical(in_a, in_b) })
}

pub fn finishers_keep_secrets(a: State, b: State, user: User, id: Text) -> ProofOnly<Bool>
    fails nothing {
  claim result

  in_a = outcome(() => solving.finishers(user, a, id))
  in_b = outcome(() => solving.finishers(user, b, id))
  proof_only(if look_alike(a, b, user) { identical(in_a, in_b) })
}

pub fn outlines_keep_secrets(a: State, b: State, user: User, id: Text) -> ProofOnly<Bool>
    fails nothing {
  claim result

  in_a = outcome(() => threads.list(user, a, id))
  in_b = outcome(() => threads.list(user, b, id))
  proof_only(if look_alike(a, b, user) { identical(in_a, in_b) })
}

pub fn comments_keep_secrets(a: State, b: State, user: User, id: Text) -> ProofOnly<Bool>
    fails nothing {
  claim result

  in_a = outcome(() => comments.list(user, a, id))
  in_b = outcome(() => comments.list(user, b, id))
  proof_only(if look_alike(a, b, user) { identical(in_a, in_b) })
}

pub fn has_own_keeps_secrets(a: State, b: State, user: User, id: Text) -> ProofOnly<Bool>
    fails nothing {
  claim result

  in_a = outcome(() => comments.has_own(user, a, id))
  in_b = outcome(() => comments.has_own(user, b, id))
  proof_only(if look_alike(a, b, user) { identical(in_a, in_b) })
}

// A proof doesn't know which rows are on which page, so this covers the gallery's cards one by one.
pub fn card_keeps_secrets(
  a: State,
  b: State,
  user: User,
  id: Text,
  puzzle: Puzzle,
) -> ProofOnly<Bool> fails nothing {
  claim result

  in_a = outcome(() => gallery.card_for(a, reader(user), id, puzzle))
  in_b = outcome(() => gallery.card_for(b, reader(user), id, puzzle))
  proof_only(if look_alike(a, b, user) { identical(in_a, in_b) })
}
