// Who may see and do what. Queries and mutations get their rows from these functions, and don't
// test the user themselves. main.stet lists the few that may look inside a private row.
//
// A mutation passes `tx.user_id` as the user, since that is whom the rules and their proofs know.
import calls
import server/private_rows { Private }
import ./state { Drawing, Puzzle, State }

// Returns none if the row is someone else's.
pub fn own<T>(user_id: Str, stored: Private<T>) -> read T? {
  from stored

  claim if result is not none { stored.owner == user_id }

  stored.read(private_rows.read_as(user_id))
}

pub fn drawing(db: State, user_id: Str, id: Str) -> Drawing {
  if db.drafts.get((user_id, id)) is some(stored) and own(user_id, stored) is some(found) {
    return found
  }

  fail calls.not_found("That draft has been published or deleted.")
}

// Everyone who is signed in may see a published puzzle.
pub fn puzzle(db: State, id: Str) -> Puzzle {
  db.puzzles.get(id) else fail calls.not_found("There's no such puzzle.")
}

pub fn own_puzzle(db: State, user_id: Str, id: Str) -> Puzzle {
  found = puzzle(db, id)
  if found.artist_id != user_id {
    fail calls.forbidden("Only this puzzle's artist can do that.")
  }

  found
}
