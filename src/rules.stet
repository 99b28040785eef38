// The tests behind `State.rules`. Each compares the State before a change with the State after it.
import server/private_rows
import ../share/clues { Clues }
import ../share/fairness
import ./access { Viewer }
import ./roles { Role }
import ./state { State }

// ## Puzzles

pub fn changes_own_drafts(before: State, after: State, viewer: Viewer) -> Bool {
  after.drafts.all_changes(before.drafts, (key, _, _) => key.0 == viewer.id)
}

pub fn publishes_as_artist(before: State, after: State, viewer: Viewer, rank: Int) -> Bool {
  after.puzzles.all_new_values(
    before.puzzles,
    puzzle => puzzle.artist_id,
    artist_id => artist_id == viewer.id and rank >= Role.artist.rank(),
  )
}

pub fn keeps_pictures(before: State, after: State) -> Bool {
  after.solutions.all_old_rows(before.solutions, _ => false)
}

pub fn only_renames_own_puzzles(before: State, after: State, viewer: Viewer) -> Bool {
  after.puzzles.all_changes(before.puzzles, (_, old_puzzle, new_puzzle) => {
    was = old_puzzle else return true
    now = new_puzzle else return false
    was.artist_id == viewer.id and now == state.Puzzle { ..was, title: now.title }
  })
}

pub fn publishes_fair_numbers(before: State, after: State) -> Bool {
  after.puzzles.all_changes(before.puzzles, (id, old_puzzle, new_puzzle) => {
    (none, some(puzzle)) = (old_puzzle, new_puzzle) else return true
    stored = after.solutions.get(id) else return false
    picture = stored.read(private_rows.read_as(puzzle.artist_id))?.picture else return false
    (puzzle.width, puzzle.height) == (picture.width, picture.height)
      and puzzle.clues == Clues(picture)
      and fairness.judge(picture) == :fair(puzzle.difficulty)
  })
}

// ## Solving

pub fn changes_own_marks(before: State, after: State, viewer: Viewer) -> Bool {
  after.progress.all_changes(before.progress, (key, _, _) => key.1 == viewer.id)
}

pub fn lists_true_finishers(before: State, after: State, viewer: Viewer) -> Bool {
  after.finishes.all_changes(before.finishes, (key, _, _) => {
    (puzzle_id, solver_id) = key
    solver_id == viewer.id and access.has_finished(after, viewer, puzzle_id)
  })
}
