// Turning a draft into a puzzle. After that, only its title can change.
import calls { Edit, Seen }
import server/backend { Staff, Tx }
import server/private_rows { Private }
import ../share/clues { Clues }
import ../share/fairness
import ../share/patch { Patch }
import ./access { writer }
import ./drafts { Draft }
import ./state { Drawing, Puzzle, Solution, State }
import ./threads

pub type Title = state.Title

// Returns the puzzle's id. That's a new one, so that puzzles sort by when they were published.
export mutation publish(_: Staff, edit db: State, edit tx: Tx, seen: Seen<Draft>) -> Text {
  draft_id = seen.value.id
  drawing = access.drawing(db, writer(tx), draft_id)
  seen.check_unchanged(Draft(draft_id, drawing))
  puzzle = puzzle_from(drawing, tx.user_id, tx.now)

  id = tx.new_id()
  db.drafts.remove((tx.user_id, draft_id))
  db.puzzles.insert(id, puzzle)
  db.solutions.insert(id, Private(tx.user_id, Solution { picture: drawing.picture }))
  if drawing.closing_note is some(note) {
    _ = threads.add(edit db, edit tx, id, Patch.all_of(drawing.picture), note)
  }

  id
}

fn puzzle_from(drawing: Drawing, artist_id: Str, now: Moment) -> Puzzle {
  picture = drawing.picture
  if picture.count(:filled) == 0 { fail calls.invalid("Draw something before you publish.") }
  :fair(difficulty) = fairness.judge(picture) else fail calls.invalid(
    "Solvers would have to guess some squares, so it can't be published yet."
  )

  Puzzle {
    artist_id,
    title: drawing.title,
    published_at: now,
    width: picture.width,
    height: picture.height,
    clues: Clues(picture),
    difficulty,
  }
}

export mutation rename(edit db: State, edit tx: Tx, id: Text, title: Edit<Title>) -> Title {
  var puzzle = access.own_puzzle(db, writer(tx), id)
  puzzle.title = title.over(puzzle.title)
  db.puzzles.put(id, puzzle)
  puzzle.title
}
