// Turning a draft into a puzzle. After that, only its title can change.
import calls { Edit, Seen }
import server/backend { Staff, Tx }
import server/private_rows { Private }
import ../share/clues { Clues }
import ../share/fairness
import ../share/grid { Square }
import ../share/patch { Patch }
import ./access { writer }
import ./drafts { Draft }
import ./state { Drawing, Puzzle, Solution, State }
import ./threads

pub type Title = state.Title

// Returns the puzzle's id. That's a new one, so that puzzles sort by when they were published.
export mutation publish(_: Staff, edit db: State, edit tx: Tx, seen: Seen<Draft>) -> Text {
  spec draft = access.stored_drawing(old db, old tx.user_id, seen.value.id)
  claim succeeds
    == (draft is some(drawn)
      and seen.value == Draft(seen.value.id, drawn)
      and drawn.picture.marks.has(:filled)
      and fairness.judge(drawn.picture) is :fair(_))

  // The picture that's published is the draft's, and the one that its artist was looking at.
  claim if succeeds {
    access.stored_picture(db, tx.user_id, result) == draft?.picture
      and draft?.picture == seen.value.picture
  }

  claim if succeeds {
    db.puzzles.row(result)?.title == draft?.title
      and db.drafts.row((tx.user_id, seen.value.id)) is none
  }

  // A closing note covers every square, so it can't open early.
  claim every thread_id: Text {
    if succeeds
        and (old db).threads.row(thread_id) is none
        and db.threads.row(thread_id) is some(added) {
      added.puzzle_id == result
        and every square: Square { added.patch.has(square) == seen.value.picture.has(square) }
    }
  }

  draft_id = seen.value.id
  drawing = access.drawing(db, writer(tx), draft_id)
  seen.check_unchanged(Draft(draft_id, drawing))
  puzzle = puzzle_from(drawing, tx.user_id, tx.now)

  id = tx.new_id()
  db.drafts.remove((tx.user_id, draft_id))
  db.puzzles.insert(id, puzzle)
  db.solutions.insert(id, Private(tx.user_id, Solution { picture: drawing.picture }))
  if drawing.closing_note is some(note) {
    _ = threads.add(edit db, edit tx, id, Patch.all_of(drawing.picture), note)
  }

  id
}

fn puzzle_from(drawing: Drawing, artist_id: Str, now: Moment) -> Puzzle {
  picture = drawing.picture
  if picture.count(:filled) == 0 { fail calls.invalid("Draw something before you publish.") }
  :fair(difficulty) = fairness.judge(picture) else fail calls.invalid(
    "Solvers would have to guess some squares, so it can't be published yet."
  )

  Puzzle {
    artist_id,
    title: drawing.title,
    published_at: now,
    width: picture.width,
    height: picture.height,
    clues: Clues(picture),
    difficulty,
  }
}

export mutation rename(edit db: State, edit tx: Tx, id: Text, title: Edit<Title>) -> Title {
  var puzzle = access.own_puzzle(db, writer(tx), id)
  puzzle.title = title.over(puzzle.title)
  db.puzzles.put(id, puzzle)
  puzzle.title
}
