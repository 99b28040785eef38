// A puzzle as one person sees it, and their marks on it.
import calls
import server/backend { Tx, User }
import server/private_rows { Private }
import ../share/clues { Clues }
import ../share/fairness { Difficulty }
import ../share/grid { Change, Grid }
import ./access { Standing, reader, writer }
import ./account
import ./state { Progress, State }

pub data Sheet {
  key id: Text,
  title: state.Title,
  artist: Text,
  difficulty: Difficulty,
  clues: Clues,
  marks: Grid,
  standing: Standing,
}

// `names` has only the earliest few.
pub data Finishers { count: Int, names: List<Text> }

const finishers_named = 3

export query sheet(user: User, db: State, id: Text) -> Sheet {
  puzzle = access.puzzle(db, id)
  Sheet {
    id,
    title: puzzle.title,
    artist: account.name_or_blank(db, puzzle.artist_id),
    difficulty: puzzle.difficulty,
    clues: puzzle.clues,
    marks: access.grid_for(db, reader(user), id),
    standing: access.standing(db, reader(user), id),
  }
}

export query finishers(_user: User, db: State, id: Text) -> Finishers {
  in_order = db.finishes.all().under(id).map(row => (row.value(), row.key().1)).sorted()
  earliest = in_order[..min(in_order.size, finishers_named)]
  Finishers {
    count: in_order.size,
    names: earliest.map(finish => account.name_or_blank(db, finish.1)),
  }
}

// A solver's marks are blank until they save some. The puzzle's artist has none.
spec fn solver_marks(db: State, user_id: Str, id: Str) -> Grid? {
  puzzle = try db.puzzles.row(id)
  if puzzle.artist_id == user_id { return none }
  access.stored_marks(db, user_id, id) else Grid(puzzle.width, puzzle.height)
}

// Only the squares that were marked are sent, so two devices don't undo each other's work.
export mutation save_marks(edit db: State, edit tx: Tx, id: Text, changes: List<Change>) {
  spec before = solver_marks(old db, old tx.user_id, id)
  claim never panics
  claim succeeds == (before is some(was) and grid.are_inside(changes, was.width, was.height))
  claim if succeeds and before is some(was) {
    access.stored_marks(db, tx.user_id, id) is some(now) and grid.is_changed_by(was, changes, now)
  }

  claim db.progress.differs_only_at(old db.progress, (id, tx.user_id))

  marks = access.marks_to_change(db, writer(tx), id).changed(changes)
    else fail calls.invalid("That square is outside the puzzle.")
  db.progress.put((id, tx.user_id), Private(tx.user_id, Progress { marks }))

  if access.standing(db, writer(tx), id) == :finished and not db.finishes.has((id, tx.user_id)) {
    db.finishes.put((id, tx.user_id), tx.now)
  }
}
