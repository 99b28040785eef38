// The numbers beside a puzzle.
import ./grid { Grid, Mark, max_side }

// The length of a run of filled squares.
pub type Run = Int where 1 <= it <= max_side

pub data Clues { rows: List<List<Run>>, columns: List<List<Run>> }

pub fn Clues.new(picture: Grid) -> Clues {
  Clues {
    rows: List.filled_by(picture.height, row => runs(picture.row(row))),
    columns: List.filled_by(picture.width, column => runs(picture.column(column))),
  }
}

// A blank square ends a run, as an empty one does.
pub fn runs(line: [Mark]) -> List<Run> {
  require line.size <= max_side

  var found = List<Run>(), length = 0
  for mark in line {
    if mark == :filled {
      length += 1
    } else if length > 0 {
      found.push(length)
      length = 0
    }
  }

  if length > 0 { found.push(length) }
  found
}
