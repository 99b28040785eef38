// The numbers beside a puzzle.
import ./grid { Grid, Mark, Square, max_side }
import ./patch { Patch }

// The length of a run of filled squares.
pub type Run = Int where 1 <= it <= max_side

pub data Clues { rows: List<List<Run>>, columns: List<List<Run>> }

pub fn Clues.new(picture: Grid) -> Clues {
  Clues {
    rows: List.filled_by(picture.height, row => runs(picture.row(row))),
    columns: List.filled_by(picture.width, column => runs(picture.column(column))),
  }
}

// Marks the blank squares as empty in each line whose filled squares match its numbers.
pub fn Clues.cross_out_matched_lines(self, take marks: Grid) -> Grid {
  so_far = Clues(marks)
  for square in Patch.all_of(marks).squares() {
    Square { row, column } = square
    is_matched = so_far.rows[row] == @rows[row] or so_far.columns[column] == @columns[column]
    if is_matched and marks.at(row, column) == :blank { marks.set(square, :empty) }
  }

  marks
}

// A blank square ends a run, as an empty one does.
pub fn runs(line: [Mark]) -> List<Run> {
  require line.size <= max_side

  var found = List<Run>(), length = 0
  for mark in line {
    if mark == :filled {
      length += 1
    } else if length > 0 {
      found.push(length)
      length = 0
    }
  }

  if length > 0 { found.push(length) }
  found
}
