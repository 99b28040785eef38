// What a drag across the board means. A click is a drag that ends where it began.
import ../../share/grid { Change, Grid, Mark, Square }
import ../../share/patch { Patch }

// `may_mark` is settled as it begins, since the board can go back to marking in the middle of one.
// `is_crossing` is for the right mouse button, which crosses out whichever tool is chosen.
pub data Drag { from: Square, to: Square, may_mark: Bool, is_crossing: Bool = false }

pub fn Drag.patch(self) -> Patch { Patch.between(@from, @to) }

// Keeps to the row or the column that the drag mostly follows, since hands wobble.
fn Drag.line(self) -> Patch {
  area = @patch()
  if area.width() >= area.height() {
    Patch.between(@from, Square { row: @from.row, column: @to.column })
  } else {
    Patch.between(@from, Square { row: @to.row, column: @from.column })
  }
}

// Draws a line of `mark`, or of `erased` if the drag began on a square that had that mark already.
// It changes only squares like its first, so crossing out a row spares what's been filled in it.
pub fn Drag.stroke(self, marks: Grid, mark: Mark, erased: Mark) -> List<Change> {
  if not @may_mark { return [] }
  first = marks.at(@from.row, @from.column)
  drawn = if first == mark { erased } else { mark }
  alike = @line().squares().filter(square => marks.at(square.row, square.column) == first)
  alike.map(square => Change { square, mark: drawn })
}

// Where an arrow key leads from this square. Returns none for any other key.
pub fn step(square: Square, key: Str, marks: Grid) -> Square? {
  match key {
    "ArrowUp" => Square { ..square, row: max(square.row - 1, 0) }
    "ArrowDown" => Square { ..square, row: min(square.row + 1, marks.height - 1) }
    "ArrowLeft" => Square { ..square, column: max(square.column - 1, 0) }
    "ArrowRight" => Square { ..square, column: min(square.column + 1, marks.width - 1) }
    else => none
  }
}

// The square that's nearest to a point, which is given as fractions of the board's size.
pub fn nearest_square(across: F64, down: F64, marks: Grid) -> Square {
  Square {
    row: (down * F64(marks.height)).floor().to_int_clamped(0, marks.height - 1),
    column: (across * F64(marks.width)).floor().to_int_clamped(0, marks.width - 1),
  }
}
