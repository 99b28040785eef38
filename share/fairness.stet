// Solves a picture's numbers as a person would, to see whether they lead back to it. If they fitted
// two pictures, a solver could follow them perfectly and still be shut out of a comment.
import ./clues { Clues }
import ./grid { Grid, Mark, Picture, Square }
import ./line_logic
import ./patch { Patch }

pub table Difficulty | label: Str | meaning: Str {
  steady             | "Steady"   | "It can be solved one line at a time."
  tricky             | "Tricky"   | "At some point you have to try a square and see it go wrong."
}

// An unfair picture comes with the squares that couldn't be worked out.
pub type Verdict = fair(Difficulty) | unfair(List<Square>)

pub fn judge(picture: Picture) -> Verdict {
  numbers = Clues(picture)
  whole = Patch.all_of(picture)
  var known = settle(numbers, Grid(picture.width, picture.height), whole)
    else panic("a picture fits its own numbers")
  if known.count(:blank) == 0 { return :fair(:steady) }

  while look_ahead(numbers, picture, edit known) {}
  unknown = whole.squares().filter(square => known.at(square.row, square.column) == :blank)
  if unknown.is_empty() { :fair(:tricky) } else { :unfair(unknown) }
}

// Marks each square whose other mark leads to a contradiction, and returns whether there was one.
// The right mark never leads to one, so the picture only saves trying that.
fn look_ahead(numbers: Clues, picture: Picture, edit known: Grid) -> Bool {
  var has_advanced = false
  for square in Patch.all_of(picture).squares() {
    if known.at(square.row, square.column) != :blank { continue }
    right = picture.at(square.row, square.column)
    wrong: Mark = if right == :filled { :empty } else { :filled }
    if suppose(numbers, copy known, square, wrong) is none {
      known = suppose(numbers, known, square, right) else panic("a picture fits its own numbers")
      has_advanced = true
    }
  }

  has_advanced
}

fn suppose(numbers: Clues, take known: Grid, square: Square, mark: Mark) -> Grid? {
  known.set(square, mark)
  settle(numbers, known, Patch.between(square, square))
}

// Goes over the lines through `changed`, and then over any that those change, until none says more.
// Returns none if the marks contradict the numbers.
fn settle(numbers: Clues, take known: Grid, changed: Patch) -> Grid? {
  var is_row_due = List.filled_by(known.height, row => changed.top <= row <= changed.bottom)
  var is_column_due = List.filled_by(known.width, column => changed.left <= column <= changed.right)
  while is_row_due.has(true) {
    for row in 0..known.height {
      if not replace(edit is_row_due[row], false) { continue }
      for column, mark in try line_logic.deduce(known.row(row), numbers.rows[row]) {
        if known.at(row, column) != mark { is_column_due[column] = true }
        known.set(Square { row, column }, mark)
      }
    }

    for column in 0..known.width {
      if not replace(edit is_column_due[column], false) { continue }
      for row, mark in try line_logic.deduce(known.column(column), numbers.columns[column]) {
        if known.at(row, column) != mark { is_row_due[row] = true }
        known.set(Square { row, column }, mark)
      }
    }
  }

  known
}
