// Solves a picture's numbers as a person would, to see whether they lead back to it. If they fitted
// two pictures, a solver could follow them perfectly and still be shut out of a comment.
part proofs/fairness

import ./clues { Clues }
import ./grid { Grid, Mark, Picture, Square }
import ./line_logic
import ./patch { Patch }

pub table Difficulty | label: Str | meaning: Str {
  steady             | "Steady"   | "It can be solved one line at a time."
  tricky             | "Tricky"   | "At some point you have to try a square and see it go wrong."
}

// An unfair picture comes with the squares that couldn't be worked out.
pub type Verdict = fair(Difficulty) | unfair(List<Square>)

// Whether the picture's numbers fit no other picture.
pub spec fn is_only_answer(picture: Picture) -> Bool {
  every numbers: Clues {
    every other: Picture {
      if numbers.describe(picture) and numbers.describe(other) { other == picture }
    }
  }
}

pub fn judge(picture: Picture) -> Verdict {
  claim if result is :fair(_) { is_only_answer(picture) }

  numbers = Clues(picture)
  whole = Patch.all_of(picture)
  var known = settle(numbers, Grid(picture.width, picture.height), whole)
    else panic("a picture fits its own numbers")
  proof full_grid_has_one_answer(picture, numbers, known)
  if known.count(:blank) == 0 { return :fair(:steady) }

  while look_ahead(numbers, picture, edit known) {}

  proof full_grid_has_one_answer(picture, numbers, known)
  unknown = whole.squares().filter(square => known.at(square.row, square.column) == :blank)

  if unknown.is_empty() { :fair(:tricky) } else { :unfair(unknown) }
}

// Marks each square whose other mark leads to a contradiction, and returns whether there was one.
// The right mark never leads to one, so the picture only saves trying that.
fn look_ahead(numbers: Clues, picture: Picture, edit known: Grid) -> Bool {
  require (picture.width, picture.height) == (known.width, known.height)
  claim loses_no_answer(numbers, old known, known)

  var has_advanced = false
  for square in Patch.all_of(picture).squares() {
    invariant loses_no_answer(numbers, old known, known)

    if known.at(square.row, square.column) != :blank { continue }
    right = picture.at(square.row, square.column)
    wrong: Mark = if right == :filled { :empty } else { :filled }
    if suppose(numbers, copy known, square, wrong) is none {
      known = suppose(numbers, known, square, right) else panic("a picture fits its own numbers")
      has_advanced = true
    }
  }

  has_advanced
}

fn suppose(numbers: Clues, take known: Grid, square: Square, mark: Mark) -> Grid? {
  claim if result is some(after) { is_same_size(after, old known) }
  claim every answer: Picture {
    if is_answer(answer, numbers, old known) and answer.at(square.row, square.column) == mark {
      result is some(after) and is_answer(answer, numbers, after)
    }
  }

  known.set(square, mark)
  settle(numbers, known, Patch.between(square, square))
}

// Goes over the lines through `changed`, and then over any that those change, until none says more.
// Returns none if the marks contradict the numbers.
fn settle(numbers: Clues, take known: Grid, changed: Patch) -> Grid? {
  claim if result is some(after) {
    loses_no_answer(numbers, old known, after)
  } else {
    every answer: Picture { not is_answer(answer, numbers, old known) }
  }

  var is_row_due = List.filled_by(known.height, row => changed.top <= row <= changed.bottom)
  var is_column_due = List.filled_by(known.width, column => changed.left <= column <= changed.right)
  while is_row_due.has(true) {
    invariant loses_no_answer(numbers, old known, known)

    for row in 0..known.height {
      invariant loses_no_answer(numbers, old known, known)

      if not replace(edit is_row_due[row], false) { continue }
      prove every answer: Picture {
        if is_answer(answer, numbers, old known) {
          line_logic.completes(answer.row(row), known.row(row))
            and clues.are_runs_of(numbers.rows[row], answer.row(row))
        }
      }

      for column, mark in try line_logic.deduce(known.row(row), numbers.rows[row]) {
        invariant loses_no_answer(numbers, old known, known)

        if known.at(row, column) != mark { is_column_due[column] = true }
        known.set(Square { row, column }, mark)
      }
    }

    for column in 0..known.width {
      invariant loses_no_answer(numbers, old known, known)

      if not replace(edit is_column_due[column], false) { continue }
      prove every answer: Picture {
        if is_answer(answer, numbers, old known) {
          line_logic.completes(answer.column(column), known.column(column))
            and clues.are_runs_of(numbers.columns[column], answer.column(column))
        }
      }

      for row, mark in try line_logic.deduce(known.column(column), numbers.columns[column]) {
        invariant loses_no_answer(numbers, old known, known)

        if known.at(row, column) != mark { is_row_due[row] = true }
        known.set(Square { row, column }, mark)
      }
    }
  }

  known
}
