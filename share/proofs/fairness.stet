// Why a fair picture is the only one with its numbers. No step of `judge` makes a mark that any
// such picture lacks, so once every square is marked, they're all the same.
part of fairness

// Whether a picture has these numbers, and every mark that's known.
spec fn is_answer(picture: Picture, numbers: Clues, known: Grid) -> Bool {
  numbers.describe(picture) and is_same_size(picture, known) and every row in 0..known.height {
    every column in 0..known.width {
      known.at(row, column) == :blank or known.at(row, column) == picture.at(row, column)
    }
  }
}

spec fn loses_no_answer(numbers: Clues, before: Grid, after: Grid) -> Bool {
  is_same_size(before, after) and every answer: Picture {
    if is_answer(answer, numbers, before) { is_answer(answer, numbers, after) }
  }
}

spec fn is_same_size(a: Grid, b: Grid) -> Bool { (a.width, a.height) == (b.width, b.height) }

proof fn full_grid_has_one_answer(picture: Picture, numbers: Clues, known: Grid) {
  require numbers.describe(picture)
  require loses_no_answer(numbers, Grid(picture.width, picture.height), known)

  claim is_only_answer(picture) or any square: Square {
    known.has(square) and known.at(square.row, square.column) == :blank
  }

  if known.marks.find(:blank) is some(i) {
    spec square = Square { row: i / known.width, column: i % known.width }
    prove known.has(square) and known.at(square.row, square.column) == :blank
    return
  }

  prove every other: Picture {
    if numbers.describe(other) { other == known }
  } by {
    prove is_answer(other, numbers, Grid(picture.width, picture.height))
    prove every i, mark in known.marks { other.at(i / known.width, i % known.width) == mark }
  }
}
