// The rectangle that a comment belongs to, and what it means to have solved one.
import ./grid { Grid, Position, Side, Square }

// A patch includes all four of its edges.
pub data Patch { top: Position, left: Position, bottom: Position, right: Position }
  where top <= bottom and left <= right

// The patch that has these two squares at opposite corners.
pub fn Patch.between(a: Square, b: Square) -> Patch {
  Patch {
    top: min(a.row, b.row),
    left: min(a.column, b.column),
    bottom: max(a.row, b.row),
    right: max(a.column, b.column),
  }
}

pub fn Patch.whole(width: Side, height: Side) -> Patch {
  claim every square: Square {
    result.has(square) == (square.row < height and square.column < width)
  }

  Patch { top: 0, left: 0, bottom: height - 1, right: width - 1 }
}

pub fn Patch.all_of(marks: Grid) -> Patch { Patch.whole(marks.width, marks.height) }

pub fn Patch.width(self) -> Int { @right - @left + 1 }
pub fn Patch.height(self) -> Int { @bottom - @top + 1 }

pub fn Patch.fits(self, width: Side, height: Side) -> Bool {
  claim result == Patch.whole(width, height).covers(self)

  @right < width and @bottom < height
}

pub fn Patch.has(self, square: Square) -> Bool {
  @top <= square.row <= @bottom and @left <= square.column <= @right
}

pub fn Patch.covers(self, other: Patch) -> Bool {
  claim result == every square: Square {
    if other.has(square) { @has(square) }
  }

  // If any of its squares is left out, then one of these corners is.
  spec first = Square { row: other.top, column: other.left }
  spec last = Square { row: other.bottom, column: other.right }
  prove if every square: Square {
    if other.has(square) { @has(square) }
  } {
    @has(first) and @has(last)
  }

  @top <= other.top and @left <= other.left and other.bottom <= @bottom and other.right <= @right
}

// The smallest patch that covers both.
pub fn Patch.joined(self, other: Patch) -> Patch {
  claim result.covers(self) and result.covers(other)
  claim every area: Patch {
    area.covers(result) == (area.covers(self) and area.covers(other))
  }

  Patch {
    top: min(@top, other.top),
    left: min(@left, other.left),
    bottom: max(@bottom, other.bottom),
    right: max(@right, other.right),
  }
}

pub fn Patch.squares(self) -> List<Square> {
  claim every square: Square { result.has(square) == @has(square) }

  var squares = List<Square>()
  for row in @top..=@bottom {
    for column in @left..=@right {
      invariant every square: Square {
        squares.has(square) == (@has(square) and (square.row, square.column) < (row, column))
      }

      squares.push(Square { row, column })
    }
  }

  squares
}

// This decides whether a comment opens.
pub fn Patch.is_solved(self, marks: Grid, picture: Grid) -> Bool {
  claim result == every row in @top..=@bottom {
    every column in @left..=@right {
      marks.at(row, column) != :blank and marks.at(row, column) == picture.at(row, column)
    }
  }

  for row in @top..=@bottom {
    for column in @left..=@right {
      mark = marks.at(row, column)
      if mark == :blank or mark != picture.at(row, column) { return false }
    }
  }

  true
}

// Widening a patch never shows its comments to someone who couldn't read them before.
pub proof fn widening_opens_nothing(narrow: Patch, wide: Patch, marks: Grid, picture: Grid) {
  claim if wide.covers(narrow) and wide.is_solved(marks, picture) {
    narrow.is_solved(marks, picture)
  }
}

// Gives "Rows 2–4, column 7".
pub fn Patch.label(self) -> Text {
  "{span("Row", @top, @bottom)}, {span("column", @left, @right)}"
}

// The same for the middle of a sentence: "rows 2–4, column 7".
pub fn Patch.phrase(self) -> Text { @label().lower_ascii() }

fn span(noun: Str, first: Position, last: Position) -> Text {
  if first == last { "{noun} {first + 1}" } else { "{noun}s {first + 1}–{last + 1}" }
}
