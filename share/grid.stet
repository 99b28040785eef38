// A grid of marks. A solver's progress is one, and so is the artist's picture.

pub const max_side = 15

pub type Side = Int where 3 <= it <= max_side, "Choose from 3 to 15 squares."

// Rows and columns count from 0 here, and from 1 wherever people read them.
pub type Position = Int where 0 <= it < max_side
pub data Square { row: Position, column: Position }

pub type Mark = blank | filled | empty

pub data Change { square: Square, mark: Mark }

// The marks are in reading order.
pub data Grid { width: Side, height: Side, marks: List<Mark> } where marks.size == width * height

pub type Picture = Grid where not it.marks.has(:blank), "A picture can't have blank squares."

pub fn Grid.new(width: Side, height: Side, mark: Mark = :blank) -> Grid {
  claim (result.width, result.height) == (width, height)
  claim every other in result.marks { other == mark }

  Grid { width, height, marks: List.filled(width * height, mark) }
}

pub fn Grid.has(self, square: Square) -> Bool { square.row < @height and square.column < @width }

// Everything outside the grid is blank.
pub fn Grid.at(self, row: Int, column: Int) -> Mark {
  claim if row < 0 or row >= @height or column < 0 or column >= @width { result == :blank }
  claim every i, mark in @marks {
    if (row, column) == (i / @width, i % @width) { result == mark }
  }

  if 0 <= row < @height and 0 <= column < @width { @marks[row * @width + column] } else { :blank }
}

pub fn Grid.set(edit self, square: Square, mark: Mark) {
  require @has(square)
  claim (@width, @height) == (old @width, old @height)
  claim every row in 0..@height {
    every column in 0..@width {
      is_meant = (row, column) == (square.row, square.column)
      @at(row, column) == if is_meant { mark } else { (old self).at(row, column) }
    }
  }

  @marks[square.row * @width + square.column] = mark
}

pub spec fn are_inside(changes: [Change], width: Int, height: Int) -> Bool {
  every change in changes { change.square.row < height and change.square.column < width }
}

// Each square has the mark of the last change that names it, or its old mark if none does.
pub spec fn is_changed_by(before: Grid, changes: [Change], after: Grid) -> Bool {
  (after.width, after.height) == (before.width, before.height) and every row in 0..before.height {
    every column in 0..before.width {
      after.at(row, column) == (last_mark(changes, row, column) else before.at(row, column))
    }
  }
}

spec fn last_mark(changes: [Change], row: Int, column: Int) -> Mark? {
  Change { square, mark } = try changes.last()
  if (square.row, square.column) == (row, column) { return mark }
  last_mark(changes[..changes.size - 1], row, column)
}

// Returns none if a change is outside the grid.
pub fn Grid.changed(take self, changes: [Change]) -> Grid? {
  claim (result is not none) == are_inside(changes, old @width, old @height)
  claim if result is some(after) { is_changed_by(old self, changes, after) }

  for change in changes {
    if not @has(change.square) { return none }
    @set(change.square, change.mark)
  }

  self
}

// The changes that turn this grid into another of its size.
pub fn Grid.changes_to(self, other: Grid) -> List<Change> {
  var changes = List<Change>()
  for row in 0..@height {
    for column in 0..@width {
      mark = other.at(row, column)
      if mark != @at(row, column) {
        changes.push(Change { square: Square { row, column }, mark })
      }
    }
  }

  changes
}

// Each square that's in both grids keeps its mark, and each new one is empty.
pub spec fn is_resized(before: Grid, width: Int, height: Int, after: Grid) -> Bool {
  (after.width, after.height) == (width, height) and every row in 0..height {
    every column in 0..width {
      is_kept = row < before.height and column < before.width
      after.at(row, column) == if is_kept { before.at(row, column) } else { :empty }
    }
  }
}

// Crops the grid or adds empty squares, along its right and bottom edges.
pub fn Grid.resized(self, width: Side, height: Side) -> Grid {
  claim is_resized(self, width, height, result)

  var resized = Grid(width, height, mark: :empty)
  for row in 0..min(height, @height) {
    for column in 0..min(width, @width) { resized.set(Square { row, column }, @at(row, column)) }
  }

  resized
}

pub fn Grid.row(self, row: Int) -> List<Mark> {
  claim result.size == @width and every column, mark in result { mark == @at(row, column) }

  List.filled_by(@width, column => @at(row, column))
}

pub fn Grid.column(self, column: Int) -> List<Mark> {
  claim result.size == @height and every row, mark in result { mark == @at(row, column) }

  List.filled_by(@height, row => @at(row, column))
}

pub fn Grid.count(self, mark: Mark) -> Int { @marks.count(other => other == mark) }

pub fn Grid.is_blank(self) -> Bool { @marks.all(mark => mark == :blank) }

// This rounds down, so 100 means every square.
pub fn Grid.percent_marked(self) -> Int { (@marks.size - @count(:blank)) * 100 / @marks.size }

// Reads rows such as "##. .#? .##", where # is filled, a dot is empty and anything else is blank.
pub fn Grid.parse(text: Str) -> Grid? {
  rows = text.words().list()
  width = try Side.of((try rows.first()).size)
  height = try Side.of(rows.size)
  if rows.any(row => row.size != width) { return none }
  marks = List.filled_by(width * height, i => mark_for(rows[i / width][i % width]))
  Grid { width, height, marks }
}

table mark_for(symbol: u8) -> Mark {
  '#'  => :filled
  '.'  => :empty
  else => :blank
}
