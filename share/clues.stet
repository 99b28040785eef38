// The numbers beside a puzzle.
import ./grid { Grid, Mark, Square, max_side }
import ./patch { Patch }

// The length of a run of filled squares.
pub type Run = Int where 1 <= it <= max_side

pub data Clues { rows: List<List<Run>>, columns: List<List<Run>> }

// The brief's rule: the numbers give the lengths of the filled runs in each row and column.
pub spec fn Clues.describe(self, picture: Grid) -> Bool {
  (@rows.size, @columns.size) == (picture.height, picture.width)
    and (every row, numbers in @rows { are_runs_of(numbers, picture.row(row)) })
    and (every column, numbers in @columns { are_runs_of(numbers, picture.column(column)) })
}

pub spec fn are_runs_of(numbers: [Run], line: [Mark]) -> Bool { numbers == runs_from(line, 0) }

// The lengths of the runs that are found by reading a line from `start` on.
pub spec fn runs_from(line: [Mark], start: Int) -> [Int] {
  require start >= 0
  decreases line.size + 1 - start

  if start >= line.size { return [] }
  end = run_end(line, start)
  if end == start { runs_from(line, start + 1) } else { [end - start] + runs_from(line, end + 1) }
}

// The first place from `start` on that has no filled square.
pub spec fn run_end(line: [Mark], start: Int) -> Int {
  require 0 <= start <= line.size
  claim start <= result <= line.size and line.get(result) != :filled
  claim every at in start..result { line[at] == :filled }

  if line.get(start) == :filled { run_end(line, start + 1) } else { start }
}

pub fn Clues.new(picture: Grid) -> Clues {
  claim result.describe(picture)

  Clues {
    rows: List.filled_by(picture.height, row => runs(picture.row(row))),
    columns: List.filled_by(picture.width, column => runs(picture.column(column))),
  }
}

// Marks the blank squares as empty in each line whose filled squares match its numbers.
pub fn Clues.cross_out_matched_lines(self, take marks: Grid) -> Grid {
  so_far = Clues(marks)
  for square in Patch.all_of(marks).squares() {
    Square { row, column } = square
    is_matched = so_far.rows[row] == @rows[row] or so_far.columns[column] == @columns[column]
    if is_matched and marks.at(row, column) == :blank { marks.set(square, :empty) }
  }

  marks
}

// A blank square ends a run, as an empty one does.
pub fn runs(line: [Mark]) -> List<Run> {
  require line.size <= max_side
  claim are_runs_of(result, line)

  var found = List<Run>(), length = 0
  for at, mark in line {
    invariant 0 <= length <= at and run_end(line, at - length) >= at
    invariant found + runs_from(line, at - length) == runs_from(line, 0)

    if mark == :filled {
      length += 1
    } else if length > 0 {
      found.push(length)
      length = 0
    }
  }

  if length > 0 { found.push(length) }
  found
}
