import random
import ./grid { chair, picture_of }
import ./line_logic { line_from_bits }

expect judge(picture_of(chair)) == :fair(:steady)

test "two squares on a diagonal could as well be on the other one" {
  expect judge(picture_of("#.. .#. ..."))
    == :unfair(Patch { top: 0, left: 0, bottom: 1, right: 1 }.squares())
}

test "of all the 4 by 3 pictures, the fair ones are those whose numbers fit no other" {
  pictures = List.filled_by(1 << 12, bits => {
    Grid { width: 4, height: 3, marks: line_from_bits(bits, 12) }
  })

  var fitting = Map<Clues, Int>()
  for picture in pictures { fitting.get_or_insert(Clues(picture), 0) += 1 }
  for picture in pictures {
    expect (judge(picture) is :fair(_)) == (fitting.get(Clues(picture)) == 1)
  }
}

test "a picture is tricky if no single line gives it away" {
  expect judge(picture_of("#..# .##. .... ....")) == :fair(:tricky)
}

// Scattered squares leave the most to try, so these are the slowest pictures to judge.
test "a full-size scatter gets the same verdict upside down" {
  var dice = random.new(each(0..4))
  marks = List.filled_by(225, _ => if dice.below(100) < 35 { Mark.filled } else { Mark.empty })
  scatter = Grid { width: 15, height: 15, marks }
  turned = Grid { ..scatter, marks: marks.reversed() }
  expect unknown_count(judge(scatter)) == unknown_count(judge(turned))
}

fn unknown_count(verdict: Verdict) -> Int {
  if verdict is :unfair(squares) { squares.size } else { 0 }
}

// A judge that refused every picture would keep its claim, so this tests the other direction.
test "a picture of any size gets the verdict that plain sweeps of its lines give" (
  width: grid.Side,
  height: grid.Side,
  seed: u16,
) {
  set_time_limit(2m)
  var dice = random.new(seed)
  marks =
    List.filled_by(width * height, _ => if dice.below(2) == 0 { Mark.filled } else { Mark.empty })
  picture = Grid { width, height, marks }
  expect judge(picture) == judge_slowly(Clues(picture), Grid(width, height))
}

// Like a solver, this never sees the picture.
fn judge_slowly(numbers: Clues, blank: Grid) -> Verdict {
  var known = swept(numbers, blank) else panic("the numbers have an answer")
  var difficulty = Difficulty.steady
  while known.count(:blank) > 0 {
    known = after_trying_a_square(numbers, known) else return :unfair(blank_squares(known))
    difficulty = :tricky
  }

  :fair(difficulty)
}

fn after_trying_a_square(numbers: Clues, known: Grid) -> Grid? {
  for square in blank_squares(known) {
    if_filled = swept(numbers, try known.changed([grid.Change { square, mark: :filled }]))
    if_empty = swept(numbers, try known.changed([grid.Change { square, mark: :empty }]))
    if if_filled is none { return if_empty }
    if if_empty is none { return if_filled }
  }

  none
}

fn blank_squares(known: Grid) -> List<Square> {
  Patch.all_of(known).squares().filter(square => known.at(square.row, square.column) == :blank)
}

fn swept(numbers: Clues, before: Grid) -> Grid? {
  var known = copy before
  for row, runs in numbers.rows {
    for column, mark in try line_logic.deduce(known.row(row), runs) {
      known.set(Square { row, column }, mark)
    }
  }

  for column, runs in numbers.columns {
    for row, mark in try line_logic.deduce(known.column(column), runs) {
      known.set(Square { row, column }, mark)
    }
  }

  if known == before { known } else { swept(numbers, known) }
}
