import random
import ./grid { chair, picture_of }
import ./line_logic { line_from_bits }

expect judge(picture_of(chair)) == :fair(:steady)

test "two squares on a diagonal could as well be on the other one" {
  expect judge(picture_of("#.. .#. ..."))
    == :unfair(Patch { top: 0, left: 0, bottom: 1, right: 1 }.squares())
}

test "of all the 4 by 3 pictures, the fair ones are those whose numbers fit no other" {
  pictures = List.filled_by(1 << 12, bits => {
    Grid { width: 4, height: 3, marks: line_from_bits(bits, 12) }
  })

  var fitting = Map<Clues, Int>()
  for picture in pictures { fitting.get_or_insert(Clues(picture), 0) += 1 }
  for picture in pictures {
    expect (judge(picture) is :fair(_)) == (fitting.get(Clues(picture)) == 1)
  }
}

test "a picture is tricky if no single line gives it away" {
  expect judge(picture_of("#..# .##. .... ....")) == :fair(:tricky)
}

// Scattered squares leave the most to try, so these are the slowest pictures to judge.
test "a full-size scatter gets the same verdict upside down" {
  var dice = random.new(each(0..4))
  marks = List.filled_by(225, _ => if dice.below(100) < 35 { Mark.filled } else { Mark.empty })
  scatter = Grid { width: 15, height: 15, marks }
  turned = Grid { ..scatter, marks: marks.reversed() }
  expect unknown_count(judge(scatter)) == unknown_count(judge(turned))
}

fn unknown_count(verdict: Verdict) -> Int {
  if verdict is :unfair(squares) { squares.size } else { 0 }
}
