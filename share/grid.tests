pub fn grid_of(text: Str) -> Grid { Grid.parse(text) else panic("that isn't a grid") }

pub fn picture_of(text: Str) -> Picture { Picture.of(grid_of(text)) else panic("it has blanks") }

// A chair, which most tests use. It's neither square nor symmetrical, so mixing up rows and columns
// gives a different answer.
pub const chair = "#... #... #### #..# #..#"

test "a grid is read by rows and by columns" {
  var marks = grid_of("#..? ##.. ???#")
  expect (marks.width, marks.height) == (4, 3)
  expect marks.row(0) == [:filled, :empty, :empty, :blank]
  expect marks.column(3) == [:blank, :empty, :filled]

  marks.set(Square { row: 2, column: 1 }, :empty)
  expect marks == grid_of("#..? ##.. ?.?#")
}

test "a column past the edge doesn't wrap round to the next row" {
  expect grid_of(chair).at(0, 4) == :blank and grid_of(chair).at(3, -1) == :blank
}

test "changes are made in order, and refused if any is outside" {
  square = Square { row: 0, column: 2 }
  changes = [Change { square, mark: :empty }, Change { square, mark: :filled }]
  expect Grid(3, 4).changed(changes) == grid_of("??# ??? ??? ???")
  expect Grid(3, 4).changed([Change { square: Square { row: 0, column: 3 }, mark: :empty }]) is none
}

expect grid_of(chair).resized(5, 3) == grid_of("#.... #.... ####.")
expect Grid.parse(each("", "## ## ##", "### ## ###")) is none
expect Picture.of(grid_of("### #?# ###")) is none
expect grid_of("### #?# ...").percent_marked() == 88
