import ./grid { chair, grid_of }

// The chair's top left corner, which has two filled squares and two empty ones.
pub const corner = Patch { top: 0, left: 0, bottom: 1, right: 1 }

fn solves(patch: Patch, marks: Str) -> Bool { patch.is_solved(grid_of(marks), grid_of(chair)) }

test "a patch is solved by its own squares, whatever is outside it" {
  expect solves(corner, "#.?? #.?? ???? ???? ????")
  expect solves(corner, "#.## #.## .... .... ....")
}

test "one wrong or blank square leaves a patch unsolved, even if it's an empty one" {
  expect not solves(corner, "#.?? {each("##", "..", "#?", "?.")}?? ???? ???? ????")
}

test "a patch that sticks out of the grid is never solved" {
  expect solves(Patch.all_of(grid_of(chair)), chair)
  expect not solves(Patch { ..corner, right: 4 }, chair)
  expect not solves(Patch { ..corner, bottom: 5 }, chair)
}

test "a patch lists just the squares that it has" (a: Square, b: Square, other: Square) {
  patch = Patch.between(a, b)
  expect patch.has(a) and patch.has(b)
  expect patch.squares().has(other) == patch.has(other)
  expect patch.squares().size == patch.width() * patch.height()
}

expect Patch { top: 1, left: 6, bottom: 3, right: 6 }.label() == "Rows 2–4, column 7"
expect Patch { top: 0, left: 0, bottom: 0, right: 2 }.label() == "Row 1, columns 1–3"
expect corner.phrase() == "rows 1–2, columns 1–2"
