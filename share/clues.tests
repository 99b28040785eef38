import ./grid { chair, grid_of }

test "the chair's numbers" {
  expect Clues(grid_of(chair))
    == Clues { rows: [[1], [1], [4], [1, 1], [1, 1]], columns: [[5], [1], [1], [3]] }
}

expect runs([:empty, :blank, :empty]).is_empty()
expect runs([:filled, :filled, :blank, :filled]) == [2, 1]

test "only the lines that match their numbers are crossed out" {
  tidied = Clues(grid_of(chair)).cross_out_matched_lines(grid_of("#??? ???? ?#?? #??? ????"))
  expect tidied == grid_of("#... ?.?? ?#?? #.?? ?.??")
}
