// What one row's or column's numbers say about its squares.
import ./clues { Run }
import ./grid { Mark }

// Marks each square on which every way of placing the runs agrees. Returns none if there's no way.
pub fn deduce(line: [Mark], runs: [Run]) -> List<Mark>? {
  // With one more empty square at the end, every run is followed by a gap.
  var padded: List<Mark> = line
  padded.push(:empty)

  can_finish = endings(padded, runs)
  if not can_finish[0][0] { return none }

  // This walks every placement that can be finished, and notes what each square can be.
  var is_reached = List.filled(padded.size + 1, List.filled(runs.size + 1, false))
  var can_fill = List.filled(padded.size, false), can_empty = List.filled(padded.size, false)
  is_reached[0][0] = true
  for at in 0..padded.size {
    for placed in 0..=runs.size {
      if not is_reached[at][placed] { continue }
      if padded[at] != :filled and can_finish[at + 1][placed] {
        can_empty[at] = true
        is_reached[at + 1][placed] = true
      }

      if gap_after(padded, at, runs.get(placed)) is some(gap) and can_finish[gap + 1][placed + 1] {
        for inside in at..gap { can_fill[inside] = true }
        can_empty[gap] = true
        is_reached[gap + 1][placed + 1] = true
      }
    }
  }

  List.filled_by(line.size, at => forced(can_fill[at], can_empty[at]))
}

table forced(can_fill: Bool, can_empty: Bool) -> Mark {
  true  | false => :filled
  false | true  => :empty
  _     | _     => :blank
}

// Entry [at][placed] says whether the squares from `at` on can hold the runs from `placed` on.
fn endings(line: [Mark], runs: [Run]) -> List<List<Bool>> {
  var can_finish = List.filled(line.size + 1, List.filled(runs.size + 1, false))
  can_finish[line.size][runs.size] = true
  for at in reverse 0..line.size {
    for placed in 0..=runs.size {
      can_skip = line[at] != :filled and can_finish[at + 1][placed]
      can_place =
        gap_after(line, at, runs.get(placed)) is some(gap) and can_finish[gap + 1][placed + 1]
      can_finish[at][placed] = can_skip or can_place
    }
  }

  can_finish
}

// If the run can start here, returns where the empty square after it would be.
fn gap_after(line: [Mark], start: Size, run: Run?) -> Int? {
  gap = start + (try run)
  if gap >= line.size or line[gap] == :filled or line[start..gap].has(:empty) { return none }
  gap
}
