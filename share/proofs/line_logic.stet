// Why `deduce` never rules out an answer. Each answer is a path through its tables, which steps
// over one empty square, or over a run and its gap. A stop is a place where a step ends.
part of line_logic

spec fn is_table(entries: [List<Bool>], padded: [Mark], runs: [Run]) -> Bool {
  entries.size == padded.size + 1 and every row in entries { row.size == runs.size + 1 }
}

spec fn completes_padded(full: [Mark], padded: [Mark]) -> Bool {
  padded.size == full.size + 1 and padded[full.size] == :empty and every at, mark in full {
    mark != :blank and (padded[at] == :blank or padded[at] == mark)
  }
}

// Whether the squares from `at` on have just the runs from `placed` on.
spec fn has_left(full: [Mark], at: Int, runs: [Run], placed: Int) -> Bool {
  at >= 0 and 0 <= placed <= runs.size and clues.runs_from(full, at) == runs[placed..]
}

// Whether some way of completing the line has just the runs from `placed` on left at `at`.
spec fn has_ending(padded: [Mark], at: Int, runs: [Run], placed: Int) -> Bool {
  any full: List<Mark> {
    completes_padded(full, padded) and has_left(full, at, runs, placed)
  }
}

spec fn has_endings_from(
  start: Int,
  can_finish: [List<Bool>],
  padded: [Mark],
  runs: [Run],
) -> Bool {
  start >= 0 and is_table(can_finish, padded, runs) and every at in start..=padded.size {
    every placed in 0..=runs.size {
      if has_ending(padded, at, runs, placed) { can_finish[at][placed] }
    }
  }
}

// The answer's first stop from `at` on.
spec fn next_stop(full: [Mark], at: Int) -> Int {
  if 0 < at <= full.size + 1 { clues.run_end(full, at - 1) + 1 } else { 0 }
}

spec fn placed_before(full: [Mark], at: Int, runs: [Run]) -> Int {
  require at >= 0

  runs.size - clues.runs_from(full, at).size
}

// Whether the walk has followed the answer to this stop, and noted all of its squares before it.
spec fn is_followed(
  full: [Mark],
  stop: Int,
  runs: [Run],
  is_reached: [List<Bool>],
  can_fill: [Bool],
  can_empty: [Bool],
) -> Bool {
  require stop >= 0

  placed = placed_before(full, stop, runs)
  has_left(full, stop, runs, placed)
    and stop < is_reached.size
    and placed < is_reached[stop].size
    and is_reached[stop][placed]
    and full.size <= min(can_fill.size, can_empty.size)
    and every at in 0..min(stop, full.size) {
      if full[at] == :filled { can_fill[at] } else { can_empty[at] }
    }
}
