test "the middle of a long run is filled wherever it starts" {
  expect deduce([:blank, :blank, :blank, :blank], [3]) == [:blank, :filled, :filled, :blank]
}

expect deduce([:blank, :blank, :blank], []) == [:empty, :empty, :empty]
expect deduce([:blank, :empty, :blank], [2]) is none

// Tries every way of filling the line.
fn deduce_slowly(line: [Mark], runs: [Run]) -> List<Mark>? {
  var agreed: List<Mark>? = none
  for bits in 0..(1 << line.size) {
    full = line_from_bits(bits, line.size)
    if clues.runs(full) != runs or not extends(full, line) { continue }
    so_far = agreed else full
    agreed = List.filled_by(line.size, i => if so_far[i] == full[i] { full[i] } else { Mark.blank })
  }

  agreed
}

fn extends(full: [Mark], line: [Mark]) -> Bool {
  for i, mark in line {
    if mark != :blank and mark != full[i] { return false }
  }

  true
}

pub fn line_from_bits(bits: Int, size: Size) -> List<Mark> {
  List.filled_by(size, i => if ((bits >> i) & 1) == 1 { Mark.filled } else { Mark.empty })
}

test "it agrees with trying every filling" (filling: u8, shown: u8, mistake: Mark?) {
  var line = line_from_bits(filling, 8)
  runs = clues.runs(line)
  for i in 0..8 {
    if ((shown >> i) & 1) == 0 { line[i] = :blank }
  }

  if mistake is some(mark) { line[3] = mark }
  expect deduce(line, runs) == deduce_slowly(line, runs)
}
