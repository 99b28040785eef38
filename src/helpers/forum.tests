// The forums that scenes begin with.
import server/scenarios { TestClient }
import ../../share/grid { chair }
import ../../share/patch { corner }
import ../threads
import ./accounts { as_artist, joined }
import ./puzzles { corner_solved, mark, published, row_1, row_1_solved, rows_1_to_3_solved }
import ./talk { replied }

// Sari has published the chair, Ayu has solved its corner and commented on it, and Budi has joined.
pub data Forum { sari: TestClient, ayu: TestClient, budi: TestClient, puzzle: Text, thread: Text }

pub fn Forum.new() -> Forum {
  (sari, ayu, budi) = (as_artist(), joined("ayu"), joined("budi"))
  puzzle = published(sari)
  mark(ayu, puzzle, corner_solved)
  thread = ayu.send(Server.threads.start(puzzle, corner, "The 5 gives you this."))
  Forum { sari, ayu, budi, puzzle, thread }
}

// Sari has published the chair. Ayu has finished it, Citra has solved rows 1–3, and Budi and Dewi
// only row 1. Ayu has started `thread` on row 1 with "It's a chair", which has the same id, and
// Citra's `reply` is "Nice start".
pub data Fans {
  sari: TestClient,
  ayu: TestClient,
  budi: TestClient,
  citra: TestClient,
  dewi: TestClient,
  puzzle: Text,
  thread: Text,
  reply: Text,
}

pub fn Fans.new() -> Fans {
  sari = as_artist()
  (ayu, budi, citra, dewi) = (joined("ayu"), joined("budi"), joined("citra"), joined("dewi"))
  puzzle = published(sari)
  mark(ayu, puzzle, chair)
  mark(citra, puzzle, rows_1_to_3_solved)
  for solver in [copy budi, copy dewi] { mark(solver, puzzle, row_1_solved) }
  thread = ayu.send(Server.threads.start(puzzle, row_1, "It's a chair"))
  reply = replied(citra, thread, "Nice start")
  Fans { sari, ayu, budi, citra, dewi, puzzle, thread, reply }
}

// Sari has published the chair, and the others have solved row 1. Ayu has started `thread` there
// with "Start with the 1", which has the same id, and Citra's `reply` is "Nice start".
pub data Chat {
  sari: TestClient,
  ayu: TestClient,
  budi: TestClient,
  citra: TestClient,
  puzzle: Text,
  thread: Text,
  reply: Text,
}

pub fn Chat.new() -> Chat {
  (sari, ayu, budi, citra) = (as_artist(), joined("Ayu"), joined("Budi"), joined("Citra"))
  puzzle = published(sari)
  for solver in [copy ayu, copy budi, copy citra] { mark(solver, puzzle, row_1_solved) }
  thread = ayu.send(Server.threads.start(puzzle, row_1, "Start with the 1"))
  reply = replied(citra, thread, "Nice start")
  Chat { sari, ayu, budi, citra, puzzle, thread, reply }
}
