// The forum that scenes begin with.
import server/scenarios { TestClient }
import ../../share/grid { chair }
import ../../share/patch { Patch, corner }
import ../threads { CommentText }
import ./accounts { as_artist, joined }
import ./puzzles { corner_solved, mark, published, row_1, row_1_solved, rows_1_to_3_solved }
import ./talk { replied }

// Sari has published the chair, and the others have joined. Ayu has started `thread`, whose first
// comment has the same id. `reply` is the id of Citra's, or is empty if she hasn't written one.
pub data Forum {
  sari: TestClient,
  ayu: TestClient,
  budi: TestClient,
  citra: TestClient,
  dewi: TestClient,
  puzzle: Text,
  thread: Text,
  reply: Text = "",
}

// Only Ayu has marked anything, and nobody has replied.
pub fn Forum.new(
  marks: Str = corner_solved,
  area: Patch = corner,
  words: CommentText = "The 5 gives you this.",
) -> Forum {
  sari = as_artist()
  (ayu, budi, citra, dewi) = (joined("Ayu"), joined("Budi"), joined("Citra"), joined("Dewi"))
  puzzle = published(sari)
  mark(ayu, puzzle, marks)
  thread = ayu.send(Server.threads.start(puzzle, area, words))
  Forum { sari, ayu, budi, citra, dewi, puzzle, thread }
}

// The thread is on row 1, which everyone has solved, and Citra has replied "Nice start".
pub fn Forum.on_row_1(words: CommentText = "Start with the 1") -> Forum {
  forum = Forum(marks: row_1_solved, area: row_1, words: words)
  Forum { budi, citra, dewi, puzzle, thread, .. } = forum
  for solver in [copy budi, copy citra, copy dewi] { mark(solver, puzzle, row_1_solved) }
  Forum { ..forum, reply: replied(citra, thread, "Nice start") }
}

// The same, but Ayu has finished and written "It's a chair", and Citra has solved rows 1–3.
pub fn Forum.with_spoiler() -> Forum {
  forum = Forum.on_row_1(words: "It's a chair")
  mark(forum.ayu, forum.puzzle, chair)
  mark(forum.citra, forum.puzzle, rows_1_to_3_solved)
  forum
}
