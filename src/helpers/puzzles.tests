// Drawing, publishing and solving, and the parts of the chair that scenes talk about.
import calls { Edit, Seen }
import server/scenarios { Call, TestClient }
import ../../share/grid { Change, Grid, Square, chair, grid_of }
import ../../share/patch { Patch }
import ../drafts { Details, Draft, Title }
import ../publishing
import ../solving

pub const row_1 = Patch { top: 0, left: 0, bottom: 0, right: 3 }
pub const rows_1_to_2 = Patch { ..row_1, bottom: 1 }
pub const rows_1_to_3 = Patch { ..row_1, bottom: 2 }
pub const whole = Patch { ..row_1, bottom: 4 }
pub const wider = Patch { top: 0, left: 0, bottom: 2, right: 1 }
pub const corner_solved = "#.?? #.?? ????"
pub const row_1_solved = "#... ???? ????"
pub const rows_1_to_3_solved = "#... #... ####"

// The changes that make these marks, which leave the blank squares alone.
pub fn changes_for(rows: Str) -> List<Change> {
  marks = grid_of(rows)
  squares = Patch.all_of(marks).squares()
  changes = squares.map(square => Change { square, mark: marks.at(square.row, square.column) })
  changes.filter(change => change.mark != :blank)
}

pub fn drawn(artist: TestClient, title: Title, rows: Str) -> Draft {
  Grid { width, height, .. } = grid_of(rows)
  id = artist.send(Server.drafts.begin(Details { title, width, height }))
  artist.send(Server.drafts.paint(id, changes_for(rows)))
  artist.send(Server.drafts.one(id))
}

// A request for each of the studio's routes, as if the client had guessed all of this draft.
pub fn requests_for_draft(client: TestClient, draft: Draft) -> List<Call> {
  Draft { id, details, .. } = draft
  [
    client.new_call(Server.drafts.list()),
    client.new_call(Server.drafts.one(id)),
    client.new_call(Server.publishing.publish(Seen.of(draft))),
    client.new_call(Server.drafts.delete(Seen.of(draft))),
    client.new_call(Server.drafts.update(id, Edit.of(details, Details {
      ..details,
      title: "Mine",
    }))),
    client.new_call(Server.drafts.paint(id, changes_for(chair))),
    client.new_call(Server.drafts.begin(details)),
    client.new_call(Server.drafts.add_samples()),
  ]
}

// Returns the puzzle's id.
pub fn published(artist: TestClient, title: Title = "Kursi", rows: Str = chair) -> Text {
  artist.send(Server.publishing.publish(Seen.of(drawn(artist, title, rows))))
}

pub fn mark(solver: TestClient, id: Str, rows: Str) {
  solver.send(Server.solving.save_marks(id, changes_for(rows)))
}

pub fn rub_out(solver: TestClient, puzzle: Str, square: Square) {
  solver.send(Server.solving.save_marks(puzzle, [Change { square, mark: :blank }]))
}

pub fn marks_of(solver: TestClient, id: Str) -> Grid { solver.send(Server.solving.sheet(id)).marks }
