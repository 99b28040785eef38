// An artist's unpublished drawings, which nobody else can see.
import calls { Edit, Seen }
import server/backend { Staff, Tx }
import server/private_rows { Private }
import ../share/grid { Change, Grid, Picture, Side }
import ./access { staff_reader, writer }
import ./samples
import ./state { Drawing, State }

pub type Title = state.Title
pub type CommentText = state.CommentText

// All of a drawing but its squares.
pub data Details { title: Title, width: Side, height: Side, closing_note: CommentText? = none }

pub data Draft { key id: Text, details: Details, picture: Picture }

fn Details.new(drawing: Drawing) -> Details {
  Drawing { title, picture, closing_note } = drawing
  Details { title, width: picture.width, height: picture.height, closing_note }
}

pub fn Draft.new(id: Str, drawing: Drawing) -> Draft {
  Draft { id, details: Details(drawing), picture: drawing.picture }
}

// Gives the newest first.
export query list(artist: Staff, db: State) -> List<Draft> {
  keys = db.drafts.all().under(artist.id).reversed().keys()
  keys.map(((_, id)) => Draft(id, access.drawing(db, staff_reader(artist), id)))
}

export query one(artist: Staff, db: State, id: Text) -> Draft {
  Draft(id, access.drawing(db, staff_reader(artist), id))
}

// Returns the new draft's id.
export mutation begin(_: Staff, edit db: State, edit tx: Tx, details: Details) -> Text {
  Details { title, width, height, closing_note } = details
  id = tx.new_id()
  picture = Grid(width, height, mark: :empty)
  put(edit db, tx.user_id, id, Drawing { title, picture, closing_note })
  id
}

export mutation add_samples(_: Staff, edit db: State, edit tx: Tx) {
  for drawing in samples.drawings() {
    id = tx.new_id()
    put(edit db, tx.user_id, id, drawing)
  }
}

// Only the squares that were drawn on are sent, so two devices don't undo each other's work.
export mutation paint(_: Staff, edit db: State, edit tx: Tx, id: Text, changes: List<Change>) {
  claim if succeeds {
    access.stored_drawing(old db, tx.user_id, id) is some(was)
      and access.stored_drawing(db, tx.user_id, id) is some(now)
      and grid.is_changed_by(was.picture, changes, now.picture)
      and now == Drawing { ..was, picture: now.picture }
  }

  drawing = access.drawing(db, writer(tx), id)
  painted =
    drawing.picture.changed(changes) else fail calls.invalid("That square is outside the drawing.")
  picture = Picture.of(painted) else fail calls.invalid("Each square has to be filled or empty.")
  put(edit db, tx.user_id, id, Drawing { ..drawing, picture })
}

export mutation update(
  _: Staff,
  edit db: State,
  edit tx: Tx,
  id: Text,
  change: Edit<Details>,
) -> Details {
  claim if succeeds {
    access.stored_drawing(old db, tx.user_id, id) is some(was)
      and access.stored_drawing(db, tx.user_id, id) is some(now)
      and (now.title, now.closing_note) == (result.title, result.closing_note)
      and grid.is_resized(was.picture, result.width, result.height, now.picture)
  }

  drawing = access.drawing(db, writer(tx), id)
  details = change.over(Details(drawing))
  Details { title, width, height, closing_note } = details
  picture = drawing.picture.resized(width, height)

  // allow(slow-guard): it looks for a blank in at most 225 squares, once for each Save.
  put(edit db, tx.user_id, id, Drawing { title, picture, closing_note })
  details
}

export mutation delete(_: Staff, edit db: State, edit tx: Tx, seen: Seen<Draft>) {
  id = seen.value.id
  seen.check_unchanged(Draft(id, access.drawing(db, writer(tx), id)))
  db.drafts.remove((tx.user_id, id))
}

fn put(edit db: State, artist_id: Str, id: Str, take drawing: Drawing) {
  db.drafts.put((artist_id, id), Private(artist_id, drawing))
}
