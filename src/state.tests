// These tests break each rule in `State.rules` on purpose. The mutations never do, so nothing else
// would notice if a rule were weakened or removed.

import ../share/grid { chair, picture_of }

const artist_rank = Role.artist.rank()

fn puzzle_by(artist_id: Str) -> Puzzle {
  Puzzle { artist_id, title: "Kursi", published_at: Moment.epoch() }
}

// Returns whether the rules let `user_id` make this edit.
fn is_allowed(user_id: Str, role: Int = 0, make_edit: fn(edit State)) -> Bool {
  before = State {}
  var after = copy before, tx = saved_state.fake_tx(user_id, Moment.epoch(), role)
  make_edit(edit after)
  saved_state.run_rules(before, after, edit tx)
  tx.broken_rule is none
}

test "only an artist can set someone else's name" {
  expect is_allowed("ayu", db => db.names.put("ayu", "Ayu"))
  expect not is_allowed("budi", db => db.names.put("ayu", "Ayu"))
  expect is_allowed("sari", artist_rank, db => db.names.put("ayu", "Ayu"))
}

test "only its artist changes a draft" {
  drawing = Private("sari", Drawing { title: "Kursi", picture: picture_of(chair) })
  expect is_allowed("sari", artist_rank, db => db.drafts.put(("sari", "new"), drawing))
  expect not is_allowed("wayan", artist_rank, db => db.drafts.put(("sari", "new"), drawing))
}

test "only an artist publishes, in their own name" {
  expect is_allowed("sari", artist_rank, db => db.puzzles.put("new", puzzle_by("sari")))
  expect not is_allowed("ayu", db => db.puzzles.put("new", puzzle_by("ayu")))
  expect not is_allowed("wayan", artist_rank, db => db.puzzles.put("new", puzzle_by("sari")))
}
