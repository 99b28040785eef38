import server/scenarios
import ../share/grid { chair, grid_of }
import ./helpers/accounts { as_artist, joined, signed_in }
import ./helpers/puzzles { changes_for, drawn }
import ./main { play }

with scenarios

test "a drawing keeps what's painted, unless that's outside it or blank" {
  play(() => {
    sari = as_artist()
    id = drawn(sari, "Kursi", chair).id
    expect sari.send(Server.drafts.paint(id, changes_for("##### ????? ?????"))) fails e
      and e.message == "That square is outside the drawing."
    blank = Change { square: grid.Square { row: 0, column: 0 }, mark: :blank }
    expect sari.send(Server.drafts.paint(id, [blank])) fails e and e.kind is :invalid
    expect sari.send(Server.drafts.one(id)).picture == grid_of(chair)
  })
}

test "an artist's drafts are listed newest first, until they're deleted" {
  play(() => {
    sari = as_artist()
    (first, second) = (drawn(sari, "Kursi", chair), drawn(sari, "Meja", "### #.# #.#"))
    expect sari.send(Server.drafts.list()) == [second, first]
    sari.send(Server.drafts.delete(Seen.of(second)))
    expect sari.send(Server.drafts.list()) == [first]
  })
}

test "a solver can't draw, and not even an admin can reach another's draft" {
  play(() => {
    (draft, admin) = (drawn(as_artist(), "Kursi", chair), signed_in("admin"))
    expect joined("Ayu").send(Server.drafts.begin(draft.details)) fails e and e.kind is :forbidden
    expect admin.send(Server.drafts.list()).is_empty()
    expect admin.send(Server.drafts.one(draft.id)) fails e and e.kind is :not_found
    expect admin.send(Server.drafts.delete(Seen.of(draft))) fails e and e.kind is :not_found
  })
}

test "a screen that's behind can't overwrite or delete newer work" {
  play(() => {
    sari = as_artist()
    draft = drawn(sari, "Kursi", chair)
    (was, id) = (draft.details, draft.id)
    _ = sari.send(Server.drafts.update(id, Edit.of(was, Details { ..was, title: "Bangku" })))
    expect sari.send(Server.drafts.update(id, Edit.of(was, Details {
      ..was,
      title: "Dingklik",
    }))) fails _

    expect sari.send(Server.drafts.delete(Seen.of(draft))) fails e and e.code == "changed_elsewhere"
    expect sari.send(Server.drafts.one(id)).details.title == "Bangku"
  })
}
