import server/scenarios { TestClient, kill, start }
import ../share/grid { chair }
import ./account { joined, signed_in }
import ./drafts { as_artist, changes_for, drawn }
import ./main { play }
import ./gallery

with scenarios

// Returns the puzzle's id.
pub fn published(artist: TestClient, title: Title = "Kursi", rows: Str = chair) -> Text {
  artist.send(Server.publishing.publish(Seen.of(drawn(artist, title, rows))))
}

fn titles(client: TestClient) -> List<Text> {
  client.send(Server.gallery.list(none)).cards.map(card => card.title)
}

test "solvers see a puzzle once it's published, and then it can't be drawn on" {
  play(() => {
    (sari, ayu) = (as_artist(), joined("ayu"))
    draft = drawn(sari, "Kursi", chair)
    expect titles(ayu).is_empty()
    id = sari.send(Server.publishing.publish(Seen.of(draft)))
    expect titles(ayu) == ["Kursi"]
    for either_id in [id, draft.id] {
      expect sari.send(Server.drafts.paint(either_id, changes_for("### ### ###"))) fails e
        and e.message == "That draft has been published or deleted."
    }
  })
}

test "an empty or ambiguous drawing isn't published" {
  play(() => {
    sari = as_artist()
    expect published(sari, rows: "... ... ...") fails e and e.message.contains("Draw something")
    expect published(sari, rows: "#.. .#. ...") fails e and e.message.contains("have to guess")
    expect titles(sari).is_empty()
  })
}

test "a drawing isn't published if it has changed since the artist looked" {
  play(() => {
    sari = as_artist()
    draft = drawn(sari, "Kursi", chair)
    sari.send(Server.drafts.paint(draft.id, changes_for("?#? ??? ???")))
    expect sari.send(Server.publishing.publish(Seen.of(draft))) fails e
      and e.code == "changed_elsewhere"
  })
}

test "a puzzle is published once, even if the call is sent again after a crash" {
  play(() => {
    sari = as_artist()
    call = Server.publishing.publish(Seen.of(drawn(sari, "Kursi", chair)))
    same_press = sari.with_header("idempotency-key", "publish")
    id = same_press.send(call)
    kill()
    start([])
    expect same_press.send(call) == id and titles(sari) == ["Kursi"]
  })
}

test "only its artist renames a puzzle" {
  play(() => {
    sari = as_artist()
    call = Server.publishing.rename(published(sari), Edit.of("Kursi", "Bangku"))
    for other in [joined("ayu"), signed_in("admin")] {
      expect other.send(call) fails e and e.kind is :forbidden
    }

    expect sari.send(call) == "Bangku" and titles(sari) == ["Bangku"]
  })
}
