import test_tabs { css }
import server/scenarios { TestClient, kill, start }
import ../share/grid { chair }
import ./drafts
import ./gallery
import ./helpers/accounts { as_artist, joined, signed_in }
import ./helpers/puzzles { changes_for, drawn, mark, published }
import ./helpers/tabs { click_all, shows, square }
import ./helpers/talk { expect_closed }
import ./main { play }
import ./threads

with scenarios

fn titles(client: TestClient) -> List<Text> {
  client.send(Server.gallery.list(none)).cards.map(card => card.title)
}

test "solvers see a puzzle once it's published, and then it can't be drawn on" {
  play(() => {
    (sari, ayu) = (as_artist(), joined("Ayu"))
    draft = drawn(sari, "Kursi", chair)
    expect titles(ayu).is_empty()
    id = sari.send(Server.publishing.publish(Seen.of(draft)))
    expect titles(ayu) == ["Kursi"]
    for either_id in [id, draft.id] {
      expect sari.send(Server.drafts.paint(either_id, changes_for("### ### ###"))) fails e
        and e.message == "That draft has been published or deleted."
    }
  })
}

test "an empty or ambiguous drawing isn't published" {
  play(() => {
    sari = as_artist()
    expect published(sari, rows: "... ... ...") fails e and e.message.contains("Draw something")
    expect published(sari, rows: "#.. .#. ...") fails e and e.message.contains("have to guess")
    expect titles(sari).is_empty()
  })
}

test "a drawing isn't published if it has changed since the artist looked" {
  play(() => {
    sari = as_artist()
    draft = drawn(sari, "Kursi", chair)
    sari.send(Server.drafts.paint(draft.id, changes_for("?#? ??? ???")))
    expect sari.send(Server.publishing.publish(Seen.of(draft))) fails e
      and e.code == "changed_elsewhere"
  })
}

test "a puzzle is published once, even if the call is sent again after a crash" {
  play(() => {
    sari = as_artist()
    call = Server.publishing.publish(Seen.of(drawn(sari, "Kursi", chair)))
    same_press = sari.with_header("idempotency-key", "publish")
    id = same_press.send(call)
    kill()
    start([])
    expect same_press.send(call) == id and titles(sari) == ["Kursi"]
  })
}

test "only its artist renames a puzzle" {
  play(() => {
    sari = as_artist()
    call = Server.publishing.rename(published(sari), Edit.of("Kursi", "Bangku"))
    for other in [joined("Ayu"), signed_in("admin")] {
      expect other.send(call) fails e and e.kind is :forbidden
    }

    expect sari.send(call) == "Bangku" and titles(sari) == ["Bangku"]
  })
}

// ## Through the page

test "an artist draws, is shown what's ambiguous, mends it and publishes" with test_tabs {
  set_time_limit(2m)
  play(() => {
    tab = as_artist().open_tab("/")
    click_all(tab, ["Studio", "New drawing"])
    tab.type("Title", "Tangga")
    tab.type("Width", "4")
    tab.type("Height", "3")
    tab.click("Start drawing")
    expect tab.is_disabled("Publish")

    tab.click(square(1, 1))
    tab.click(square(2, 2))
    expect tab.count(css(".guess")) == 4 and tab.has_text(css("aside"), "guess the 4 squares")
    guesses = tab.bounding_boxes(css(".guess"))
    for (row, column) in [(1, 1), (1, 2), (2, 1), (2, 2)] {
      box = tab.bounding_box(square(row, column))
      expect guesses.count(guess => guess.overlaps(box)) == 1
    }

    expect tab.is_disabled("Publish")

    tab.click(square(2, 1))
    expect tab.count(css(".guess")) == 0 and tab.texts(css(".row-clues .clue")) == ["1", "2", "0"]
    tab.click("Publish")
    always(
      () => not tab.has_text(css("body"), "That draft has been"),
      () => tab.click("Publish for good"),
    )
    expect tab.address().starts_with("/puzzles/")
    tab.click(square(3, 3))
    expect shows(tab, "#... ##.. ....")
  })
}

test "a keyboard stroke that's left unfinished isn't shown in what's being published"
    with test_tabs {
  play(() => {
    sari = as_artist()
    tab = sari.open_tab("/studio/{drawn(sari, "Kursi", chair).id}")
    tab.focus(square(1, 2))
    tab.press("shift+right")
    tab.click("Publish")
    expect shows(tab, chair)
  })
}

test "the grid stays still as its numbers grow" with test_tabs {
  set_time_limit(2m)
  play(() => {
    sari = as_artist()
    tab = sari.open_tab("/studio/{drawn(sari, "Dots", "..... ".repeat(5)).id}")
    before = tab.bounding_box(css(".squares"))
    for (row, column) in [(1, 1), (1, 3), (1, 5), (3, 1), (5, 1)] { tab.click(square(row, column)) }
    expect tab.bounding_box(css(".squares")) == before
  })
}

test "an artist renames, resizes and deletes a draft" with test_tabs {
  play(() => {
    sari = as_artist()
    tab = sari.open_tab("/studio/{drawn(sari, "Kursi", chair).id}")
    tab.click("Edit details")
    tab.type("Title", "Bangku")
    tab.type("Width", "5")
    tab.type("Height", "3")
    tab.click("Save")
    expect tab.texts(css("h1")) == ["Bangku"] and shows(tab, "#.... #.... ####.")
    click_all(tab, ["Delete draft", "Delete"])
    expect tab.is_visible("You have no drafts.")
  })
}

test "a closing note opens only with the last square" with test_tabs {
  play(() => {
    (sari, ayu) = (as_artist(), joined("Ayu"))
    tab = sari.open_tab("/studio/{drawn(sari, "Kursi", chair).id}")
    tab.click("Edit details")
    tab.type("Closing note", "My grandmother's chair.")
    click_all(tab, ["Save", "Publish", "Publish for good"])

    id = copy ayu.send(Server.gallery.list(none)).cards[0].id
    mark(ayu, id, "#... #... #### #..# #..?")
    expect_closed(ayu, id)
    mark(ayu, id, chair)
    expect ayu.send(Server.threads.list(id))[0].preview?.gist == :words("My grandmother's chair.")
  })
}

test "the artist renames a puzzle on its page, where a solver can't" with test_tabs {
  play(() => {
    (sari, ayu) = (as_artist(), joined("Ayu"))
    tab = sari.open_tab("/puzzles/{published(sari)}")
    tab.click("Rename")
    tab.type("Title", "Bangku")
    tab.click("Save")
    solver = ayu.open_tab(tab.address())
    expect solver.texts(css("h1")) == ["Bangku"] and not solver.is_visible("Rename")
  })
}

test "a solver isn't offered the studio, and can't open it" with test_tabs {
  play(() => {
    tab = joined("Ayu").open_tab("/")
    expect not tab.is_visible("Studio")
    tab.visit("/studio")
    expect tab.is_visible("Go to the puzzles") and not tab.is_visible("New drawing")
  })
}
