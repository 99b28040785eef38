import calls { Edit }
import server/scenarios { TestClient }
import ../share/grid { chair, grid_of }
import ./account { signed_in }
import ./comments
import ./main { play }
import ./people { id_of, invited }
import ./publishing { published }
import ./reports {
  Fans, outcomes, report, row_1, row_1_solved, rows_1_to_2, rows_1_to_3, whole, withdraw_latest,
}
import ./solving { mark }
import ./threads { held, texts_in }

with scenarios

pub fn held_for(artist: TestClient) -> List<HeldComment> { artist.send(Server.deciding.list()) }

fn words_for(artist: TestClient) -> List<Text> {
  words = held_for(artist).map(it => Text(it.case.text))
  expect artist.send(Server.deciding.count()) == words.size
  words
}

fn reword(author: TestClient, thread: Str, id: Str, was: CommentText, text: CommentText) {
  _ = author.send(Server.comments.update(thread, id, Edit.of(was, text)))
}

test "a held comment is listed once, with its present words, its hold and each report" {
  play(() => {
    Fans { sari, ayu, budi, citra, puzzle, .. } = Fans()
    expect words_for(sari).is_empty()
    (top_left, column) = (Patch { ..row_1, right: 0 }, Patch { ..rows_1_to_3, right: 0 })
    thread = ayu.send(Server.threads.start(puzzle, top_left, "The back"))
    report(budi, thread, thread, row_1, note: "Too much")
    report(citra, thread, thread, column)
    reword(ayu, thread, thread, "The back", "Its back")

    expect words_for(sari) == ["Its back"]
    listed = copy held_for(sari)[0]
    expect (listed.title, listed.author, listed.picture) == ("Kursi", "ayu", grid_of(chair))
    expect (listed.case.patch, listed.hold) == (top_left, rows_1_to_3)
    expect listed.reports.map(it => (it.sender, it.area, it.note))
      == [("budi", row_1, "Too much"), ("citra", column, "")]
  })
}

test "the longest waiting is first, across all of the artist's puzzles" {
  play(() => {
    Fans { sari, ayu, budi, citra, puzzle, thread, reply, .. } = Fans()
    twin = published(sari, title: "Twin")
    mark(ayu, twin, row_1_solved)
    on_twin = ayu.send(Server.threads.start(twin, row_1, "Here too"))
    report(citra, thread, reply, rows_1_to_2)
    report(ayu, on_twin, on_twin, whole)
    report(budi, thread, thread, whole)
    report(ayu, thread, reply, whole)
    expect words_for(sari) == ["Nice start", "Here too", "It's a chair"]

    withdraw_latest(citra, puzzle)
    expect words_for(sari) == ["Here too", "It's a chair", "Nice start"]
  })
}

test "only the puzzle's artist is sent its reports, whatever their role is now" {
  play(() => {
    Fans { sari, ayu, budi, thread, .. } = Fans()
    (admin, (wayan, _)) = (signed_in("admin"), invited("wayan", :artist))
    report(budi, thread, thread, rows_1_to_3, note: "Names it")
    expect words_for(admin).is_empty() and words_for(wayan).is_empty()
    expect held_for(ayu) fails e and e.kind is :forbidden
    expect ayu.send(Server.deciding.count()) is none

    admin.send(Server.people.set_role(id_of(admin, "sari"), :solver))
    expect words_for(sari) == ["It's a chair"]
  })
}

test "disabling the artist or the reporter leaves a report waiting" {
  name = each("sari", "budi")
  play(() => {
    Fans { budi, citra, dewi, puzzle, thread, .. } = Fans()
    for sender in [budi, copy citra] { report(sender, thread, thread, rows_1_to_3) }
    admin = signed_in("admin")
    admin.send(Server.people.set_disabled(id_of(admin, name), true))
    expect outcomes(citra, puzzle) == [none]
    withdraw_latest(citra, puzzle)
    expect texts_in(dewi, thread)[0] == held(rows_1_to_3)
  })
}
