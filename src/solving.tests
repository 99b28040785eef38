import tasks
import server/scenarios { TestClient, kill, start, wait }
import ../share/grid { chair, grid_of }
import ./account { joined, signed_in }
import ./drafts { as_artist, changes_for }
import ./main { play }
import ./publishing { published }

with scenarios

pub fn mark(solver: TestClient, id: Str, rows: Str) {
  solver.send(Server.solving.save_marks(id, changes_for(rows)))
}

pub fn marks_of(solver: TestClient, id: Str) -> Grid { solver.send(Server.solving.sheet(id)).marks }

fn standing_of(solver: TestClient, id: Str) -> Standing {
  solver.send(Server.solving.sheet(id)).standing
}

test "each solver has their own marks, right or wrong, which outlast a crash" {
  play(() => {
    (id, ayu, budi) = (published(as_artist()), joined("ayu"), joined("budi"))
    mark(ayu, id, "##?? .??? ????")
    kill()
    start([])
    expect marks_of(ayu, id) == grid_of("##?? .??? ???? ???? ????")
    expect marks_of(budi, id) == Grid(4, 5)
  })
}

test "only its artist is shown the picture, and they can't mark it" {
  play(() => {
    sari = as_artist()
    id = published(sari)
    expect marks_of(sari, id) == grid_of(chair) and standing_of(sari, id) == :artist
    expect marks_of(signed_in("admin"), id) == Grid(4, 5)
    expect mark(sari, id, chair) fails e and e.kind is :forbidden
  })
}

test "marks are refused as a whole if one is outside the puzzle" {
  play(() => {
    (id, ayu) = (published(as_artist()), joined("ayu"))
    expect mark(ayu, id, "#???# ????? ?????") fails e
      and e.message == "That square is outside the puzzle."
    expect mark(ayu, "nothing", chair) fails e and e.kind is :not_found
    expect standing_of(ayu, id) == :not_started
  })
}

test "marks that are saved from several devices at once are all kept" {
  play(() => {
    (id, ayu) = (published(as_artist()), joined("ayu"))
    parts: [Str] = ["#... ???? ????", "???? #... ????", "???? ???? ####"]
    _ = simulate(only: [], () => tasks.map_index(parts.size, i => mark(ayu, id, parts[i])))
    expect marks_of(ayu, id) == grid_of("#... #... #### ???? ????")
  })
}

test "finishers are listed by when they first had every square right" {
  play(() => {
    (id, ayu, budi) = (published(as_artist()), joined("ayu"), joined("budi"))
    mark(ayu, id, "#... #... #### #..# #...")
    expect standing_of(ayu, id) == :solving
    for solver in [copy budi, ayu, joined("citra"), joined("dewi"), copy budi] {
      wait(1m)
      mark(solver, id, chair)
      expect standing_of(solver, id) == :finished
    }

    expect budi.send(Server.solving.finishers(id))
      == Finishers { count: 4, names: ["budi", "ayu", "citra"] }
  })
}
