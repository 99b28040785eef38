import tasks
import test_tabs { BrowserTab, css }
import server/scenarios { TestClient, becomes_true, kill, start, wait }
import ../share/grid { chair, grid_of }
import ./helpers/accounts { as_artist, joined, signed_in }
import ./helpers/forum { Forum }
import ./helpers/puzzles { mark, marks_of, published }
import ./helpers/tabs { click_all, marks_shown, shows, square }
import ./main { play }

with scenarios

fn standing_of(solver: TestClient, id: Str) -> Standing {
  solver.send(Server.solving.sheet(id)).standing
}

test "each solver has their own marks, right or wrong, which outlast a crash" {
  play(() => {
    (id, ayu, budi) = (published(as_artist()), joined("Ayu"), joined("Budi"))
    mark(ayu, id, "##?? .??? ????")
    kill()
    start([])
    expect marks_of(ayu, id) == grid_of("##?? .??? ???? ???? ????")
    expect marks_of(budi, id) == Grid(4, 5)
  })
}

test "only its artist is shown the picture, and they can't mark it" {
  play(() => {
    sari = as_artist()
    id = published(sari)
    expect marks_of(sari, id) == grid_of(chair) and standing_of(sari, id) == :artist
    expect marks_of(signed_in("admin"), id) == Grid(4, 5)
    expect mark(sari, id, chair) fails e and e.kind is :forbidden
  })
}

test "marks are refused as a whole if one is outside the puzzle" {
  play(() => {
    (id, ayu) = (published(as_artist()), joined("Ayu"))
    expect mark(ayu, id, "#???# ????? ?????") fails e
      and e.message == "That square is outside the puzzle."
    expect mark(ayu, "nothing", chair) fails e and e.kind is :not_found
    expect standing_of(ayu, id) == :not_started
  })
}

test "marks that are saved from several devices at once are all kept" {
  play(() => {
    (id, ayu) = (published(as_artist()), joined("Ayu"))
    parts: [Str] = ["#... ???? ????", "???? #... ????", "???? ???? ####"]
    _ = simulate(only: [], () => tasks.map_index(parts.size, i => mark(ayu, id, parts[i])))
    expect marks_of(ayu, id) == grid_of("#... #... #### ???? ????")
  })
}

test "finishers are listed by when they first had every square right" {
  play(() => {
    (id, ayu, budi) = (published(as_artist()), joined("Ayu"), joined("Budi"))
    mark(ayu, id, "#... #... #### #..# #...")
    expect standing_of(ayu, id) == :solving
    for solver in [copy budi, ayu, joined("Citra"), joined("Dewi"), copy budi] {
      wait(1m)
      mark(solver, id, chair)
      expect standing_of(solver, id) == :finished
    }

    expect budi.send(Server.solving.finishers(id))
      == Finishers { count: 4, names: ["Budi", "Ayu", "Citra"] }
  })
}

// ## Through the page

test "a solver fills, crosses out and rubs out squares, which are saved" with test_tabs {
  play(() => {
    (id, ayu) = (published(as_artist()), joined("Ayu"))
    tab = ayu.open_tab("/")
    tab.click("Kursi")
    expect tab.texts(css("hgroup p")) == ["By Sari · 4 × 5 · Steady · Nobody has solved it yet"]
    expect tab.texts(css(".row-clues .clue")) == ["1", "1", "4", "1 1", "1 1"]
    expect tab.texts(css(".column-clues .clue")) == ["5", "1", "1", "3"]

    tab.click(square(1, 1))
    tab.click(square(2, 4))
    tab.right_click(square(1, 2))
    click_all(tab, ["Row 2, column 4: filled", "Empty"])
    tab.click(square(5, 3))
    expect tab.count(css(".clue.matched")) == 1 and tab.count(css("#row-0.matched")) == 1
    expect tab.is_visible("Saved") and marks_of(ayu, id) == grid_of("#.?? ???? ???? ???? ??.?")
    tab.reload()
    expect shows(tab, "#.?? ???? ???? ???? ??.?")
  })
}

test "a drag draws a straight line, which is one step to undo" with test_tabs {
  set_time_limit(2m)
  play(() => {
    (id, ayu) = (published(as_artist()), joined("Ayu"))
    tab = ayu.open_tab("/puzzles/{id}")
    tab.drag(square(3, 1), square(3, 4))
    tab.drag(square(5, 1), square(1, 2))
    expect shows(tab, "#??? #??? #### #??? #???")
    tab.click("Undo")
    expect marks_of(ayu, id) == grid_of("???? ???? #### ???? ????")
    tab.click("Redo")
    expect marks_of(ayu, id) == grid_of("#??? #??? #### #??? #???")
  })
}

test "on a phone the largest puzzle fits, and a finger crosses out round what's filled"
    with test_tabs {
  set_time_limit(2m)
  play(() => {
    (id, ayu) = (published(as_artist(), rows: "#.#.#.#.#.#.#.# ".repeat(15)), joined("Ayu"))
    tab = ayu.open_tab("/puzzles/{id}")
    tab.resize(360, 800)
    expect not tab.overflows_horizontally(css("html"))
    tab.tap(square(1, 2))
    tab.finger_down(square(1, 4), 5.0, 5.0)
    tab.cancel_touch()
    tab.click("Empty")
    tab.finger_down(square(1, 1), 5.0, 5.0)
    tab.finger_move(square(1, 3), 5.0, 5.0)
    tab.finger_up()
    expect marks_of(ayu, id).row(0)[..4] == [:empty, :filled, :empty, :blank]
  })
}

test "the keyboard draws squares and lines" with test_tabs {
  play(() => {
    tab = joined("Ayu").open_tab("/puzzles/{published(as_artist())}")
    tab.focus(square(1, 1))
    for key in "up left space down down shift+right shift+right enter".words() { tab.press(key) }
    expect shows(tab, "#??? ???? ###? ???? ????")
    for key in ["shift+down", "escape"] { tab.press(key) }
    expect shows(tab, "#??? ???? ###? ???? ????")
  })
}

test "the keyboard can find out what a difficulty means" with test_tabs {
  play(() => {
    tab = joined("Ayu").open_tab("/puzzles/{published(as_artist())}")
    tab.press_in("How to play", "shift+tab")
    expect becomes_true(2s, () => tab.is_visible("It can be solved one line at a time."))
  })
}

test "shortcuts switch tools, undo, and explain the game" with test_tabs {
  play(() => {
    tab = joined("Ayu").open_tab("/puzzles/{published(as_artist())}")
    tab.focus(square(1, 1))
    for key in "x space right f space right space ctrl+z".words() { tab.press(key) }
    expect shows(tab, ".#?? ???? ???? ???? ????")
    tab.press("?")
    expect tab.is_visible("Read the numbers.")
  })
}

test "a solver who has only filled squares is shown how to finish, and can start over"
    with test_tabs {
  play(() => {
    (id, ayu) = (published(as_artist()), joined("Ayu"))
    for name in ["Budi", "Citra", "Dewi"] { mark(joined(name), id, chair) }
    mark(ayu, id, "#??? #??? #### #??# #??#")
    tab = ayu.open_tab("/puzzles/{id}")
    expect tab.is_visible("Every number matches. Cross out the empty squares to finish.")
    expect tab.count(css(".column-clues .matched")) == 4
    tab.click("Cross out finished lines")
    expect tab.has_text(css(".desk"), "Selamat!")
    expect tab.has_text(css("hgroup"), "Solved by Budi, Citra, Dewi and 1 more")
    tab.click(square(1, 1))
    expect shows(tab, chair)

    click_all(tab, ["Start over", "Rub it all out"])
    expect marks_of(ayu, id) == Grid(4, 5)
  })
}

test "a finisher stays on the list after undoing their last square, and after starting over"
    with test_tabs {
  play(() => {
    Forum { ayu, puzzle, .. } = Forum.on_row_1()
    mark(ayu, puzzle, "#... #... #### #..# #..?")
    tab = ayu.open_tab("/puzzles/{puzzle}")
    heading = "By Sari · 4 × 5 · Steady · Solved by Ayu"
    tab.click(square(5, 4))
    expect tab.has_text(css(".desk"), "Selamat!") and not tab.is_visible("Fill")
    expect tab.texts(css("hgroup p")) == [heading]

    tab.press("ctrl+z")
    expect shows(tab, "#... #... #### #..# #..?") and tab.is_visible("Fill")
    expect tab.texts(css("hgroup p")) == [heading]

    wait(1s)
    click_all(tab, ["Start over", "Rub it all out"])
    expect tab.texts(css(".gist")) == ["4 squares left to mark"]
    expect tab.texts(css("hgroup p")) == [heading]
  })
}

test "marks that are made in an outage stay on the screen, and can be saved later" with test_tabs {
  play(() => {
    (id, ayu) = (published(as_artist()), joined("Ayu"))
    tab = ayu.open_tab("/puzzles/{id}")
    tab.set_network(:offline)
    tab.click(square(1, 1))
    tab.click(square(2, 1))
    wait(3m)
    expect tab.is_visible("Not saved") and shows(tab, "#??? #??? ???? ???? ????")
    tab.set_network(:ok)
    tab.click("Save now")
    expect tab.is_visible("Saved") and marks_of(ayu, id) == grid_of("#??? #??? ???? ???? ????")
  })
}

test "strokes are saved in order, whatever the network does" with test_tabs {
  play(() => {
    (id, ayu) = (published(as_artist()), joined("Ayu"))
    tab = ayu.open_tab("/puzzles/{id}")
    tab.set_network(each(:lost_request(1), :lost_reply(1), :late_request(5s), :repeat(5s)))
    for row in [1, 2, 1] { tab.click(square(row, 1)) }
    wait(45s)
    expect tab.is_visible("Saved") and marks_of(ayu, id) == grid_of("???? #??? ???? ???? ????")
  })
}

test "Undo can't wipe out what was done on another device" with test_tabs {
  play(() => {
    (id, ayu) = (published(as_artist()), joined("Ayu"))
    tab = ayu.open_tab("/puzzles/{id}")
    tab.click(square(1, 1))
    expect tab.is_enabled("Undo")
    mark(ayu, id, "???? ???? ####")
    expect becomes_true(5s, () => shows(tab, "#??? ???? #### ???? ????"))
    expect tab.is_disabled("Undo")
  })
}

test "marks that weren't saved can be saved from the middle of a new comment" with test_tabs {
  play(() => {
    tab = joined("Ayu").open_tab("/puzzles/{published(as_artist())}")
    tab.set_network(:offline)
    tab.click(square(1, 1))
    wait(3m)
    tab.set_network(:ok)
    tab.click("New comment")
    tab.click(square(1, 1))
    tab.type("Your comment", "Start here.")
    expect tab.is_visible("Not saved")
    click_all(tab, ["Save now", "Post"])
    expect tab.texts(css(".words")) == ["Start here."]
  })
}

type Gesture = click | click_offline | begin_line | finish_line | toggle_comment
type Gestures = List<(Gesture, u8)> where it.size <= 8

test "a board that's left alone shows just what's saved, or else offers to save it" (
  gestures: Gestures,
) with test_tabs {
  set_time_limit(2m)
  play(() => {
    (id, ayu) = (published(as_artist()), joined("Ayu"))
    tab = ayu.open_tab("/puzzles/{id}")
    for (gesture, place) in gestures {
      perform(tab, gesture, square(Int(place) % 5 + 1, Int(place) % 4 + 1))
      tab.focus("How to play")
      wait(1s)
      expect marks_shown(tab, 4) == marks_of(ayu, id).marks or tab.is_visible("Save now")
    }
  })
}

fn perform(tab: BrowserTab, gesture: Gesture, target: Str) {
  match gesture {
    :click => tab.click(target)
    :click_offline => {
      tab.set_network(:offline)
      tab.click(target)
      wait(1m)
      tab.set_network(:ok)
      wait(10s)
    }
    :begin_line => tab.press_in(target, "shift+right")
    :finish_line => {
      tab.press_in(target, "shift+right")
      tab.press("space")
    }
    :toggle_comment => tab.click(if tab.is_visible("Cancel") { "Cancel" } else { "New comment" })
  }
}
