import test_tabs { css, open_tab }
import server/scenarios { anonymous }
import ../share/grid { chair }
import ./helpers/accounts { as_artist, join_by_form }
import ./helpers/forum { Forum }
import ./helpers/puzzles { mark, published, wider }
import ./main { play }
import ./threads

with scenarios

test "a visitor has to join, and then finds that nothing is published yet" with test_tabs {
  play(() => {
    expect anonymous().send(Server.gallery.list(none)) fails e and e.kind is :signed_out
    tab = open_tab("/")
    join_by_form(tab, "Ayu")
    expect tab.is_visible("No puzzles have been published yet.")
  })
}

test "a sign-out clears every tab" with test_tabs {
  play(() => {
    tab = open_tab("/")
    join_by_form(tab, "Ayu")
    open_tab("/").click("Sign out")
    expect tab.is_visible("Sign in") and not tab.is_visible("Sign out")
  })
}

test "a tile shows the solver's own marks, and what's open and waiting for them" with test_tabs {
  play(() => {
    Forum { sari, ayu, budi, puzzle, .. } = Forum()
    for text in ["The seat", "More on the seat"] {
      _ = sari.send(Server.threads.start(puzzle, Patch { ..wider, top: 2 }, text))
    }

    tab = ayu.open_tab("/")
    expect tab.texts(css(".tiles small")) == ["4 × 5 · Steady · Sari"]
    expect tab.texts(css(".tiles .row > span")) == ["20% marked", "1 open", "2 waiting"]
    expect tab.count(css("rect[data-mark=filled]")) == 2
    expect tab.count(css("rect[data-mark=filled][x='0'][y='1']")) == 1
    expect tab.count(css("rect.waiting[x='0'][y='2'][width='2'][height='1']")) == 2

    other = budi.open_tab("/")
    expect other.texts(css(".tiles .row > span")) == ["Not started", "3 waiting"]
    expect other.count(css("rect[data-mark=blank]")) == 20
  })
}

test "the tabs part the finished puzzles from the rest" with test_tabs {
  play(() => {
    Forum { sari, ayu, .. } = Forum()
    mark(ayu, published(sari, title: "Done"), chair)
    _ = published(sari, title: "Untouched")
    tab = ayu.open_tab("/")
    expect tab.texts(css(".tiles h2")) == ["Untouched", "Done", "Kursi"]
    tab.click("To solve")
    expect tab.texts(css(".tiles h2")) == ["Untouched", "Kursi"]
    tab.click("Finished")
    expect tab.texts(css(".tiles h2")) == ["Done"]
  })
}

test "the second page starts where the first one ends" with test_tabs {
  play(() => {
    sari = as_artist()
    for number in 1..=26 { _ = published(sari, title: "{number}") }
    tab = sari.open_tab("/")
    expect tab.count(css(".tiles h2")) == 24
    tab.click("Older puzzles")
    expect tab.texts(css(".tiles h2")) == ["2", "1"]
  })
}
