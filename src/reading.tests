import test_tabs { css }
import server/scenarios { becomes_true }
import ./comments
import ./helpers/forum { Forum }
import ./helpers/talk { is_new_to }
import ./main { play }

with scenarios

test "a comment is new to those who can read it, but not to its author" {
  play(() => {
    Forum { sari, ayu, budi, puzzle, thread, .. } = Forum()
    expect is_new_to(sari, puzzle) and not is_new_to(ayu, puzzle) and not is_new_to(budi, puzzle)
    expect budi.send(Server.reading.mark_read(thread, thread)) fails e and e.kind is :forbidden
  })
}

test "a reply that comes after the page was drawn stays new" {
  play(() => {
    Forum { sari, ayu, puzzle, thread, .. } = Forum()
    ayu.send(Server.comments.reply(thread, "One more thing."))
    sari.send(Server.reading.mark_read(thread, thread))
    expect is_new_to(sari, puzzle)
  })
}

test "a reply is flagged in the gallery and the list until it's read" with test_tabs {
  play(() => {
    Forum { sari, ayu, thread, .. } = Forum()
    sari.send(Server.comments.reply(thread, "Well spotted."))
    tab = ayu.open_tab("/")
    expect tab.is_visible("1 new")
    tab.click("Kursi")
    expect tab.texts(css(".thread .news")) == ["New"]
    tab.click(css(".thread"))
    tab.click("All conversations")
    expect becomes_true(5s, () => tab.count(css(".thread .news")) == 0)

    sari.send(Server.comments.reply(thread, "And another."))
    expect becomes_true(5s, () => tab.texts(css(".thread .news")) == ["New"])
  })
}
