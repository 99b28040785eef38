import test_tabs { open_tab }
import server/scenarios { anonymous }
import ./account { join_by_form }
import ./main { play }

with scenarios

test "a visitor has to join, and then finds that nothing is published yet" with test_tabs {
  play(() => {
    expect anonymous().send(Server.gallery.list(none)) fails e and e.kind is :signed_out
    tab = open_tab("/")
    join_by_form(tab, "ayu")
    expect tab.is_visible("No puzzles have been published yet.")
  })
}

test "a sign-out clears every tab" with test_tabs {
  play(() => {
    tab = open_tab("/")
    join_by_form(tab, "ayu")
    open_tab("/").click("Sign out")
    expect tab.is_visible("Sign in") and not tab.is_visible("Sign out")
  })
}
