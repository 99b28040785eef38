import tasks
import test_tabs { open_tab }
import server/scenarios { TestClient, anonymous, checkpoint }
import ./helpers/accounts {
  id_of, invited, join_by_form, joined, mailed_code, post_join, rename_by, rename_by_form,
  sign_in_by_form, signed_in,
}
import ./main { play }
import ./people

test "signing in takes the right password, which its owner can change" with scenarios, test_tabs {
  play(() => {
    (_, tab) = (joined("ann"), open_tab("/"))
    sign_in_by_form(tab, "ann", "a-wrong-one")
    expect tab.is_visible("Those details don't match an account.")
    sign_in_by_form(tab, "ann", "a-password")
    tab.visit("/account")
    tab.type("Current password", "a-password")
    tab.type("New password", "another-password")
    tab.click("Change password")
    expect tab.is_visible("Your password has been changed.")
  })
}

test "nobody joins without the code that was mailed to their address" with scenarios {
  play(() => {
    since = checkpoint()
    _ = post_join("ann", none)
    code = if anyone_may_join { mailed_code("ann", since) } else { "" }
    refusal = if anyone_may_join { "That code is wrong" } else { "You need an invitation" }
    expect post_join("bo", code).contains(refusal)
    expect anonymous().send(Server.account.sign_in("bo@example.com", "a-password")) fails _
  })
}

test "the first admin can take the name that they publish under" with scenarios, test_tabs {
  play(() => {
    tab = signed_in("admin").open_tab("/account")
    tab.type("Your name", "Sari")
    tab.click("Change name")
    expect tab.is_visible("Others know you as Sari.")
  })
}

// ## An artist's name

type Naming = own_rename | rename_by_artist | join | invite

// Returns an artist who is called "Sari", and a solver who is called "budi".
fn sari_and_budi() -> (TestClient, TestClient) {
  (sari, _) = invited("sari", :artist)
  _ = sari.send(Server.account.rename(Edit.of("sari", "Sari")))
  (sari, joined("budi"))
}

// Tries to give the name to Budi, or to a newcomer.
fn try_name(way: Naming, name: UserName, sari: TestClient, budi: TestClient) {
  match way {
    :own_rename => _ = budi.send(Server.account.rename(Edit.of("budi", name)))
    :rename_by_artist => rename_by(sari, id_of(sari, "budi"), "budi", name)
    :invite => sari.send(Server.people.invite(name, "new@example.com", :solver))
    :join => {
      since = checkpoint()
      anonymous().send(Server.account.join(name, "new@example.com", "a-password", none))
      code = mailed_code("new", since)
      anonymous().send(Server.account.join(name, "new@example.com", "a-password", code))
    }
  }
}

const name_is_taken = "An artist or an admin has that name. Choose another."

test "a solver can't be given the artist's name" with scenarios {
  way = each(Naming.own_rename, :rename_by_artist, :join, :invite)
  name: UserName = each("sari", " S A R I ")
  play(() => {
    (sari, budi) = sari_and_budi()
    everyone = sari.send(Server.people.list())
    expect try_name(way, name, sari, budi) fails e and e.message == name_is_taken
    expect sari.send(Server.people.list()) == everyone
  })
}

test "every way of naming refuses exactly the names of artists and admins" with scenarios {
  way = each(Naming.own_rename, :rename_by_artist, :join, :invite)
  (role, is_disabled) = (each(Role.solver, :artist, :admin), each(false, true))
  name: UserName = each("wayanp UTRA", "Wayan Putra fan")
  play(() => {
    (admin, (sari, budi)) = (signed_in("admin"), sari_and_budi())
    admin.send(Server.people.invite("Wayan Putra", "wayan@example.com", role))
    if is_disabled {
      admin.send(Server.people.set_disabled(id_of(admin, "wayan"), true))
    }

    is_free = role == :solver or name.ends_with("fan")
    if is_free {
      try_name(way, name, sari, budi)
    } else {
      expect try_name(way, name, sari, budi) fails e and e.message == name_is_taken
    }

    expect sari.send(Server.people.list()).any(it => it.name == name) == is_free
  })
}

test "solvers may share a name, and an artist may respell their own" with scenarios {
  play(() => {
    ((sari, budi), _) = (sari_and_budi(), joined("ayu"))
    _ = budi.send(Server.account.rename(Edit.of("budi", "Sari fan")))
    _ = budi.send(Server.account.rename(Edit.of("Sari fan", "Ayu")))
    _ = sari.send(Server.account.rename(Edit.of("Sari", "SARI")))
    expect sari.send(Server.people.list()).map(it => it.name).sorted()
      == ["Admin", "Ayu", "SARI", "ayu"]

    // An invitation that's sent again doesn't clash with itself.
    admin = signed_in("admin")
    for _ in 0..2 {
      admin.send(Server.people.invite("Wayan", "wayan@example.com", :artist))
    }
  })
}

test "neither a new role nor a new admin at startup is refused for its name" with scenarios {
  play(() => {
    (admin, (sari, budi), (_, ayu_id)) = (signed_in("admin"), sari_and_budi(), invited("ayu"))
    _ = budi.send(Server.account.rename(Edit.of("budi", "ayu")))
    for id in [ayu_id, id_of(admin, "budi")] { admin.send(Server.people.set_role(id, :artist)) }
    scenarios.start(["ADMIN_EMAIL=second@example.com"])
    expect signed_in("second").send(Server.people.list()).map(it => it.name).sorted()
      == ["Admin", "Admin", "Sari", "ayu", "ayu"]

    // The name is free again once its holder is a solver.
    admin.send(Server.people.set_role(id_of(admin, "sari"), :solver))
    _ = budi.send(Server.account.rename(Edit.of("ayu", "Sari")))
    expect sari.send(Server.account.my_name()) == "Sari"
  })
}

test "artists who ask for one name at once can't both get it" with scenarios {
  play(() => {
    names: List<UserName> = ["sari", "wayan", "made"]
    artists = names.map(name => invited(name, :artist).0)
    statuses = tasks.map_index(3, i => {
      artists[i].post_call(Server.account.rename(Edit.of(names[i], "Maestro"))).status()
    })

    expect statuses.sorted() == [200, 400, 400]
  })
}

test "each form says why a name is refused, and a newcomer's code still works"
    with scenarios, test_tabs {
  play(() => {
    (sari, budi) = sari_and_budi()
    own = budi.open_tab("/account")
    own.type("Your name", "sari")
    own.click("Change name")
    expect own.is_visible(name_is_taken)

    office = sari.open_tab("/people")
    rename_by_form(office, "budi", "sari")
    expect office.is_visible(name_is_taken)
    office.click("Cancel")
    office.type("Their name", "sari")
    office.type("Their email", "new@example.com")
    office.click("Invite")
    expect office.is_visible(name_is_taken)

    _ = sari.send(Server.account.rename(Edit.of("Sari", "Wayan")))
    visitor = open_tab("/", browser: "visitor")
    join_by_form(visitor, "wayan")
    expect visitor.is_visible(name_is_taken)
    visitor.type("Name", "Wayan fan")
    visitor.click("Join")
    expect visitor.is_visible("Sign out")
  })
}

test "a name is sent without what would turn the words beside it, and can be changed from that"
    with scenarios {
  (saved, shown): (UserName, UserName) = each(
    ("Budi\u{202e}", "Budi"),
    ("\u{2067}Bu\u{2069}di\u{2029}S", "Budi S"),
    ("أيو\u{200f}", "أيو\u{200f}"),
    ("\u{202e} ", "\u{fffd}"),
  )

  play(() => {
    (admin, budi) = (signed_in("admin"), joined("budi"))
    expect budi.send(Server.account.rename(Edit.of("budi", saved))) == shown
    expect budi.send(Server.account.my_name()) == shown
    rename_by(admin, id_of(admin, "budi"), shown, saved)
    expect budi.send(Server.account.rename(Edit.of(shown, "Budi L"))) == "Budi L"
  })
}
