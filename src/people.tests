import test_tabs { css }
import server/scenarios { TestClient, anonymous, checkpoint, kill, start }
import ../share/grid { chair }
import ./account
import ./helpers/accounts {
  id_of, invited, joined, mailed_code, rename_by, rename_by_form, signed_in,
}
import ./helpers/forum { Forum }
import ./helpers/puzzles { mark }
import ./helpers/tabs { click_all }
import ./main { play }
import ./people
import ./reset
import ./roles { Role }

test "an admin invites someone as an artist, demotes them, and disables them"
    with scenarios, test_tabs {
  play(() => {
    (office, since) = (signed_in("admin").open_tab("/account"), checkpoint())
    office.click("People")
    office.type("Their name", "ann")
    office.type("Their email", "ann@example.com")
    office.type("Their role", "artist")
    office.click("Invite")
    anonymous().send(Server.reset.set_password(mailed_code("ann", since), "a-password"))

    ann = signed_in("ann")
    expect ann.send(Server.people.list()).size == 2
    click_all(office, ["Manage ann@example.com", "Make solver"])
    expect ann.send(Server.people.list()) fails e and e.kind is :forbidden
    click_all(office, ["Manage ann@example.com", "Disable"])
    expect ann.send(Server.people.list()) fails e and e.kind is :signed_out
  })
}

test "an artist can't give a role, or change their equals or an admin" with scenarios {
  play(() => {
    ((ann, _), _) = (invited("ann", :artist), invited("bo", :artist))
    inviting = Server.people.invite("cy", "cy@example.com", :artist)
    expect ann.send(inviting) fails e and e.kind is :forbidden
    for person in ann.send(Server.people.list()) {
      expect ann.send(Server.people.set_disabled(person.id, true)) fails e and e.kind is :forbidden
    }
  })
}

test "an admin can disable another, even the first, but not themselves" with scenarios {
  play(() => {
    ((ann, ann_id), first) = (invited("ann", :admin), signed_in("admin"))
    ann.send(Server.people.set_disabled(id_of(ann, "admin"), true))
    expect first.send(Server.people.list()) fails e and e.kind is :signed_out
    expect ann.send(Server.people.set_disabled(ann_id, true)) fails e and e.kind is :forbidden
  })
}

// ## Renaming

test "the artist puts right a name that gives the picture away" with scenarios, test_tabs {
  play(() => {
    Forum { sari, ayu, budi, puzzle, .. } = Forum()
    mark(ayu, puzzle, chair)
    _ = ayu.send(Server.account.rename(Edit.of("Ayu", "It's a chair")))
    sari.send(Server.people.set_disabled(id_of(sari, "Ayu"), true))
    office = sari.open_tab("/people")
    rename_by_form(office, "Ayu", "Ayu L")
    expect office.is_visible("Ayu L") and not office.is_visible("New name")

    for is_restarted in [false, true] {
      if is_restarted {
        kill()
        start([])
      }

      tab = budi.open_tab("/puzzles/{puzzle}")
      expect tab.texts(css(".thread.waiting small")) == ["Ayu L · 1 comment"]
      expect tab.has_text(css("hgroup"), "Solved by Ayu L")
      expect not tab.received_text().contains("a chair")
    }
  })
}

fn listed_name(staff: TestClient, id: Str) -> Text {
  copy (staff.send(Server.people.list()).first_where(it => it.id == id)
    else panic("not listed")).name
}

type Standing = active | disabled | only_invited

test "People lets someone rename exactly those whom they may disable" with scenarios, test_tabs {
  (own_role, their_role) = (each(Role.artist, :admin), each(Role.solver, :artist, :admin))
  standing = each(Standing.active, :disabled, :only_invited)
  play(() => {
    (admin, (ann, _)) = (signed_in("admin"), invited("ann", own_role))
    if standing == :only_invited {
      admin.send(Server.people.invite("bo", "bo@example.com", their_role))
    } else {
      _ = invited("bo", their_role)
    }

    id = id_of(admin, "bo")
    if standing == :disabled { admin.send(Server.people.set_disabled(id, true)) }
    tab = ann.open_tab("/people")
    if tab.is_visible("Manage bo@example.com") { rename_by_form(tab, "bo", "Renamed") }
    may_disable = ann.post_call(Server.people.set_disabled(id, true)).status() == 200
    expect listed_name(admin, id) == if may_disable { "Renamed" } else { "bo" }
  })
}

test "the server refuses to rename anyone whom the caller couldn't disable" with scenarios {
  play(() => {
    (admin, budi) = (signed_in("admin"), joined("budi"))
    ((sari, sari_id), _, _) = (invited("sari", :artist), invited("wayan", :artist), joined("ayu"))
    everyone = admin.send(Server.people.list())
    attempts: List<(TestClient, UserName)> = [
      (budi, "ayu"),
      (copy sari, "wayan"),
      (copy sari, "Admin"),
      (copy admin, "Admin"),
    ]
    for (caller, name) in attempts {
      id = id_of(admin, name.lower_ascii())
      expect rename_by(caller, id, name, "Renamed") fails e and e.kind is :forbidden
    }

    expect rename_by(admin, "nobody", "Ann", "Renamed") fails e and e.kind is :not_found
    expect admin.send(Server.people.list()) == everyone
    rename_by(admin, sari_id, "sari", "Sari")
    expect sari.send(Server.account.my_name()) == "Sari"
  })
}

test "someone who has been renamed can rename themselves, and a stale form doesn't undo it"
    with scenarios {
  play(() => {
    ((sari, _), (ayu, id)) = (invited("sari", :artist), invited("ayu"))
    rename_by(sari, id, "ayu", "Ayu")
    _ = ayu.send(Server.account.rename(Edit.of("Ayu", "Ayu Lestari")))
    expect rename_by(sari, id, "Ayu", "A") fails e and e.code == "changed_elsewhere"
    expect listed_name(sari, id) == "Ayu Lestari"
  })
}
