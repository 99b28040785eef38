// A call that arrives late undoes nothing that its sender has chosen, begun or typed since. Each
// thing that the puzzle's screen sends is tried with each thing that can be begun there.
import test_tabs { BrowserTab, css }
import server/scenarios { becomes_true, wait }
import ../share/grid { chair }
import ./helpers/accounts { as_artist, rename_by_form }
import ./helpers/forum { Forum }
import ./helpers/puzzles { drawn, mark, row_1, rows_1_to_2, rows_1_to_3_solved }
import ./helpers/tabs { begin_report, choose, click_all, open_thread, reply_box, square }
import ./helpers/talk { replied, report }
import ./main { play }
import ./threads
import ./account

with scenarios, test_tabs

type Who = solver | artist | either

table Sent   | route: Str           | by: Who {
  reply      | "comments/reply"     | :either
  answer     | "comments/reply"     | :either
  new_thread | "threads/start"      | :either
  rewording  | "comments/update"    | :either
  removal    | "comments/remove"    | :either
  report     | "reports/send"       | :solver
  withdrawal | "reports/withdraw"   | :solver
  stroke     | "solving/save_marks" | :solver
  widening   | "threads/widen"      | :artist
}

table Begun    | by: Who {
  answer       | :either
  rewording    | :either
  leaving      | :either
  other_thread | :either
  new_thread   | :either
  drag         | :either
  report       | :solver
  widening     | :artist
}

// The thread also has a comment by Budi, one by Sari, and one by Citra that Budi has reported. He
// has solved all that's reported or widened here, and there's a second thread.
fn busy_tab(name: Str) -> BrowserTab {
  Forum { sari, ayu, budi, puzzle, thread, reply, .. } = Forum.on_row_1()
  mark(budi, puzzle, rows_1_to_3_solved)
  report(budi, thread, reply, rows_1_to_2)
  for author in [copy budi, copy sari] { _ = replied(author, thread, "Mine") }
  _ = ayu.send(Server.threads.start(puzzle, row_1, "Another"))
  open_thread(if name == "Budi" { budi } else { sari }, puzzle, thread)
}

fn click_if_shown(tab: BrowserTab, buttons: [Str]) {
  for button in buttons {
    if tab.is_visible(button) { tab.click(button) }
  }
}

fn send(tab: BrowserTab, name: Str, sent: Sent) {
  match sent {
    :reply | :answer => {
      if sent == :answer { choose(tab, "Ayu") }
      tab.type("Your reply", "First")
      tab.click("Reply")
    }
    :new_thread => {
      click_all(tab, ["All conversations", "New comment", square(1, 4)])
      tab.type("Your comment", "First")
      tab.click("Post")
    }
    :rewording => {
      click_all(tab, ["Options for {name}'s comment", "Edit"])
      tab.type("Your comment", "First")
      tab.click("Save")
    }
    :removal => click_all(tab, ["Options for {name}'s comment", "Remove", "Remove it"])
    :report => {
      begin_report(tab, "Ayu")
      click_all(tab, [square(2, 4), "Send report"])
    }
    :withdrawal => tab.click("Withdraw your report of rows 1–2, columns 1–4")
    :stroke => tab.click(square(5, 1))
    :widening => click_all(tab, ["Widen the outline", square(2, 4), "Widen", "Widen for good"])
  }
}

// A new thread's form has the whole panel, and nothing can be done to a comment that has gone.
fn can_follow(sent: Sent, begun: Begun) -> Bool {
  if sent == :new_thread { return begun is :new_thread | :drag }
  if sent == :removal and begun == :rewording { return false }
  sent.by == :either or begun.by == :either or sent.by == begun.by
}

fn begin(tab: BrowserTab, name: Str, begun: Begun) {
  match begun {
    :answer => {
      choose(tab, "Citra")
      tab.type("Your reply", "Second")
    }
    :rewording => {
      click_all(tab, ["Options for {name}'s comment", "Edit"])
      tab.type("Your comment", "Second")
    }
    :leaving => tab.click("All conversations")
    :other_thread => {
      click_all(tab, ["All conversations", "Go to conversation B"])
      tab.type("Your reply", "Second")
    }
    :new_thread => {
      click_if_shown(tab, ["All conversations", "New comment"])
      tab.click(square(3, 2))
      tab.type("Your comment", "Second")
    }
    :drag => {
      click_if_shown(tab, ["All conversations", "New comment"])
      tab.press_in(square(4, 1), "shift+right")
    }
    :report => {
      begin_report(tab, "Sari")
      tab.click(square(3, 2))
      tab.type("Note for the artist (optional)", "Second")
    }
    :widening => click_if_shown(tab, ["Widen the outline", square(3, 2)])
  }
}

fn expect_still_there(tab: BrowserTab, begun: Begun) {
  match begun {
    :answer => expect reply_box(tab) == (["Answering Citra"], "Second")
    :rewording => expect tab.value("Your comment") == "Second"
    :leaving => expect tab.is_visible("New comment")
    :other_thread =>
      expect (tab.texts(css(".words")), reply_box(tab)) == (["Another"], ([], "Second"))
    :new_thread => {
      expect tab.texts(css("#talk form h2")) == ["Row 3, column 2"]
      expect tab.value("Your comment") == "Second"
    }
    :drag => {
      tab.press("space")
      expect tab.texts(css("#talk form h2")) == ["Row 4, columns 1–2"]
    }
    :report => {
      expect tab.texts(css(".report-form :is(h3, strong)"))
        == ["Report Sari's comment", "Gives away rows 1–3, columns 1–4"]
      expect tab.value("Note for the artist (optional)") == "Second"
    }
    :widening => expect tab.is_visible("New outline: rows 1–3, columns 1–4")
  }
}

fn expect_kept(sent: Sent, begun: Begun) {
  if not can_follow(sent, begun) { return }
  play(() => {
    name = if sent.by == :artist or begun.by == :artist { "Sari" } else { "Budi" }
    tab = busy_tab(name)
    tab.set_network(:late_request(5s), only: sent.route)
    send(tab, name, sent)
    begin(tab, name, begun)
    wait(6s)
    expect_still_there(tab, begun)
  })
}

test "whatever is begun while a call is on its way is still there once that has arrived" {
  set_time_limit(5m)
  expect_kept(each(Sent.all), each(Begun.all))
}

test "a drawing that's begun in an outage doesn't take its artist away from the next" {
  play(() => {
    tab = as_artist().open_tab("/studio")
    tab.click("New drawing")
    tab.type("Title", "First")
    tab.set_network(:lost_reply(1), only: "drafts/begin")
    tab.click("Start drawing")
    tab.set_network(:offline)
    wait(40s)
    click_all(tab, ["Cancel", "New drawing"])
    tab.type("Title", "Second")
    tab.set_network(:ok)
    expect becomes_true(1m, () => tab.is_visible("First"))
    expect tab.address() == "/studio" and tab.value("Title") == "Second"
  })
}

test "a comment that's posted once other squares are chosen leaves the form empty, and says so" {
  play(() => {
    tab = busy_tab("Budi")
    tab.set_network(:late_request(5s), only: "threads/start")
    send(tab, "Budi", :new_thread)
    tab.click(square(3, 2))
    expect becomes_true(5s, () => tab.is_visible("Your comment on row 1, column 4 is posted."))
    wait(6s)
    expect (tab.texts(css("#talk form h2")), tab.value("Your comment")) == (["Row 3, column 2"], "")
  })
}

test "a call that's followed by nothing ends its choice, and leaves the focus in the panel" {
  sent = each(Sent.new_thread, :report, :withdrawal, :widening)
  play(() => {
    name = if sent.by == :artist { "Sari" } else { "Budi" }
    tab = busy_tab(name)
    tab.set_network(:late_request(5s), only: sent.route)
    send(tab, name, sent)
    wait(6s)
    expect tab.count(css(".chosen")) == 0 and tab.is_focused(css("#talk"))
  })
}

test "a form that's typed in while it's being sent stays, with those words" {
  (sent, field) = each(
    (Sent.new_thread, "Your comment"),
    (:rewording, "Your comment"),
    (:report, "Note for the artist (optional)"),
  )

  play(() => {
    tab = busy_tab("Budi")
    tab.set_network(:late_request(5s), only: sent.route)
    send(tab, "Budi", sent)
    tab.type(field, "Second")
    wait(6s)
    expect tab.value(field) == "Second"
  })
}

test "so does a dialog that edits something" {
  play(() => {
    Forum { sari, puzzle, .. } = Forum.on_row_1()
    dialogs: List<(Text, List<Text>, Text)> = [
      ("/puzzles/{puzzle}", ["Rename"], "Title"),
      ("/studio/{drawn(sari, "Kursi", chair).id}", ["Edit details"], "Closing note"),
      ("/people", ["Manage Budi@example.com", "Rename"], "New name"),
    ]

    for (address, buttons, field) in dialogs {
      tab = sari.open_tab(address)
      click_all(tab, buttons)
      tab.type(field, "First")
      tab.set_network(:late_request(5s))
      tab.click("Save")
      tab.type(field, "Second")
      wait(6s)
      expect tab.value(field) == "Second"
      tab.click("Save")
      expect tab.count(css("dialog")) == 0 and tab.is_visible("Second")
    }
  })
}

test "a dialog outlasts a late refusal, and closes on a late save if nothing is typed after it" {
  play(() => {
    Forum { sari, budi, .. } = Forum.on_row_1()
    tab = sari.open_tab("/people")
    tab.set_network(:late_request(5s))
    rename_by_form(tab, "Budi", "sari")
    wait(6s)
    expect tab.value("New name") == "sari"
    expect tab.has_text(css("dialog"), "An artist or an admin has that name. Choose another.")

    tab.type("New name", "Budi S")
    tab.set_network(:late_request(5s))
    tab.click("Save")
    expect tab.count(css("dialog")) == 1
    wait(6s)
    expect tab.count(css("dialog")) == 0 and budi.send(Server.account.my_name()) == "Budi S"
  })
}

test "an edit that's cancelled or saved late leaves the answer in the reply box alone" {
  play(() => {
    Forum { citra, puzzle, thread, .. } = Forum.on_row_1()
    tab = open_thread(citra, puzzle, thread)
    own = css(".posts > :last-child :is(small, .words)")
    choose(tab, "Ayu")
    tab.type("Your reply", "Thanks")
    click_all(tab, ["Options for Citra's comment", "Edit"])
    tab.type("Your comment", "Oops")
    tab.click(css(".posts button", text: "Cancel"))
    expect tab.texts(own) == ["now", "Nice start"]

    wait(1s)
    click_all(tab, ["Options for Citra's comment", "Edit"])
    expect tab.value("Your comment") == "Nice start"
    tab.type("Your comment", "Good start")
    tab.set_network(:late_request(5s), only: "comments/update")
    tab.click("Save")
    expect tab.is_visible("Save")
    wait(6s)
    expect not tab.is_visible("Save") and tab.texts(own) == ["now · edited", "Good start"]
    expect reply_box(tab) == (["Answering Ayu"], "Thanks")
  })
}
