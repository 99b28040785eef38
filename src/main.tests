// Scenes run the real main on a simulated network, disk and clock.
import calls { Edit }
import test_tabs { css }
import server/scenarios
import ../share/grid { chair }
import ../share/patch { corner }
import ./account
import ./comments
import ./drafts
import ./helpers/accounts { as_artist, joined }
import ./helpers/puzzles { corner_solved, mark, published, whole }
import ./helpers/talk { report }
import ./threads

// Starts the server and runs a scene. Put any settings that the server needs here, as in "LIMIT=5".
pub fn play(scene: fn()) {
  settings: [Str] = [
    "ADMIN_EMAIL=admin@example.com",
    "ADMIN_PASSWORD=a-password",
    "SMTP={scenarios.mail_relay_address("smtp")}",
    "MAIL_FROM=app@example.com",
    "SITE_URL=https://app.example",
  ]

  scenarios.run(main, settings: settings, scene)
}

// ## On every screen

// Makes each name, title and comment as long as it can be, and returns the screens that show them.
fn fullest_screens() -> List<(scenarios.TestClient, Text)> {
  (sari, ayu) = (as_artist(), joined("Ayu"))
  name: state.UserName = "W".repeat(100)
  title: state.Title = "W".repeat(60)
  words: state.CommentText = "W".repeat(2_000)
  _ = ayu.send(Server.account.rename(Edit.of("Ayu", name)))
  _ = sari.send(Server.account.rename(Edit.of("Sari", name)))
  details = drafts.Details { title, width: 3, height: 3, closing_note: words }
  (draft, puzzle) = (sari.send(Server.drafts.begin(details)), published(sari, title: title))
  mark(ayu, puzzle, chair)
  thread = ayu.send(Server.threads.start(puzzle, corner, words))
  ayu.send(Server.comments.reply(thread, words, thread))

  for_all: List<Text> = ["/", "/account", "/puzzles/{puzzle}", "/puzzles/{puzzle}?thread={thread}"]
  for_artists: List<Text> = ["/people", "/reports", "/studio", "/studio/{draft}"]
  (budi, citra) = (joined("Budi"), joined("Citra"))

  // The thread is closed to Budi, and its comment is held from Citra.
  mark(citra, puzzle, corner_solved)
  for sender in [copy citra, ayu] { report(sender, thread, thread, whole, note: "W".repeat(300)) }
  for_all.flat_map(it => [(copy budi, copy it), (copy citra, copy it)])
    + (for_all + for_artists).map(it => (copy sari, it))
}

test "every screen fits a phone, whatever people have written" with scenarios, test_tabs {
  set_time_limit(5m)
  play(() => {
    var too_wide = List<Text>()
    for (person, address) in fullest_screens() {
      tab = person.open_tab(address)
      tab.resize(360, 800)
      if tab.overflows_horizontally(css("html")) { too_wide.push(address) }
      tab.close()
    }

    expect too_wide == []
  })
}

test "every tooltip is on something that the keyboard can reach" with scenarios, test_tabs {
  play(() => {
    for (person, address) in fullest_screens() {
      tab = person.open_tab(address)
      expect tab.texts(css("[data-tip]:not(button, a[href], [tabindex='0'])")) == []
      tab.close()
    }
  })
}
