import calls { Edit, Seen }
import server/access_test { Customer }
import server/request_search
import server/scenarios { TestClient, anonymous }
import server/two_worlds
import ../share/grid { chair }
import ../share/patch { corner }
import ./account
import ./comments
import ./drafts
import ./helpers/accounts { as_artist, id_of, invited, joined, signed_in }
import ./helpers/forum { Forum }
import ./helpers/puzzles {
  changes_for, corner_solved, drawn, mark, published, requests_for_draft, rows_1_to_3, whole, wider,
}
import ./helpers/talk { Decision, call_to_decide, held_for, report, reword, withdraw_latest }
import ./main { play }
import ./people
import ./reading
import ./reports
import ./solving
import ./threads

// This fails if a user can see or change what's another's, or use what's only for artists. It finds
// each export by itself, and the list says which are meant for everyone.
test "each route keeps users apart" with scenarios {
  set_time_limit(5m)
  access_test.run(play, set_up_users, [
    :shared("/_calls/account/join"),
    :shared("/_calls/reset/*"),
    :shared("/_calls/gallery/list"),
    :shared("/_calls/solving/*"),
    :shared("/_calls/threads/list"),
  ])
}

// The test above lets a `:shared` route send anything. This one plays a scene twice, changing only
// a secret, and fails if any route then sends an outsider something different.
test "only artists can tell what a solver's email address is" with scenarios {
  set_time_limit(5m)
  two_worlds.run(play, worlds => {
    (admin, (bo, _)) = (signed_in("admin"), invited("bo"))
    draft = drawn(admin, "Kursi", chair)
    _ = worlds.secretly_either(
      owner: admin,
      outsiders: [bo, anonymous()],
      () => admin.post_call(Server.people.invite("Ann", "ann@example.com", :solver)),
      () => admin.post_call(Server.people.invite("Ann", "amy@example.com", :solver)),
    )

    try_the_studio([bo, anonymous()], draft)
  })
}

test "nothing gives away a comment to someone who is one square short" with scenarios {
  set_time_limit(5m)
  two_worlds.run(play, worlds => {
    Forum { ayu, budi, puzzle, .. } = Forum()
    mark(budi, puzzle, "#... #?.. #### #..# #..#")
    _ = worlds.secretly_either(
      owner: ayu,
      outsiders: [budi, signed_in("admin"), anonymous()],
      () => ayu.post_call(Server.threads.start(puzzle, corner, "It's a chair")),
      () => ayu.post_call(Server.threads.start(puzzle, corner, "It's the letter h")),
    )
  })
}

test "nothing gives away a reply to someone whom a widening has shut out" with scenarios {
  set_time_limit(5m)
  two_worlds.run(play, worlds => {
    Forum { sari, ayu, thread, .. } = Forum()
    sari.send(Server.threads.widen(thread, wider))
    _ = worlds.secretly_either(
      owner: sari,
      outsiders: [ayu],
      () => sari.post_call(Server.comments.reply(thread, "That's the seat")),
      () => sari.post_call(Server.comments.reply(thread, "Keep going")),
    )
  })
}

test "nothing gives an author their own words once the thread has closed to them" with scenarios {
  set_time_limit(5m)
  two_worlds.run(play, worlds => {
    Forum { sari, ayu, thread, .. } = Forum()
    sari.send(Server.comments.reply(thread, "Well spotted."))
    _ = worlds.secretly_either(
      owner: sari,
      outsiders: [ayu],
      () => reply_and_widen(ayu, sari, thread, "It's a chair"),
      () => reply_and_widen(ayu, sari, thread, "It's the letter h"),
    )
  })
}

fn reply_and_widen(
  author: TestClient,
  artist: TestClient,
  thread: Str,
  text: comments.CommentText,
) -> scenarios.Reply {
  author.send(Server.comments.reply(thread, text))
  artist.post_call(Server.threads.widen(thread, wider))
}

test "nothing gives away a held comment to someone who is one square short of its hold"
    with scenarios {
  set_time_limit(5m)
  two_worlds.run(play, worlds => {
    Forum { ayu, budi, puzzle, thread, .. } = Forum()
    admin = signed_in("admin")
    for outsider in [copy budi, copy admin] { mark(outsider, puzzle, "#... #... #?## #..# #..#") }
    report(budi, thread, thread, wider)
    was: comments.CommentText = "The 5 gives you this."
    _ = worlds.secretly_either(
      owner: ayu,
      outsiders: [budi, admin],
      () => ayu.post_call(Server.comments.update(thread, thread, Edit.of(was, "It's a chair"))),
      () => ayu.post_call(Server.comments.update(thread, thread, Edit.of(was, was))),
    )

    // This guess is right in only one of the worlds.
    guess = comments.CommentVersion { thread_id: thread, id: thread, text: "It's a chair" }
    _ = admin.post_call(Server.comments.remove(Seen.of(guess)))
  })
}

test "only its sender and the artist can tell who sent a report, or what its note says"
    with scenarios {
  set_time_limit(5m)
  two_worlds.run(play, worlds => {
    Forum { sari, ayu, budi, citra, dewi, thread, .. } = Forum.with_spoiler()
    outsiders = [ayu, citra, invited("wayan", :artist).0, signed_in("admin"), anonymous()]
    draft = drawn(sari, "Bangku", chair)
    _ = worlds.secretly_either(
      owner: sari,
      outsiders: outsiders,
      () => budi.post_call(Server.reports.send(thread, thread, rows_1_to_3, "Names it")),
      () => dewi.post_call(Server.reports.send(thread, thread, rows_1_to_3, "Too soon")),
    )

    try_the_studio(outsiders, draft)
  })
}

test "not even the artist can tell what a solver has marked" with scenarios {
  set_time_limit(5m)
  two_worlds.run(play, worlds => {
    Forum { sari, ayu, budi, puzzle, thread, .. } = Forum()
    report(ayu, thread, thread, wider)  // so that the artist has something to decide
    saving = Server.solving.save_marks(puzzle, changes_for(corner_solved))
    _ = worlds.secretly(owner: budi, outsiders: [sari, ayu], () => budi.post_call(saving))
  })
}

test "nobody else can tell what's in a draft" with scenarios {
  set_time_limit(5m)
  two_worlds.run(play, worlds => {
    (sari, ayu, admin) = (as_artist(), joined("Ayu"), signed_in("admin"))
    draft = drawn(sari, "Kursi", chair)
    painting = Server.drafts.paint(draft.id, changes_for("### ### ###"))
    _ = worlds.secretly(owner: sari, outsiders: [ayu, admin], () => sari.post_call(painting))

    // This guess at the draft is right in only one of the worlds.
    try_the_studio([ayu, admin], draft)
  })
}

// two_worlds can't make up these routes' arguments.
fn try_the_studio(outsiders: [TestClient], draft: drafts.Draft) {
  for outsider in outsiders {
    for request in requests_for_draft(outsider, draft) { _ = request.send() }
  }
}

test "no request breaks a rule or panics" (seed: request_search.Seed) with scenarios {
  set_time_limit(10m)

  // Setting a password takes a code from a mail, which the search can't read. reset.tests does
  // that.
  request_search.run(play, seed, set_up_users, except: ["POST /_calls/reset/set_password"])
}

// List what a lower role may use after `except`, so that a route that's added later is refused too.
const only_for_admins = """
  /_calls/people/* except /_calls/people/list /_calls/people/invite /_calls/people/withdraw
  /_calls/people/set_disabled /_calls/people/rename
  """

// This is called for each of two users, on one server. If the test can't make an export work, it
// prints a line to add here, and a release waits for that.
fn set_up_users(name: Str) -> Customer {
  (user, signed_out, admin) = (joined(name), joined("old-{name}"), signed_in("admin"))
  expect signed_out.post("/_calls/sign_out", "").status() == 204
  ((clerk, _), (leaver, leaver_id)) =
    (invited("clerk-{name}", :artist), invited("left-{name}", :artist))

  // The search can't make up these requests, so it needs one of each to copy, and a spare row to
  // try it on. The access test only tries publishing if everyone has been invited before that.
  for guest in ["guest-{name}", "spare-{name}"] {
    admin.send(Server.people.invite(guest, "{guest}@example.com", :solver))
  }

  guest_id = id_of(admin, "guest-{name}")
  admin.send(Server.people.set_role(guest_id, :artist))
  for is_disabled in [true, false] {
    admin.send(Server.people.set_disabled(guest_id, is_disabled))
  }

  admin.send(Server.people.withdraw(guest_id))
  spare_id = id_of(admin, "spare-{name}")
  _ = admin.send(Server.people.rename(spare_id, Edit.of("spare-{name}", "Spare of {name}")))

  // Each user talks about a puzzle that the other hasn't solved.
  puzzle = published(admin, title: "Chair of {name}")
  mark(user, puzzle, chair)
  spam = user.send(Server.threads.start(puzzle, corner, "Spam"))
  admin.send(Server.comments.remove_all(spam, spam))
  thread = user.send(Server.threads.start(puzzle, corner, "Hello"))
  reword(user, thread, thread, "Hello", "Found by {name}")
  user.send(Server.reading.mark_read(thread, thread))
  admin.send(Server.threads.widen(thread, wider))
  user.send(Server.comments.remove_own(user.send(Server.threads.start(puzzle, corner, "Oops"))))

  for decision in Decision.all {
    spoiler = user.send(Server.threads.start(puzzle, corner, "Spoiler"))
    report(user, spoiler, spoiler, wider)
    latest = held_for(admin).last() else panic("it was just reported")
    expect call_to_decide(admin, decision, latest.case).send().status() == 200
  }

  report(user, thread, thread, whole)
  withdraw_latest(user, puzzle)
  report(user, thread, thread, whole, note: "Sent by {name}")

  // The search needs examples of these too.
  _ = user.send(Server.account.rename(Edit.of(name, "Solver {name}")))
  spare = drawn(admin, "Spare", chair)
  renaming = Edit.of(spare.details, drafts.Details { ..spare.details, title: "Spare of {name}" })
  _ = admin.send(Server.drafts.update(spare.id, renaming))
  admin.send(Server.drafts.delete(Seen.of(drawn(admin, "Sketch of {name}", chair))))
  admin.send(Server.people.set_role(spare_id, :artist))

  Customer {
    people: [user],
    staff: [copy admin, copy clerk],  // They may see every user's data.
    staff_only: [
      "/_calls/people/*", "/_calls/drafts/*", "/_calls/publishing/*", "/_calls/threads/widen",
      "/_calls/comments/remove_all", "/_calls/deciding/list", "/_calls/deciding/widen",
      "/_calls/deciding/remove", "/_calls/deciding/dismiss",
    ],
    refused: [(signed_out, "/_calls/account/my_name"), (clerk, only_for_admins)],
    leavers: [(leaver, admin.new_call(Server.people.set_disabled(leaver_id, true)))],
  }
}
