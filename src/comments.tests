import tasks
import test_tabs { css }
import server/scenarios { TestClient, wait }
import ../share/grid { Change, Square, chair, grid_of }
import ../share/patch { corner }
import ./account
import ./helpers/accounts { id_of, invited, signed_in }
import ./helpers/forum { Forum }
import ./helpers/puzzles { corner_solved, mark, marks_of, published, row_1, row_1_solved, wider }
import ./helpers/tabs { click_all, open_thread }
import ./helpers/talk { comments_in, expect_closed, reword, texts_in }
import ./main { play }
import ./people
import ./solving
import ./threads

with scenarios

fn last_post(client: TestClient, thread: Str) -> Readable {
  comments_in(client, thread).last() else panic("a thread is never empty")
}

test "an author may edit and remove, the artist or an admin may remove, and each is offered just that" {
  play(() => {
    Forum { sari, ayu, budi, puzzle, thread, .. } = Forum()
    (admin, (wayan, _)) = (signed_in("admin"), invited("wayan", :artist))
    for reader in [copy budi, copy admin, copy wayan] { mark(reader, puzzle, corner_solved) }
    people = [
      (copy ayu, true, true),
      (sari, false, true),
      (budi, false, false),
      (admin, false, true),
      (wayan, false, false),
    ]

    for (person, may_edit, may_remove) in people {
      ayu.send(Server.comments.reply(thread, "Also…"))
      post = last_post(person, thread)
      expect (post.may_edit, post.may_remove) == (may_edit, may_remove)
      expect may_edit
        != (reword(person, thread, post.comment.id, "Also…", "Edited") fails e
          and e.kind is :forbidden)
      expect last_post(person, thread).is_edited == may_edit
      removing = Server.comments.remove(Seen.of(last_post(person, thread).comment))
      expect person.post_call(removing).status() == if may_remove { 200 } else { 403 }
    }
  })
}

test "an author can't edit a comment that has closed to them, or remove it by its words" {
  play(() => {
    Forum { sari, ayu, thread, .. } = Forum()
    comment = last_post(ayu, thread).comment
    sari.send(Server.threads.widen(thread, wider))
    expect reword(ayu, thread, thread, comment.text, "Edited") fails e and e.kind is :forbidden
    expect ayu.send(Server.comments.remove(Seen.of(comment))) fails e and e.kind is :forbidden
  })
}

test "replies outlast the first comment, and the thread goes with the last of them" {
  play(() => {
    Forum { sari, ayu, puzzle, thread, .. } = Forum()
    first = last_post(ayu, thread).comment
    sari.send(Server.comments.reply(thread, "Well spotted."))
    ayu.send(Server.comments.remove(Seen.of(first)))
    expect texts_in(ayu, thread) == ["Well spotted."]

    sari.send(Server.comments.remove(Seen.of(last_post(sari, thread).comment)))
    expect ayu.send(Server.threads.list(puzzle)).is_empty()
    expect ayu.send(Server.comments.reply(thread, "Hello?")) fails e
      and e.message == "That conversation has been removed."
  })
}

test "a comment isn't removed if it has been edited since it was seen" {
  play(() => {
    Forum { sari, ayu, thread, .. } = Forum()
    seen = last_post(sari, thread).comment
    reword(ayu, thread, thread, seen.text, "Sorry, I've taken the spoiler out.")
    expect sari.send(Server.comments.remove(Seen.of(seen))) fails e
      and e.code == "changed_elsewhere"
  })
}

test "a reply is saved once, even if the server crashes or its disk fails" {
  play(() => {
    Forum { ayu, thread, .. } = Forum()
    (same_press, call) =
      (ayu.with_header("idempotency-key", "k"), Server.comments.reply(thread, "Hi"))
    _ = simulate(() => same_press.post_call(call))
    same_press.send(call)
    expect texts_in(ayu, thread) == ["The 5 gives you this.", "Hi"]
  })
}

test "a solver can't bury a thread in replies" {
  play(() => {
    Forum { sari, ayu, thread, .. } = Forum()
    for _ in 0..110 { _ = ayu.post_call(Server.comments.reply(thread, "Spam")) }
    expect texts_in(sari, thread).size == 100
  })
}

test "a solver's limit on comments holds back nobody else, no other thread and no edit" {
  play(() => {
    Forum { sari, ayu, budi, puzzle, thread, .. } = Forum()
    replying = Server.comments.reply(thread, "And this")
    for _ in 1..100 { ayu.send(replying) }
    expect ayu.send(replying) fails e
      and e.message == "You can have up to 100 comments in one conversation."
    reword(ayu, thread, last_post(ayu, thread).comment.id, "And this", "Edited")
    last = last_post(ayu, thread).comment

    for _ in 0..105 { sari.send(replying) }
    mark(budi, puzzle, corner_solved)
    budi.send(replying)
    ayu.send(Server.comments.reply(budi.send(Server.threads.start(puzzle, corner, "Hi")), "Hi"))

    // Removing one makes room for another.
    ayu.send(Server.comments.remove(Seen.of(last)))
    ayu.send(replying)
  })
}

// ## Through the page

test "a solver edits their comment, and the artist removes it and then the last reply"
    with test_tabs {
  play(() => {
    Forum { sari, ayu, puzzle, thread, .. } = Forum()
    wait(2h)
    sari.send(Server.comments.reply(thread, "Well spotted."))
    tab = open_thread(ayu, puzzle, thread)
    tab.click("Options for Sari's comment")
    expect tab.texts(css("[role=menuitem]")) == ["Answer this", "Report a spoiler"]
    tab.press("escape")
    click_all(tab, ["Options for Ayu's comment", "Edit"])
    tab.type("Your comment", "Look at the 5.")
    tab.click("Save")
    expect tab.texts(css(".words")) == ["Look at the 5.", "Well spotted."]
    expect tab.texts(css(".byline small, .byline .badge"))
      == ["2 hours ago · edited", "Artist", "now"]

    artist = sari.open_tab(tab.address())
    click_all(artist, ["Options for Ayu's comment", "Remove", "Remove it"])
    expect artist.is_visible("The first comment was removed.")
    wait(1s)
    click_all(artist, ["Options for Sari's comment", "Remove", "Remove it"])
    expect artist.has_text(css("#talk"), "Nobody has commented yet.")
  })
}

test "a reply isn't listed under the starter's name once their comment is removed" with test_tabs {
  play(() => {
    Forum { sari, ayu, budi, puzzle, thread, .. } = Forum()
    first = last_post(ayu, thread).comment
    mark(budi, puzzle, corner_solved)
    budi.send(Server.comments.reply(thread, "What a dull puzzle."))
    ayu.send(Server.comments.remove(Seen.of(first)))
    expect sari.open_tab("/puzzles/{puzzle}").texts(css(".gist, .thread small"))
      == ["What a dull puzzle.", "Budi · 1 comment"]
  })
}

test "words are only shown with their author's name, whichever comments are removed"
    with test_tabs {
  is_removed = [each(false, true), each(false, true), each(false, true)]
  play(() => {
    Forum { sari, ayu, budi, puzzle, thread, .. } = Forum()
    mark(budi, puzzle, corner_solved)

    // Each comment is just its author's name.
    reword(ayu, thread, thread, "The 5 gives you this.", "Ayu")
    budi.send(Server.comments.reply(thread, "Budi"))
    sari.send(Server.comments.reply(thread, "Sari"))
    for i, post in comments_in(sari, thread) {
      if is_removed[i] { sari.send(Server.comments.remove(Seen.of(post.comment))) }
    }

    tab = ayu.open_tab("/puzzles/{puzzle}")
    expect tab.texts(css(".gist")) == tab.texts(css(".thread small")).map(it => Text(it.cut(' ').0))
    tab.visit("/puzzles/{puzzle}?thread={thread}")
    expect tab.count(css(".words")) == is_removed.count(it => not it)
    expect tab.texts(css(".words")) == tab.texts(css(".byline strong"))
  })
}

// ## Taking back one's words

// Budi has finished. Ayu has solved only row 1, and written twice in a thread there, which Sari has
// since widened to the whole grid.
fn shut_out(has_budi_replied: Bool) -> Forum {
  forum = Forum(marks: row_1_solved, area: row_1, words: "Call me on 0812 3456")
  Forum { sari, ayu, budi, puzzle, thread, .. } = forum
  mark(budi, puzzle, chair)
  if has_budi_replied {
    budi.send(Server.comments.reply(thread, "That's the chair's back."))
  }

  ayu.send(Server.comments.reply(thread, "I mean 0812 3457"))
  sari.send(Server.threads.widen(thread, Patch.whole(4, 5)))
  forum
}

test "an author takes their words back from a closed thread, without being shown any"
    with test_tabs {
  play(() => {
    Forum { ayu, budi, puzzle, thread, .. } = shut_out(has_budi_replied: true)
    tab = open_thread(ayu, puzzle, thread)
    click_all(tab, ["Remove my comments", "Cancel"])
    expect texts_in(budi, thread).size == 3
    wait(1s)
    click_all(tab, ["Remove my comments", "Remove them"])
    expect tab.is_visible("16 squares left to mark") and not tab.is_visible("Remove my comments")
    tab.click("All conversations")
    expect tab.texts(css(".thread.waiting small")) == ["Ayu · 1 comment"]
    expect not tab.received_text().contains("0812 345")
    expect not tab.received_text().contains("That's the chair")
    expect_closed(ayu, puzzle)
    expect texts_in(budi, thread) == ["That's the chair's back."]
  })
}

test "a closed thread and its outline go when its only author takes their words back"
    with test_tabs {
  play(() => {
    Forum { ayu, budi, puzzle, thread, .. } = shut_out(has_budi_replied: false)
    tab = open_thread(ayu, puzzle, thread)
    expect tab.count(css(".outline")) == 1
    click_all(tab, ["Remove my comments", "Remove them"])
    expect tab.has_text(css("#talk"), "Nobody has commented yet.")
    expect tab.count(css(".outline")) == 0 and budi.send(Server.threads.list(puzzle)).is_empty()
  })
}

type Closing = widened | rubbed_out | marked_wrong

test "however a thread closes, anyone with comments in it can remove just theirs" with test_tabs {
  closing = each(Closing.widened, :rubbed_out, :marked_wrong)
  (name, budi_count) = (each("Ayu", "Budi"), each(0, 2))
  play(() => {
    Forum { sari, ayu, budi, puzzle, thread, .. } = Forum()
    mark(budi, puzzle, corner_solved)
    for _ in 0..budi_count { budi.send(Server.comments.reply(thread, "So it does!")) }
    sari.send(Server.comments.reply(thread, "Well spotted."))
    posts = sari.send(Server.comments.list(thread))

    author = if name == "Ayu" { ayu } else { budi }
    square = Square { row: 0, column: 0 }
    match closing {
      :widened => sari.send(Server.threads.widen(thread, wider))
      :rubbed_out =>
        author.send(Server.solving.save_marks(puzzle, [Change { square, mark: :blank }]))
      :marked_wrong => mark(author, puzzle, ".??? ???? ????")
    }

    tab = open_thread(author, puzzle, thread)
    has_some = posts.any(post => post.author == name)
    expect tab.is_visible("Remove my comments") == has_some
    if has_some { click_all(tab, ["Remove my comments", "Remove them"]) }

    expect sari.send(Server.comments.list(thread)) == posts.filter(post => post.author != name)
    expect_closed(author, puzzle)
  })
}

// ## Once the artist has left

test "an admin removes a comment once they've solved its patch, but can't edit or widen it"
    with test_tabs {
  play(() => {
    Forum { ayu, puzzle, thread, .. } =
      Forum(marks: row_1_solved, area: row_1, words: "Something abusive")
    admin = signed_in("admin")
    comment = last_post(ayu, thread).comment
    admin.send(Server.people.set_disabled(id_of(admin, "Sari"), true))

    // The refusal is the same for a right guess at the words as for a wrong one.
    expect_closed(admin, puzzle)
    for guess in [copy comment, CommentVersion { ..comment, text: "Something kind" }] {
      expect admin.send(Server.comments.remove(Seen.of(guess))) fails e
        and e.message.starts_with("This opens once you've saved")
    }

    mark(admin, puzzle, row_1_solved)
    expect reword(admin, thread, thread, comment.text, "Edited") fails e and e.kind is :forbidden
    expect admin.send(Server.threads.widen(thread, Patch.whole(4, 5))) fails e
      and e.kind is :forbidden
    expect last_post(admin, thread).may_remove

    tab = open_thread(admin, puzzle, thread)
    tab.click("Options for Ayu's comment")
    expect not tab.is_visible("Edit") and not tab.is_visible("Widen the outline")
    click_all(tab, ["Remove", "Remove it"])
    expect ayu.send(Server.threads.list(puzzle)).is_empty()
  })
}

// ## Removing all that someone has written

// Ayu and Budi have finished. She has started three threads, and he has replied in the first, which
// is `thread`. She has also replied in a thread of his.
fn covered_in_outlines() -> Forum {
  forum = Forum()
  Forum { ayu, budi, puzzle, thread, .. } = forum
  for solver in [copy ayu, copy budi] { mark(solver, puzzle, chair) }
  for area in [row_1, wider] { _ = ayu.send(Server.threads.start(puzzle, area, "Look")) }
  budi.send(Server.comments.reply(thread, "Please stop."))
  his = budi.send(Server.threads.start(puzzle, corner, "A nice start."))
  ayu.send(Server.comments.reply(his, "It's a chair"))
  forum
}

fn all_texts(artist: TestClient, puzzle: Str) -> List<List<Text>> {
  artist.send(Server.threads.list(puzzle)).map(outline => texts_in(artist, outline.id))
}

const remove_all_label = "Remove all their comments"

test "the artist removes all that one solver wrote on a puzzle, and nothing else" with test_tabs {
  play(() => {
    Forum { sari, ayu, budi, puzzle, thread, .. } = covered_in_outlines()
    twin = published(sari, title: "Twin")
    mark(ayu, twin, corner_solved)
    _ = ayu.send(Server.threads.start(twin, corner, "Here too"))

    tab = open_thread(sari, puzzle, thread)
    click_all(tab, ["Options for Ayu's comment", remove_all_label, "Cancel"])
    expect all_texts(sari, puzzle).size == 4
    wait(1s)
    click_all(tab, ["Options for Ayu's comment", remove_all_label, "Remove them all"])

    expect tab.texts(css(".words")) == ["Please stop."]

    expect all_texts(sari, puzzle) == [["Please stop."], ["A nice start."]]
    expect all_texts(sari, twin) == [["Here too"]]
    expect marks_of(ayu, puzzle) == grid_of(chair)
    expect budi.send(Server.solving.finishers(puzzle)).names == ["Ayu", "Budi"]
  })
}

type Writer = ayu | budi | sari

// Each step is a comment by that writer, in that thread if it exists and otherwise in a new one.
type Script = List<(Writer, Slot)> where it.size <= 16
type Slot = Int where 0 <= it < 4

test "one removal clears a solver from a puzzle, wherever they've written" (script: Script)
    with test_tabs {
  set_time_limit(2m)
  play(() => {
    Forum { sari, ayu, budi, puzzle, thread, .. } = Forum()
    mark(budi, puzzle, corner_solved)
    var thread_ids: List<Text> = [copy thread]
    for (writer, slot) in script {
      client = copy [ayu, budi, sari][Int(writer)]
      if thread_ids.get(slot) is some(id) {
        client.send(Server.comments.reply(id, "By {writer.name}"))
      } else {
        thread_ids.push(client.send(Server.threads.start(puzzle, corner, "By {writer.name}")))
      }
    }

    by_others =
      all_texts(sari, puzzle).map(texts => texts.filter(it => it is "By budi" | "By sari"))
    tab = open_thread(sari, puzzle, thread)
    tab.click(css(".posts > li:first-child .byline button[aria-haspopup]"))
    click_all(tab, [remove_all_label, "Remove them all"])
    expect all_texts(sari, puzzle) == by_others.filter(texts => not texts.is_empty())
  })
}

test "only the puzzle's artist is offered that or allowed it, and not for their own comments" {
  play(() => {
    Forum { sari, budi, puzzle, thread, .. } = covered_in_outlines()
    sari.send(Server.comments.reply(thread, "Be kind."))
    before = all_texts(sari, puzzle)
    for other in [budi, invited("wayan", :artist).0, signed_in("admin")] {
      mark(other, puzzle, chair)
      expect not comments_in(other, thread).any(post => post.may_remove_all)
      expect other.send(Server.comments.remove_all(thread, thread)) fails e
        and e.message == "Only this puzzle's artist can do that."
    }

    posts = comments_in(sari, thread)
    expect posts.map(post => post.may_remove_all) == [true, true, false]
    expect sari.send(Server.comments.remove_all(thread, posts[2].comment.id)) fails e
      and e.message == "Choose someone else's comment."
    expect all_texts(sari, puzzle) == before
  })
}

test "an artist who is now a solver can still do it, and a namesake's comments stay" {
  play(() => {
    Forum { sari, budi, puzzle, thread, .. } = covered_in_outlines()
    _ = budi.send(Server.account.rename(Edit.of("Budi", "Ayu")))
    admin = signed_in("admin")
    admin.send(Server.people.set_role(id_of(admin, "Sari"), :solver))
    sari.send(Server.comments.remove_all(thread, thread))
    expect all_texts(sari, puzzle) == [["Please stop."], ["A nice start."]]
  })
}

test "all of it goes or none, even if the server crashes or its disk fails" {
  set_time_limit(2m)
  play(() => {
    Forum { sari, puzzle, thread, .. } = covered_in_outlines()
    before = all_texts(sari, puzzle)
    reply = simulate(() => sari.post_call(Server.comments.remove_all(thread, thread)))
    after = all_texts(sari, puzzle)
    expect after == [["Please stop."], ["A nice start."]]
      or (reply.end != :status(200) and after == before)
  })
}

test "a reply that races the removal of its thread is either kept or refused" {
  play(() => {
    Forum { sari, ayu, budi, puzzle, thread, .. } = Forum()
    mark(budi, puzzle, corner_solved)
    statuses = simulate(only: [], () => tasks.map_index(3, i => match i {
      0 => budi.post_call(Server.comments.reply(thread, "Just in time?")).status()
      1 => sari.post_call(Server.comments.remove_all(thread, thread)).status()
      else => ayu.post_call(Server.comments.remove_own(thread)).status()
    }))

    expect (statuses[1], statuses[2]) is (200, 404) | (404, 200)
    left = all_texts(sari, puzzle)
    expect if statuses[0] == 200 {
      left == [["Just in time?"]]
    } else {
      statuses[0] == 404 and left.is_empty()
    }
  })
}
