# Reviews

Every bug below has since been fixed. The owner has decided all nine questions, and NOTES.md has the
answers.

## 2027-01-08, after answers and quotations

Two small bugs were found, both in the reply box. Nothing that was tried showed a closed or held
comment to the wrong person, or lost anything that had been saved.

### What was tried

All of this was on the built server, with Chromium at a desktop's and a phone's size, or in scenes.

- **Answers:** by mouse, finger and keyboard; with a reload, Back, a slow send, a lost reply, and the
  server killed during a send; and with the thread closing or going while someone types, reports or
  widens.
- **Callers:** a visitor, a solver who is shut out, a disabled account with a tab open, a repeated
  call, 130 answers at once against the limit of 100, ids that are empty or huge, and an artist
  reinviting or withdrawing people above them.
- **Text:** markup, Arabic, odd line breaks, emoji at the cut, and 2,000 characters with line breaks.
- **Size:** a thread of 990 long answers opened in about a second, and a board with 191 outlines didn't
  lag. The slowest of 700 drawings of 15 by 15 took 25 ms to judge, or 110 ms in the page.

### Bugs

Both begin as the ticket's cases do. Sari has published the chair, and Ayu, Budi and Citra have solved
row 1. Ayu has written "Start with the 1" there, and Citra has replied "Nice start".

**1. A comment that's chosen while a reply is being sent is forgotten, so its answer goes as a plain
reply.**

- *Input.* Budi's connection is slow, and a reply takes 5 seconds to arrive. He answers Ayu with "Why
  there?" and presses Reply. While that's on its way, he chooses "Answer this" on Citra's comment, and
  the box says "Answering Citra". He types "Thanks", and presses Reply once the first has gone. In a
  scene, `tab.set_network(:late_request(8s), only: "comments/reply")` gives the delay.
- *Right answer.* "Thanks" is under "Citra: Nice start". By rule 20, an answer points at the comment
  that was chosen, and he hasn't cancelled, sent or left since he chose it. Not taking the choice
  until the send is over would do too.
- *What it did.* When the first answer arrived, "Answering Citra" vanished with no message, though
  "Thanks" was kept in the box. It was saved as a plain reply, which no edit can make an answer.

**2. Once an answer's thread has gone, one touch of the board erases its words.**

- *Input.* Citra has finished the puzzle. Ayu starts a second thread with "Oops". Citra chooses "Answer
  this" on it and types "Never mind", and Ayu removes "Oops". Citra is told so, and still has her
  words. She clicks or taps any square, which opens the form for a new comment, and presses Cancel.
  It's the same for Sari.
- *Right answer.* The box still has "Never mind", or a notice quotes it, as one does when a thread
  closes on someone who is typing. The ticket says that "their words stay in the box", and NOTES.md
  that it stays until they leave. Starting a new comment is also just how she would reuse them.
- *What it did.* She was back at "Answering a removed comment", with an empty box. The words were in
  neither form and in no notice, and a reload didn't bring them back.

### For the owner to decide

README.md or NOTES.md allows each of these, and each was seen.

1. **Should a name with an invisible character count as the artist's?** A solver can be "Sari" plus a
   zero-width space. Only the Artist badge on a comment then tells the two apart, and a quotation has
   no badge, so the impostor's "Sari: Trust me" looks just like hers.
2. **Should an answer be held with its comment?** With "It's a chair" held from Budi, he still reads
   the answer "Yes, a chair!". Each answer needs a report of its own, and a solver only has five.
3. **Who decides on reports when the artist is disabled?** Nobody can. If the reporter is disabled too,
   the hold stays until one of them is enabled, or the comment is removed. An admin isn't shown the
   report, and has to solve the hold to remove the comment.
4. **Should the cut at 80 keep an emoji whole?** After 79 letters, the flag 🇮🇩 is quoted as a lone 🇮.

The owner has already settled that tries aren't limited. A new account read the whole chair by trying
to comment on each of its 20 squares.

## 2027-01-08, a second review: the board, the studio, accounts and saved data

Four bugs were found, all on the page. The first changes saved work, and the others are small. Nothing
that was tried showed a closed or held comment to the wrong person. The code is the same as in the
review above, whose bugs and questions still stand.

### What was tried

All of this was on the built server, with Chromium. Backups and a real mail relay weren't tried.

- **The board:** each mouse button, a pinch, a long press, Undo after finishing or starting over, Back
  between two puzzles, and 15 by 15 in windows from 320 to 1,536 pixels wide.
- **The studio:** bad details, cropping, two devices, and a stroke while Publish is being confirmed.
- **Interruptions:** a slow post, report, widening or publication; an edit that meets another edit, a
  removal or a restart; and a session that ends with marks unsaved, after which the same person or
  another signs in.
- **Accounts:** odd names and addresses, an invitation's link, joining with a taken address, and
  starting with an ADMIN_EMAIL that's a solver's, invited, demoted or disabled.
- **Saved data:** data from before there were reports opened whole, with a tab left open. A log that
  was cut in its last change opened with a warning, and one that was damaged earlier was refused.
- **Size:** with 601 puzzles, each shelf's pages had the right number, and no repeats. A puzzle with
  2,000 threads opened in 3 seconds, and a stroke on it took under a second.

### Bugs

Unless it says otherwise, each begins with the published chair. Ayu and Budi have solved row 1, and
Ayu has started a thread there.

**1. A mouse's Back, Forward or middle button changes the square under the pointer, and that's saved.**

- *Input.* Sari opens a draft of the chair from the Studio. With the pointer resting on row 3, column 3,
  she presses the Back button on the side of her mouse. Or Budi opens the puzzle from the gallery, and
  does that over row 1, column 2.
- *Right answer.* They go back, and no square changes. Neither drew anything: How to play gives a
  meaning only to a click, a drag and a right click.
- *What it did.* It asked "Your latest marks haven't been saved. Leave anyway?", and saved a stroke
  though they left. Sari's row 3 became `##.#`. Budi's row 1 became `##..`, which closed Ayu's thread
  to him. Having left, neither had an Undo, or a sign of which square had changed. Forward and the
  middle button changed a square with no question at all.

**2. In a short window, scrolling doesn't bring up a large puzzle's last rows until the list of
conversations ends.**

- *Input.* Sari publishes the sample "Eastbound", which is 15 by 15, and starts 12 threads on it. Ayu
  opens it in a window that shows 1,280 by 593 pixels, as a small laptop's does. She scrolls down to
  mark row 15, or moves there with the arrow keys.
- *Right answer.* Row 15 comes into view, since she can't finish without it.
- *What it did.* The board stuck with row 15 below the window's edge, while the list scrolled beside it.
  It was still hidden after 800 pixels, and showed only near the page's end, at 967. The arrow keys
  put the focus on row 15 and left it out of sight. A puzzle with eight numbers in a column hid two
  rows at 1,366 by 641, and with 20 threads it took 1,500 pixels of scrolling to see the last.

**3. A slow report or widening, when it arrives, closes a new comment that has been begun since.**

- *Input.* Budi sends a report on Ayu's comment, which takes 4 seconds to arrive. Meanwhile he presses
  "All conversations" and "New comment", chooses a square and types "second words". Or Sari does the
  same after she confirms a widening.
- *Right answer.* The new comment's form stays, with its patch and its words. They've left the thread
  that the call was about, and haven't cancelled.
- *What it did.* The form vanished. Budi was taken back to the reported thread, and Sari to the list.
  The patch was forgotten, and the words were left only in a notice that quoted them.

**4. One solver's name can turn other people's names backwards, for everyone.**

- *Input.* Budi, Ayu and Citra finish in that order, and Budi starts a thread. Under Account, he adds
  U+202E, the right-to-left override, to the end of his name. Ayu opens the puzzle.
- *Right answer.* "Solved by Budi, Ayu, Citra", and "Budi · 1 comment" in the list, or else the name is
  refused. Whatever his name does to itself, it shouldn't change how another's reads.
- *What it did.* The screen showed "Solved by BudiartiC ,uyA ," and "Buditnemmoc 1 ·".

### For the owner to decide

README.md, NOTES.md or the page allows each of these, and each was seen.

1. **Should an admin be able to retitle or hide another artist's puzzle?** An artist published "Rude
   title", and was demoted and disabled. It stayed in the gallery, and the admin was offered no Rename.
2. **Should the artist hear of a held comment that its author removes?** Ayu removed her held "It's a
   chair", and posted it again. Budi could read it at once, Reports counted nothing, and the reporter's
   list said that it was removed.
3. **Should a thread still count toward its starter's 20 once their comments have gone?** Budi took his
   out of 20 threads that Ayu had replied in. He still couldn't start one, and had nothing to remove.
4. **Should cropping a draft ask first, or be undoable?** Saving the chair's height as 3 and then as 5
   erased its legs, and Undo was off. The only warning is a line of small print in the form.
5. **Should the server's log name reporters?** Its line for each report has the sender's account id, so
   whoever reads the log can tell who reported, though rule 19 keeps that from an admin.
