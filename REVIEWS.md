# Reviews

## 2027-01-08, after answers and quotations

Two small bugs were found, both in the reply box. Nothing that was tried showed a closed or held
comment to the wrong person, or lost anything that had been saved.

### What was tried

All of this was on the built server, with Chromium at a desktop's and a phone's size, or in scenes.

- **Answers:** by mouse, finger and keyboard; with a reload, Back, a slow send, a lost reply, and the
  server killed during a send; and with the thread closing or going while someone types, reports or
  widens.
- **Callers:** a visitor, a solver who is shut out, a disabled account with a tab open, a repeated
  call, 130 answers at once against the limit of 100, ids that are empty or huge, and an artist
  reinviting or withdrawing people above them.
- **Text:** markup, Arabic, odd line breaks, emoji at the cut, and 2,000 characters with line breaks.
- **Size:** a thread of 990 long answers opened in about a second, and a board with 191 outlines didn't
  lag. The slowest of 700 drawings of 15 by 15 took 25 ms to judge, or 110 ms in the page.

### Bugs

Both begin as the ticket's cases do. Sari has published the chair, and Ayu, Budi and Citra have solved
row 1. Ayu has written "Start with the 1" there, and Citra has replied "Nice start".

**1. A comment that's chosen while a reply is being sent is forgotten, so its answer goes as a plain
reply.**

- *Input.* Budi's connection is slow, and a reply takes 5 seconds to arrive. He answers Ayu with "Why
  there?" and presses Reply. While that's on its way, he chooses "Answer this" on Citra's comment, and
  the box says "Answering Citra". He types "Thanks", and presses Reply once the first has gone. In a
  scene, `tab.set_network(:late_request(8s), only: "comments/reply")` gives the delay.
- *Right answer.* "Thanks" is under "Citra: Nice start". By rule 20, an answer points at the comment
  that was chosen, and he hasn't cancelled, sent or left since he chose it. Not taking the choice
  until the send is over would do too.
- *What it did.* When the first answer arrived, "Answering Citra" vanished with no message, though
  "Thanks" was kept in the box. It was saved as a plain reply, which no edit can make an answer.

**2. Once an answer's thread has gone, one touch of the board erases its words.**

- *Input.* Citra has finished the puzzle. Ayu starts a second thread with "Oops". Citra chooses "Answer
  this" on it and types "Never mind", and Ayu removes "Oops". Citra is told so, and still has her
  words. She clicks or taps any square, which opens the form for a new comment, and presses Cancel.
  It's the same for Sari.
- *Right answer.* The box still has "Never mind", or a notice quotes it, as one does when a thread
  closes on someone who is typing. The ticket says that "their words stay in the box", and NOTES.md
  that it stays until they leave. Starting a new comment is also just how she would reuse them.
- *What it did.* She was back at "Answering a removed comment", with an empty box. The words were in
  neither form and in no notice, and a reload didn't bring them back.

### For the owner to decide

README.md or NOTES.md allows each of these, and each was seen.

1. **Should a name with an invisible character count as the artist's?** A solver can be "Sari" plus a
   zero-width space. Only the Artist badge on a comment then tells the two apart, and a quotation has
   no badge, so the impostor's "Sari: Trust me" looks just like hers.
2. **Should an answer be held with its comment?** With "It's a chair" held from Budi, he still reads
   the answer "Yes, a chair!". Each answer needs a report of its own, and a solver only has five.
3. **Who decides on reports when the artist is disabled?** Nobody can. If the reporter is disabled too,
   the hold stays until one of them is enabled, or the comment is removed. An admin isn't shown the
   report, and has to solve the hold to remove the comment.
4. **Should the cut at 80 keep an emoji whole?** After 79 letters, the flag 🇮🇩 is quoted as a lone 🇮.

The owner has already settled that tries aren't limited. A new account read the whole chair by trying
to comment on each of its 20 squares.
