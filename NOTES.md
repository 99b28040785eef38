# Notes

No question about the spec is open. README.md says what each role may do.

A *patch* is a rectangle of a puzzle. A *thread*, which the page calls a conversation, is a comment
on a patch, with its replies. An *answer* is a reply for which a comment was chosen, and its
*quotation* shows the start of that comment. A *report* names a rectangle that a comment gives away.
A comment with reports waiting is *held*, and its *hold* is the smallest rectangle that covers its
patch and all of those.

## Rules that always hold

src/rules.stet cites these by number.

1. Nobody but a puzzle's artist reads a comment unless their saved mark is right for every square
   of its patch. A blank square is never right, so empty squares have to be marked too. A thread
   closes again, even to its author, if they rub out a mark or start over, or it's widened past what
   they've solved.
2. Nobody starts a thread, replies or edits in a patch that they couldn't read.
3. A reply always has the patch of its thread, even after that's widened.
4. Only the puzzle's artist changes a patch. It only grows, and never leaves the grid.
5. A published picture is never changed or removed, and nor are its numbers. Only its artist changes
   its title. An admin can't retitle or hide it, even if that artist is disabled.
6. A puzzle's numbers are those of its picture, and fit no other picture.
7. Only an artist or an admin publishes, and only in their own name.
8. Nobody sees another person's draft or marks, or changes them. Nobody but its artist is sent a
   picture. A solver may learn whether they've solved a patch or a hold, and nothing else about
   which of their marks are wrong.
9. Nobody writes in another's name, and only its author edits a comment.
10. A solver can't start a thread on a puzzle that has 20 of theirs, or reply in a thread that has
    100 of their comments. A thread is its starter's for as long as it has anyone's comment. These
    limits are for each account, and the puzzle's artist has none.
11. Nobody renames another person whom they couldn't disable.
12. Joining, inviting and renaming refuse a name that another account has, if that's an artist's or
    an admin's, even one who is disabled or only invited. White space and the case of A to Z are
    ignored, but a look-alike letter or any other invisible character makes a name differ.
13. Only its author, the puzzle's artist or an admin who can read it removes a comment. An author
    can remove all of theirs from a thread that's closed to them. From someone else's comment, the
    puzzle's artist alone can remove all that its author has written on that puzzle, including what's
    written or edited while they confirm. A removal takes all that it was meant for or nothing, and
    never another comment, or anyone's marks or finish. A thread goes with its last comment. Neither
    a removal nor its refusal tells anyone words that rules 1 and 14 keep from them.
14. A held comment's words reach nobody but the puzzle's artist, its author while the thread is open
    to them, and those who have solved its hold. Anyone else who can read the thread gets only its
    author, "Held as a possible spoiler" and the hold's rows and columns, whether in the thread, the
    list or a quotation. They aren't shown its own quotation, and a refusal tells them no more.
15. A report comes from someone who can read the comment, and isn't the puzzle's artist. Its
    rectangle covers the patch, is larger, and fits the grid. Nobody has more than one waiting on a
    comment, or five on a puzzle.
16. A report never opens anything or changes a patch. It waits until its sender withdraws it, a
    widening covers its rectangle, its comment is removed, or the puzzle's artist dismisses it.
17. After a dismissal, nobody reports that comment until its words change. Any change ends the
    dismissal, even if the words are then changed back.
18. A decision on the Reports screen changes nothing if the words, the patch or the waiting reports
    differ from those shown.
19. Only its sender and the puzzle's artist learn who sent a report, or read its note. This doesn't
    bind whoever reads the server's log, which has each reporter's account id.
20. An answer points at the comment that was chosen, which is in the same thread, and which its
    author could read when they sent it. No edit or removal points it at another.
21. Words that have been removed or edited away stay in no quotation.
22. No square changes unless someone meant to mark it.
23. Something that a person sent earlier, however late it arrives, undoes nothing that they've chosen,
    begun or typed since.
24. Nobody's name changes the order in which anything outside it reads.

## Other rules

### Drawing and publishing

- A title has up to 60 characters.
- A drawing can be published if it has a filled square, and can be solved a line at a time (Steady)
  or by also trying one square until it goes wrong (Tricky). One that needs deeper guessing is
  refused, even if only one picture fits it.
- Making a draft smaller cuts off its squares for good, with no question and no Undo.
- An artist who is made a solver loses their studio, but still looks after what they've published.

### Solving

- A stroke keeps to one row or column, and changes only the squares that were marked like its first.
  One that's begun with the keyboard is dropped if the focus leaves the board.
- Of a mouse's buttons, only the left and the right mark or choose squares. A stroke ends when the
  button that began it is let go.
- A drag that's begun to choose squares marks none, even if the board goes back to marking meanwhile.
- Marks that couldn't be saved stay on the screen until the solver leaves it, and go with the next
  stroke or with Save now. If two devices mark one square, the later save wins.
- A finished grid can't be drawn on until its solver starts over, or undoes their last stroke with
  the keyboard's shortcut.
- Everyone sees how many have finished a puzzle, and the first three names. Starting over doesn't
  take a solver off that list.
- A board that fits the window stays beside a long list, thread or closing note. A taller one scrolls
  with the page until its foot is in view, and stays there. The arrow keys and Tab bring their square
  into view.

### Threads

- A comment has up to 2,000 characters. Here and in a quotation, those are Unicode's code points.
- A patch has no least size, and tries aren't limited. So a solver can test any square by trying to
  comment on it. Everyone sees outlines, so a solver can also draw the picture with them.
- A closed thread shows its patch, who started it, how many comments it has, and how many of its
  squares the solver hasn't marked. If they've marked them all, it says only that something is wrong.
  It offers "Remove my comments" to anyone who has some in it.
- An open thread is listed by its oldest comment, and that comment's author.
- Threads are lettered from the oldest, so when one goes the later letters move up.
- A thread says "Widened by the artist" to everyone once its patch has grown, unless that was before
  there were reports.
- A thread is new to someone if it's open to them, and ends in another's comment that they haven't
  been shown. Comments that are held from them are skipped. Being shown one comment counts for all
  before it, so one that's released is only new if it's later than the last that they were shown.

### Answers and quotations

- "Answer this" is in the menu of every comment that someone can read, their own included. Choosing
  another comment replaces the choice, and cancelling, sending or leaving the thread clears it, as does
  the thread's closing. Choosing and cancelling keep what's typed.
- If the chosen comment is removed, or held from the sender, the answer is refused and its words stay
  in the box. The choice stays too, so they only go as a plain reply once it's cancelled. If the
  thread went with that comment, the box stays until they leave, but its words can't be sent.
  Beginning a new comment only hides it, and Cancel brings it back.
- A quotation has its comment's author's present name, and the first 80 characters of their present
  words, with "…" if there are more. A line break is one space, and the cut can fall inside an emoji,
  such as a flag. Pressing it scrolls to that comment, even a held one, and gives it the focus.
- The quotation of a removed comment says only "Answering a removed comment", and can't be pressed.
- A quotation isn't in another quotation, in the list of threads or on the Reports screen. It doesn't
  count toward the 2,000, and a change in it doesn't make its answer edited or new.

### Reports

- A report's note has up to 300 characters.
- A rectangle that's dragged out for a report is stretched to take in the patch. The reporter
  needn't have solved it.
- "Report a spoiler" is offered even on a comment that's been dismissed, that the reader has already
  reported, or that's on the whole picture. It then says why it can't be reported.
- A hold is on one comment. An answer that repeats the spoiler needs a report of its own. An author
  can't lift a hold by editing, but can remove the comment and post it again, and the artist isn't told.
- On a puzzle, a reporter sees their waiting reports, and then the 20 that were settled last, with
  the latest first in each. Older ones are forgotten, and so is one that's withdrawn.
- Reports is linked for artists, admins and anyone who has published. It lists each held comment on
  their own puzzles, by its oldest report that's still waiting.
- Reports go on waiting if their sender or the puzzle's artist is disabled. Nobody can decide in that
  artist's place, not even an admin.

### Names

- Under People, even someone who is disabled can be renamed. Anyone who can sign in can rename
  themselves, even back again.
- Solvers may share a name. So may others, through a saved name, a change of role or an admin who is
  added at startup. Such a name stays, but rule 12 refuses it if it's sent again.
- A newcomer whose name is refused is told once they've entered their code, which they can use again.
- Only the Artist badge on a comment tells the artist from a look-alike, and a quotation has no badge.
- A name may be in any script. It's saved as typed, but shown without Unicode's embeddings, overrides
  and isolates, and with a space for a line break. One that has nothing else is shown as "�".
- Accents stay as typed, even if dozens cover the line above. An artist can rename such an account.

### Calls that arrive late

- A form that would close once it's saved stays open if its sender has typed in it since, or chosen
  other squares for it. While it's being sent, keys appear only afterward, and a notice quotes any that
  can't be entered.
- A comment that's chosen for an answer after pressing Reply stays chosen, even if it's the same one.
- What's sent still takes effect, despite rule 23. If it closes or removes the thread that its sender
  is typing in, or leads to a new drawing, a notice quotes their words.
