# Notes

## Open questions

- Should a name's accents be limited? Dozens on one letter stack up over the line above, which rule 24
  may be meant to cover. They're shown as typed, since a limit could spoil honest names in some
  scripts. An artist can rename such an account.

The owner has settled these:

- A patch has no least size, and tries aren't limited. So a solver can test any square by trying to
  comment on it. Everyone sees outlines, so a solver can also draw the picture with them.
- Rule 10's limits stay at 20 and 100. They're for each account, and anyone may join.
- A thread is open only while the saved marks are right. It closes again, even to its author, if the
  solver rubs one out or starts over, or the artist widens it past what they've solved.
- You have to solve a patch to start a thread on it.
- The artist needn't solve their own puzzle.
- A drawing whose numbers fit two pictures can't be published.
- An invisible character makes a name differ from the artist's, for rule 12. Only the Artist badge on
  a comment then tells the two apart, and a quotation has no badge.
- An answer isn't held with its comment, even if it repeats the spoiler. It needs a report of its own.
- While a puzzle's artist is disabled, nobody can decide on its reports, not even an admin.
- A quotation's cut at 80 can fall inside an emoji, such as a flag.
- An admin can't retitle or hide another artist's puzzle, even if that artist is disabled.
- An author can remove a held comment and post it again, unheld, and the artist isn't told.
- A thread is one of its starter's 20 for as long as it has anyone's comment, even if theirs have gone.
- Making a draft smaller cuts off its squares for good, with no question and no Undo.
- The server's log has each reporter's account id, so rule 19 doesn't bind whoever reads that.

## Rules that always hold

A *patch* is a rectangle of a puzzle. A *thread* is a comment on a patch, with its replies. A
*report* names a rectangle that a comment gives away. A comment with reports waiting is *held*, and
its *hold* is the smallest rectangle that covers its patch and all of those. An *answer* is a reply
for which a comment was chosen, and its *quotation* shows the start of that comment.

Who may do what:

- A visitor can only join, sign in or reset a password.
- A solver sees every published puzzle's numbers, and the outline of every thread. They save their
  own marks, read and write in the patches that they've solved, and report what they can read.
- An artist also draws and publishes puzzles, and invites, renames and disables solvers. On their
  own puzzles they read every thread, widen patches, remove comments and decide on reports. On
  anyone else's they're a solver.
- An admin is an artist who also gives out roles, and removes any comment that they can read. That
  opens no comment, report, draft or picture to them, and they can't widen another's patches.

The rules:

1. Nobody but a puzzle's artist reads a comment unless their saved mark is right for every square
   of its patch. A blank square is never right, so empty squares have to be marked too.
2. Nobody starts, answers or edits a comment in a patch that they couldn't read.
3. A reply always has the patch of the comment that it answers, even after that's widened.
4. Only the puzzle's artist changes a patch. It only grows, and never leaves the grid.
5. A published picture is never changed or removed, and nor are its numbers.
6. A puzzle's numbers are those of its picture, and fit no other picture.
7. Only an artist publishes, and only in their own name.
8. Nobody sees another person's draft or marks, or changes them. Nobody but its artist is sent a
   picture. A solver may learn whether they've solved a patch or a hold, and nothing else about
   which of their marks are wrong.
9. Nobody writes in another's name. Only its author edits a comment, and only its author, the
   puzzle's artist or an admin who can read it removes it.
10. A solver can't start a thread on a puzzle that has 20 of theirs, or reply in a thread that has
    100 of their comments. The puzzle's artist has no such limit.
11. Nobody renames another person whom they couldn't disable.
12. Joining, inviting and renaming refuse a name that another account has, if that's an artist's or
    an admin's. Spaces and the case of A to Z are ignored.
13. A removal takes only the comments that it was meant for, and never anyone's marks or finish.
    Neither it nor its refusal tells anyone words that rules 1 and 14 keep from them.
14. A held comment's words reach nobody but the puzzle's artist, its author while the thread is open
    to them, and those who have solved its hold, whether by a screen, a quotation or a
    refusal.
15. A report comes from someone who can read the comment, and isn't the puzzle's artist. Its
    rectangle covers the patch, is larger, and fits the grid. Nobody has more than one waiting on a
    comment, or five on a puzzle.
16. A report never opens anything or changes a patch. It waits until its sender withdraws it, a
    widening covers its rectangle, its comment is removed, or the puzzle's artist dismisses it.
17. After a dismissal, nobody reports that comment until its words change.
18. A decision on the Reports screen changes nothing if the words, the patch or the waiting reports
    differ from those shown.
19. Only its sender and the puzzle's artist learn who sent a report, or read its note.
20. An answer points at the comment that was chosen, which is in the same thread, and which its
    author could read when they sent it. No edit or removal points it at another.
21. Words that have been removed or edited away stay in no quotation.
22. No square changes unless someone meant to mark it.
23. Something that a person sent earlier, however late it arrives, undoes nothing that they've chosen,
    begun or typed since.
24. Nobody's name changes how anything outside it reads.

## Other rules

- A puzzle is 3 to 15 squares each way. A title has up to 60 characters, a comment up to 2,000, and
  a report's note up to 300.
- A drawing can be published if it has a filled square, and can be solved a line at a time (Steady)
  or by also trying one square until it goes wrong (Tricky). One that needs deeper guessing is
  refused, even if only one picture fits it.
- A published puzzle can be renamed, but not taken down.
- An artist who is made a solver loses their studio, but still looks after what they've published.
- Under People, an artist or an admin can rename anyone whom they may disable, whether or not that
  person is disabled. Anyone who can sign in can still rename themselves, even back again.
- For rule 12, a disabled or only invited artist counts, and so does any white space, such as a tab
  or a no-break space. A newcomer is told once they've entered their code, which they can use again.
- A name may be in any script. It's saved as typed, but shown without Unicode's embeddings, overrides
  and isolates, and with a space for a line break. One that has nothing else is shown as "�".
- Solvers may share a name. So may others, through a saved name, a change of role or an admin who is
  added at startup. Such a name stays, but rule 12 refuses it if it's sent again.
- A closed thread shows its patch, who started it, how many comments it has, and how many of its
  squares the solver hasn't marked. If they've marked them all, it says only that something is wrong.
- A closed thread offers "Remove my comments" to anyone who has some in it. That removes all of
  theirs from it, and shows no words.
- An open thread is listed by its oldest comment, and that comment's author.
- A thread says "Widened by the artist" to everyone once its patch has grown, unless that was before
  there were reports.
- "Answer this" is in the menu of every comment that someone can read, their own included. Choosing
  another comment replaces the choice, and cancelling, sending or leaving the thread clears it, as does
  the thread's closing. One that's made after pressing Reply stays, even of the same comment. Choosing
  and cancelling keep what's typed. An answer counts as a reply.
- A quotation has its comment's author's present name, and the first 80 characters of their present
  words, with "…" if there are more. Characters are Unicode's code points, as for the 2,000, and a
  line break is one space. Pressing it scrolls to that comment, and gives it the focus.
- A quotation isn't in another quotation, in the list of threads or on the Reports screen. It doesn't
  count toward the 2,000, and a change in it doesn't make its answer edited or new.
- The quotation of a removed comment says only "Answering a removed comment", and can't be pressed.
  That of a comment that's held from the reader has its author and its hold, and can be. An answer
  that's held from the reader has no quotation.
- If the chosen comment is removed, or held from the sender, the answer is refused and its words stay
  in the box. The choice stays too, so they only go as a plain reply once it's cancelled. If the
  thread went with that comment, the box stays until they leave, but its words can't be sent.
  Beginning a new comment only hides it, and Cancel brings it back.
- When a comment is removed its replies stay. A thread goes with its last comment, and the later
  threads' letters move up. Until then it's still its starter's.
- From someone else's comment, the puzzle's artist alone can remove all that its author has written
  on that puzzle. All of it goes, or none. That includes what's written or edited while they confirm.
- A thread is new to someone if it's open to them, and ends in another's comment that they haven't
  been shown. Comments that are held from them are skipped. Being shown one comment counts for all
  before it, so one that's released is only new if it's later than the last that they were shown.
- Someone who can't read a held comment sees only its author, "Held as a possible spoiler" and the
  hold's rows and columns, in the thread and in the list. Those who can read it see it as usual.
  Editing doesn't lift a hold.
- A rectangle that's dragged out for a report is stretched to take in the patch. The reporter
  needn't have solved it. A comment on the whole picture can't be reported, since nothing is larger.
- "Report a spoiler" is offered even on a comment that's been dismissed, that the reader has already
  reported, or that's on the whole picture. It then says why it can't be reported.
- Any change of words ends a dismissal, even if they're then changed back.
- On a puzzle, a reporter sees their waiting reports, and then the 20 that were settled last, with
  the latest first in each. Older ones are forgotten, and so is one that's withdrawn.
- Reports is linked for artists, admins and anyone who has published. It lists each held comment on
  their own puzzles, by its oldest report that's still waiting.
- Disabling an artist or a reporter leaves reports waiting.
- Everyone sees how many have finished a puzzle, and the first three names. Starting over doesn't
  take a solver off that list.
- A finished grid can't be drawn on until its solver starts over, or undoes their last stroke with
  the keyboard's shortcut.
- A stroke keeps to one row or column, and changes only the squares that were marked like its first.
  One that's begun with the keyboard is dropped if the focus leaves the board.
- Of a mouse's buttons, only the left and the right mark or choose squares. A stroke ends when the
  button that began it is let go.
- A drag that's begun to choose squares marks none, even if the board goes back to marking meanwhile.
- A form that would close once it's saved stays open if its sender has typed in it since, or chosen
  other squares for it. While it's being sent, keys appear only afterward, and a notice quotes any that
  can't be entered.
- What's sent still takes effect, despite rule 23. If it closes or removes the thread that its sender
  is typing in, or leads to a new drawing, a notice quotes their words.
- A board that fits the window stays beside a long list, thread or closing note. A taller one scrolls
  with the page until its foot is in view, and stays there. The arrow keys and Tab bring their square
  into view.
- Marks that couldn't be saved stay on the screen until the solver leaves it, and go with the next
  stroke or with Save now. If two devices mark one square, the later save wins.
