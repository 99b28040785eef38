# Notes

## Open questions

There are none.

The owner has settled these:

- A patch has no least size, and tries aren't limited. So a solver can test any square by trying to
  comment on it. Everyone sees outlines, so a solver can also draw the picture with them.
- Rule 10's limits stay at 20 and 100. They're for each account, and anyone may join.
- A thread is open only while the saved marks are right. It closes again, even to its author, if the
  solver rubs one out or starts over, or the artist widens it past what they've solved.
- You have to solve a patch to start a thread on it.
- The artist needn't solve their own puzzle.
- A drawing whose numbers fit two pictures can't be published.

## Rules that always hold

A *patch* is a rectangle of a puzzle. A *thread* is a comment on a patch, with its replies.

Who may do what:

- A visitor can only join, sign in or reset a password.
- A solver sees every published puzzle's numbers, and the outline of every thread. They save their
  own marks, and read and write in the patches that they've solved.
- An artist also draws and publishes puzzles, and invites, renames and disables solvers. On their
  own puzzles they read every thread, widen patches and remove comments. On anyone else's they're a
  solver.
- An admin is an artist who also gives out roles, and removes any comment that's open to them. That
  opens no comment, draft or picture to them, and they can't widen another's patches.

The rules:

1. Nobody but a puzzle's artist reads a comment unless their saved mark is right for every square
   of its patch. A blank square is never right, so empty squares have to be marked too.
2. Nobody starts, answers or edits a comment in a patch that they couldn't read.
3. A reply always has the patch of the comment that it answers, even after that's widened.
4. Only the puzzle's artist changes a patch. It only grows, and never leaves the grid.
5. A published picture is never changed or removed, and nor are its numbers.
6. A puzzle's numbers are those of its picture, and fit no other picture.
7. Only an artist publishes, and only in their own name.
8. Nobody sees another person's draft or marks, or changes them. Nobody but its artist is sent a
   picture. A solver may learn whether a patch is open to them, and nothing else about which of
   their marks are wrong.
9. Nobody writes in another's name. Only its author edits a comment, and only its author, the
   puzzle's artist or an admin who has solved its patch removes it.
10. A solver can't start a thread on a puzzle that has 20 of theirs, or reply in a thread that has
    100 of their comments. The puzzle's artist has no such limit.
11. Nobody renames another person whom they couldn't disable.
12. Joining, inviting and renaming refuse a name that another account has, if that's an artist's or
    an admin's. Spaces and the case of A to Z are ignored.
13. A removal takes only the comments that it was meant for, and never anyone's marks or finish.
    Neither it nor its refusal tells anyone words that rule 1 keeps from them.

## Other rules

- A puzzle is 3 to 15 squares each way. A title has up to 60 characters, and a comment up to 2,000.
- A drawing can be published if it has a filled square, and can be solved a line at a time (Steady)
  or by also trying one square until it goes wrong (Tricky). One that needs deeper guessing is
  refused, even if only one picture fits it.
- A published puzzle can be renamed, but not taken down.
- An artist who is made a solver loses their studio, but still looks after what they've published.
- Under People, an artist or an admin can rename anyone whom they may disable, whether or not that
  person is disabled. Anyone who can sign in can still rename themselves, even back again.
- For rule 12, a disabled or only invited artist counts, and so does any white space, such as a tab
  or a no-break space. A newcomer is told once they've entered their code, which they can use again.
- Solvers may share a name. So may others, through a saved name, a change of role or an admin who is
  added at startup. Such a name stays, but rule 12 refuses it if it's sent again.
- A closed thread shows its patch, who started it, how many comments it has, and how many of its
  squares the solver hasn't marked. If they've marked them all, it says only that something is wrong.
- A closed thread offers "Remove my comments" to anyone who has some in it. That removes all of
  theirs from it, and shows no words.
- An open thread is listed by its oldest comment, and that comment's author.
- When a comment is removed its replies stay. A thread goes with its last comment, and the later
  threads' letters move up. Until then it's still its starter's, and one of their 20, even if their
  comments have gone.
- From someone else's comment, the puzzle's artist alone can remove all that its author has written
  on that puzzle. All of it goes, or none. That includes what's written or edited while they confirm.
- A thread is new to someone if it's open to them, and ends in another's comment that they haven't
  been shown.
- Everyone sees how many have finished a puzzle, and the first three names. Starting over doesn't
  take a solver off that list.
- A finished grid can't be drawn on until its solver starts over, or undoes their last stroke with
  the keyboard's shortcut.
- A stroke keeps to one row or column, and changes only the squares that were marked like its first.
  One that's begun with the keyboard is dropped if the focus leaves the board.
- Marks that couldn't be saved stay on the screen until the solver leaves it, and go with the next
  stroke or with Save now. If two devices mark one square, the later save wins.
