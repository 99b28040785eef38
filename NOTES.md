# Notes

## Open questions

- **Does a comment stay open once it has opened?** The brief says only when it may open. Here it's
  open while the saved marks are right, so it closes again if the solver rubs one out, starts over,
  or the artist widens it past what they've solved. That goes for its author too.
- **Must you solve a patch to start a comment on it?** The brief speaks of reading and answering.
  Here you must, since you couldn't read your own comment otherwise. So someone who wants to cheat
  can test a square by trying to comment on it. That spoils only their own game, and is allowed.
- **Must the artist solve their own puzzle?** Here they needn't. They have to read a comment to know
  whether to widen it, and they drew the picture.
- **What is the right mark if the numbers fit two pictures?** There wouldn't be one, so such a
  drawing can't be published.

## Rules that always hold

A *patch* is a rectangle of a puzzle. A *thread* is a comment on a patch, with its replies.

Who may do what:

- A visitor can only join, sign in or reset a password.
- A solver sees every published puzzle's numbers, and the outline of every thread. They save their
  own marks, and read and write in the patches that they've solved.
- An artist also draws and publishes puzzles, and invites and disables solvers. On their own puzzles
  they read every thread, widen patches and remove comments. On anyone else's they're a solver.
- An admin is an artist who also gives out roles. That opens no comment, draft or picture to them.

The rules:

1. Nobody but a puzzle's artist reads a comment unless their saved mark is right for every square
   of its patch. A blank square is never right, so empty squares have to be marked too.
2. Nobody starts, answers or edits a comment in a patch that they couldn't read.
3. A reply always has the patch of the comment that it answers, even after that's widened.
4. Only the puzzle's artist changes a patch. It only grows, and never leaves the grid.
5. A published picture is never changed or removed, and nor are its numbers.
6. A puzzle's numbers are those of its picture, and fit no other picture.
7. Only an artist publishes, and only in their own name.
8. Nobody sees another person's draft or marks, or changes them. Nobody but its artist is sent a
   picture, or told which of their marks are wrong.
9. Nobody writes in another's name. Only its author edits a comment, and only its author or the
   puzzle's artist removes it.
