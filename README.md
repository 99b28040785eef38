# Talk About Solved Squares

A nonogram artist's fan forum, in which each comment belongs to a patch of the puzzle and opens only once you've solved that patch.

- **Solvers** mark squares by mouse, finger or keyboard, and each stroke is saved. Dashed outlines show where conversations are waiting, and turn solid as they open. A reply can answer one comment, which is then quoted above it. A solver can take back their own comments, even from a conversation that has closed to them.
- **Anyone who spots a spoiler** can report it, by dragging out the squares that it gives away. The comment is then held from those who haven't solved them, until the artist decides or the report is withdrawn.
- **The artist** draws in a private studio, which test-solves the picture and points out any square that would need a guess. They can leave a closing note for those who finish, widen an outline whose comments give away more than it covers, and remove one comment or all that someone has written on the puzzle. Under Reports they widen to a comment's hold, remove it or dismiss its reports.

## Trying it
It's written in Stet. Its tests and `stet run --watch` need Node 22.15 or later, and two scripts need Python 3.9.

    ADMIN_EMAIL=you@example.com ADMIN_PASSWORD=choose-a-password stet run --watch

Sign in at http://127.0.0.1:8081, and set your name under Account. In the Studio, add the sample drawings or draw your own, and publish one. Then join as a solver from a private window. The code that would be mailed is printed instead. The server also starts with no settings, but nobody can publish until there's an admin.

    stet prove --thorough && stet test --thorough --scripts    # run before each change lands
    stet accept                                                # run after changing a saved type

## What's proved, and what's tested
NOTES.md has the rules. These are **proved**:

- **Reading.** The one function that gives out a comment does so exactly when the reader is the puzzle's artist, or has saved the right mark for every square of its patch. If it's held and isn't theirs, they need its whole hold, and otherwise get only its author and the hold. It gives the comment that was asked for. The compiler checks that only four functions in src/access.stet, the store's rules and one index open a private row. That index holds only who wrote each comment.
- **Reporting.** A report is accepted exactly when its sender can read the comment and isn't the puzzle's artist, its rectangle covers the patch, is larger and fits, no dismissal stands, and they have none waiting on that comment and under five on the puzzle. It saves the rectangle and the note, changes nothing else, and lets nobody read a comment that they couldn't. Its sender can always withdraw it while it waits, and nobody else can.
- **Holds.** A comment is held exactly while it has reports waiting, and its hold is the smallest rectangle that covers them and the patch. No mutation changes a waiting report, or ends one unless it's withdrawn, covered by the patch, dismissed or on a comment that's removed. A widening ends just those in its thread that it covers, a removal just those of its comments, and an edit none.
- **Deciding.** A decision on the Reports screen is accepted exactly when the caller is the puzzle's artist, the comment is held, and its words, patch and waiting reports are those that were sent. A widening's hold also has to fit the grid, and it becomes the patch. Only the artist dismisses, and a dismissal stands until the words change or the comment goes. Anyone else's refusal goes by the thread alone.
- **Who reported.** The Reports screen lists only held comments on the caller's own puzzles, and a reporter's list only their own reports. A note is opened only for its sender or the puzzle's artist. The outlines and comments that anyone is sent don't depend on who else has reported, or on those people's notes.
- **Writing.** No mutation lets someone start a thread, or add or edit a comment, in a patch that's closed to them or from another's account. Nor does one let a solver start a 21st thread on a puzzle, or add a 101st comment of theirs to a thread. Within those limits, a new thread or a plain reply is accepted wherever the patch is open and inside the grid, and saves the words that were sent. An edit changes no other comment.
- **Answering.** An answer is accepted exactly when a plain reply would be, and the chosen comment is in that thread and its sender can read it. It saves that comment's id and only the sender's own words, and a reader of the answer is sent that id. No mutation changes which comment a saved one answers. A sender who is within their limit, and answers a comment that's held from them, gets a refusal that's made from its hold alone. The page draws each quotation from the comments that the reader was sent, and that's only tested.
- **Removing.** Only its author, the puzzle's artist or an admin who can read it removes a comment. Each of them can while they can read it, if its words are as they saw them. An author can remove all of theirs from any thread, open or closed. The puzzle's artist can remove all that another person has written on it, and anyone else is refused. A removal takes just those comments, and changes no marks, finish or name. A thread goes with its last comment, and not before. The thread holds the only patch, so a reply can't have a different one.
- **Refused removals.** "Remove my comments" opens no private row. Any other removal from a closed thread gets the refusal that a reader would, which doesn't depend on any comment's words. Removing or editing a comment that's held from the caller gets one that's made from its hold alone.
- **Renaming.** Renaming someone under People works only if their role is below the caller's, or the caller is an admin other than them. It changes nobody else's name.
- **Widening.** A patch changes only by growing, at the hand of its puzzle's artist, and stays inside the grid. Every such widening is accepted, and saves the patch that was sent. It lets nobody in, since whoever has solved a patch has solved every patch inside it.
- **Marks.** A solver's save is accepted if its squares are inside their grid. It gives each of them the last mark that was sent for it, and changes no other square. Nobody changes another's draft or marks, or is listed as a finisher without having solved every square.
- **Drafts.** A stroke changes only the squares that were sent, and keeps the title and the closing note. A change of details keeps every square that still fits.
- **Publishing.** Only an artist or an admin publishes. What's published is their draft's picture, as they saw it, and a closing note's patch is all of it. No mutation changes or removes that picture, or changes anything of a puzzle but its title.
- **Numbers.** At every size, a published puzzle's numbers are the lengths of its picture's runs, and fit no other picture.
- **Secrets.** The grid that anyone but the artist is sent is their own marks. Their puzzle sheet, gallery cards, outlines, comments, list of finishers, own reports and whether they've written in a thread, refusals included, read nothing from a picture but which threads and held comments are open to them and whether they've finished. Nor do those, or a held comment on the Reports screen, depend on a draft or on another's saved marks.

**Where the proofs stop:**

- They're about calls that return, and take Stet's store and sign-in on trust. A save is also proved not to panic. So are a widening, a new thread and a reply, apart from the store's own checks of its keys, indexes and numbers of rows, which each claim lists. The indexes are read by one line in each of `State.threads_by` and `State.comments_by`, and that their checks pass is only tested. That the test-solver always ends, without a panic, is only tested.
- A widening's checks and its change of patch, in `threads.grow`, are proved not to panic, apart from the store's check of a key's type. Settling its reports also lets off the store's check that a walk has at most 4,294,967,295 rows. That exception has to stay while each report is a row of its own, and changing that would take a migration. Settling has to find every report that's covered, and the prover can't rule that check out for any walk, even one that's limited to one row. The store's scans, such as `with_prefix`, have no such check, but a proof doesn't know which rows they give. So using one would lose the proof that a widening ends every report that it covers.
- The store's rules are about changes, so they say nothing of rows that another release saved.
- The proofs of secrets, in src/privacy.stet, leave out mutations, timing, and which cards are on which page of the gallery. Trying to start a thread does tell a solver whether its patch is right, as NOTES.md allows. Whoever runs the server can tell from its data and its log who sent a report, even one that was withdrawn. Outlines and names can give a picture away until the artist puts them right.

These are **checked at run time,** on every change: that only an artist or an admin sets someone else's name, and only of someone whom they could disable; that nobody takes an artist's or an admin's name; and each of the store's proved rules again.

These are **only tested**:

- That the test-solver passes each picture that it should, with the right difficulty. It's compared with brute force for every 4 by 3 picture, and with a plain solver on generated pictures of up to 15 by 15.
- That no route gives away a comment, held or not, a draft, a picture, someone's marks, which marks are wrong, or a report's sender or note in some other way. Each has a test that plays two worlds which differ in that secret.
- That Stet lets people disable just those whom they may rename, and which spellings count as the same name.
- That a valid edit, renaming or change to a draft is accepted, that an edit saves what was typed, that a closing note is published, whose name is shown beside a comment, which removals are offered, and the order of lists.
- That the Reports screen and its count miss no held comment, which sender and note it shows for each report, and who is offered it. That a reporter's list is complete, how each settled report is marked, and that the last 20 are kept.
- That a quotation shows the right comment's present author and first 80 characters, and nothing that's removed, edited away or held from the reader. That the page sends the comment that was chosen. That a removed comment's id is never used again is taken on trust from Stet.
- That the running server does what its functions are proved to do. It's compared with a plain model on generated saves, comments, replies, answers, edits, removals, widenings, reports, withdrawals, decisions and crashes.
- That a removal is saved whole or not at all when the server crashes. test/largest_removal.py also removes 2,000 of the longest comments on the built server, and test/largest_reports.py gives 12 accounts all the reports that they may have.
- Accounts, what counts as new, races, lost replies, and everything on the page.

## Where things are
- share/ has the nonogram itself: grids, patches, numbers and the test-solver. share/proofs/ says why the test-solver is right, and proofs/found/ is written by `stet prove`.
- src/ is the server. Start with state.stet for what's saved, rules.stet for how it may change, and access.stet for who may see it.
- site/ is the page, which starts in site/src/app.stet. Its tests are with the server's, in src/.

The page uses Stet's look, icons, avatars, dialogs, menus, tabs, toasts, tooltips, shortcuts, relative times, undo and data table. It leaves out extra/zoomable, because a drag has to mark squares and not pan, and extra/panes, because the board has a natural size and the talk goes beneath it on a phone. The board isn't a data table's grid, since its squares are painted and not typed in. Reports are cards and short lists rather than a data table, since they have one fixed order, and each held comment comes with a picture.

Anyone can join, unless share/joining.stet says otherwise. Artists see everyone's email address, and can invite, rename and disable solvers. Admins give roles, can remove any comment that they can read, and can rename, demote or disable each other.

Nobody can choose an artist's or an admin's name, however they space it or capitalize A to Z. Look-alike letters get through, such as the Cyrillic а in "Sаri", and so do invisible characters that aren't spaces. Rename such an account under People.

## Putting it online
Stet's pages are experimental, and `stet doc KNOWN.pages` lists their known bugs.

For a hosting service, run `stet release --verify --target x86_64-linux-gnu` and then `stet deploy docker`, which adds a Dockerfile and out/backup. Ship everything in out/, and give it these settings. `stet doc DEPLOY BACKUPS` has the rest.
- HOST=0.0.0.0 serves other machines, and PORT is 8080 by default. HOSTS lists the names that people call it by, separated by commas, such as notes.example.com or a router's nas.lan or nas.fritz.box. The server refuses any other, apart from an address or a local name such as localhost.
- STET_BEHIND_PROXY=https says that a proxy in front of it handles TLS. With no proxy, as on a local network, set it to `none`. Passwords and cookies then travel unencrypted.
- DATA is the folder that it saves in, which has to be on a disk that lasts. After the first start, set DATA_THERE=1, so that it won't start empty if that disk is missing. Back it up with `out/backup --from FOLDER --to NEW_FOLDER`, and never with cp.
- Data from before there were reports or answers opens as it is. A release from before then may refuse data that this one has saved, so take a backup first.
- ADMIN_EMAIL and ADMIN_PASSWORD add an admin. Use an address that's yours, since its mail can reset the password. If no admin can sign in, a new address adds another.
- SMTP is the mail relay's HOST:PORT, and SMTP_LOGIN is user:password@HOST if it needs a login. MAIL_FROM is the sender's address, and SITE_URL is where a mail's links lead.
