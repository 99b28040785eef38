# Talk About Solved Squares

A nonogram artist's fan forum, in which each comment belongs to a patch of the puzzle and opens only once you've solved that patch.

## Who may do what

- **A visitor** can join, sign in or reset a password. Anyone may join, unless you change share/joining.stet.
- **A solver** sees every published puzzle, and marks squares by mouse, finger or keyboard. Each stroke is saved. In the patches that they've solved, they comment, reply, answer a chosen comment and report spoilers.
- **An artist** also draws pictures of 3 to 15 squares each way, in a private studio that points out any square that would need a guess. On their own puzzles they read everything without solving it, widen patches, remove comments and decide on reports. On anyone else's they're a solver. They see everyone's email address, and can invite, rename and disable solvers.
- **An admin** is an artist who also gives out roles, and removes any comment that they can read. Being one opens no comment, report, draft or picture. Admins can rename, demote or disable each other.

## Trying it
It's written in Stet. Its tests and `stet run --watch` need Node 22.15 or later, and four scripts need Python 3.9. Two of those, and some of the tests, need Chromium.

    ADMIN_EMAIL=you@example.com ADMIN_PASSWORD=choose-a-password stet run --watch

Sign in at http://127.0.0.1:8081, and set your name under Account. In the Studio, add the sample drawings or draw your own, and publish one. Then join as a solver from a private window. The code that would be mailed is printed instead. The server also starts with no settings, but nobody can publish until there's an admin.

    stet prove --thorough && stet test --thorough --scripts    # run before each change lands
    stet accept                                                # run after changing a saved type

## What's proved, and what's tested
NOTES.md has the rules and their limits. A *patch* is the rectangle that a conversation, or *thread*, belongs to. A reported comment is *held*, and its *hold* is the larger rectangle that then has to be solved to read it.

These are **proved** of the server. Nothing on the page is proved.

- **Reading.** Saved comments reach readers through one function. It gives a comment's words to the puzzle's artist, to those who have saved the right mark for every square of its patch, and to nobody else. If it's held, any solver but its author also needs the whole hold, and otherwise gets only the author's name and the hold. A reply always has its thread's patch.
- **Writing.** Nobody starts a thread, replies or edits in a patch that's closed to them, or in another's name. A new thread or a plain reply is accepted wherever the patch is open and inside the grid, within the solver's limits, and saves the words that were sent. An edit changes no other comment.
- **Answering.** An answer is accepted exactly when a reply would be, and its sender can read the chosen comment in that thread. It saves which comment that is, and none of that comment's words. Nothing later points it at another.
- **Removing.** Only its author, the puzzle's artist or an admin who can read it removes a comment. Each of them can while they can read it, unless its words have changed since they looked. An author can remove all of theirs from a thread, even a closed one. Only the puzzle's artist can remove all that someone else has written on it. A removal takes just those comments, and changes no marks, finish or name. A thread goes with its last comment, and not before.
- **Refusals.** Trying to remove a comment that's closed or held tells you nothing of its words. Nor does trying to edit or answer one that's held.
- **Reporting.** A report is accepted exactly when its sender can read the comment and isn't the puzzle's artist, and its rectangle covers the patch, is larger and fits the grid. They also have to be within their limit, with no report waiting on that comment, and no dismissal may stand. It saves the rectangle and the note, changes nothing else, and opens no comment to anyone. Its sender can withdraw it while it waits, and nobody else can.
- **Holds.** A comment is held exactly while it has reports waiting, and its hold is the smallest rectangle that covers them and the patch. A report waits, unchanged, until it's withdrawn or dismissed, a widening covers it, or its comment is removed. A widening or a removal ends just those reports, and an edit ends none.
- **Deciding.** Only the puzzle's artist decides on a held comment. The decision is accepted exactly when its words, patch and waiting reports are still those that the page names. Widening makes the hold the patch, if it fits the grid. A dismissal stands until the words change or the comment goes. Anyone else who tries in that thread gets the same refusal, whichever comment, words or reports they guess.
- **Who reported.** The Reports screen lists only held comments on your own puzzles, and a reporter's list only their own reports. A saved note is opened only for its sender or the puzzle's artist. The outlines and comments that you're sent don't show who else has reported. That nothing else shows it, such as a refusal, is only tested.
- **Widening.** Only the puzzle's artist changes a patch, which only grows and stays inside the grid. Every such widening is accepted, and saves the patch that was sent. It opens the thread to nobody new.
- **Marks.** A solver's save is accepted if its squares are inside the grid. It gives each of them the last mark that was sent for it, and changes no other square. Nobody changes another's marks.
- **Drafts.** Nobody changes another's draft. A stroke changes only the squares that were sent, and a change of details keeps every square that still fits.
- **Publishing.** Only an artist or an admin publishes. What's published is their draft's picture, as they saw it, and a closing note's patch is all of it. After that it can't be removed, and only its title can change.
- **Numbers.** The numbers that are saved with a puzzle are the lengths of its picture's runs, and fit no other picture.
- **Secrets.** Beyond its numbers, looking at a puzzle or its gallery card tells a solver nothing of the picture but which threads and held comments are open to them, and whether they've finished. It shows nobody a draft or another's marks.
- **Renaming.** Under People, you can only rename someone whose role is below yours, or another admin if you're one. That changes nobody else's name.

**Where the proofs stop:**

- **The limits** are 20 threads and five waiting reports on a puzzle, and 100 comments in a thread. It's proved that a solver is refused once the server's count reaches one. That it counts their threads and reports rightly is only tested.
- **Finishing.** It's only tested that someone is called a finisher just when every square is right, and that the right people are listed. Which comments open doesn't depend on that.
- **Secrets.** Those proofs leave out timing, the gallery's paging, and what someone can learn by trying to change something. Trying to start a thread does tell a solver whether its patch is right, as NOTES.md allows. Outlines and names can give a picture away until the artist puts them right. Whoever runs the server can tell from its data and its log who sent a report, even one that was withdrawn.
- **Crashes.** The proofs are about calls that finish. Four calls are also proved not to panic: saving marks, starting a thread, replying, and widening from the puzzle's page, though not from Reports. The last three leave out the store's own checks of its keys, indexes and sizes, which each claim lists.
- **A widening's exception.** The store panics if a call lists over 4,294,967,295 rows, and the prover can't rule that out for any listing, however short. So changing the patch (`threads.grow`) is proved without that exception, but ending the reports that it covers needs it. The store's other ways of finding rows, such as `with_prefix`, would lose the proof that every covered report ends. Keeping a thread's reports in one row might do, but would take a migration.
- **Trust.** Stet's store and sign-in are taken on trust, as is that an id is never used twice. The rules are about changes, so they say nothing of data that another release saved.

These are **checked at run time,** on every change: that only an artist or an admin sets someone else's name, and only of someone whom they could disable; that nobody takes an artist's or an admin's name; and each of the store's proved rules again.

These are **only tested**:

- Everything on the page. That includes that it sends the comment that was chosen, and that a quotation shows the right author and first 80 characters, with nothing that's removed, edited away or held from the reader.
- That no square is marked unawares. test/mouse_buttons.py presses each of a mouse's five buttons, and each pair, in Chromium.
- That a call which arrives late undoes nothing that's been begun since. Nine kinds of call on the puzzle's screen are each tried with eight things that can be begun there.
- That scrolling and the keyboard reach every row, in windows from 400 to 1,000 pixels high.
- That a name changes the order of nothing outside it. test/names.py checks where Chromium draws each character, for ten awkward names on every screen that has names.
- That each screen is sent the right details: a puzzle's numbers and the solver's own marks, whose name is beside a comment, which actions are offered, what counts as new, and the order of lists.
- That the Reports screen and its count miss no held comment, and show each report's own sender and note. That a reporter's list is complete, says how each report ended, and keeps the last 20.
- That a valid edit, renaming or change to a draft is accepted and saves what was typed, and that a closing note is published.
- That no route gives away a comment, a draft, a picture, someone's marks, which marks are wrong, or a report's sender or note in some other way. Each has a test that compares two forums which differ in just that secret.
- That the test-solver always ends without a panic, and passes each picture that it should, with the right difficulty. It's compared with brute force for every 4 by 3 picture, and with a plain solver on generated pictures of up to 15 by 15.
- That the running server does what its functions are proved to do. It's compared with a plain model on generated saves, comments, replies, answers, edits, removals, widenings, reports, withdrawals, decisions and crashes.
- That a removal is saved whole or not at all when the server crashes. test/largest_removal.py also removes 2,000 of the longest comments on the built server, and test/largest_reports.py gives 12 accounts all the reports that they may have.
- Accounts, which spellings count as the same name, that people can disable just those whom they may rename, races and lost replies.

## Where things are
- share/ has the nonogram itself: grids, patches, numbers and the test-solver. share/proofs/ says why the test-solver is right, and proofs/found/ is written by `stet prove`.
- src/ is the server. Start with state.stet for what's saved, rules.stet for how it may change, and access.stet for who may see it.
- site/ is the page, which starts in site/src/app.stet. Its tests are with the server's, in src/.

The page uses Stet's look, icons, avatars, dialogs, menus, tabs, toasts, tooltips, shortcuts, relative times, undo and data table. It leaves out extra/zoomable, because a drag has to mark squares and not pan, and extra/panes, because the board has a natural size and the talk goes beneath it on a phone. The board isn't a data table's grid, since its squares are painted and not typed in. Reports are cards and short lists rather than a data table, since they have one fixed order, and each held comment comes with a picture.

## Putting it online
Stet's pages are experimental, and `stet doc KNOWN.pages` lists their known bugs.

For a hosting service, run `stet release --verify --target x86_64-linux-gnu` and then `stet deploy docker`, which adds a Dockerfile and out/backup. Ship everything in out/, and give it these settings. `stet doc DEPLOY BACKUPS` has the rest.
- HOST=0.0.0.0 serves other machines, and PORT is 8080 by default. HOSTS lists the names that people call it by, separated by commas, such as notes.example.com or a router's nas.lan or nas.fritz.box. The server refuses any other, apart from an address or a local name such as localhost.
- STET_BEHIND_PROXY=https says that a proxy in front of it handles TLS. With no proxy, as on a local network, set it to `none`. Passwords and cookies then travel unencrypted.
- DATA is the folder that it saves in, which has to be on a disk that lasts. After the first start, set DATA_THERE=1, so that it won't start empty if that disk is missing. Back it up with `out/backup --from FOLDER --to NEW_FOLDER`, and never with cp.
- Data from before there were reports or answers opens as it is. A release from before then may refuse data that this one has saved, so take a backup first.
- ADMIN_EMAIL and ADMIN_PASSWORD add an admin. Use an address that's yours, since its mail can reset the password. If no admin can sign in, a new address adds another.
- SMTP is the mail relay's HOST:PORT, and SMTP_LOGIN is user:password@HOST if it needs a login. MAIL_FROM is the sender's address, and SITE_URL is where a mail's links lead.
