# Talk About Solved Squares

This is a forum where an artist publishes nonograms, and fans discuss them without spoiling them.

A nonogram is a grid that hides a picture. The numbers beside each row and column give the lengths of its runs of filled squares, so "3 1" means three filled squares, a gap, and then one more. From those, a solver works out which squares are filled and which are empty.

Each conversation belongs to a rectangle of the grid, called its *patch*. Everyone sees the patch's outline, but its comments open only once they've marked every square in it rightly. If a comment gives away more than its patch, a reader can report it. It's then *held* from those who haven't solved the larger rectangle, until the artist widens the patch, removes the comment or dismisses the report.

## Trying it

You need Stet, and Node 22.15 or later. Start the server from this folder:

    ADMIN_EMAIL=sari@example.com ADMIN_PASSWORD=choose-a-password stet run --watch

1. Wait until it prints "ready". Open http://127.0.0.1:8081, and sign in with that email address and password.
2. Go to Studio, press "Add some sample drawings", and open "Dry Season Wind". Press Publish, and then "Publish for good".
3. Press "New comment", and drag across all of row 1. Type "The tip of the kite", and press Post.
4. Open http://127.0.0.1:8081 again in a private window, to be a solver. Press "Create an account", enter ayu@example.com, Ayu and a-password, and press Join. The server prints the code that it would have mailed, so enter that and press Join again.
5. Open "Dry Season Wind". Conversation B says "7 squares left to mark".
6. In row 1, click the middle square to fill it, and right-click the other six to mark them as empty. The page says "You've opened 1 conversation."
7. Click conversation B, and read "The tip of the kite". Conversation A is the artist's closing note, which opens with the last square.

## Who may do what

- **A visitor** can join, sign in or reset a password. Anyone may join, unless you change share/joining.stet.
- **A solver** sees every published puzzle, and marks squares by mouse, finger or keyboard. Each stroke is saved. In the patches that they've solved, they comment, reply, answer a chosen comment and report spoilers.
- **An artist** also draws pictures of 3 to 15 squares each way, in a private studio that points out any square that would need a guess. On their own puzzles they read everything without solving it, widen patches, remove comments and decide on reports. On anyone else's they're a solver. They see everyone's email address, and can invite, rename and disable solvers.
- **An admin** is an artist who also gives out roles, and removes any comment that they can read. Being one opens no comment, report, draft or picture. Admins can rename, demote or disable each other.

NOTES.md has the exact rules.

## What's proved, and what's only tested

These are **proved** of the server. The claims beside each function have the details.

- A comment's words are given only to the puzzle's artist and to those who have solved its patch. If it's held, any solver but its author also needs the larger rectangle.
- Nobody writes in a patch that's closed to them, or in another's name. Within a solver's limits, a new conversation or a plain reply in an open patch is accepted, and saved as it was sent. An answer keeps pointing at the comment that it was sent for.
- Only its author, the puzzle's artist or an admin who can read it removes a comment. A removal takes just the comments that it was meant for.
- Only the puzzle's artist widens a patch or dismisses a report. A patch only grows, so widening opens it to nobody new.
- A report opens nothing, and holds its comment until it's withdrawn, dismissed or covered by a widening, or the comment is removed. The outlines and comments that you're sent don't show who else has reported.
- Only an artist or an admin publishes. A published picture never changes, and its numbers fit no other.
- Marks are saved as they were sent, and nobody changes another's marks or draft.
- Beyond its numbers, looking at a puzzle tells a solver nothing of the picture but what's open to them and whether they've finished. It shows nobody a draft or another's marks.
- Under People, you can only rename someone whose role is below yours, or another admin if you're one.

Two rules about names are **checked on every change**, but aren't proved: nobody takes an artist's or an admin's name, and no other route renames someone whom its caller couldn't disable.

These are **only tested**:

- Nothing on the page is proved, including quotations, scrolling and what happens on a slow connection. The only real browser that the tests use is Chromium.
- Tests check that each screen gets the right details, such as a puzzle's numbers, names, who has finished, what's new and the lists of reports, and that a solver's conversations and reports are counted rightly for their limits.
- Tests check that no other route or refusal gives away a comment, a picture, a draft, someone's marks or a reporter.
- Tests cover accounts, that a valid edit, renaming or change to a draft is accepted, that the studio passes every picture that it should, and races, lost replies and crashes.

The proofs have limits. They're about calls that finish, and say nothing of data that another release saved. They trust Stet's store and sign-in, and that no id is used twice. Those about secrets leave out timing, the gallery's paging, and what someone learns by trying a change: trying to comment on a patch does tell a solver whether it's right. Outlines and names can give a picture away too, and whoever runs the server can tell from its data and its log who sent a report.

## Putting it online

Run `stet release --verify --target x86_64-linux-gnu` and then `stet deploy docker`, which adds a Dockerfile and out/backup. Ship everything in out/, and give it these settings. Stet's pages are still experimental.

- HOST=0.0.0.0 serves other machines, and PORT is 8080 by default. HOSTS lists the names that people call it by, separated by commas, such as notes.example.com. The server refuses any other, apart from an address or a local name such as localhost.
- STET_BEHIND_PROXY=https says that a proxy in front of it handles TLS. With no proxy, as on a local network, set it to `none`. Passwords and cookies then travel unencrypted.
- DATA is the folder that it saves in, which has to be on a disk that lasts. After the first start, set DATA_THERE=1, so that it won't start empty if that disk is missing.
- ADMIN_EMAIL and ADMIN_PASSWORD add an admin, without whom nobody can publish. Use an address that's yours, since its mail can reset the password. If no admin can sign in, a new address adds another.
- SMTP is the mail relay's HOST:PORT, and SMTP_LOGIN is user:password@HOST if it needs a login. MAIL_FROM is the sender's address, and SITE_URL is where a mail's links lead.

Back up with `out/backup --from FOLDER --to NEW_FOLDER`, and never with cp. Do that before each upgrade. A new release opens older data as it is, but an older release may refuse newer data.

## Working on it

The server is in src/, the page in site/, and the nonogram itself in share/. AGENTS.md says where to begin. Run these before a change lands. The tests also need Python 3.9 and Chromium.

    stet prove --thorough && stet test --thorough --scripts

After changing a saved type, also run `stet accept`, and commit what it writes.

The page uses Stet's own look and widgets. It leaves out extra/zoomable, because a drag has to mark squares and not pan, and extra/panes, because the board has a natural size and the talk goes beneath it on a phone. It uses extra/data_table only for People, since the board's squares are painted and not typed in, and each held comment under Reports comes with a picture, in one fixed order.
