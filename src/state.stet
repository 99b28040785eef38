// What the server saves, and the rules that it follows. Rows are kept in memory, and each change is
// synced to a log on disk before the reply is sent.
import server/members
import server/private_rows { Private }
import server/saved_state
import server/store
import ../share/clues { Clues }
import ../share/fairness { Difficulty }
import ../share/grid { Grid, Picture, Side }
import ../share/patch { Patch }
import ./access
import ./roles { Role }
import ./rules

// A form shows the message that follows each `where`.
pub type UserName = Text
  where not it.is_blank() and it.char_count() <= 100, "Enter a name of up to 100 characters."

pub type Title = Text
  where not it.is_blank() and it.char_count() <= 60, "Enter a title of up to 60 characters."

pub type CommentText = Text
  where not it.is_blank() and it.char_count() <= 2_000,
    "Write something, in up to 2,000 characters."

// It's empty if there's no note.
pub type NoteText = Text where it.char_count() <= 300, "Keep your note to 300 characters."

// What's left of a name without its spaces, and the case of A to Z.
pub fn name_key(name: Str) -> Text {
  var key = ""
  for char in name.lower_ascii().chars {
    if not char.is_space() { key.push_char(char) }
  }

  key
}

test name_key {
  " S A R I "      => "sari"
  "Sa\tri\u{a0}\n" => "sari"
  "Sari fan"       => "sarifan"
  "SÁRI"           => "sÁri"
}

pub data NameIndexes { spelling: store.Index<Text> }

pub NameIndexes is store.Indexes<Text, UserName> {
  fn add_keys(edit self, _id: Text, name: UserName) { @spelling.add(name_key(name)) }
}

// The closing note becomes a comment on the whole grid, so only those who finish can read it.
pub data Drawing { title: Title, picture: Picture, closing_note: CommentText? = none }

// What every solver may know about a published puzzle.
pub data Puzzle {
  artist_id: Text,
  title: Title,
  published_at: Moment,
  width: Side,
  height: Side,
  clues: Clues,
  difficulty: Difficulty,
}

pub data PuzzleIndexes { artist: store.Index<Text> }

pub PuzzleIndexes is store.Indexes<Text, Puzzle> {
  fn add_keys(edit self, _id: Text, puzzle: Puzzle) { @artist.add(puzzle.artist_id) }
}

pub data Solution { picture: Picture }
pub data Progress { marks: Grid }

// The patch is kept here and nowhere else, so a comment and its replies can't disagree about it.
pub data Thread { puzzle_id: Text, patch: Patch, starter_id: Text, is_widened: Bool = false }

pub data ThreadIndexes { puzzle: store.Index<Text>, puzzle_and_starter: store.Index<(Text, Text)> }

pub ThreadIndexes is store.Indexes<Text, Thread> {
  fn add_keys(edit self, _id: Text, thread: Thread) {
    @puzzle.add(thread.puzzle_id)
    @puzzle_and_starter.add((thread.puzzle_id, thread.starter_id))
  }
}

// An answer keeps only the id of the comment that it answers, which may since have been removed.
pub data Comment {
  author_id: Text,
  text: CommentText,
  written_at: Moment,
  is_edited: Bool = false,
  answered_id: Text? = none,
}

// Any code can search an index, so a comment's words must never go in one.
pub data CommentIndexes { thread_and_author: store.Index<(Text, Text)> }

pub CommentIndexes is store.Indexes<(Text, Text), Private<Comment>> {
  fn add_keys(edit self, key: (Text, Text), stored: Private<Comment>) {
    claim every added: (Text, Text) {
      if @thread_and_author.has(added) and not (old @thread_and_author).has(added) {
        added == (key.0, stored.read_for_index(@thread_and_author).author_id)
      }
    }

    author_id = stored.read_for_index(@thread_and_author).author_id
    @thread_and_author.add((key.0, author_id))
  }
}

// A report that's waiting. A later one has a greater id, and each note is owned by its sender.
pub data Report { id: Text, puzzle_id: Text, area: Patch, note: Private<NoteText> }

// A thread, one of its comments, and who reported that.
pub type ReportKey = (Text, Text, Text)

pub data ReportIndexes { puzzle: store.Index<Text>, puzzle_and_sender: store.Index<(Text, Text)> }

pub ReportIndexes is store.Indexes<ReportKey, Report> {
  fn add_keys(edit self, key: ReportKey, report: Report) {
    @puzzle.add(report.puzzle_id)
    @puzzle_and_sender.add((report.puzzle_id, key.2))
  }
}

pub type Reports = store.Table<ReportKey, Report, store.InMemory, ReportIndexes>

pub type Outcome = widened | removed | dismissed
pub data SettledReport { thread_id: Text, comment_id: Text, report: Report, outcome: Outcome }

// How many reports each person may have waiting on one puzzle, and how many settled ones are kept.
pub const max_reports_each = 5
pub const max_settled_each = 20

// Anyone can join, and readers load all of a puzzle's outlines and all of a thread's comments. So
// these limit each solver's threads on one puzzle, and their comments in one thread.
pub const max_threads_each = 20
pub const max_comments_each = 100

pub type State {
  // By user id. Show these to others, and not email addresses.
  pub names: store.Table<Text, UserName, store.InMemory, NameIndexes> = store.Table(),
  pub drafts: store.Table<(Text, Text), Private<Drawing>> = store.Table(),  // by artist and id
  pub puzzles: store.Table<Text, Puzzle, store.InMemory, PuzzleIndexes> = store.Table(),

  // By puzzle id. Each is owned by its artist.
  pub solutions: store.Table<Text, Private<Solution>> = store.Table(),

  // These are by puzzle and solver. A finish is when they first had every square right.
  pub progress: store.Table<(Text, Text), Private<Progress>> = store.Table(),
  pub finishes: store.Table<(Text, Text), Moment> = store.Table(),

  pub threads: store.Table<Text, Thread, store.InMemory, ThreadIndexes> = store.Table(),

  // By thread and id. Each is owned by its thread.
  pub comments: store.Table<(Text, Text), Private<Comment>, store.InMemory, CommentIndexes> =
    store.Table(),

  // By thread and reader. Each is the id of the last comment that they were shown.
  pub bookmarks: store.Table<(Text, Text), Text> = store.Table(),

  pub reports: Reports = store.Table(),

  // By puzzle, sender and an id that's made when it's settled.
  pub settled_reports: store.Table<(Text, Text, Text), SettledReport> = store.Table(),

  // By thread and comment. Each is when its reports were dismissed, and lasts until its words
  // change.
  pub dismissals: store.Table<(Text, Text), Moment> = store.Table(),
}

pub State is store.Tables

pub fn State.count_threads_by(self, starter_id: Text, puzzle_id: Text) -> Int {
  @threads.count_by(it => it.puzzle_and_starter, (puzzle_id, starter_id))
}

pub fn State.count_comments_by(self, author_id: Text, thread_id: Text) -> Int {
  @comments.count_by(it => it.thread_and_author, (thread_id, author_id))
}

pub fn State.count_reports_by(self, sender_id: Text, puzzle_id: Text) -> Int {
  @reports.count_by(it => it.puzzle_and_sender, (puzzle_id, sender_id))
}

// A mutation lists these rows where a rule would count them, since `count_by` has a check that
// `never panics` can't name as an exception. A proof can't tell that a walk by `all_by` gives each
// row once, so they go in a Set.
pub fn State.threads_by(self, starter_id: Text, puzzle_id: Text) -> Set<Text> {
  claim result.size
    == @threads.rows_with(it => it.puzzle_and_starter, (puzzle_id, starter_id)).size()

  wanted = (puzzle_id, starter_id)
  ids = Set.of(@threads.all_by(it => it.puzzle_and_starter).under(wanted).keys())
  proof same_size(ids, @threads.rows_with(it => it.puzzle_and_starter, wanted))
  ids
}

pub fn State.comments_by(self, author_id: Text, thread_id: Text) -> Set<(Text, Text)> {
  claim result.size
    == @comments.rows_with(it => it.thread_and_author, (thread_id, author_id)).size()
  claim every key: (Text, Text) {
    result.has(key)
      == (key.0 == thread_id and access.stored_comment(self, key.0, key.1)?.author_id == author_id)
  }

  wanted = (thread_id, author_id)
  keys = Set.of(@comments.all_by(it => it.thread_and_author).under(wanted).keys())
  proof same_size(keys, @comments.rows_with(it => it.thread_and_author, wanted))
  keys
}

proof fn same_size<K: Key + Copy, V>(keys: Set<K>, rows: SpecMap<K, V>) {
  require every key: K { keys.has(key) == rows.has(key) }
  claim keys.size == rows.size()

  pigeonhole(keys.keys(), key => key, rows.keys())
  pigeonhole(rows.keys(), key => key, keys.keys())
}

pub const database = saved_state.Database<State>.new()

// Users sign in with an email address that they've shown is theirs. Their session is in a cookie.
pub const store_options: saved_state.Options = saved_state.Options {
  members: members.Options {
    token_transport: :cookie,
    names: :confirmed_emails,
    // So that an admin who leaves can be removed by another. Any admin can then demote or disable
    // the rest, so say that in your README.
    top_role: Role.admin.rank(),
  },
}

pub State is saved_state.Stored {
  keeps_members = true
  keeps_jobs = true
  staff_role = Role.artist.rank()  // The lowest rank for an export that takes `Staff`.

  // This runs after every change, and nothing is saved if a rule is broken. `stet prove` shows that
  // no mutation can break a rule that has a `proved require`.
  fn rules(before: State, after: State, edit tx: saved_state.Tx) {
    // A new table won't compile until it's listed here. rules.stet looks at those with a `_`.
    State {
      names,
      drafts: _,
      puzzles: _,
      solutions: _,
      progress: _,
      finishes: _,
      threads: _,
      comments: _,
      bookmarks: _,
      reports: _,
      settled_reports: _,
      dismissals: _,
    } = after

    viewer = access.writer(tx)

    only_own_name = names.all_changes(before.names, (member_id, _, _) => member_id == tx.user_id)
    tx.guard_rule(
      "only an artist can set someone else's name",
      only_own_name or tx.role >= Role.artist.rank(),
    )

    may_rename = rules.renames_only_whom_they_may_disable(before, after, viewer, tx.members)
    tx.guard_rule("nobody renames another whom they couldn't disable", may_rename)

    is_free = rules.takes_no_reserved_name(before, after, viewer, tx.members)
    tx.guard_rule("nobody takes an artist's or an admin's name", is_free)

    own_drafts = rules.changes_own_drafts(before, after, viewer)
    kept_drafts = tx.keeps_rule("only its artist changes a draft", own_drafts)
    proved require kept_drafts

    as_artist = rules.publishes_as_artist(before, after, viewer)
    kept_artists = tx.keeps_rule("only an artist publishes, in their own name", as_artist)
    proved require kept_artists

    same_pictures = rules.keeps_pictures(before, after)
    kept_pictures = tx.keeps_rule("a published picture never changes", same_pictures)
    proved require kept_pictures

    only_renames = rules.only_renames_own_puzzles(before, after, viewer)
    kept_puzzles = tx.keeps_rule("a puzzle can only be renamed, by its artist", only_renames)
    proved require kept_puzzles

    is_fair = rules.publishes_fair_numbers(before, after)
    kept_fair = tx.keeps_rule("a puzzle's numbers lead to its picture", is_fair)
    proved require kept_fair

    own_marks = rules.changes_own_marks(before, after, viewer)
    kept_marks = tx.keeps_rule("nobody changes another's marks", own_marks)
    proved require kept_marks

    has_finished = rules.lists_true_finishers(before, after, viewer)
    kept_finishes = tx.keeps_rule("a finisher has solved every square", has_finished)
    proved require kept_finishes

    starts_solved = rules.starts_threads_on_solved_patches(before, after, viewer)
    kept_starts = tx.keeps_rule("a thread starts on a patch that's solved", starts_solved)
    proved require kept_starts

    only_widens = rules.only_widens_as_artist(before, after, viewer)
    kept_patches = tx.keeps_rule("a patch only grows, and only by its artist", only_widens)
    proved require kept_patches

    is_inside = rules.keeps_patches_inside(before, after)
    kept_inside = tx.keeps_rule("a patch is inside its puzzle", is_inside)
    proved require kept_inside

    is_open = rules.writes_in_open_threads(before, after, viewer)
    kept_closed = tx.keeps_rule("nobody writes in a thread that's closed to them", is_open)
    proved require kept_closed

    own_words = rules.writes_in_own_name(before, after, viewer)
    kept_authors = tx.keeps_rule("nobody writes in another's name", own_words)
    proved require kept_authors

    are_readable = rules.answers_what_they_read(before, after, viewer)
    kept_answers = tx.keeps_rule("an answer is to a readable comment in its thread", are_readable)
    proved require kept_answers

    same_targets = rules.keeps_what_is_answered(before, after)
    kept_targets = tx.keeps_rule("an answer never points at another comment", same_targets)
    proved require kept_targets

    may_remove = rules.removes_only_as_allowed(before, after, viewer)
    kept_comments = tx.keeps_rule(
      "only its author, the artist or an admin who can read it removes a comment",
      may_remove,
    )
    proved require kept_comments

    are_empty = rules.removes_only_empty_threads(before, after)
    kept_threads = tx.keeps_rule("a thread stays while it has comments", are_empty)
    proved require kept_threads

    none_empty = rules.leaves_no_empty_thread(before, after)
    kept_none_empty = tx.keeps_rule("a thread goes with its last comment", none_empty)
    proved require kept_none_empty

    few_threads = rules.limits_threads(before, after, viewer)
    kept_few_threads = tx.keeps_rule("no solver floods a puzzle with threads", few_threads)
    proved require kept_few_threads

    few_comments = rules.limits_comments(before, after, viewer)
    kept_few_comments = tx.keeps_rule("no solver floods a thread with comments", few_comments)
    proved require kept_few_comments

    own_bookmarks = rules.moves_own_bookmarks(before, after, viewer)
    kept_bookmarks = tx.keeps_rule("nobody marks a thread as read for another", own_bookmarks)
    proved require kept_bookmarks

    may_report = rules.reports_only_what_they_read(before, after, viewer)
    kept_senders = tx.keeps_rule("a report is from a solver who can read the comment", may_report)
    proved require kept_senders

    are_larger = rules.reports_larger_rectangles(before, after)
    kept_rectangles = tx.keeps_rule("a report is larger than its patch, and fits", are_larger)
    proved require kept_rectangles

    few_reports = rules.limits_reports(before, after, viewer)
    kept_few_reports = tx.keeps_rule("nobody floods a puzzle with reports", few_reports)
    proved require kept_few_reports

    do_wait = rules.keeps_reports_waiting(before, after, viewer)
    kept_waiting = tx.keeps_rule("a report waits until it's withdrawn or settled", do_wait)
    proved require kept_waiting

    by_removal = rules.settles_removed_comments(before, after)
    kept_removals = tx.keeps_rule("a removal settles its comments' reports", by_removal)
    proved require kept_removals

    as_its_artist = rules.dismisses_as_artist(before, after, viewer)
    kept_dismissers = tx.keeps_rule("only the puzzle's artist dismisses", as_its_artist)
    proved require kept_dismissers

    do_last = rules.keeps_dismissals(before, after)
    kept_dismissals = tx.keeps_rule("a dismissal stands until the words change", do_last)
    proved require kept_dismissals
  }
}
