// What the server saves, and the rules that it follows. Rows are kept in memory, and each change is
// synced to a log on disk before the reply is sent.
import server/members
import server/private_rows { Private }
import server/saved_state
import server/store
import ../share/clues { Clues }
import ../share/fairness { Difficulty }
import ../share/grid { Grid, Picture, Side }
import ../share/patch { Patch }
import ./access
import ./roles { Role }
import ./rules

// A form shows the message that follows each `where`.
pub type UserName = Text
  where not it.is_blank() and it.char_count() <= 100, "Enter a name of up to 100 characters."

pub type Title = Text
  where not it.is_blank() and it.char_count() <= 60, "Enter a title of up to 60 characters."

pub type CommentText = Text
  where not it.is_blank() and it.char_count() <= 2_000,
    "Write something, in up to 2,000 characters."

// It's empty if there's no note.
pub type NoteText = Text where it.char_count() <= 300, "Keep your note to 300 characters."

// What's left of a name without its spaces, and the case of A to Z.
pub fn name_key(name: Str) -> Text {
  var key = ""
  for char in name.lower_ascii().chars {
    if not char.is_space() { key.push_char(char) }
  }

  key
}

test name_key {
  " S A R I "      => "sari"
  "Sa\tri\u{a0}\n" => "sari"
  "Sari fan"       => "sarifan"
  "SÁRI"           => "sÁri"
}

pub data NameIndexes { spelling: store.Index<Text> }

pub NameIndexes is store.Indexes<Text, UserName> {
  fn add_keys(edit self, _id: Text, name: UserName) { @spelling.add(name_key(name)) }
}

// The closing note becomes a comment on the whole grid, so only those who finish can read it.
pub data Drawing { title: Title, picture: Picture, closing_note: CommentText? = none }

// What every solver may know about a published puzzle.
pub data Puzzle {
  artist_id: Text,
  title: Title,
  published_at: Moment,
  width: Side,
  height: Side,
  clues: Clues,
  difficulty: Difficulty,
}

pub data PuzzleIndexes { artist: store.Index<Text> }

pub PuzzleIndexes is store.Indexes<Text, Puzzle> {
  fn add_keys(edit self, _id: Text, puzzle: Puzzle) { @artist.add(puzzle.artist_id) }
}

pub data Solution { picture: Picture }
pub data Progress { marks: Grid }

// The patch is kept here and nowhere else, so a comment and its replies can't disagree about it.
pub data Thread { puzzle_id: Text, patch: Patch, starter_id: Text, is_widened: Bool = false }

pub data ThreadIndexes { puzzle: store.Index<Text>, puzzle_and_starter: store.Index<(Text, Text)> }

pub ThreadIndexes is store.Indexes<Text, Thread> {
  fn add_keys(edit self, _id: Text, thread: Thread) {
    @puzzle.add(thread.puzzle_id)
    @puzzle_and_starter.add((thread.puzzle_id, thread.starter_id))
  }
}

// An answer keeps only the id of the comment that it answers, which may since have been removed.
pub data Comment {
  author_id: Text,
  text: CommentText,
  written_at: Moment,
  is_edited: Bool = false,
  answered_id: Text? = none,
}

// Any code can search an index, so a comment's words must never go in one.
pub data CommentIndexes { thread_and_author: store.Index<(Text, Text)> }

pub CommentIndexes is store.Indexes<(Text, Text), Private<Comment>> {
  fn add_keys(edit self, key: (Text, Text), stored: Private<Comment>) {
    claim every added: (Text, Text) {
      if @thread_and_author.has(added) and not (old @thread_and_author).has(added) {
        added == (key.0, stored.read_for_index(@thread_and_author).author_id)
      }
    }

    author_id = stored.read_for_index(@thread_and_author).author_id
    @thread_and_author.add((key.0, author_id))
  }
}

// A report that's waiting. A later one has a greater id, and each note is owned by its sender.
pub data Report { id: Text, puzzle_id: Text, area: Patch, note: Private<NoteText> }

// A thread, one of its comments, and who reported that.
pub type ReportKey = (Text, Text, Text)

pub data ReportIndexes { puzzle: store.Index<Text>, puzzle_and_sender: store.Index<(Text, Text)> }

pub ReportIndexes is store.Indexes<ReportKey, Report> {
  fn add_keys(edit self, key: ReportKey, report: Report) {
    @puzzle.add(report.puzzle_id)
    @puzzle_and_sender.add((report.puzzle_id, key.2))
  }
}

pub type Reports = store.Table<ReportKey, Report, store.InMemory, ReportIndexes>

pub type Outcome = widened | removed | dismissed
pub data SettledReport { thread_id: Text, comment_id: Text, report: Report, outcome: Outcome }

// How many reports each person may have waiting on one puzzle, and how many settled ones are kept.
pub const max_reports_each = 5
pub const max_settled_each = 20

// Anyone can join, and readers load all of a puzzle's outlines and all of a thread's comments. So
// these limit each solver's threads on one puzzle, and their comments in one thread.
pub const max_threads_each = 20
pub const max_comments_each = 100

pub type State {
  // By user id. Show these to others, and not email addresses.
  pub names: store.Table<Text, UserName, store.InMemory, NameIndexes> = store.Table(),
  pub drafts: store.Table<(Text, Text), Private<Drawing>> = store.Table(),  // by artist and id
  pub puzzles: store.Table<Text, Puzzle, store.InMemory, PuzzleIndexes> = store.Table(),

  // By puzzle id. Each is owned by its artist.
  pub solutions: store.Table<Text, Private<Solution>> = store.Table(),

  // These are by puzzle and solver. A finish is when they first had every square right.
  pub progress: store.Table<(Text, Text), Private<Progress>> = store.Table(),
  pub finishes: store.Table<(Text, Text), Moment> = store.Table(),

  pub threads: store.Table<Text, Thread, store.InMemory, ThreadIndexes> = store.Table(),

  // By thread and id. Each is owned by its thread.
  pub comments: store.Table<(Text, Text), Private<Comment>, store.InMemory, CommentIndexes> =
    store.Table(),

  // By thread and reader. Each is the id of the last comment that they were shown.
  pub bookmarks: store.Table<(Text, Text), Text> = store.Table(),

  pub reports: Reports = store.Table(),

  // By puzzle, sender and an id that's made when it's settled.
  pub settled_reports: store.Table<(Text, Text, Text), SettledReport> = store.Table(),

  // By thread and comment. Each is when its reports were dismissed, and lasts until its words
  // change.
  pub dismissals: store.Table<(Text, Text), Moment> = store.Table(),
}

pub State is store.Tables

pub fn State.count_threads_by(self, starter_id: Text, puzzle_id: Text) -> Int {
  @threads.count_by(it => it.puzzle_and_starter, (puzzle_id, starter_id))
}

pub fn State.count_comments_by(self, author_id: Text, thread_id: Text) -> Int {
  @comments.count_by(it => it.thread_and_author, (thread_id, author_id))
}

pub fn State.count_reports_by(self, sender_id: Text, puzzle_id: Text) -> Int {
  @reports.count_by(it => it.puzzle_and_sender, (puzzle_id, sender_id))
}

// A mutation lists these rows where a rule would count them, since `count_by` has a check that
// `never panics` can't name as an exception. A proof can't tell that a walk by `all_by` gives each
// row once, so they go in a Set.
pub fn State.threads_by(self, starter_id: Text, puzzle_id: Text) -> Set<Text> {
  claim result.size
    == @threads.rows_with(it => it.puzzle_and_starter, (puzzle_id, starter_id)).size()

  wanted = (puzzle_id, starter_id)
  ids = Set.of(@threads.all_by(it => it.puzzle_and_starter).under(wanted).keys())
  proof same_size(ids, @threads.rows_with(it => it.puzzle_and_starter, wanted))
  ids
}

pub fn State.comments_by(self, author_id: Text, thread_id: Text) -> Set<(Text, Text)> {
  claim result.size
    == @comments.rows_with(it => it.thread_and_author, (thread_id, author_id)).size()
  claim every key: (Text, Text) {
    result.has(key)
      == (key.0 == thread_id and access.stored_comment(self, key.0, key.1)?.author_id == author_id)
  }

  wanted = (thread_id, author_id)
  keys = Set.of(@comments.all_by(it => it.thread_and_author).under(wanted).keys())
  proof same_size(keys, @comments.rows_with(it => it.thread_and_author, wanted))
  keys
}

proof fn same_size<K: Key + Copy, V>(keys: Set<K>, rows: SpecMap<K, V>) {
  require every key: K { keys.has(key) == rows.has(key) }
  claim keys.size == rows.size()

  pigeonhole(keys.keys(), key => key, rows.keys())
  pigeonhole(rows.keys(), key => key, keys.keys())
}

pub const database = saved_state.Database<State>.new()

// Users sign in with an email address that they've shown is theirs. Their session is in a cookie.
pub const store_options: saved_state.Options = saved_state.Options {
  members: members.Options {
    token_transport: :cookie,
    names: :confirmed_emails,
    // So that an admin who leaves can be removed by another. Any admin can then demote or disable
    // the rest, so say that in your README.
    top_role: Role.admin.rank(),
  },
}

pub State is saved_state.Stored {
  keeps_members = true
  keeps_jobs = true
  staff_role = Role.artist.rank()  // The lowest rank for an export that takes `Staff`.

  // This runs after every change, and nothing is saved if a rule is broken.
  fn rules(before: State, after: State, edit tx: saved_state.Tx) {
    // A new table won't compile until it's listed here, so that nobody forgets to give it a rule.
    State {
      names: _,
      drafts: _,
      puzzles: _,
      solutions: _,
      progress: _,
      finishes: _,
      threads: _,
      comments: _,
      bookmarks: _,
      reports: _,
      settled_reports: _,
      dismissals: _,
    } = after

    rules.guard_names(before, after, edit tx)
    rules.keep_puzzles(before, after, edit tx)
    rules.keep_solving(before, after, edit tx)
    rules.keep_threads(before, after, edit tx)
    rules.keep_comments(before, after, edit tx)
    rules.keep_reports(before, after, edit tx)

    // A function only passes on its callees' `proved require` lines if it has one of its own.
    // Without this, they'd have to hold for any two States, and not just for what a mutation does.
    proved require true
  }
}
