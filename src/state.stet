// What the server saves, and the rules that it follows. Rows are held in memory, and each change is
// synced to a log on disk before the reply is sent.
import server/members
import server/private_rows { Private }
import server/saved_state
import server/store
import ../share/grid { Picture }
import ./roles { Role }

// A form shows the message that follows each `where`.
pub type UserName = Text
  where not it.is_blank() and it.char_count() <= 100, "Enter a name of up to 100 characters."

pub type Title = Text
  where not it.is_blank() and it.char_count() <= 60, "Enter a title of up to 60 characters."

pub data Drawing { title: Title, picture: Picture }

// What every solver may know about a published puzzle.
pub data Puzzle { artist_id: Text, title: Title, published_at: Moment }

pub type State {
  // By user id. Show these to others, and not email addresses.
  pub names: store.Table<Text, UserName> = store.Table(),
  pub drafts: store.Table<(Text, Text), Private<Drawing>> = store.Table(),  // by artist and id
  pub puzzles: store.Table<Text, Puzzle> = store.Table(),
}

pub State is store.Tables

pub const database = saved_state.Database<State>.new()

// Users sign in with an email address that they've shown is theirs. Their session is in a cookie.
pub const store_options: saved_state.Options = saved_state.Options {
  members: members.Options {
    token_transport: :cookie,
    names: :confirmed_emails,
    // So that an admin who leaves can be removed by another. Any admin can then demote or disable
    // the rest, so say that in your README.
    top_role: Role.admin.rank(),
  },
}

pub State is saved_state.Stored {
  keeps_members = true
  keeps_jobs = true
  staff_role = Role.artist.rank()  // The lowest rank for an export that takes `Staff`.

  // This runs after every change, and nothing is saved if a rule is broken. `stet prove` shows that
  // no mutation can break a rule that has a `proved require`.
  fn rules(before: State, after: State, edit tx: saved_state.Tx) {
    // A new table won't compile until it's listed here.
    State { names, drafts, puzzles } = after

    only_own_name = names.all_changes(before.names, (member_id, _, _) => member_id == tx.user_id)
    tx.guard_rule(
      "only an artist can set someone else's name",
      only_own_name or tx.role >= Role.artist.rank(),
    )

    only_own_drafts = drafts.all_changes(before.drafts, (key, _, _) => key.0 == tx.user_id)
    kept_drafts = tx.keeps_rule("only its artist changes a draft", only_own_drafts)
    proved require kept_drafts

    is_by_artist = puzzles.all_new_values(
      before.puzzles,
      puzzle => puzzle.artist_id,
      id => { id == tx.user_id and tx.role >= Role.artist.rank() },
    )
    kept_artists = tx.keeps_rule("only an artist publishes, in their own name", is_by_artist)
    proved require kept_artists
  }
}
