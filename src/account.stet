// Joining, signing in, and a user's own account.
import calls { Edit }
import error
import server/backend { Password, Session, Tx, User }
import ../share/joining { anyone_may_join }
import ./access
import ./account_mail
import ./roles { Role }
import ./state { database, State }

pub type UserName = state.UserName

// Every name goes through this on its way to a page. A direction control or a paragraph's end would
// reach past the name, even from inside a <bdi>, and turn the words that follow it.
pub fn fit_to_show(saved: Str) -> UserName {
  var shown = ""
  for char in saved.chars {
    match char {
      '\u{202a}'..='\u{202e}' | '\u{2066}'..='\u{2069}' => {}
      '\n' | '\r' | '\u{1c}'..='\u{1e}' | '\u{85}' | '\u{2029}' => shown.push(' ')
      else => shown.push_char(char)
    }
  }

  UserName.of(shown) else "\u{fffd}"  // It had nothing else.
}

// The name to show beside something that a person did.
pub fn name_or_blank(db: State, id: Str) -> Text {
  saved = db.names.get(id) else return ""
  fit_to_show(saved)
}

// The same name for a form to edit, which can't be blank.
fn name_or_panic(db: State, id: Str) -> UserName {
  fit_to_show(db.names.get(id) else panic("every account has a name"))
}

export query my_name(user: User, db: State) -> UserName { name_or_panic(db, user.id) }

// Joining, inviting and both kinds of renaming all save a name through this.
pub fn set_name(edit db: State, tx: Tx, id: Str, name: UserName) {
  if access.is_name_reserved(db, tx.members, id, name) {
    // The transaction that adds a user can't fail with `calls.invalid`.
    fail error.bad_request("An artist or an admin has that name. Choose another.")
  }

  db.names.put(id, name)
}

// Both kinds of renaming end here. Returns the new name as it's shown.
pub fn change_name(edit db: State, tx: Tx, id: Str, change: Edit<UserName>) -> UserName {
  name = change.over(name_or_panic(db, id))
  set_name(edit db, tx, id, name)
  fit_to_show(name)
}

export mutation rename(
  user: User,
  edit db: State,
  edit tx: Tx,
  change: Edit<UserName>,
) -> UserName {
  change_name(edit db, tx, user.id, change)
}

export query is_artist(user: User) -> Bool { user.role >= Role.artist.rank() }
export query is_admin(user: User) -> Bool { user.role >= Role.admin.rank() }

// The page calls this twice: the first call mails a code, and the second brings it. Without that, a
// stranger could take someone's address, and be given their records by staff who go by it. The
// function that's passed last runs in the transaction that adds the user. It can refuse them or
// save rows.
export mutation join(
  edit session: Session,
  name: UserName,
  email: Text,
  password: Password,
  code: Text?,
) by anyone {
  safe to repeat

  if not anyone_may_join { fail calls.forbidden("You need an invitation to join.") }
  account_mail.check_can_send()
  backend.sign_up_with_code(edit session, email, password, code, database, (draft, user) => {
    set_name(edit draft.state, draft.tx, user.id, name)
  })
}

export mutation sign_in(edit session: Session, email: Text, password: Password) by anyone {
  safe to repeat

  backend.sign_in(edit session, email, password, database)
}

export mutation change_password(
  edit session: Session,
  user: User,
  old_password: Password,
  new_password: Password,
) {
  backend.change_password(edit session, user, old_password, new_password, database, (_, _) => {})
}
