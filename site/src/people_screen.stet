// The artists' list of accounts. For anyone else the query is refused, and they get the error page.
import editing { Draft }
import icons { Icon }
import extra/data_table
import widgets/dialog
import widgets/menus
import ../../src/account { UserName }
import ../../src/people { Person }
import ../../src/roles { Role }
import ./late_calls { WatchedForm }
import ./layout { Field, Shell }

view PeopleScreen() at "/people" in Shell {
  live everyone = await Server.people.list()
  live is_admin = await Server.account.is_admin()
  live columns = [
    data_table.column("name", "Name"),
    data_table.column("email", "Email"),
    data_table.column("role", "Role"),
    data_table.actions_column("Actions"),
  ]
  live table = data_table.table(@everyone, person => person.id, @columns)
  var renaming_id: Text? = none

  <title>"People"</title>
  <main class="flow">
    <h1>"People"</h1>
    <div class="workspace">
      <div class="stack">
        <data_table.Search table={@table}/>
        <data_table.Table table={@table} label="Accounts">
          view cell(person, field) {
            if field == "actions" {
              if person.may_change {
                <PersonMenu
                  person={person}
                  is_admin={@is_admin}
                  on.rename={@renaming_id = person.id}
                />
              }
            } else {
              "{@table.cell_text(person, field)} "
            }
            if field == "role" and person.is_invited { <span class="badge">"Invited"</span> }
            if field == "role" and person.is_disabled {
              <span class="badge danger">"Disabled"</span>
            }
          }
        </data_table.Table>
        <data_table.Footer table={@table}/>
      </div>
      <InvitationForm is_admin={@is_admin}/>
    </div>
    if @everyone.first_where(it => it.id == @renaming_id) is some(person)
        and UserName.of(person.name) is some(name) {
      <RenameDialog
        key={person.id}
        person={person}
        saved_name={name}
        on.close={@renaming_id = none}
      />
    }
  </main>
}

view InvitationForm(is_admin: Bool) {
  <form
    class="card"
    on.submit={
      await Server.people.invite(form)
      form.reset()
    }
  >
    <h2>"Invite someone"</h2>
    <Field label="Their name" name="name" required autocomplete="off"/>
    <Field label="Their email" name="email" type="email" required autocomplete="off"/>
    <label>
      "Their role"
      <select name="role">
        for role in Role.all.filter(it => is_admin or it is :solver) key role {
          <option value={role}>{role.name}</option>
        }
      </select>
    </label>
    if is_admin {
      <p class="muted">"An admin can demote or disable any other admin, including you."</p>
    }
    <button class="primary">"Invite"</button>
  </form>
}

view PersonMenu(person: Person, is_admin: Bool, on.rename) {
  <menus.Menu class="ghost icon small" aria-label="Manage {person.email}">
    view label() { <Icon name={icons.ellipsis}/> }
    <menus.MenuItem on.click={on.rename()}>"Rename"</menus.MenuItem>
    for role in Role.all.filter(it => is_admin and it != person.role) key role {
      <menus.MenuItem on.click={await Server.people.set_role(person.id, role)}>
        "Make {role.name}"
      </menus.MenuItem>
    }
    <menus.MenuItem on.click={await Server.people.set_disabled(person.id, not person.is_disabled)}>
      if person.is_disabled { "Enable" } else { "Disable" }
    </menus.MenuItem>
    if person.is_invited {
      <menus.MenuItem on.click={await Server.people.withdraw(person.id)}>
        "Withdraw invitation"
      </menus.MenuItem>
    }
  </menus.Menu>
}

view RenameDialog(person: Person, saved_name: UserName, on.close) {
  var name = Draft.of(saved_name)
  live sender = late_calls.sender()

  <dialog.Dialog aria-label="Rename {person.email}" on.close={on.close()}>
    <WatchedForm
      edits={edit @name}
      key={person.id}
      sender={@sender}
      on.submit={
        sent = @sender.stamp()
        await Server.people.rename(person.id, form)
        if not @sender.has_moved_on(sent) { on.close() }
      }
    >
      <h2>"Rename {person.email}"</h2>
      <Field label="New name" value={edit @name} required autocomplete="off"/>
      <footer>
        <button type="button" on.click={on.close()}>"Cancel"</button>
        <button class="primary">"Save"</button>
      </footer>
    </WatchedForm>
  </dialog.Dialog>
}
