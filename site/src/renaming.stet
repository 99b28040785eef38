// How an artist mends the title of a published puzzle.
import editing { Draft }
import icons { Icon }
import widgets/dialog
import ../../src/publishing
import ../../src/solving { Sheet }
import ./layout { Field, is_typing }

pub view RenameButton(sheet: Sheet) {
  var is_open = false

  <button class="ghost" on.click={@is_open = true}><Icon name={icons.pencil}/>"Rename"</button>
  if @is_open {
    <RenameDialog key={sheet.id} sheet={sheet} on.close={@is_open = false}/>
  }
}

view RenameDialog(sheet: Sheet, on.close) {
  var title = Draft.of(sheet.title)
  var has_typed_since_save = false

  <dialog.Dialog aria-label="Rename this puzzle" on.close={on.close()}>
    <form
      edits={edit @title}
      key={sheet.id}
      on.keydown={if is_typing(event) { @has_typed_since_save = true }}
      on.beforeinput={@has_typed_since_save = true}
      on.submit={
        @has_typed_since_save = false
        await Server.publishing.rename(sheet.id, form)
        if not @has_typed_since_save { on.close() }
      }
    >
      <h2>"Rename this puzzle"</h2>
      <Field label="Title" value={edit @title} required/>
      <footer>
        <button type="button" on.click={on.close()}>"Cancel"</button>
        <button class="primary">"Save"</button>
      </footer>
    </form>
  </dialog.Dialog>
}
