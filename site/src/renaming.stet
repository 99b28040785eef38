// How an artist mends the title of a published puzzle.
import editing { Draft }
import icons { Icon }
import widgets/dialog
import ../../src/publishing
import ../../src/solving { Sheet }
import ./late_calls { WatchedForm }
import ./layout { Field }

pub view RenameButton(sheet: Sheet) {
  var is_open = false

  <button class="ghost" on.click={@is_open = true}><Icon name={icons.pencil}/>"Rename"</button>
  if @is_open {
    <RenameDialog key={sheet.id} sheet={sheet} on.close={@is_open = false}/>
  }
}

view RenameDialog(sheet: Sheet, on.close) {
  var title = Draft.of(sheet.title)
  live sender = late_calls.sender()

  <dialog.Dialog aria-label="Rename this puzzle" on.close={on.close()}>
    <WatchedForm
      edits={edit @title}
      key={sheet.id}
      sender={@sender}
      on.submit={
        sent = @sender.stamp()
        await Server.publishing.rename(sheet.id, form)
        if not @sender.has_moved_on(sent) { on.close() }
      }
    >
      <h2>"Rename this puzzle"</h2>
      <Field label="Title" value={edit @title} required/>
      <footer>
        <button type="button" on.click={on.close()}>"Cancel"</button>
        <button class="primary">"Save"</button>
      </footer>
    </WatchedForm>
  </dialog.Dialog>
}
