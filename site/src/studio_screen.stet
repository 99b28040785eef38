// An artist's drafts. For anyone else the query is refused, and they get the error page.
import icons { Icon }
import router
import widgets/dialog
import ../../share/grid { max_side }
import ../../src/drafts
import ./layout { Field, Shell }
import ./thumbnail { Thumbnail }

view StudioScreen() at "/studio" in Shell {
  live mine = await Server.drafts.list()
  var is_beginning = false

  <title>"Studio"</title>
  <main class="flow">
    <header>
      <hgroup>
        <h1>"Studio"</h1><p>"Only you can see these drawings, until you publish them."</p>
      </hgroup>
      <button class="primary" on.click={@is_beginning = true}>
        <Icon name={icons.plus}/>"New drawing"
      </button>
    </header>
    if @mine.is_empty() {
      <div class="empty">
        <p>"You have no drafts."</p>
        <button on.click={await Server.drafts.add_samples()}>"Add some sample drawings"</button>
      </div>
    }
    <ul class="tiles">
      for draft in @mine {
        <li class="card">
          <Thumbnail marks={draft.picture}/>
          <h2><a href="/studio/{draft.id}">{draft.details.title}</a></h2>
          <small class="muted">"{draft.picture.width} × {draft.picture.height}"</small>
        </li>
      }
    </ul>
    if @is_beginning {
      <NewDrawing on.begin={router.push("/studio/{value}")} on.close={@is_beginning = false}/>
    }
  </main>
}

// Once it's been closed, its `on.begin` does nothing, so a late call moves nobody.
view NewDrawing(on.begin: Text, on.close) {
  <dialog.Dialog aria-label="Begin a drawing" on.close={on.close()}>
    <form
      on.submit={
        id = await Server.drafts.begin(form)
        on.begin(id)
      }
    >
      <h2>"Begin a drawing"</h2>
      <Field
        label="Title"
        name="title"
        placeholder="One that doesn't give it away"
        required
        autofocus
      />
      <div class="columns sizes">
        <Field label="Width" name="width" type="number" value="10" min="3" max={max_side}/>
        <Field label="Height" name="height" type="number" value="10" min="3" max={max_side}/>
      </div>
      <footer>
        <button type="button" on.click={on.close()}>"Cancel"</button>
        <button class="primary">"Start drawing"</button>
      </footer>
    </form>
  </dialog.Dialog>
}
