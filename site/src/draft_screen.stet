// Where an artist draws a picture, sees whether it makes a fair puzzle, and publishes it.
import calls
import editing
import icons { Icon }
import router
import widgets/dialog
import ../../share/clues { Clues }
import ../../share/fairness { Verdict }
import ../../share/grid { Grid, max_side }
import ../../share/patch { Patch }
import ../../src/drafts { Draft }
import ../../src/publishing
import ./board { Board, Frame }
import ./drag { Drag }
import ./late_calls { WatchedForm }
import ./layout { Field, Shell }
import ./pencil { SaveStatus, UndoButtons, preview }
import ./thumbnail { Thumbnail }
import ./workspace { Workspace }

view DraftScreen(id: Text) at "/studio/{id}" in Shell {
  live draft = await Server.drafts.one(id)
  live pad = pencil.pencil(@draft.picture, on.save: await Server.drafts.paint(id, value))
  live verdict = fairness.judge(@draft.picture)
  var dragging: Drag? = none
  var is_editing = false
  live shown = if @dragging is some(stroke) { after_stroke(stroke) } else { @pad.marks }

  fn after_stroke(stroke: Drag) -> Grid {
    preview(
      @pad.marks,
      stroke.stroke(@pad.marks, if stroke.is_crossing { :empty } else { :filled }, :empty),
    )
  }

  <title>{@draft.details.title}</title>
  <main class="flow">
    <header>
      <hgroup>
        <h1>{@draft.details.title}</h1>
        <p>"Draft · {@draft.picture.width} × {@draft.picture.height}"</p>
      </hgroup>
      <button on.click={@is_editing = true}><Icon name={icons.pencil}/>"Edit details"</button>
    </header>
    <Workspace>
      view desk() {
        <div class="card desk">
          <div class="row toolbar"><UndoButtons pad={@pad}/><SaveStatus pad={@pad}/></div>
          <Board
            numbers={Clues(@shown)}
            marks={@shown}
            is_picture={true}
            may_mark={true}
            dragging={edit @dragging}
            on.release={@pad.draw(after_stroke(value))}
          >
            if @verdict is :unfair(squares) {
              for square in squares key (square.row, square.column) {
                <Frame class="guess" area={Patch.between(square, square)}>"?"</Frame>
              }
            }
          </Board>
          <small class="muted">
            "Drag to draw a line. Start on a filled square to rub one out."
          </small>
        </div>
      }
      view panel() {
        <Publisher draft={@draft} verdict={@verdict} is_saved={@pad.is_saved}/>
      }
    </Workspace>
    if @is_editing {
      <DetailsEditor key={id} draft={@draft} on.close={@is_editing = false}/>
    }
  </main>
}

view Publisher(draft: Draft, verdict: Verdict, is_saved: Bool) {
  live is_empty = draft.picture.count(:filled) == 0

  <aside class="card stack">
    <div class="preview"><Thumbnail marks={draft.picture}/></div>
    <div role="status">
      match verdict {
        :fair(_) if @is_empty => <p class="alert">
          "Draw something, and it will be test-solved here."
        </p>
        :fair(difficulty) => <p class="alert success">
          "Only this picture fits the numbers. {difficulty.meaning}"
        </p>
        :unfair(squares) => <p class="alert warning">
          "Solvers would have to guess the {squares.size} squares marked “?”. Try joining them up, or making longer runs."
        </p>
      }
    </div>
    <div class="note">
      <h2>"For those who finish"</h2>
      if draft.details.closing_note is some(note) {
        <p>{note}</p>
      } else {
        <p class="muted">
          "Add a closing note in the details. It becomes a comment on the whole grid."
        </p>
      }
    </div>
    <Decisions draft={draft} may_publish={not @is_empty and verdict is :fair(_) and is_saved}/>
  </aside>
}

view Decisions(draft: Draft, may_publish: Bool) {
  live decision = calls.deciding_on(draft)

  <div class="row">
    <button
      class="primary"
      disabled={not may_publish}
      on.click={
        detail = "Once it's published, the picture can never be changed or taken down."
        if await dialog.confirm(
          "Publish “{draft.details.title}”?",
          detail: detail,
          accept: "Publish for good",
        ) {
          id = await Server.publishing.publish(@decision.seen)
          router.replace("/puzzles/{id}")
        }
      }
    >
      "Publish"
    </button>
    <button
      class="ghost end"
      on.click={
        if await dialog.confirm(
          "Delete “{draft.details.title}”?",
          accept: "Delete",
          is_destructive: true,
        ) {
          await Server.drafts.delete(@decision.seen)
          router.replace("/studio")
        }
      }
    >
      "Delete draft"
    </button>
  </div>
}

view DetailsEditor(draft: Draft, on.close) {
  var details = editing.Draft.of(draft.details)
  live sender = late_calls.sender()

  <dialog.Dialog aria-label="Details" on.close={on.close()}>
    <WatchedForm
      edits={edit @details}
      key={draft.id}
      sender={@sender}
      on.submit={
        sent = @sender.stamp()
        await Server.drafts.update(draft.id, form)
        if not @sender.has_moved_on(sent) { on.close() }
      }
    >
      <h2>"Details"</h2>
      <Field label="Title" value={edit @details.title} required/>
      <div class="columns sizes">
        <Field label="Width" type="number" value={edit @details.width} min="3" max={max_side}/>
        <Field label="Height" type="number" value={edit @details.height} min="3" max={max_side}/>
      </div>
      <small class="muted">"A smaller size cuts off the right and the bottom for good."</small>
      <div>
        <label>
          "Closing note"
          <textarea
            rows="3"
            placeholder="What it shows, and why you drew it"
            value={edit @details.closing_note}
          ></textarea>
        </label>
      </div>
      <footer>
        <button type="button" on.click={on.close()}>"Cancel"</button>
        <button class="primary">"Save"</button>
      </footer>
    </WatchedForm>
  </dialog.Dialog>
}
