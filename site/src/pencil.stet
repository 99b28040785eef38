// Draws on a grid that the server keeps, for a solver or the artist. A stroke shows at once, and is
// saved straight away. If that fails it stays on the screen, to be sent with the next one.
import icons { Icon }
import router
import extra/undo
import ../../share/grid { Change, Grid }

pub helper pencil(saved: Grid, on.save: List<Change>) {
  var unsaved: List<Change> = []
  var history = undo.History<Grid>.new()
  var last_drawn: Grid? = none

  pub live marks = preview(saved, @unsaved)
  pub live is_saved = @unsaved.is_empty()
  pub live is_saving = save.running

  // If another device has changed the grid, going back a step would wipe out its work too.
  live is_history_current = @last_drawn == @marks
  pub live can_undo = @is_history_current and @history.can_undo()
  pub live can_redo = @is_history_current and @history.can_redo()

  pub fn draw(next: Grid) {
    if next == @marks { return }
    if not @is_history_current { @history.clear() }
    @history.record(@marks)
    show(next)
  }

  pub fn step_back() {
    var next = copy @marks
    if @can_undo and @history.undo(edit next) { show(next) }
  }

  pub fn step_forward() {
    var next = copy @marks
    if @can_redo and @history.redo(edit next) { show(next) }
  }

  fn show(next: Grid) {
    @unsaved.append(@marks.changes_to(next))
    @last_drawn = next
    save()
  }

  pub action save() {
    queue if running

    count = @unsaved.size
    if count == 0 { return }
    await on.save(inside(saved, @unsaved))
    @unsaved.remove_range(0, count)
  }

  task guard_unsaved_marks {
    run while not @is_saved

    await router.ask_before_leaving("Your latest marks haven't been saved. Leave anyway?")
  }
}

pub fn preview(marks: Grid, changes: [Change]) -> Grid {
  marks.changed(inside(marks, changes)) else panic("those are all inside")
}

// A draft may have been cropped since a stroke was drawn.
fn inside(marks: Grid, changes: [Change]) -> List<Change> {
  changes.filter(change => marks.has(change.square))
}

pub view UndoButtons(pad: pencil) {
  <button
    class="ghost icon"
    aria-label="Undo"
    data-tip="Undo"
    disabled={not pad.can_undo}
    on.click={pad.step_back()}
  >
    <Icon name={icons.undo_2}/>
  </button>
  <button
    class="ghost icon"
    aria-label="Redo"
    data-tip="Redo"
    disabled={not pad.can_redo}
    on.click={pad.step_forward()}
  >
    <Icon name={icons.redo_2}/>
  </button>
}

pub view SaveStatus(pad: pencil) {
  <div class="row end">
    if pad.is_saved {
      <span class="status success">"Saved"</span>
    } else if pad.is_saving {
      <span class="status">"Saving"</span>
    } else {
      <span class="status danger">"Not saved"</span>
      <button class="small" on.click={pad.save()}>"Save now"</button>
    }
  </div>
}
