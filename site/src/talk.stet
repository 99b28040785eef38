// What the board and the panel beside it share: which thread is in view, and any patch that's being
// chosen.
import ../../share/patch { Patch }
import ../../src/threads { Outline }

pub type Choice = new_thread(Patch?)

pub helper talk(outlines: List<Outline>, current_id: Str, on.visit: Text) {
  pub var choice: Choice? = none
  pub var pointed_id = ""
  pub var shows_outlines = true

  pub live all = outlines
  pub live current: Outline? = outlines.first_where(outline => outline.id == current_id)

  pub live chosen: Patch? = match @choice {
    some(:new_thread(area)) => area
    none => none
  }

  // Threads are numbered from the oldest.
  pub fn number_of(outline: Outline) -> Int { outlines.count(other => other.id <= outline.id) }

  pub fn visit(id: Str) {
    @choice = none
    @pointed_id = ""
    on.visit(id)
    Window.focus("talk")
  }

  pub fn leave_thread() { visit("") }
  pub fn point_at(id: Str) { @pointed_id = id }
  pub fn show_outlines(is_on: Bool) { @shows_outlines = is_on }
  pub fn cancel() { @choice = none }

  // The focus goes to the board, which on a phone also scrolls it into view.
  pub fn begin(first: Choice) {
    @choice = first
    Window.focus("square-0-0")
  }

  pub fn choose(area: Patch) { @choice = :new_thread(area) }
}
