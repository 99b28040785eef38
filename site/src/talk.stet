// What the board and the panel beside it share: which thread is in view, any patch that's being
// chosen, and any comment that's being answered.
import ../../share/outline { Outline }
import ../../share/patch { Patch }
import ./board
import ./late_calls { Stamp }

pub type Choice = new_thread(Patch?) | widening(Patch) | reporting(comment_id: Text, area: Patch)

pub helper talk(outlines: List<Outline>, current_id: Str, on.visit: Text) {
  pub var choice: Choice? = none
  pub var answered_id: Text? = none
  pub var pointed_id = ""
  pub var shows_outlines = true

  // These let a late call end the choice or the answer that it was sent for, and leave a newer one.
  // Beginning a drag counts as choosing again, and so does typing in the choice's form.
  pub live chooser = late_calls.sender()
  pub live answerer = late_calls.sender()

  pub live all = outlines
  pub live current: Outline? = outlines.first_where(outline => outline.id == current_id)

  pub live thread_id: Text = current_id

  // Neither is true with no thread in view.
  pub live is_open = @current is some(outline) and outline.is_open()
  live is_closed = @current is some(outline) and not outline.is_open()

  // A thread goes with its last comment, which may be the one that's being answered.
  pub live is_answer_stranded = @current is none and @answered_id is not none

  pub live chosen: Patch? = match @choice {
    some(:new_thread(area)) => area
    // The patch may be widened meanwhile.
    some(:widening(area)) | some(:reporting(_, area)) => @current?.patch.joined(area)
    none => none
  }

  // The thread that was being widened may be removed meanwhile.
  task give_up_widening {
    run while @current is none and @choice is some(:widening(_))

    @choice = none
  }

  // The thread that was being reported in may be removed too, or close.
  task give_up_reporting {
    run while not @is_open and @choice is some(:reporting(_, _))

    @choice = none
  }

  // The choice ends when the address leaves its thread, or that closes.
  task give_up_answering {
    restart on current_id, @is_closed

    @answered_id = none
  }

  // Threads are lettered from the oldest, since numbers on the board would look like clues.
  pub fn letter_of(outline: Outline) -> Text { letters(outlines.count(it => it.id < outline.id)) }

  pub fn visit(id: Str) {
    cancel()
    @pointed_id = ""
    on.visit(id)
    Window.focus("talk")
  }

  pub fn leave_thread() { visit("") }
  pub fn point_at(id: Str) { @pointed_id = id }
  pub fn show_outlines(is_on: Bool) { @shows_outlines = is_on }

  pub fn cancel() {
    @choice = none
    @chooser.move_on()
  }

  // With none, the words in the reply box become a plain reply.
  pub fn answer(id: Text?) {
    @answered_id = id
    @answerer.move_on()
    Window.focus("reply")
    Window.scroll_into_view("reply-form")
  }

  pub fn end_answer(sent: Stamp) {
    if not @answerer.has_moved_on(sent) { @answered_id = none }
  }

  pub fn end_choice(sent: Stamp) {
    if not @chooser.has_moved_on(sent) { @choice = none }
  }

  pub fn begin(first: Choice) {
    @choice = first
    @chooser.move_on()
    board.focus_first_square()
  }

  // A patch only grows, so a widening or a report keeps the squares that it has.
  pub fn choose(area: Patch) {
    @chooser.move_on()
    @choice = match (@current, @choice) {
      (some(_), some(:reporting(comment_id, _))) => :reporting(comment_id, area)
      (some(outline), _) => :widening(outline.patch.joined(area))
      (none, _) => :new_thread(area)
    }
  }
}

// Gives A to Z, and then AA, AB and so on.
fn letters(position: Int) -> Text {
  last = "{Char(u8('A') + u8(position % 26))}"
  if position < 26 { last } else { letters(position / 26 - 1) + last }
}

expect [0, 25, 26, 27, 52].map(letters) == ["A", "Z", "AA", "AB", "BA"]
