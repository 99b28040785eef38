// A grid with its numbers. It reports drags, by pointer or keyboard, and leaves their meaning to
// its screen. Its children are laid over the squares. A picture's empty squares have no crosses.
import ../../share/clues { Clues, Run, runs }
import ../../share/grid { Grid, Mark, Square }
import ../../share/patch { Patch }
import ./drag { Drag, nearest_square, step }
import ./workspace

const first_square = Square { row: 0, column: 0 }

// The browser's numbers for a mouse's buttons. A finger's is the left's.
const left_button = 0
const right_button = 2

pub view Board(
  numbers: Clues,
  marks: Grid,
  is_picture: Bool,
  may_mark: Bool,
  edit dragging: Drag?,
  on.release: Drag,
  children: view(),
) {
  var last_touched = first_square
  var stroke_button: Int? = none  // This is none for a stroke that the keyboard began.

  // A draft may have been cropped since.
  live cursor = if marks.has(@last_touched) { @last_touched } else { first_square }

  fn drag_at(square: Square) -> Drag { Drag { from: square, to: square, may_mark } }

  fn press(square: Square, event: PointerEvent) {
    if not event.pen and event.button != left_button and event.button != right_button { return }
    @dragging = Drag { ..drag_at(square), is_crossing: event.button == right_button }
    @stroke_button = event.button
  }

  fn let_go() {
    @dragging = none
    @stroke_button = none
  }

  fn release() {
    stroke = copy @dragging
    let_go()
    if stroke is some(finished) { on.release(finished) }
  }

  fn move_cursor(to: Square, is_extending: Bool) {
    @dragging = if is_extending { Drag { ..(@dragging else drag_at(@cursor)), to } } else { none }
    @last_touched = to
    focus_square(to)
  }

  <div
    class="board"
    class.picture={is_picture}
    style.--columns={marks.width}
    style.--rows={marks.height}
  >
    <div class="column-clues">
      for i, clue in numbers.columns key i {
        <Clue id="column-{i}" clue={clue} line={marks.column(i)} is_current={i == @cursor.column}/>
      }
    </div>
    <div class="row-clues">
      for i, clue in numbers.rows key i {
        <Clue id="row-{i}" clue={clue} line={marks.row(i)} is_current={i == @cursor.row}/>
      }
    </div>
    <div
      class="squares"
      role="group"
      aria-label="Squares"
      on.contextmenu.prevent={}
      on.pointermove={
        button = @stroke_button else return

        // While another button is down, letting go of this one is only reported as a move.
        if event.button == button { return release() }
        so_far = @dragging else return
        to = nearest_square(event.x / event.width, event.y / event.height, marks)
        @dragging = Drag { ..so_far, to }
      }
      on.pointerup={if @stroke_button is not none { release() }}
      on.pointercancel={let_go()}
      on.keydown={
        if event.key is "Escape" | "Tab" { let_go() }
        next = step(@cursor, event.key, marks) else return
        event.prevent_default()
        move_cursor(next, event.shift)
      }
      on.keyup={if event.key == "Tab" { focus_square(@cursor) }}
    >
      for square in Patch.all_of(marks).squares() key (square.row, square.column) {
        mark = marks.at(square.row, square.column)
        <button
          id={square_id(square)}
          class="plain square"
          class.after-five-columns={square.column > 0 and square.column % 5 == 0}
          class.after-five-rows={square.row > 0 and square.row % 5 == 0}
          data-mark={mark.name}
          aria-label="Row {square.row + 1}, column {square.column + 1}: {mark.name}"
          aria-describedby="row-{square.row} column-{square.column}"
          tabindex={if square == @cursor { 0 } else { -1 }}
          on.focus={@last_touched = square}
          // An arrow key moves the cursor first, so this is the focus leaving in some other way.
          on.blur={if square == @cursor and @stroke_button is none { let_go() }}
          on.pointerdown={press(square, event)}
          // Having this handler makes the square follow the pointer, even off the board.
          on.pointermove={}
          on.click={
            // A key or a screen reader sends a click with no pointer events before it.
            if event.click_count > 0 { return }
            @dragging = @dragging else drag_at(square)
            release()
          }
        ></button>
      }
    </div>
    <div class="overlay">children()</div>
  </div>
}

fn square_id(square: Square) -> HtmlName { "square-{square.row}-{square.column}" }

// Gives a square the focus, and brings it into view.
fn focus_square(square: Square) {
  Window.focus(square_id(square))
  workspace.bring_into_view(square_id(square))
}

// On a phone, this also scrolls the board into view.
pub fn focus_first_square() { Window.focus(square_id(first_square)) }

// A line's numbers fade once the marks match them. That doesn't say that the marks are right.
view Clue(clue: [Run], line: [Mark], is_current: Bool, ...div) {
  <div class="clue" class.matched={runs(line) == clue} class.current={is_current} ...>
    if clue.is_empty() { <span>"0"</span> }
    for i, run in clue key i { <span class.two-digits={run > 9}>"{run} "</span> }
  </div>
}

// A frame round a patch, for a Board's children.
pub view Frame(area: Patch, children: view(), ...div) {
  <div
    class="frame"
    style.grid-row="{area.top + 1} / span {area.height()}"
    style.grid-column="{area.left + 1} / span {area.width()}"
    ...
  >
    children()
  </div>
}
