// A puzzle's board, with the tools for solving it.
import icons { Icon }
import widgets/dialog
import ../../share/clues { Clues }
import ../../share/grid { Grid, Mark }
import ../../src/solving { Sheet }
import ./board { Board }
import ./drag { Drag }
import ./outlines { Outlines }
import ./pencil { SaveStatus, UndoButtons, preview }
import ./talk

pub type Tool = fill | cross

pub view Desk(sheet: Sheet, pad: pencil.pencil, chat: talk.talk, edit tool: Tool) {
  var dragging: Drag? = none
  live is_solving = not pad.is_saved or sheet.standing is :not_started | :solving
  live is_drawing = @is_solving and chat.choice is none

  // Someone who has nothing left to mark can begin a comment just by dragging.
  live is_choosing = chat.choice is not none or (not @is_solving and chat.current is none)
  live shown = if @is_drawing and @dragging is some(stroke) {
    after_stroke(stroke)
  } else {
    pad.marks
  }

  task count_drag_as_choice {
    run while @is_choosing and @dragging is not none

    chat.chooser.move_on()
  }

  fn after_stroke(stroke: Drag) -> Grid {
    mark: Mark = if stroke.is_crossing or @tool == :cross { :empty } else { :filled }
    preview(pad.marks, stroke.stroke(pad.marks, mark, :blank))
  }

  fn finish(stroke: Drag) {
    if @is_drawing { pad.draw(after_stroke(stroke)) }
    if @is_choosing { chat.choose(stroke.patch()) }
  }

  <div class="card desk">
    <div class="above-board">
      if @is_drawing {
        <Toolbar pad={pad} tool={edit @tool}/>
      } else if chat.choice is not none {
        <p class="alert primary" role="status">
          if chat.choice is some(:reporting(_, _)) {
            "Drag across the squares that the comment gives away."
          } else {
            "Drag across the squares that the comment is about."
          }
        </p>
        if not pad.is_saved { <SaveStatus pad={pad}/> }
      } else if sheet.standing == :finished {
        <p class="alert success" role="status">
          "Selamat! You've solved it, and every comment is open."
        </p>
      } else {
        <p class="alert">"This is your picture. Solvers start from its numbers."</p>
      }
    </div>
    <Board
      numbers={sheet.clues}
      marks={@shown}
      is_picture={not @is_solving}
      may_mark={@is_drawing}
      dragging={edit @dragging}
      on.release={finish(value)}
    >
      <Outlines chat={chat} dragged={if @is_choosing { @dragging?.patch() } else { none }}/>
    </Board>
    if @is_solving and Clues(pad.marks) == sheet.clues and pad.marks.count(:blank) > 0 {
      <p class="alert primary">"Every number matches. Cross out the empty squares to finish."</p>
    }
    if sheet.standing != :artist { <Chores sheet={sheet} pad={pad}/> }
  </div>
}

view Toolbar(pad: pencil.pencil, edit tool: Tool) {
  <div class="row toolbar">
    <div class="segmented" role="group" aria-label="Tool">
      <button aria-pressed={@tool == :fill} on.click={@tool = :fill}>
        <Icon name={icons.paintbrush}/>"Fill"
      </button>
      <button aria-pressed={@tool == :cross} on.click={@tool = :cross}>
        <Icon name={icons.x}/>"Empty"
      </button>
    </div>
    <UndoButtons pad={pad}/>
    <SaveStatus pad={pad}/>
  </div>
}

// Changes to many squares at once.
view Chores(sheet: Sheet, pad: pencil.pencil) {
  live tidied = sheet.clues.cross_out_matched_lines(pad.marks)

  <div class="row">
    if sheet.standing != :finished {
      <button class="ghost small" disabled={@tidied == pad.marks} on.click={pad.draw(@tidied)}>
        <Icon name={icons.wand_sparkles}/>"Cross out finished lines"
      </button>
    }
    <button
      class="ghost small end"
      disabled={pad.marks.is_blank()}
      on.click={
        detail = "Your marks are rubbed out, and the comments close until you solve them again."
        if await dialog.confirm(
          "Start over?",
          detail: detail,
          accept: "Rub it all out",
          is_destructive: true,
        ) {
          pad.draw(Grid(sheet.marks.width, sheet.marks.height))
        }
      }
    >
      <Icon name={icons.rotate_ccw}/>"Start over"
    </button>
  </div>
}
