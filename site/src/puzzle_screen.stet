// One puzzle, and the talk about it.
import icons { Icon }
import widgets/shortcuts
import widgets/toasts
import ../../share/grid { Change }
import ../../src/reports
import ../../src/solving { Finishers, Sheet }
import ../../src/threads
import ./desk { Desk, Tool }
import ./help { Help, Shortcut }
import ./layout { Shell }
import ./pencil
import ./renaming { RenameButton }
import ./talk
import ./talk_panel { TalkPanel }
import ./workspace { Workspace }

// The thread is in the address, so that a link to it can be shared.
view PuzzleScreen(id: Text, edit thread: Text = "") at "/puzzles/{id}" in Shell {
  live sheet = await Server.solving.sheet(id)
  live finishers = await Server.solving.finishers(id)
  live outlines = await Server.threads.list(id)
  live sent = await Server.reports.mine(id)
  live pad = pencil.pencil(@sheet.marks, on.save: await save_marks(value))
  live chat = talk.talk(@outlines, @thread, on.visit: @thread = value)
  var tool = Tool.fill
  var shows_help = false
  var keys = shortcuts.Listener()

  fn save_marks(changes: List<Change>) {
    closed = @outlines.filter(it => not it.is_open()).map(it => it.id)
    await Server.solving.save_marks(id, changes)
    opened = @outlines.count(it => it.is_open() and closed.has(it.id))
    if opened > 0 {
      toasts.show(
        "You've opened {opened.with_noun("conversation", "conversations")}.",
        kind: :success,
      )
    }
  }

  fn run(shortcut: Shortcut) {
    match shortcut {
      :fill => @tool = :fill
      :cross => @tool = :cross
      :undo => @pad.step_back()
      :redo => @pad.step_forward()
      :help => @shows_help = true
    }
  }

  <title>{@sheet.title}</title>
  <main class="flow" on.keydown={if @keys.press(event, help.commands) is some(it) { run(it) }}>
    <header>
      <Heading sheet={@sheet} finishers={@finishers}/>
      if @sheet.standing == :artist { <RenameButton sheet={@sheet}/> }
      <button class="ghost" on.click={@shows_help = true}>
        <Icon name={icons.lightbulb}/>"How to play"
      </button>
    </header>
    <Workspace>
      view desk() {
        <Desk key={id} sheet={@sheet} pad={@pad} chat={@chat} tool={edit @tool}/>
      }
      view panel() { <TalkPanel sheet={@sheet} sent={@sent} chat={@chat}/> }
    </Workspace>
    if @shows_help { <Help on.close={@shows_help = false}/> }
  </main>
}

view Heading(sheet: Sheet, finishers: Finishers) {
  <hgroup>
    <h1>{sheet.title}</h1>
    <p>
      "By " <bdi>{sheet.artist}</bdi> " · {sheet.marks.width} × {sheet.marks.height} · "
      <span tabindex="0" data-tip={sheet.difficulty.meaning}>{sheet.difficulty.label}</span>
      " · " <SolvedBy finishers={finishers}/>
    </p>
  </hgroup>
}

view SolvedBy(finishers: Finishers) {
  if finishers.count == 0 { "Nobody has solved it yet" } else { "Solved by " }
  for i, name in finishers.names key i {
    if i > 0 { ", " }
    <bdi>{name}</bdi>
  }

  others = finishers.count - finishers.names.size

  if others > 0 { " and {others} more" }
}
