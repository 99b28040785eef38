// One puzzle.
import ../../src/solving { Finishers, Sheet }
import ./desk { Desk, Tool }
import ./layout { Shell }
import ./pencil

view PuzzleScreen(id: Text) at "/puzzles/{id}" in Shell {
  live sheet = await Server.solving.sheet(id)
  live finishers = await Server.solving.finishers(id)
  live pad = pencil.pencil(@sheet.marks, on.save: await Server.solving.save_marks(id, value))
  var tool = Tool.fill

  <title>{@sheet.title}</title>
  <main class="flow">
    <Heading sheet={@sheet} finishers={@finishers}/>
    <div class="workspace">
      <Desk sheet={@sheet} pad={@pad} tool={edit @tool}/>
    </div>
  </main>
}

view Heading(sheet: Sheet, finishers: Finishers) {
  <hgroup>
    <h1>{sheet.title}</h1>
    <p>
      "By {sheet.artist} · {sheet.marks.width} × {sheet.marks.height} · "
      <span data-tip={sheet.difficulty.meaning}>{sheet.difficulty.label}</span>
      " · {solved_by(finishers)}"
    </p>
  </hgroup>
}

fn solved_by(finishers: Finishers) -> Text {
  if finishers.count == 0 { return "Nobody has solved it yet" }
  others = finishers.count - finishers.names.size
  named = "Solved by {finishers.names.join(", ")}"
  if others == 0 { named } else { "{named} and {others} more" }
}
