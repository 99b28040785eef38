// The held comments on an artist's puzzles. For anyone else the query is refused.
import calls
import widgets/dialog
import ../../src/deciding { HeldComment }
import ./layout { Shell }
import ./questions { confirm_removal, confirm_widening }
import ./thumbnail { Thumbnail }

view ReportsScreen() at "/reports" in Shell {
  live all = await Server.deciding.list()

  <title>"Reports"</title>
  <main class="flow" tabindex="-1">
    <hgroup>
      <h1>"Reports"</h1>
      <p>
        "These comments are held as possible spoilers until you decide. The longest waiting is first."
      </p>
    </hgroup>
    if @all.is_empty() { <p class="empty">"No reports are waiting."</p> }
    for held in @all key held.case.comment_id { <HeldCard held={held}/> }
  </main>
}

view HeldCard(held: HeldComment) {
  live decision = calls.deciding_on(held.case)

  action widen() {
    skip if running

    if await confirm_widening(held.hold) { await Server.deciding.widen(@decision.seen) }
  }

  action remove() {
    skip if running

    if await confirm_removal(held.author) { await Server.deciding.remove(@decision.seen) }
  }

  action dismiss() {
    skip if running

    if await dialog.confirm(
      "Dismiss the reports on {held.author}'s comment?",
      detail: "It stops being held, and nobody can report it again until its words change.",
      accept: "Dismiss them",
    ) {
      await Server.deciding.dismiss(@decision.seen)
    }
  }

  <article class="card case" aria-label="{held.author}'s comment on {held.title}">
    <figure>
      <Thumbnail marks={held.picture} patches={[held.case.patch]} hold={held.hold}/>
      <figcaption>
        <span class="patch-key">"Patch: {held.case.patch.phrase()}"</span>
        <span class="hold-key">"Hold: {held.hold.phrase()}"</span>
      </figcaption>
    </figure>
    <div class="stack">
      <hgroup><h2>{held.title}</h2><p><bdi>{held.author}</bdi> " wrote:"</p></hgroup>
      <blockquote>{held.case.text}</blockquote>
      <ul class="list" aria-label="Reports">
        for report in held.reports {
          <li>
            <div>
              <strong>"Reported by " <bdi>{report.sender}</bdi></strong>
              <small>{report.area.label()}</small>
              if not report.note.is_blank() { <p class="note">{report.note}</p> }
            </div>
          </li>
        }
      </ul>
      <div class="row">
        <button on.click={widen()}>"Widen to the hold"</button>
        <button on.click={remove()}>"Remove the comment"</button>
        <button on.click={dismiss()}>"Dismiss reports"</button>
        <a class="end" href="/puzzles/{held.puzzle_id}?thread={held.case.thread_id}">
          "Open the conversation"
        </a>
      </div>
    </div>
  </article>
}
