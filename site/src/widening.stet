// How a puzzle's artist widens the patch of the thread that's in view.
import icons { Icon }
import ../../share/outline { Outline }
import ../../share/patch { Patch }
import ../../src/threads
import ./questions { confirm_widening }
import ./talk

pub view Widener(outline: Outline, whole: Patch, chat: talk.talk) {
  action widen(area: Patch) {
    skip if running

    if await confirm_widening(area) {
      sent = chat.chooser.stamp()
      await Server.threads.widen(outline.id, area)
      chat.end_choice(sent)
    }
  }

  if chat.choice is some(:widening(_)) and chat.chosen is some(area) {
    <div class="card stack">
      <strong role="status">"New outline: {area.phrase()}"</strong>
      <small class="muted">
        "Drag on the grid to take in the other squares that this conversation gives away."
      </small>
      <div class="row">
        <button class="primary" disabled={area == outline.patch} on.click={widen(area)}>
          "Widen"
        </button>
        <button on.click={chat.choose(whole)}>"Whole picture"</button>
        <button class="ghost end" on.click={chat.cancel()}>"Cancel"</button>
      </div>
    </div>
  } else if outline.patch != whole {
    <button class="small" on.click={chat.begin(:widening(outline.patch))}>
      <Icon name={icons.expand}/>"Widen the outline"
    </button>
  }
}
