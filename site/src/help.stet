// The rules of the game, and its keyboard shortcuts.
import widgets/dialog
import widgets/shortcuts { Command }

pub type Shortcut = fill | cross | undo | redo | help

pub const commands: List<Command<Shortcut>> = [
  Command { id: Shortcut.fill, label: "Fill squares", keys: "f" },
  Command { id: Shortcut.cross, label: "Mark squares as empty", keys: "x" },
  Command { id: Shortcut.undo, label: "Undo a stroke", keys: "mod+z" },
  Command { id: Shortcut.redo, label: "Redo a stroke", keys: "mod+shift+z" },
  Command { id: Shortcut.help, label: "Show this help", keys: "?" },
]

pub view Help(on.close) {
  <dialog.Dialog aria-label="How to play" on.close={on.close()}>
    <div class="stack">
      // If the focus began at the button, a phone would scroll past the first lines.
      <h2 tabindex="-1" autofocus>"How to play"</h2>
      <p>
        <strong>"Read the numbers. "</strong>
        "“3 1” means three filled squares, at least one empty one, and then one more filled square. "
        "Only one picture fits all the rows and columns."
      </p>
      <p>
        <strong>"Mark the squares. "</strong>
        "Click or drag to mark them, and again to rub them out. A right click marks them as empty. "
        "On a keyboard, move with the arrows, hold Shift to take in several, and press Space."
      </p>
      <p>
        <strong>"Join the talk. "</strong>
        "A dashed outline is a conversation that's waiting. It opens once every square inside is "
        "marked correctly, the empty ones too."
      </p>
      <p>
        <strong>"Answer a comment. "</strong>
        "Choose “Answer this” from its menu, and its first words are quoted above your reply. Press a "
        "quotation to go to its comment."
      </p>
      <p>
        <strong>"Report a spoiler. "</strong>
        "If a comment gives away more than its outline, choose “Report a spoiler” from its menu, and "
        "drag out the squares that it gives away. It's then held from anyone who hasn't solved them, "
        "until the artist widens the outline, removes the comment or dismisses the report."
      </p>
      <p>
        <strong>"Follow your reports. "</strong>
        "They're listed under the conversations, where you can withdraw one that's waiting. You can "
        "have five waiting on a puzzle, and only the artist sees your name and your note."
      </p>
      <shortcuts.Sheet commands={commands} class="wide-only"/>
      <button class="primary" on.click={on.close()}>"Got it"</button>
    </div>
  </dialog.Dialog>
}
