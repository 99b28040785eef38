// A call may arrive long after it was sent, and mustn't undo what its sender has chosen, begun or
// typed since (rule 23 in NOTES.md). So whatever ends after a call asks if they've moved on:
//
//     live sender = late_calls.sender()
//
//     <WatchedForm
//       sender={@sender}
//       on.submit={
//         sent = @sender.stamp()
//         await Server.publishing.rename(id, form)
//         if not @sender.has_moved_on(sent) { on.close() }
//       }
//     >

pub type Stamp { moves: Int }

// It counts moves, since choosing the same thing again is moving on too.
pub helper sender() {
  var moves = 0

  pub fn move_on() { @moves += 1 }
  pub fn stamp() -> Stamp { Stamp { moves: @moves } }
  pub fn has_moved_on(since: Stamp) -> Bool { @moves != since.moves }
}

// A form in which typing is moving on. While it's being sent, Stet keeps its keys back, and enters
// them afterward if it's still there. So it learns of typing from `on.keydown`, and from
// `on.beforeinput` only for an input method's.
pub view WatchedForm(sender: sender, children: view(), ...form) {
  <form
    on.keydown={if event.in_text_field and event.key.char_count() == 1 { sender.move_on() }}
    on.beforeinput={sender.move_on()}
    ...
  >
    children()
  </form>
}
