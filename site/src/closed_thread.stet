// What someone sees of a thread whose patch they haven't solved.
import icons { Icon }
import widgets/dialog
import ../../share/grid { Grid }
import ../../share/outline { Outline }
import ../../share/patch { Patch }
import ../../src/comments

pub view ClosedThread(outline: Outline, marks: Grid) {
  <div class="empty">
    <Icon name={icons.lock}/>
    <p>
      "This opens when you've marked every square inside its outline correctly, the empty ones too."
    </p>
    <strong>{what_is_left(outline.patch, marks)}</strong>
  </div>
  <RemoveOwnButton key={outline.id} thread_id={outline.id}/>
}

// This goes by the solver's own marks, so it never says which of them is wrong.
pub fn what_is_left(area: Patch, marks: Grid) -> Text {
  blanks = area.squares().count(square => marks.at(square.row, square.column) == :blank)
  if blanks == 0 {
    "Something here isn't right yet"
  } else {
    "{blanks.with_noun("square", "squares")} left to mark"
  }
}

// An author can't be shown their comments to choose from, so this removes them all.
view RemoveOwnButton(thread_id: Text) {
  live has_own = Server.comments.has_own(thread_id)

  action remove() {
    skip if running

    if await dialog.confirm(
      "Remove all your comments from this conversation?",
      detail: "Other people's comments will stay. This can't be undone.",
      accept: "Remove them",
      is_destructive: true,
    ) {
      await Server.comments.remove_own(thread_id)
    }
  }

  if @has_own == true {
    <button class="small" on.click={remove()}>
      <Icon name={icons.trash_2}/>"Remove my comments"
    </button>
  }
}
