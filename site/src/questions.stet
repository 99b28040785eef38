// The questions that a thread and the Reports screen both ask. Each returns true for yes.
import widgets/dialog
import ../../share/patch { Patch }

pub fn confirm_removal(author: Str) -> Bool {
  await dialog.confirm(
    "Remove {author}'s comment?",
    detail: "Any replies to it will stay.",
    accept: "Remove it",
    is_destructive: true,
  )
}

pub fn confirm_widening(area: Patch) -> Bool {
  await dialog.confirm(
    "Widen to {area.phrase()}?",
    detail: "It closes to anyone who hasn't solved the new squares, and can't be narrowed again.",
    accept: "Widen for good",
  )
}
