// What can be done with a comment that someone can read.
import calls
import icons { Icon }
import widgets/dialog
import widgets/menus
import ../../src/comments { Readable }
import ./questions { confirm_removal }

pub view PostMenu(author: Text, body: Readable, on.answer, on.reword, on.report) {
  live decision = calls.deciding_on(body.comment)

  action remove() {
    skip if running

    if await confirm_removal(author) { await Server.comments.remove(@decision.seen) }
  }

  action remove_all() {
    skip if running

    if await dialog.confirm(
      "Remove all that {author} has written on this puzzle?",
      detail: "Other people's comments will stay. This can't be undone.",
      accept: "Remove them all",
      is_destructive: true,
    ) {
      await Server.comments.remove_all(body.comment.thread_id, body.comment.id)
    }
  }

  <menus.Menu class="ghost icon small end" aria-label="Options for {author}'s comment">
    view label() { <Icon name={icons.ellipsis}/> }
    <menus.MenuItem on.click={on.answer()}>"Answer this"</menus.MenuItem>
    if body.may_edit {
      <menus.MenuItem on.click={on.reword()}>"Edit"</menus.MenuItem>
    }
    if body.may_report {
      <menus.MenuItem on.click={on.report()}>"Report a spoiler"</menus.MenuItem>
    }
    if body.may_remove {
      <menus.MenuItem on.click={remove()}>"Remove"</menus.MenuItem>
    }
    if body.may_remove_all {
      <menus.MenuItem on.click={remove_all()}>"Remove all their comments"</menus.MenuItem>
    }
  </menus.Menu>
}
