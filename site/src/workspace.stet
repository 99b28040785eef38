// A desk with a board on it, and a panel that's beside it if there's room. The desk stays in view
// while a long panel scrolls, so use the functions here to scroll to it.
import page

const workspace_id: HtmlName = "workspace"

pub view Workspace(desk: view(), panel: view()) {
  <div id={workspace_id} class="workspace">
    <div class="desk-holder">desk()</div>
    panel()
  </div>
}

// Shows the top of both the desk and the panel.
pub fn scroll_to_top() { Window.scroll_to(workspace_id) }

// Scrolls to an element on the desk, unless it's already in view.
pub action bring_into_view(id: HtmlName) {
  restart if running

  Window.scroll_into_view(id)
  await next_draw()

  // A tall desk that's staying beside a long panel won't move until the page is back at its place.
  if page.rect("#{id}") is some(box)
      and page.rect(".shell > header") is some(bar)
      and box.y < bar.y + bar.height {
    scroll_to_top()
    Window.scroll_into_view(id)
  }
}
