// What the screens share.
import avatar { Avatar }
import icons { Icon }
import router
import widgets/dialog
import widgets/toasts
import widgets/tooltips
import ../../src/account
import ../../src/deciding
import ./sign_in { SignInAgain }

// Goes around every screen, including the sign-in form.
pub view Layout(children: view()) {
  <title>"Solved Squares"</title>
  if Server.session_ended { <SignInAgain/> }

  // An invisible screen keeps its typing and its scroll position.
  <div class.signed-out={Server.session_ended}>children()</div>

  // The last title wins, and the screen's may be private.
  if Server.session_ended { <title>"Sign in again"</title> }
}

// Goes around the screens that need an account.
pub view Shell(children: view()) in Layout {
  live name = await Server.account.my_name()
  live is_artist = await Server.account.is_artist()
  live held_count = await Server.deciding.count()
  live section: Text = router.segments().first() else "puzzles"

  task live { await Server.follow_changes() }

  <div class="shell">
    <header>
      <a class="brand" href="/"><Icon name={icons.grid_2x2_check}/>"Solved Squares"</a>
      <nav>
        <a href="/" aria-current={if @section == "puzzles" { "page" }}>
          <Icon name={icons.layout_grid}/>"Puzzles"
        </a>
        if @held_count is some(count) {
          <a href="/reports" aria-current={if @section == "reports" { "page" }}>
            <Icon name={icons.flag}/>"Reports"
            if count > 0 { " " <span class="badge news">"{count}"</span> }
          </a>
        }
        if @is_artist {
          <a href="/studio" aria-current={if @section == "studio" { "page" }}>
            <Icon name={icons.brush}/>"Studio"
          </a>
          <a href="/people" aria-current={if @section == "people" { "page" }}>
            <Icon name={icons.users}/>"People"
          </a>
        }
        <a href="/account" aria-current={if @section == "account" { "page" }}>
          <Icon name={icons.user_round}/>"Account"
        </a>
      </nav>
      <div class="row">
        <Avatar name={@name} title={@name}/>
        <button class="ghost small" on.click={Server.sign_out("/")}>"Sign out"</button>
      </div>
    </header>
    children()
  </div>
  <dialog.ConfirmDialog/>
  <toasts.ToastList/>
  <tooltips.Tooltips/>
}

// Goes around a form that a visitor may use.
pub view FormLayout(children: view()) in Layout { <main class="flow narrow">children()</main> }

// An input and its label. If what's typed is refused, Stet puts the reason after the label, inside
// the div.
pub view Field(label: Str, ...input) {<div><label>{label} <input .../></label></div>}
