// What the screens share.
import icons { Icon }
import router
import widgets/dialog
import widgets/toasts
import ../../src/account
import ./sheet
import ./sign_in { SignInAgain }

// Goes around every screen.
view Layout(children: view()) {
  <title>"Measure for a New Pane"</title>
  if Server.session_ended { <SignInAgain/> }

  // An invisible screen keeps its typing and its scroll position.
  <div class.signed-out={Server.session_ended}>
    children()
    <dialog.ConfirmDialog/>
    <toasts.ToastList/>
  </div>

  // The last title wins, and the screen's may be private.
  if Server.session_ended { <title>"Sign in again"</title> }
}

// The bar along the top. Each screen in this layout draws its own <main>.
pub view Shell(children: view()) in Layout {
  live me = await Server.account.me()

  task live { await Server.follow_changes() }

  <div class="shell">
    <header>
      <a class="brand" href="/"><Icon name={icons.grid_2x2}/>"New Pane"</a>
      <nav>
        if @me?.is_glazier == true {
          <NavLink to="/bench"><Icon name={icons.drafting_compass}/>"Bench"</NavLink>
        }
        <NavLink to="/"><Icon name={icons.ruler}/>"Measure"</NavLink>
        <NavLink to="/panes"><Icon name={icons.layers}/>"My panes"</NavLink>
        if @me?.is_glazier == true {
          <NavLink to="/people"><Icon name={icons.users}/>"People"</NavLink>
        }
      </nav>
      <div class="row">
        if @me is some(me) {
          <a class="account-link" href="/account">{me.name}</a>
          <button class="ghost" on.click={sign_out()}>"Sign out"</button>
        } else {
          <a href="/sign-in">"Sign in"</a>
        }
      </div>
    </header>
    children()
  </div>
}

// The next person at this device shouldn't find a sheet that was never sent.
fn sign_out() {
  sheet.discard()
  Server.sign_out("/")
}

// For a screen that's just a form or a short list.
pub view Narrow(children: view()) in Shell { <main class="flow narrow">children()</main> }

view NavLink(to: Href, children: view()) {
  live is_current = "/{router.segments().first() else ""}" == "{to}"

  <a href={to} aria-current={if @is_current { "page" }}>
    children()
  </a>
}

// An input and its label. If what's typed is refused, Stet puts the reason after the label, inside
// the div.
pub view Field(label: Str, ...input) {<div><label>{label} <input .../></label></div>}
