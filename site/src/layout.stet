// The frames around the screens.
import avatar { Avatar }
import icons { Icon }
import router
import widgets/dialog
import widgets/toasts
import ../../src/account
import ./sign_in { SignInAgain }
import ./signal { LostSignalNotice }

// Goes around every screen.
pub view Layout(children: view()) {
  <title>"Permission to Cross"</title>
  if Server.session_ended { <SignInAgain/> }
  <LostSignalNotice/>

  // An invisible screen keeps its typing and its scroll position.
  <div class.signed-out={Server.session_ended}>children()</div>
  <dialog.ConfirmDialog/>
  <toasts.ToastList/>

  // The last title wins, and the screen's may be private.
  if Server.session_ended { <title>"Sign in again"</title> }
}

// Goes around the screens that a visitor may see.
pub view Porch(children: view()) in Layout {
  <main class="flow narrow">children()</main>
}

// Goes around the screens that need an account.
pub view Shell(children: view()) in Layout {
  live me = await Server.account.me()

  task live { await Server.follow_changes() }

  <div class="shell">
    <header>
      <a class="brand" href="/"><Icon name={icons.fence}/>"Permission to Cross"</a>
      <nav>
        if @me.is_secretary {
          <NavLink section="desk"><Icon name={icons.stamp}/>"Release desk"</NavLink>
        }
        if not @me.holdings.is_empty() {
          <NavLink section="land"><Icon name={icons.tractor}/>"My land"</NavLink>
        }
        <NavLink section="walks"><Icon name={icons.footprints}/>"My walks"</NavLink>
        if @me.is_secretary {
          <NavLink section="holdings"><Icon name={icons.land_plot}/>"Holdings"</NavLink>
          <NavLink section="people"><Icon name={icons.users}/>"People"</NavLink>
        }
      </nav>
      <div class="row">
        <a href="/account" aria-label="Your account"><Avatar name={@me.name}/></a>
        <button class="ghost small" on.click={Server.sign_out("/")}>"Sign out"</button>
      </div>
    </header>
    <main class="flow">children()</main>
  </div>
}

view NavLink(section: Str, children: view()) {
  live is_current = router.segments().first() is some(first) and first == section

  <a href="/{section}" aria-current={if @is_current { "page" }}>
    children()
  </a>
}

// An input and its label. If what's typed is refused, Stet puts the reason after the label, inside
// the div.
pub view Field(label: Str, ...input) {<div><label>{label} <input .../></label></div>}
