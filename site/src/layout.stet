// The frames that go around the screens.
import avatar { Avatar }
import icons { Icon }
import router
import widgets/dialog
import widgets/toasts
import ../../src/account
import ./lasting_question { LastingQuestion }
import ./sign_in { SignInAgain }
import ./welcome { Welcome }

// Goes around every screen.
pub view Layout(children: view()) {
  <title>"Developer Days"</title>
  if Server.session_ended { <SignInAgain/> }

  // An invisible screen keeps its typing and its scroll position.
  <div class.signed-out={Server.session_ended}>
    children()
    <dialog.ConfirmDialog/>
    <LastingQuestion/>
    <toasts.ToastList/>
  </div>

  // The last title wins, and the screen's may be private.
  if Server.session_ended { <title>"Sign in again"</title> }
}

// Goes around the screens that a visitor may use.
pub view Entrance(children: view()) in Layout { <Welcome>children()</Welcome> }

// Goes around the screens that need an account.
pub view Shell(children: view()) in Layout {
  live me = await Server.account.me()

  // Shows what everyone else does as they do it.
  task live { await Server.follow_changes() }

  <div class="shell side">
    <header>
      <a class="brand" href="/"><Icon name={icons.blocks}/>"Developer Days"</a>
      <nav>
        <NavLink href="/"><Icon name={icons.house}/>"Overview"</NavLink>
        <NavLink href="/requests"><Icon name={icons.layout_grid}/>"Board"</NavLink>
        <NavLink href="/queue"><Icon name={icons.list_ordered}/>"Queue"</NavLink>
        <NavLink href="/departments"><Icon name={icons.building_2}/>"Departments"</NavLink>
        if @me.allowed.has(:manage) {
          <NavLink href="/people"><Icon name={icons.users}/>"People"</NavLink>
        }
      </nav>
      <div class="row whoami">
        <a href="/account" aria-label="Your account">
          <Avatar name={@me.name}/>
          <span class="wide-only">{@me.name}</span>
        </a>
        <button
          class="ghost icon"
          aria-label="Sign out"
          title="Sign out"
          on.click={Server.sign_out("/")}
        >
          <Icon name={icons.log_out}/>
        </button>
      </div>
    </header>
    <main class="flow">children()</main>
  </div>
}

// It's the current one on each screen whose path has the same first part.
view NavLink(href: Href, children: view()) {
  live is_current = "{href}" == "/{router.segments().first() else ""}"

  <a href={href} aria-current={if @is_current { "page" }}>
    children()
  </a>
}

// An input and its label. If what's typed is refused, Stet puts the reason after the label, inside
// the div.
pub view Field(label: Str, ...input) {<div><label>{label} <input .../></label></div>}
