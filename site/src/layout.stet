// The frames that go around the screens.
import avatar { Avatar }
import icons { Icon }
import router
import widgets/dialog
import widgets/toasts
import widgets/tooltips
import ../../src/account
import ../../src/board
import ./sign_in { SignInAgain }

// Goes around every screen.
pub view Layout(children: view()) {
  <title>"Heating Aid"</title>
  if Server.session_ended { <SignInAgain/> }

  // An invisible screen keeps its typing and its scroll position.
  <div class.signed-out={Server.session_ended}>children()</div>

  // The last title wins, and the screen's may be private.
  if Server.session_ended { <title>"Sign in again"</title> }
}

// Goes around the screens that need no account.
pub view Lobby(children: view()) in Layout { <Entrance>children()</Entrance> }

pub view Entrance(children: view()) {
  <main class="flow narrow entrance">
    <p class="brand"><Icon name={icons.flame}/>"Heating Aid Appointments"</p>
    children()
  </main>
}

// Goes around the office's screens.
pub view Shell(children: view()) in Layout {
  live me = await Server.account.me()
  live counts = await Server.board.counts()

  task live { await Server.follow_changes() }

  <div class="shell side">
    <header>
      <a class="brand" href="/"><Icon name={icons.flame}/>"Heating Aid"</a>
      <nav>
        <NavLink section="" count={@counts.waiting}>
          <Icon name={icons.list_ordered}/>"Waiting"
        </NavLink>
        <NavLink section="phone" count={@counts.to_phone}>
          <Icon name={icons.phone}/>"To phone"
        </NavLink>
        <NavLink section="book"><Icon name={icons.calendar_days}/>"Interviews"</NavLink>
        <NavLink section="cases"><Icon name={icons.search}/>"Cases"</NavLink>
        <NavLink section="weather"><Icon name={icons.snowflake}/>"Weather"</NavLink>
        if @me.is_supervisor {
          <NavLink section="people"><Icon name={icons.users}/>"People"</NavLink>
          <NavLink section="settings"><Icon name={icons.settings}/>"Settings"</NavLink>
        }
      </nav>
      <div class="row">
        <a class="me" href="/account" aria-label="Your account">
          <Avatar name={@me.name}/>
          <span class="wide-only">{@me.name}</span>
        </a>
        <button
          class="ghost icon end"
          aria-label="Sign out"
          data-tip="Sign out"
          on.click={Server.sign_out("/")}
        >
          <Icon name={icons.log_out}/>
        </button>
      </div>
    </header>
    // Office computers are shared, so what's typed about a household isn't kept on them. This stops
    // the page from keeping it, and `autocomplete="off"` on each form stops the browser.
    <main class="flow" data-never-store="">children()</main>
  </div>
  <dialog.ConfirmDialog/>
  <toasts.ToastList/>
  <tooltips.Tooltips/>
}

view NavLink(section: Str, count: Int = 0, children: view()) {
  live is_current = (router.segments().first() else "") == section

  <a
    href={if section.is_empty() { "/" } else { "/{section}" }}
    aria-current={if @is_current { "page" }}
  >
    children()
    if count > 0 { <span class="badge end">"{count}"</span> }
  </a>
}

// An input and its label. If what's typed is refused, Stet puts the reason after the label, inside
// the div.
pub view Field(label: Str, hint: Str? = none, ...input) {
  <div>
    <label>{label} <input aria-description={hint} .../></label>
    if hint is some(text) { <small class="hint">{text}</small> }
  </div>
}
