// What goes around the screens.
import avatar { Avatar }
import icons { Icon }
import router
import widgets/dialog
import widgets/toasts
import ../../src/account
import ../../src/log_lists
import ../../src/station
import ./sign_in { SignInAgain }

// Goes around every screen.
pub view Layout(children: view()) {
  <title>"As Aired"</title>
  if Server.session_ended { <SignInAgain/> }

  // An invisible screen keeps its typing and its scroll position.
  <div class.signed-out={Server.session_ended}>children()</div>
  <dialog.ConfirmDialog/>
  <toasts.ToastList/>

  // The last title wins, and the screen's may be private.
  if Server.session_ended { <title>"Sign in again"</title> }
}

// Goes around the screens that need no account.
pub view Doorway(children: view()) in Layout { <Porch>children()</Porch> }

pub view Porch(children: view()) {
  <div class="porch">
    <aside class="dark">
      <Icon name={icons.radio_tower}/>
      <p class="porch-name">"As Aired"</p>
      <p>
        "Log the sponsor mentions that you read. See which ones count, and what's left to make up."
      </p>
    </aside>
    <main class="stack">children()</main>
  </div>
}

// Goes around the screens that need an account.
pub view Shell(children: view()) in Layout {
  live me = await Server.account.me()
  live settings = await Server.station.settings()
  live to_do = await Server.log_lists.to_do()

  task live { await Server.follow_changes() }

  <div class="shell side">
    <header class="dark">
      <a class="brand" href="/">
        <Icon name={icons.radio_tower}/>
        {@settings?.name else "As Aired"}
      </a>
      <nav aria-label="Screens">
        <NavLink to="/"><Icon name={icons.mic}/>"The list"</NavLink>
        if @settings is not none {
          <NavLink to="/logs">
            <Icon name={icons.clipboard_list}/>
            "Logs"
            if not @to_do.is_empty() { <span class="count">{@to_do.size}</span> }
          </NavLink>
        }
        if @me.is_coordinator and @settings is not none {
          <NavLink to="/weeks"><Icon name={icons.calendar_check}/>"Weeks"</NavLink>
          <NavLink to="/sponsors"><Icon name={icons.handshake}/>"Sponsors"</NavLink>
          <NavLink to="/invoices"><Icon name={icons.receipt}/>"Invoices"</NavLink>
        }
        if @me.is_coordinator {
          <NavLink to="/people"><Icon name={icons.users}/>"People"</NavLink>
          <NavLink to="/station"><Icon name={icons.settings}/>"Station"</NavLink>
        }
      </nav>
      <div class="row me">
        <a href="/account" aria-label="Your account">
          <Avatar name={@me.name}/>
          <span class="wide-only">{@me.name}<small>{@me.role.name}</small></span>
        </a>
        <button class="ghost icon" aria-label="Sign out" on.click={Server.sign_out("/")}>
          <Icon name={icons.log_out}/>
        </button>
      </div>
    </header>
    <main class="flow">children()</main>
  </div>
}

view NavLink(to: Href, children: view()) {
  live is_current = "/{router.segments().first() else ""}" == "{to}"

  <a href={to} aria-current={if @is_current { "page" }}>
    children()
  </a>
}

pub view BackLink(children: view(), ...a) {
  <nav class="back" aria-label="Back"><a ...><Icon name={icons.chevron_left}/>children()</a></nav>
}

// An input and its label. If what's typed is refused, Stet puts the reason after the label, inside
// the div.
pub view Field(label: Str, ...input) {<div><label>{label} <input .../></label></div>}

// A field of any kind, with its label above it and a hint below.
pub view Hinted(label: Str, hint: Str, children: view()) {
  <div class="hinted"><label>{label} children()</label><small class="muted">{hint}</small></div>
}
