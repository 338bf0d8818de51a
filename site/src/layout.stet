// What the screens share.
import avatar { Avatar }
import icons { Icon }
import router
import widgets/dialog
import widgets/toasts
import ./sign_in { SignInAgain }
import ../../src/account
import ../../src/updates

// Goes around every screen.
pub view Layout(children: view()) {
  <title>"Leads and Follows"</title>
  if Server.session_ended { <SignInAgain/> }

  // An invisible screen keeps its typing and its scroll position.
  <div class.signed-out={Server.session_ended}>children()</div>

  // The last title wins, and the screen's may be private.
  if Server.session_ended { <title>"Sign in again"</title> }
}

// Goes around the screens where a visitor gets a new password.
pub view Plain(children: view()) in Layout { <main class="flow narrow">children()</main> }

// Goes around the screens that need an account.
pub view Shell(children: view()) in Layout {
  live me = await Server.account.me()
  live listed = await Server.updates.list()
  live unread = @listed.count(it => it.is_new)

  task live { await Server.follow_changes() }

  <div class="shell">
    <header>
      <a class="brand" href="/"><Logo/>"Leads & Follows"</a>
      <nav>
        <a href="/" aria-current={if is_in("") or is_in("classes") or is_in("courses") { "page" }}>
          <Icon name={icons.calendar_days}/>"Classes"
        </a>
        <a href="/updates" aria-current={if is_in("updates") { "page" }}>
          <Icon name={icons.bell}/>
          <span>
            "Updates " if @unread > 0 { <span class="badge unread">"{@unread}"</span> }
          </span>
        </a>
        if @me.may_teach {
          <a href="/people" aria-current={if is_in("people") { "page" }}>
            <Icon name={icons.users}/>"People"
          </a>
        }
      </nav>
      <div class="row">
        <a href="/account" aria-label="Your account"><Avatar name={@me.name}/></a>
        <button class="ghost small" on.click={Server.sign_out("/")}>"Sign out"</button>
      </div>
    </header>
    <main class="flow">children()</main>
  </div>
  <dialog.ConfirmDialog/>
  <toasts.ToastList/>
}

// A lead's dot and a follow's, in close hold.
pub view Logo() {
  <svg class="logo" viewBox="0 0 32 20" aria-hidden="true">
    <circle cx="10" cy="10" r="9"/>
    <circle cx="22" cy="10" r="9"/>
  </svg>
}

fn is_in(section: Str) -> Bool { (router.segments().first() else "") == section }

// An input and its label. If what's typed is refused, Stet puts the reason after the label, inside
// the div.
pub view Field(label: Str, ...input) {<div><label>{label} <input .../></label></div>}
