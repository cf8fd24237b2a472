// What the screens share.
import avatar { Avatar }
import icons { Icon }
import router
import widgets/dialog
import widgets/toasts
import ../../src/account
import ../../src/requests
import ./sign_in { SignInAgain }

// Goes around every screen.
pub view Layout(children: view()) {
  <title>"May I Go Ahead"</title>
  if Server.session_ended { <SignInAgain/> }

  // An invisible screen keeps its typing and its scroll position.
  <div class.signed-out={Server.session_ended}>children()</div>
  <dialog.ConfirmDialog/>
  <toasts.ToastList/>

  // The last title wins, and the screen's may be private.
  if Server.session_ended { <title>"Sign in again"</title> }
}

// Goes around the screens that a visitor may open.
pub view Lobby(children: view()) in Layout { <main class="flow narrow">children()</main> }

// Goes around the screens that need an account.
pub view Shell(children: view()) in Layout {
  live me = await Server.account.me()
  live open_requests = await Server.requests.open()

  task live { await Server.follow_changes() }

  <div class="shell">
    <header>
      <a class="brand" href="/"><Icon name={icons.fan}/>"May I Go Ahead"</a>
      <Navigation
        is_lead={@me.is_lead}
        to_answer={@open_requests.count(it => it.standing.needs_answer())}
      />
      <div class="row">
        <a class="me" href="/account" aria-label="Your account">
          <Avatar name={@me.name}/>
          <span class="name">{@me.name}</span>
        </a>
        <button class="ghost small" on.click={Server.sign_out("/")}>"Sign out"</button>
      </div>
    </header>
    children()
  </div>
}

view Navigation(is_lead: Bool, to_answer: Int) {
  <nav>
    <a href="/" aria-current={current_if("")}><Icon name={icons.list_ordered}/>"Queue"</a>
    <a href="/requests" aria-current={current_if("requests")}>
      <Icon name={icons.hand}/>"Requests"
      if to_answer > 0 { <span class="badge warning">"{to_answer}"</span> }
    </a>
    <a href="/parts" aria-current={current_if("parts")}><Icon name={icons.boxes}/>"Parts"</a>
    <a href="/hours" aria-current={current_if("hours")}>
      <Icon name={icons.calendar_days}/>"Hours"
    </a>
    if is_lead {
      <a href="/people" aria-current={current_if("people")}><Icon name={icons.users}/>"People"</a>
    }
  </nav>
}

fn current_if(section: Str) -> Literal? {
  if (router.segments().first() else "") == section { "page" } else { none }
}

// An input and its label. If what's typed is refused, Stet puts the reason after the label, inside
// the div.
pub view Field(label: Str, ...input) {<div><label>{label} <input .../></label></div>}

// A dialog with a heading, for a form.
pub view FormDialog(title: Str, on.close, children: view()) {
  <dialog.Dialog aria-label={title} class="form-dialog" on.close={on.close()}>
    <h2>{title}</h2>
    children()
  </dialog.Dialog>
}

pub view FormButtons(accept: Str, on.cancel) {
  <footer>
    <button type="button" on.click={on.cancel()}>"Cancel"</button>
    <button class="primary">{accept}</button>
  </footer>
}
