// What the screens share.
import avatar { Avatar }
import drafts
import icons { Icon }
import router
import widgets/dialog
import widgets/toasts
import ../../share/ruling { Status }
import ../../src/account
import ./sign_in { SignInAgain }

// Goes around every screen.
pub view Layout(children: view()) {
  <title>"Warranty Desk"</title>
  if Server.session_ended { <SignInAgain/> }

  // An invisible screen keeps its typing and its scroll position.
  <div class.signed-out={Server.session_ended}>children()</div>

  // The last title wins, and the screen's may be private.
  if Server.session_ended { <title>"Sign in again"</title> }
}

// Goes around the screens that need an account.
pub view Shell(children: view()) in Layout {
  live name = await Server.account.my_name()
  live employer = await Server.account.my_employer()
  live is_assessor = await Server.account.is_assessor()

  task live { await Server.follow_changes() }

  <div class="shell">
    <header class="dark">
      <a class="brand" href="/"><Icon name={icons.coffee}/>"Warranty Desk"</a>
      <nav>
        <NavLink href="/" section="claims"><Icon name={icons.clipboard_list}/>"Claims"</NavLink>
        <NavLink href="/payments" section="payments"><Icon name={icons.euro}/>"Payments"</NavLink>
        <NavLink href="/machines" section="machines"><Icon name={icons.wrench}/>"Machines"</NavLink>
        if @is_assessor {
          <NavLink href="/dealers" section="dealers"><Icon name={icons.store}/>"Dealers"</NavLink>
          <NavLink href="/people" section="people"><Icon name={icons.users}/>"People"</NavLink>
        }
      </nav>
      <div class="row">
        <a class="row me" href="/account" aria-label="Your account">
          <Avatar name={@name}/>
          <span class="wide-only">
            {@name}
            <small>
              if @is_assessor { "Assessor" } else { "{@employer else ""}" }
            </small>
          </span>
        </a>
        <button class="ghost small" on.click={Server.sign_out("/")}>"Sign out"</button>
      </div>
    </header>
    <main class="flow">children() <drafts.UnsavedDrafts/></main>
  </div>
  <dialog.ConfirmDialog/>
  <toasts.ToastList/>
}

view NavLink(section: Str, children: view(), ...a) {
  live is_current = (router.segments().first() else "claims") == section

  <a aria-current={if @is_current { "page" }} ...>
    children()
  </a>
}

// An input and its label. If what's typed is refused, Stet puts the reason after the label, inside
// the div.
pub view Field(label: Str, ...input) {<div><label>{label} <input .../></label></div>}

pub view EditButton(what: Str, ...button) {
  <button class="ghost icon small" aria-label="Edit {what}" ...><Icon name={icons.pencil}/></button>
}

pub view DialogButtons(submit: Str, children: view(), on.cancel) {
  <footer>
    children()
    <button type="button" on.click={on.cancel()}>"Cancel"</button>
    <button class="primary">{submit}</button>
  </footer>
}

pub view StatusBadge(status: Status) { <span class="badge {tone(status)}">{status.label}</span> }

table tone(status: Status) -> Literal {
  :waiting   => "warning"
  :in_review => "hue-1"
  :settled   => "success"
  :withdrawn => "muted"
}
