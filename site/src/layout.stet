// What the screens share.
import avatar { Avatar }
import icons { Icon }
import router
import widgets/dialog
import widgets/toasts
import ../../src/account
import ./sign_in { SignInAgain }

// Goes around every screen.
pub view Layout(children: view()) {
  <title>"Monsoon duty board"</title>
  if Server.session_ended { <SignInAgain/> }

  // An invisible screen keeps its typing and its scroll position.
  <div class.signed-out={Server.session_ended}>children()</div>

  // The last title wins, and the screen's may be private.
  if Server.session_ended { <title>"Sign in again"</title> }
}

// Goes around the short forms that need no account.
pub view Narrow(children: view()) in Layout {
  <main class="flow narrow">children()</main>
}

// Goes around the screens that need an account.
pub view Shell(children: view()) in Layout {
  live me = await Server.account.me()

  task live { await Server.follow_changes() }

  <div class="shell">
    <header>
      <a class="brand" href="/"><Icon name={icons.cloud_rain}/>"Monsoon duty board"</a>
      <nav aria-label="Main">
        <NavLink href="/" sections={["", "districts"]}>
          <Icon name={icons.map}/>
          if @me.role is :coordinator { "Districts" } else { "My district" }
        </NavLink>
        if @me.role is :coordinator {
          <NavLink href="/tasks" sections={["tasks"]}>
            <Icon name={icons.list_todo}/>"Open tasks"
          </NavLink>
        }
        <NavLink href="/playbook" sections={["playbook"]}>
          <Icon name={icons.book_open}/>"Playbook"
        </NavLink>
        if @me.role is :coordinator {
          <NavLink href="/people" sections={["people"]}><Icon name={icons.users}/>"People"</NavLink>
        }
      </nav>
      <div class="row">
        <a class="row account-link" href="/account" aria-label="Your account">
          <Avatar name={@me.name}/>
          <span class="wide-only">{@me.name}</span>
        </a>
        <button class="ghost small" on.click={Server.sign_out("/")}>"Sign out"</button>
      </div>
    </header>
    <main class="flow">children()</main>
  </div>
  <dialog.ConfirmDialog/>
  <toasts.ToastList/>
}

// `sections` has the first segments of the addresses that the link stands for.
view NavLink(sections: [Str], children: view(), ...a) {
  <a aria-current={if sections.has(router.segments().first() else "") { "page" }} ...>
    children()
  </a>
}

// A dialog with a heading, which a stray click can't close while someone is typing in it.
pub view FormDialog(title: Str, on.close, children: view()) {
  <dialog.AlertDialog class="form-dialog" aria-label={title} on.close={on.close()}>
    <h2>{title}</h2>
    children()
  </dialog.AlertDialog>
}

pub view FormButtons(submit: Str, on.cancel) {
  <footer>
    <button type="button" on.click={on.cancel()}>"Cancel"</button>
    <button class="primary">{submit}</button>
  </footer>
}

// An input and its label. If what's typed is refused, Stet puts the reason after the label, inside
// the div.
pub view Field(label: Str, ...input) {<div><label>{label} <input .../></label></div>}
