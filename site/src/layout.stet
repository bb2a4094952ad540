// What the screens share.
import avatar { Avatar }
import drafts
import icons { Icon }
import widgets/dialog
import widgets/menus
import widgets/toasts
import ../../src/account
import ./sign_in { SignInAgain }

// Goes around every screen.
pub view Layout(children: view()) {
  <title>"Am I in Your Memoir"</title>
  if Server.session_ended { <SignInAgain/> }

  // An invisible screen keeps its typing and its scroll position.
  <div class.signed-out={Server.session_ended}>children()</div>
  <dialog.ConfirmDialog/>
  <toasts.ToastList/>

  // The last title wins, and the screen's may be private.
  if Server.session_ended { <title>"Sign in again"</title> }
}

// Goes around a form that a visitor can use.
pub view VisitorLayout(children: view()) in Layout { <main class="flow narrow">children()</main> }

// Goes around the screens that need an account, and have no navigation of their own.
pub view MemberLayout(children: view()) in Layout {
  live name = await Server.account.my_name()

  <Frame name={@name}>
    <main class="flow narrow">
      children()
      <drafts.UnsavedDrafts/>
    </main>
  </Frame>
}

// The bar along the top, and the screen under it, which follows other people's changes.
pub view Frame(name: Str, navigation: view(), children: view()) {
  task live { await Server.follow_changes() }

  <div class="shell">
    <header class="screen-only">
      <a class="brand" href="/"><Icon name={icons.feather}/>"Am I in Your Memoir"</a>
      navigation()
      <menus.Menu class="ghost end" aria-label="Your account">
        view label() {
          <Avatar name={name}/>
          <span class="wide-only">{name}</span>
        }
        <menus.MenuLink href="/">"Your memoirs"</menus.MenuLink>
        <menus.MenuLink href="/account">"Account settings"</menus.MenuLink>
        <menus.MenuItem on.click={Server.sign_out("/")}>"Sign out"</menus.MenuItem>
      </menus.Menu>
    </header>
    children()
  </div>
}

// An input and its label. If what's typed is refused, Stet puts the reason after the label, inside
// the div.
pub view Field(label: Str, hint: Str = "", ...input) {
  <div class="stack field">
    <label>{label} <input .../></label>
    if not hint.is_empty() { <small class="muted">{hint}</small> }
  </div>
}

// Cancel resets the form, which erases its draft.
pub view FormButtons(submit: Str, is_destructive: Bool = false, on.cancel) {
  <footer>
    <button class="primary" class.danger={is_destructive}>{submit}</button>
    <button
      type="button"
      class="ghost"
      on.click={
        form.reset()
        on.cancel()
      }
    >
      "Cancel"
    </button>
  </footer>
}
