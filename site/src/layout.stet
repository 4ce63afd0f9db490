// What the screens share.
import avatar { Avatar }
import drafts
import icons { Icon }
import locale
import messages { translate }
import router
import widgets/dialog
import widgets/menus
import widgets/toasts
import ../../src/account
import ./layout_keys
import ./sign_in { SignInAgain }
import ./sign_out

// Goes around every screen, including the sign-in form.
pub view Layout(children: view()) {
  <title>{translate("Questions for the Candidates")}</title>
  if Server.session_ended { <SignInAgain/> }

  // An invisible screen keeps its typing and its scroll position.
  <div class.signed-out={Server.session_ended}>children()</div>
  <dialog.ConfirmDialog/>
  <toasts.ToastList/>

  // The last title wins, and the screen's may be private.
  if Server.session_ended { <title>{translate("Sign in again")}</title> }
}

// Goes around the small forms that someone uses before they've signed in.
pub view Doorway(children: view()) in Layout { <main class="flow narrow">children()</main> }

// Goes around the screens that need an account.
pub view Shell(children: view()) in Layout {
  live profile = await Server.account.profile()
  live section = router.segments().first() else "elections"

  task live { await Server.follow_changes() }

  <div class="shell">
    <header on.keydown={layout_keys.pass_on(event)}>
      <a class="brand" href="/">
        <Icon name={icons.vote}/>
        {translate("Questions for the Candidates")}
      </a>
      if @profile.is_secretary {
        <nav>
          <a href="/" aria-current={if @section == "elections" { "page" }}>
            <Icon name={icons.list_checks}/>
            {translate("Elections")}
          </a>
          <a href="/people" aria-current={if @section == "people" { "page" }}>
            <Icon name={icons.users}/>
            {translate("People")}
          </a>
        </nav>
      }
      <AccountMenu name={@profile.name}/>
    </header>
    <main class="flow">
      // This is outside the screens, so that it still shows if their election has gone.
      <drafts.UnsavedDrafts/>
      children()
    </main>
  </div>
}

view AccountMenu(name: Str) {
  <menus.Menu class="ghost end" aria-label={translate("Account menu")}>
    view label() {
      <Avatar name={name}/>
      <span class="wide-only">{name}</span>
    }
    <menus.MenuLink href="/">{translate("Elections")}</menus.MenuLink>
    <menus.MenuLink href="/account">{translate("Your account")}</menus.MenuLink>
    if is_portuguese() {
      <menus.MenuLink href="?lang=en" lang="en">"English"</menus.MenuLink>
    } else {
      <menus.MenuLink href="?lang=pt" lang="pt">"Português"</menus.MenuLink>
    }
    <menus.MenuItem on.click={sign_out.begin()}>{translate("Sign out")}</menus.MenuItem>
  </menus.Menu>
}

fn is_portuguese() -> Bool { locale.language().starts_with("pt") }

// An input and its label. If what's typed is refused, Stet puts the reason after the label, inside
// the div.
pub view Field(label: Str, ...input) {<div><label>{label} <input .../></label></div>}
