// The frames that go around the screens.
import avatar { Avatar }
import icons { Icon }
import locale
import messages { translate }
import router
import widgets/dialog
import widgets/menus
import widgets/toasts
import ../../src/account { Me }
import ./sign_in { SignInAgain }

// Goes around every screen.
pub view Layout(children: view()) {
  <title>{translate("Pass the Thanks Along")}</title>
  if Server.session_ended { <SignInAgain/> }

  // An invisible screen keeps its typing and its scroll position.
  <div class.signed-out={Server.session_ended}>children()</div>
  <dialog.ConfirmDialog/>
  <toasts.ToastList/>

  // The last title wins, and the screen's may be private.
  if Server.session_ended { <title>{translate("Sign in again")}</title> }
}

// Goes around the screens that a visitor can open.
pub view Doorstep(children: view()) in Layout {
  <main class="flow narrow"><Brand/>children()</main>
}

// Goes around the screens that need an account.
pub view Shell(children: view()) in Layout {
  live me = await Server.account.me()

  task live { await Server.follow_changes() }

  <div class="shell">
    <header>
      <Brand/>
      <nav>
        <NavLink to="/"><Icon name={icons.award}/>{translate("Commendations")}</NavLink>
        <NavLink to="/totals"><Icon name={icons.chart_bar}/>{translate("Totals")}</NavLink>
        <NavLink to="/colleagues/{@me.id}">
          <Icon name={icons.heart_handshake}/>
          {translate("Your thanks")}
        </NavLink>
        if @me.is_head {
          <NavLink to="/people"><Icon name={icons.users}/>{translate("People")}</NavLink>
        }
      </nav>
      <div class="row"><LanguageLink/><AccountMenu me={@me}/></div>
    </header>
    children()
  </div>
}

pub view Brand() {
  <a class="brand" href="/">
    <img src="/logo.svg" alt=""/><span>{translate("Pass the Thanks Along")}</span>
  </a>
}

// Each language is named in itself, so that someone who can't read the page can still find it.
pub view LanguageLink() {
  live is_japanese = locale.language() == "ja"
  live code = if @is_japanese { "en" } else { "ja" }
  live name = if @is_japanese { "English" } else { "日本語" }

  <a
    class="button ghost"
    href={router.with_current_query("?lang={@code}")}
    aria-label={@name}
    title={@name}
  >
    <Icon name={icons.languages}/>
    <span class="language">{@code}</span>
  </a>
}

view NavLink(to: Href, children: view()) {
  live is_current = "/{router.segments().join("/")}" == "{to}"

  <a href={to} aria-current={if @is_current { "page" }}>
    children()
  </a>
}

view AccountMenu(me: Me) {
  <menus.Menu class="ghost" aria-label={translate("Your account")}>
    view label() {
      <Avatar name={me.profile.name}/>
      <span class="own-name">{me.profile.name}</span>
    }
    <menus.MenuLink href="/account">{translate("Settings")}</menus.MenuLink>
    <menus.MenuItem on.click={Server.sign_out("/")}>{translate("Sign out")}</menus.MenuItem>
  </menus.Menu>
}
