// What goes around the screens.
import avatar { Avatar }
import icons { Icon }
import router
import widgets/dialog
import widgets/menus
import widgets/toasts
import ../../src/account { Me }
import ./sign_in { SignInAgain }

// The outermost layout, which needs nothing from the server.
view Layout(children: view()) {
  <title>"The Follow-Up"</title>
  if Server.session_ended { <SignInAgain/> }

  // An invisible screen keeps its typing and its scroll position.
  <div class.signed-out={Server.session_ended}>children()</div>
  <dialog.ConfirmDialog/>
  <toasts.ToastList/>

  // The last title wins, and the screen's may be private.
  if Server.session_ended { <title>"Sign in again"</title> }
}

// Goes around each screen, and keeps it up to date with other people's changes.
pub view Shell(children: view()) in Layout {
  live me = await Server.account.me()
  live section: Text = router.segments().first() else ""

  task live { await Server.follow_changes() }

  <div class="shell">
    <header>
      <a class="brand" href="/"><Icon name={icons.corner_down_right}/>"The Follow-Up"</a>
      <nav>
        <a href="/" aria-current={if @section == "" { "page" }}>
          <Icon name={icons.newspaper}/>"Digest"
        </a>
        <a href="/issues" aria-current={if @section is "issues" | "stories" { "page" }}>
          <Icon name={icons.library}/>"Past issues"
        </a>
        <a href="/forum" aria-current={if @section is "forum" | "threads" { "page" }}>
          <Icon name={icons.messages_square}/>"Forum"
        </a>
        if @me?.is_editor == true {
          <a href="/desk" aria-current={if @section == "desk" { "page" }}>
            <Icon name={icons.pen_line}/>"Editor's desk"
          </a>
        }
      </nav>
      <div class="row">
        if @me is some(member) {
          <AccountMenu me={member}/>
        } else {
          <a class="button small" href="/forum">"Sign in or join"</a>
        }
      </div>
    </header>
    <main class="flow">children()</main>
  </div>
}

// For a screen that's one column of text or fields.
pub view Column(children: view()) in Shell { <div class="reading-width stack">children()</div> }

// For a screen whose link has a code after its #. The server never sees that, so this is what it
// draws, until the page's script has come.
pub view AwaitingCode() {
  <p class="muted">"Opening your link… If nothing happens, check that you have all of it."</p>
}

view AccountMenu(me: Me) {
  <menus.Menu aria-label="Account menu" class="ghost">
    view label() {
      <Avatar name={me.name}/>
      <span class="wide-only own-name">{me.name}</span>
    }
    <menus.MenuLink href="/account">"Your account"</menus.MenuLink>
    if me.is_editor { <menus.MenuLink href="/people">"People"</menus.MenuLink> }
    <menus.MenuItem on.click={Server.sign_out("/forum")}>"Sign out"</menus.MenuItem>
  </menus.Menu>
}

// An input and its label. If what's typed is refused, Stet puts the reason after the label, inside
// the div.
pub view Field(label: Str, ...input) {<div><label>{label} <input .../></label></div>}

pub view TextField(label: Str, ...textarea) {
  <div><label>{label} <textarea ...></textarea></label></div>
}
