// What the screens share.
import avatar { Avatar }
import icons { Icon }
import notices
import router
import widgets/dialog
import widgets/toasts
import ../../src/account
import ../../src/removal
import ../../src/wedding
import ./sign_in { SignInAgain }

// Goes around every screen.
pub view Layout(children: view()) {
  <title>"One Gown, Several Brides"</title>
  if Server.session_ended { <SignInAgain/> }

  // An invisible screen keeps its typing and its scroll position.
  <div class.signed-out={Server.session_ended}>children()</div>

  // The last title wins, and the screen's may be private.
  if Server.session_ended { <title>"Sign in again"</title> }
}

// How many times she had removed her details when this tab was loaded.
var earlier_removals: Int? = none

// Goes around the screens that need an account.
pub view Shell(children: view()) in Layout {
  live name = await Server.account.my_name()
  live is_fitter = await Server.account.is_fitter()
  live details = await Server.wedding.details()
  live removals = await Server.removal.count()
  live section = Text(router.segments().first() else "gowns")

  task live { await Server.follow_changes() }

  // Stet quotes any typing that's lost, even from a screen that she only goes back to much later.
  // Nothing says which form that's from, so after a removal this tab quotes none.
  task drop_quotes {
    restart on @removals, notices.all

    if @earlier_removals is none { @earlier_removals = @removals }
    if @earlier_removals == @removals { return }
    for notice in notices.all {
      if notice.is_status and not notice.quote.is_empty() { notice.choose(:dismiss) }
    }
  }

  <div class="shell">
    <header>
      <a class="brand" href="/"><Icon name={icons.scissors}/>"One Gown"</a>
      <nav>
        <a href="/" aria-current={if @section == "gowns" { "page" }}>
          <Icon name={icons.sparkles}/>"Gowns"
        </a>
        if @is_fitter {
          <a href="/brides" aria-current={if @section == "brides" { "page" }}>
            <Icon name={icons.ruler}/>"Brides"
          </a>
          <a href="/people" aria-current={if @section == "people" { "page" }}>
            <Icon name={icons.users}/>"People"
          </a>
        }
        if not @is_fitter or @details is not none {
          <a href="/wedding" aria-current={if @section == "wedding" { "page" }}>
            <Icon name={icons.calendar_heart}/>"My wedding"
          </a>
        }
      </nav>
      <div class="row">
        <a class="account-link" href="/account" aria-label="Your account">
          <Avatar name={@name}/>
          <span class="wide-only">{@name}</span>
        </a>
        <button class="ghost" on.click={Server.sign_out("/")}>"Sign out"</button>
      </div>
    </header>
    children()
  </div>
  <dialog.ConfirmDialog/>
  <toasts.ToastList/>
}

// An input and its label. If what's typed is refused, Stet puts the reason after the label, inside
// the div.
pub view Field(label: Str, hint: Str = "", ...input) {
  <div>
    <label>{label} <input .../></label>
    if not hint.is_empty() { <small class="hint">{hint}</small> }
  </div>
}
