// What the screens share.
import avatar { Avatar }
import drafts
import icons { Icon }
import router
import widgets/dialog
import widgets/toasts
import widgets/tooltips
import ../../src/account
import ./acceptance { AcceptDialog }
import ./desk_screen { desk_name }
import ./go_ahead { GoAheadDialog }
import ./put_off { PutOffReceipt }
import ./sign_in { SignInAgain }

const app_name = "Answer Before We Build"

// Goes around every screen.
pub view Layout(children: view()) {
  <title>{app_name}</title>
  if Server.session_ended { <SignInAgain/> }

  // An invisible screen keeps its typing and its scroll position.
  <div class.signed-out={Server.session_ended}>children()</div>

  // The last title wins, and the screen's may be private.
  if Server.session_ended { <title>"Sign in again"</title> }
}

// Goes around the screens that a visitor may see.
pub view VisitorLayout(children: view()) in Layout { <Entrance>children()</Entrance> }

pub view Entrance(children: view()) {
  <div class="entrance">
    <header class="dark">
      <p class="brand"><Icon name={icons.hard_hat}/>{app_name}</p>
      <p class="motto">
        <span>"The night crew asks."</span>
        <span>"The day designer answers."</span>
        <em>"Nobody stands idle."</em>
      </p>
      <p class="muted wide-only">
        "Every question carries a fallback, which the crew will build if nobody answers by the deadline."
      </p>
    </header>
    <main class="flow narrow">children()</main>
  </div>
}

// Goes around the screens that need an account.
pub view Shell(children: view()) in Layout {
  live me = await Server.account.me()

  task live { await Server.follow_changes() }

  <div class="shell side">
    <header class="dark">
      <a class="brand" href="/"><Icon name={icons.hard_hat}/>{app_name}</a>
      <nav>
        <a href="/" aria-current={current_if("")}>
          <Icon name={icons.clipboard_list}/>{desk_name(@me.role)}
        </a>
        <a href="/rework" aria-current={current_if("rework")}>
          <Icon name={icons.undo_2}/>"Rework"
        </a>
        <a href="/stores" aria-current={current_if("stores")}><Icon name={icons.store}/>"Stores"</a>
        if @me.role is :manager {
          <a href="/people" aria-current={current_if("people")}>
            <Icon name={icons.users}/>"People"
          </a>
        }
      </nav>
      <div class="row account">
        <a href="/account" aria-label="Your account">
          <Avatar name={@me.name}/>
          <span class="wide-only">{@me.name}<small>{@me.role.label}</small></span>
        </a>
        <button
          class="ghost icon"
          aria-label="Sign out"
          data-tip="Sign out"
          on.click={Server.sign_out("/")}
        >
          <Icon name={icons.log_out}/>
        </button>
      </div>
    </header>
    <main class="flow"><drafts.UnsavedDrafts/>children()</main>
  </div>
  <GoAheadDialog/>
  <AcceptDialog/>
  <PutOffReceipt/>
  <dialog.ConfirmDialog/>
  <toasts.ToastList/>
  <tooltips.Tooltips/>
}

fn current_if(section: Str) -> Literal? {
  if (router.segments().first() else "") == section { "page" } else { none }
}

// An input and its label. If what's typed is refused, Stet puts the reason after the label, inside
// the div.
pub view Field(label: Str, ...input) {<div><label>{label} <input .../></label></div>}
