// What the screens share.
import avatar { Avatar }
import drafts
import icons { Icon }
import router
import widgets/dialog
import widgets/toasts
import widgets/tooltips
import ../../src/account
import ./sign_in { SignInAgain }

pub const app_name = "Which Results Matter Next"

// Goes around every screen.
pub view Layout(children: view()) {
  <title>{app_name}</title>
  if Server.session_ended { <SignInAgain/> }

  // An invisible screen keeps its typing and its scroll position.
  <div class.signed-out={Server.session_ended}>children()</div>

  // The last title wins, and the screen's may be private.
  if Server.session_ended { <title>"Sign in again"</title> }
}

// Goes around the screens that need no account.
pub view VisitorPage(children: view()) in Layout { <main class="flow narrow">children()</main> }

// Goes around the screens that need an account, and keeps them up to date with what others do.
pub view Shell(children: view()) in Layout {
  live name = await Server.account.my_name()
  live is_analyst = await Server.account.is_analyst()

  task live { await Server.follow_changes() }

  <div class="shell">
    <header>
      <a class="brand" href="/"><Icon name={icons.scale}/>{app_name}</a>
      <nav>
        if @is_analyst {
          <NavLink section="contests"><Icon name={icons.git_compare_arrows}/>"Contests"</NavLink>
          <NavLink section="studies"><Icon name={icons.layers}/>"Studies"</NavLink>
          <NavLink section="people"><Icon name={icons.users}/>"People"</NavLink>
        } else {
          <NavLink section="review"><Icon name={icons.inbox}/>"To judge"</NavLink>
          <NavLink section="verdicts"><Icon name={icons.list_checks}/>"Your verdicts"</NavLink>
        }
      </nav>
      <div class="row">
        <a class="button ghost" href="/account" aria-label="Your account">
          <Avatar name={@name}/>
          <span class="wide-only">{@name}</span>
        </a>
        <button class="ghost" on.click={Server.sign_out("/")}>"Sign out"</button>
      </div>
    </header>
    <main class="flow">children() <drafts.UnsavedDrafts/></main>
  </div>
  <dialog.ConfirmDialog/>
  <toasts.ToastList/>
  <tooltips.Tooltips/>
}

// The ids of the studies' searches whose reports have been shown. Their addresses are like any
// contest's, and a search never leaves its study.
var study_searches = Set<Text>()

pub action list_under_studies(contest_id: Text) { @study_searches.add(contest_id) }

view NavLink(section: Str, children: view()) {
  live current: Text? = match router.segments() {
    ["contests", id] if @study_searches.has(id) => "studies"
    [first, ..] => first
    [] => none
  }

  <a href="/{section}" aria-current={if @current == section { "page" }}>
    children()
  </a>
}

// An input and its label. If what's typed is refused, Stet puts the reason after the label, inside
// the div.
pub view Field(label: Str, ...input) {<div><label>{label} <input .../></label></div>}
