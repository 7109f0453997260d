// The frames that go around the screens.
import avatar { Avatar }
import icons { Icon }
import router
import widgets/dialog
import widgets/toasts
import ../../src/account
import ./sign_in { SignInAgain }

// Goes around every screen, including those that need no account.
pub view Layout(children: view()) {
  <title>"Ready on Academy Day"</title>
  if Server.session_ended { <SignInAgain/> }

  // An invisible screen keeps its typing and its scroll position.
  <div class.signed-out={Server.session_ended}>children()</div>

  // The last title wins, and the screen's may be private.
  if Server.session_ended { <title>"Sign in again"</title> }
}

// Goes around the screens that need an account.
pub view Shell(children: view()) in Layout {
  live me = await Server.account.me()

  task live { await Server.follow_changes() }

  <div class="shell side">
    <header class="dark">
      <a class="brand" href="/"><Icon name={icons.flame}/>"Academy Day"</a>
      <nav>
        <a href="/" aria-current={current_if("")}><Icon name={icons.list_checks}/>"Readiness"</a>
        <a href="/call-backs" aria-current={current_if("call-backs")}>
          <Icon name={icons.phone_call}/>"Call-backs"
        </a>
        <a href="/try" aria-current={current_if("try")}>
          <Icon name={icons.calendar_search}/>"Try a date"
        </a>
        <a href="/academy" aria-current={current_if("academy")}>
          <Icon name={icons.graduation_cap}/>"Academy"
        </a>
        <a href="/checks" aria-current={current_if("checks")}>
          <Icon name={icons.clipboard_check}/>"Checks"
        </a>
        <a href="/history" aria-current={current_if("history")}>
          <Icon name={icons.history}/>"History"
        </a>
      </nav>
      <div class="row account">
        <a href="/account" aria-label="Your account">
          <Avatar name={@me.name}/>
          <span class="wide-only">{@me.name}<small>{@me.role.name}</small></span>
        </a>
        <button class="ghost icon" aria-label="Sign out" on.click={Server.sign_out("/")}>
          <Icon name={icons.log_out}/>
        </button>
      </div>
    </header>
    <main class="flow">children()</main>
  </div>
  <dialog.ConfirmDialog/>
  <toasts.ToastList/>
}

// The `aria-current` for a link to the screen whose path begins with `segment`.
fn current_if(segment: Str) -> Literal? {
  if (router.segments().first() else "") == segment { "page" } else { none }
}
