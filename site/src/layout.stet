// The frames that go around the screens.
import avatar { Avatar }
import icons { Icon }
import router
import widgets/dialog
import widgets/toasts
import ../../src/account
import ./sign_in { SignInAgain }

// Goes around every screen, including those that need no account.
pub view Layout(children: view()) {
  <title>"Ready on Academy Day"</title>
  if Server.session_ended { <SignInAgain/> }

  // An invisible screen keeps its typing and its scroll position.
  <div class.signed-out={Server.session_ended}>children()</div>

  // The last title wins, and the screen's may be private.
  if Server.session_ended { <title>"Sign in again"</title> }
}

// Goes around the screens that need an account.
pub view Shell(children: view()) in Layout {
  live me = await Server.account.me()

  task live { await Server.follow_changes() }

  <div class="shell side">
    <header class="dark">
      <a class="brand" href="/"><Icon name={icons.flame}/>"Academy Day"</a>
      <nav>
        <NavLink segment=""><Icon name={icons.list_checks}/>"Readiness"</NavLink>
        <NavLink segment="call-backs"><Icon name={icons.phone_call}/>"Call-backs"</NavLink>
        <NavLink segment="try"><Icon name={icons.calendar_search}/>"Try a date"</NavLink>
        <NavLink segment="academy"><Icon name={icons.graduation_cap}/>"Academy"</NavLink>
        <NavLink segment="checks"><Icon name={icons.clipboard_check}/>"Checks"</NavLink>
        <NavLink segment="history"><Icon name={icons.history}/>"History"</NavLink>
        if @me.may_command {
          <NavLink segment="people" class="wide-only"><Icon name={icons.users}/>"People"</NavLink>
        }
      </nav>
      <div class="row account">
        <a href="/account" aria-label="Your account">
          <Avatar name={@me.name}/>
          <span class="wide-only">{@me.name}<small>{@me.role.name}</small></span>
        </a>
        <button class="ghost icon" aria-label="Sign out" on.click={Server.sign_out("/")}>
          <Icon name={icons.log_out}/>
        </button>
      </div>
    </header>
    <main class="flow">children()</main>
  </div>
  <dialog.ConfirmDialog/>
  <toasts.ToastList/>
}

view NavLink(segment: Str, children: view(), ...a) {
  live is_current = (router.segments().first() else "") == segment
  live address: Href = if segment == "" { "/" } else { "/{segment}" }

  <a href={@address} aria-current={if @is_current { "page" }} ...>
    children()
  </a>
}

// Goes around signing in, and whatever else a visitor can see.
pub view PorchLayout(children: view()) in Layout { <Porch>children()</Porch> }

// The error page draws this itself, since it stays in the layout of the screen that it replaces.
pub view Porch(children: view()) {
  <div class="porch">
    <header class="dark">
      <Icon name={icons.flame}/>
      <strong>"Ready on Academy Day"</strong>
      <p>
        "Know whose results will still hold when training begins, and whom to call back before they run out."
      </p>
    </header>
    <main class="stack">children()</main>
  </div>
}
