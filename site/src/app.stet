// The page. Each screen is a view with an address. To add one, write it in a file of its own and
// import that file here.
import calls { CallError }
import ./layout { Layout, Porch }
import ./academy_screen
import ./account_screen
import ./call_backs_screen
import ./candidate_screen
import ./checks_screen
import ./history_screen
import ./import_screen
import ./people_screen
import ./readiness_screen
import ./reset_screens
import ./sign_in { SignInForm }
import ./trial_screen

// This takes a screen's place if there's no such address, or if a query that the screen awaits is
// refused.
view ErrorPage(error: CallError) at else in Layout {
  // If a session has just ended, the layout is already offering a sign-in.
  if error.kind is :signed_out and not Server.session_ended {
    <Porch>
      <h1>"Welcome back"</h1>
      <SignInForm/>
      <p class="muted">"To get an account, ask your hiring chief for an invitation."</p>
    </Porch>
  } else {
    <div class="empty">
      <h1>{error.message}</h1>
      <a class="button" href="/">"Go to the list"</a>
    </div>
  }
}
