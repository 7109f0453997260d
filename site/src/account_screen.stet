// A user's own account.
import editing { Draft }
import widgets/toasts
import ../../share/roster { Name }
import ../../src/account
import ./forms { Field }
import ./layout { Shell }

view AccountScreen() at "/account" in Shell {
  live me = await Server.account.me()

  <title>"Your account"</title>
  <header>
    <h1>"Your account"</h1>
    // A phone's bar has no room for this link.
    if @me.may_command {
      <a class="button narrow-only" href="/people">"Manage people"</a>
    }
  </header>
  <NameForm name={@me.name}/>
  <PasswordForm/>
}

view NameForm(name: Name) {
  var draft = Draft.of(name)

  <form
    class="card form-card"
    edits={edit @draft}
    key="name"
    on.submit={
      await Server.account.rename(form)
      toasts.show("Your name has been saved.", kind: :success)
    }
  >
    <Field label="Your name" value={edit @draft} required autocomplete="name"/>
    <footer><button>"Save name"</button></footer>
  </form>
}

view PasswordForm() {
  <form
    class="card form-card"
    on.submit={
      await Server.account.change_password(form)
      form.reset()
      toasts.show("Your password has been changed.", kind: :success)
    }
  >
    <Field
      label="Current password"
      name="old_password"
      type="password"
      required
      autocomplete="current-password"
    />
    <Field
      label="New password"
      name="new_password"
      type="password"
      required
      autocomplete="new-password"
    />
    <footer><button>"Change password"</button></footer>
  </form>
}
