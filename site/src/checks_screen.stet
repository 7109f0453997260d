// The checks that candidates have to pass, and how long each pass lasts.
import calls
import icons { Icon }
import locale
import widgets/dialog
import ../../share/readiness { Check }
import ../../share/roster { Roster }
import ../../src/academy
import ../../src/account
import ../../src/checks
import ./check_form { CheckEditor, NewCheck }
import ./layout { Shell }

view ChecksScreen() at "/checks" in Shell {
  live me = await Server.account.me()
  live listed = await Server.checks.list()
  live roster = await Server.academy.roster()
  var is_adding = false

  <title>"Checks"</title>
  <header>
    <hgroup>
      <h1>"Checks"</h1>
      <p>"A candidate is ready only if every required pass is valid on the start date itself."</p>
    </hgroup>
    if @me.may_command {
      <button class="primary" on.click={@is_adding = true}>
        <Icon name={icons.plus}/>"Add a check"
      </button>
    }
  </header>
  if @listed.is_empty() {
    <div class="empty">
      <Icon name={icons.clipboard_check}/>
      <p>"There are no checks yet, so nobody can be ready."</p>
      if @me.may_command {
        <button on.click={await Server.checks.add_usual()}>"Start with the usual three"</button>
      }
    </div>
  }
  <ul class="list">
    for check in @listed {
      <CheckRow check={check} roster={@roster} may_edit={@me.may_command}/>
    }
  </ul>
  if @is_adding {
    <NewCheck roster={@roster} on.close={@is_adding = false}/>
  }
}

view CheckRow(check: Check, roster: Roster?, may_edit: Bool) {
  live decision = calls.deciding_on(check.terms())
  var is_editing = false

  <li tabindex="-1">
    <div>
      <strong>{check.name}</strong>
      <small>
        "Valid for {check.period.describe()}."
        if roster?.academy is some(next) {
          earliest = check.period.earliest_pass(next.starts)
          " Passes from {locale.date(earliest)} on count for {next.name}."
        }
      </small>
    </div>
    <span class="badge">
      if check.is_required { "Required" } else { "Optional" }
    </span>
    if may_edit {
      <button aria-label="Edit {check.name}" on.click={@is_editing = true}>"Edit"</button>
      <button
        class="ghost icon"
        aria-label="Remove {check.name}"
        on.click={
          if await dialog.confirm("Remove {check.name}?", accept: "Remove", is_destructive: true) {
            await Server.checks.remove(check.id, @decision.seen)
          }
        }
      >
        <Icon name={icons.trash}/>
      </button>
    }
    if @is_editing {
      <CheckEditor roster={roster} check={check} on.close={@is_editing = false}/>
    }
  </li>
}
