// The forms in which a recruiter records one pass, or a whole test day's.
import time { Date }
import widgets/toasts
import ../../share/readiness { Check }
import ../../share/roster { Entry, Roster }
import ../../src/passes
import ./forms { Buttons, Field, FormDialog }
import ./name_picker { NamePicker, picking }

pub view PassForm(entry: Entry, check: Check, today: Date, on.close) {
  <FormDialog title="{entry.name}: {check.name}" on.close={on.close()}>
    <form
      on.submit={
        // allow(unchecked-edit): The form only suggests today's date.
        await Server.passes.record([entry.id], check.id, form)
        toasts.show("Recorded {check.name} for {entry.name}.", kind: :success)
        on.close()
      }
    >
      <PassedOn today={today} autofocus/>
      <Buttons submit="Record" on.cancel={on.close()}/>
    </form>
  </FormDialog>
}

pub view TestDayForm(roster: Roster, on.close) {
  live picker = picking(roster.entries)

  <FormDialog title="Record passes" on.close={on.close()}>
    <form
      on.submit={
        @picker.refuse_unpicked_name()

        // allow(unchecked-edit): The form only suggests today's date.
        await Server.passes.record(form)
        toasts.show("Recorded {@picker.chosen.size.with_noun("pass", "passes")}.", kind: :success)
        on.close()
      }
    >
      <div class="field-pair">
        <label>
          "Check"
          <select name="check_id" required autofocus>
            <option value="">"Choose one"</option>
            for check in roster.checks { <option value={check.id}>{check.name}</option> }
          </select>
        </label>
        <PassedOn today={roster.today}/>
      </div>
      <NamePicker picker={@picker}/>
      <Buttons submit="Record" on.cancel={on.close()}/>
    </form>
  </FormDialog>
}

view PassedOn(today: Date, ...input) {
  // A default that followed `today` would change under the recruiter's hands at midnight.
  var opened_on = today

  <Field label="Passed on" name="passed_on" type="date" value={@opened_on} required .../>
}
