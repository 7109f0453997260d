// The forms in which a recruiter records one pass, or a whole test day's.
import calls
import locale
import text_search
import time { Date }
import widgets/combobox { Option }
import widgets/toasts
import ../../share/readiness { Check }
import ../../share/roster { Entry, Roster }
import ../../share/typed_text { tidy }
import ../../src/passes
import ./forms { Buttons, Field, FormDialog }

pub view PassForm(entry: Entry, check: Check, today: Date, on.close) {
  <FormDialog title="{entry.name}: {check.name}" on.close={on.close()}>
    <form
      on.submit={
        // allow(unchecked-edit): The form only suggests today's date.
        await Server.passes.record([entry.id], check.id, form)
        toasts.show("Recorded {check.name} for {entry.name}.", kind: :success)
        on.close()
      }
    >
      <PassedOn today={today} autofocus/>
      <Buttons submit="Record" on.cancel={on.close()}/>
    </form>
  </FormDialog>
}

pub view TestDayForm(roster: Roster, on.close) {
  var search = ""
  var chosen: List<Option> = []

  <FormDialog title="Record passes" on.close={on.close()}>
    <form
      on.submit={
        // Only those who have been picked are sent, so this one would be left out.
        if not @search.is_blank() {
          fail calls.invalid("Pick “{@search}” from the list, or clear it.", field: "candidate_ids")
        }

        // allow(unchecked-edit): The form only suggests today's date.
        await Server.passes.record(form)
        toasts.show("Recorded {@chosen.size.with_noun("pass", "passes")}.", kind: :success)
        on.close()
      }
    >
      <div class="field-pair">
        <label>
          "Check"
          <select name="check_id" required autofocus>
            <option value="">"Choose one"</option>
            for check in roster.checks { <option value={check.id}>{check.name}</option> }
          </select>
        </label>
        <PassedOn today={roster.today}/>
      </div>
      <div class="labeled">
        <label for="who-passed">"Who passed"</label>
        <combobox.MultiSelect
          id="who-passed"
          name="candidate_ids"
          placeholder="Type a name"
          no_options="Nobody on the list has that name."
          chosen={@chosen}
          options={matching(roster, @search)}
          on.search={@search = value}
          on.change={@chosen = value}
        />
      </div>
      <Buttons submit="Record" on.cancel={on.close()}/>
    </form>
  </FormDialog>
}

view PassedOn(today: Date, ...input) {
  // A default that followed `today` would change under the recruiter's hands at midnight.
  var opened_on = today

  <Field label="Passed on" name="passed_on" type="date" value={@opened_on} required .../>
}

fn matching(roster: Roster, search: Str) -> List<Option> {
  typed = tidy(search)
  found = roster.entries.filter(entry => {
    entry.is_on_list() and text_search.contains(tidy(entry.name), typed)
  })

  var options = found.map(entry => Option { value: entry.id, label: entry.name })
  locale.sort_by(edit options, option => option.label)
  options.truncate(50)
  options
}
