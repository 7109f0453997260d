// The forms in which a recruiter records one pass, or a whole test day's.
import calls
import locale
import text_search
import time { Date }
import widgets/combobox { Option }
import widgets/toasts
import ../../share/readiness { Check }
import ../../share/roster { Entry, Roster }
import ../../share/typed_text { name_key, tidy }
import ../../src/passes
import ./forms { Buttons, Field, FormDialog }

pub view PassForm(entry: Entry, check: Check, today: Date, on.close) {
  <FormDialog title="{entry.name}: {check.name}" on.close={on.close()}>
    <form
      on.submit={
        // allow(unchecked-edit): The form only suggests today's date.
        await Server.passes.record([entry.id], check.id, form)
        toasts.show("Recorded {check.name} for {entry.name}.", kind: :success)
        on.close()
      }
    >
      <PassedOn today={today} autofocus/>
      <Buttons submit="Record" on.cancel={on.close()}/>
    </form>
  </FormDialog>
}

pub view TestDayForm(roster: Roster, on.close) {
  var search = ""
  var chosen: List<Option> = []
  live keyed = with_keys(roster.entries)
  live named = whose_name(@keyed, @search)
  live obstacle = why_not_offered(@named, @chosen)

  <FormDialog title="Record passes" on.close={on.close()}>
    <form
      on.submit={
        // Only those who have been picked are sent, so this one would be left out.
        if not @search.is_blank() {
          advice = if @obstacle is none {
            "Pick “{@search}” from the list, or clear it."
          } else {
            "Clear “{@search}” to go on."
          }

          fail calls.invalid(advice, field: "candidate_ids")
        }

        // allow(unchecked-edit): The form only suggests today's date.
        await Server.passes.record(form)
        toasts.show("Recorded {@chosen.size.with_noun("pass", "passes")}.", kind: :success)
        on.close()
      }
    >
      <div class="field-pair">
        <label>
          "Check"
          <select name="check_id" required autofocus>
            <option value="">"Choose one"</option>
            for check in roster.checks { <option value={check.id}>{check.name}</option> }
          </select>
        </label>
        <PassedOn today={roster.today}/>
      </div>
      <div class="labeled">
        <label for="who-passed">"Who passed"</label>
        <combobox.MultiSelect
          id="who-passed"
          name="candidate_ids"
          placeholder="Type a name"
          no_options={@obstacle else "Nobody on the list has that name."}
          chosen={@chosen}
          options={if @obstacle is none { matching(roster, @search, @named) } else { [] }}
          on.search={@search = value}
          on.change={@chosen = value}
        />

        // The list says this too, but it closes when the focus leaves the field.
        if @obstacle is some(reason) { <p class="alert warning" role="alert">{reason}</p> }
      </div>
      <Buttons submit="Record" on.cancel={on.close()}/>
    </form>
  </FormDialog>
}

view PassedOn(today: Date, ...input) {
  // A default that followed `today` would change under the recruiter's hands at midnight.
  var opened_on = today

  <Field label="Passed on" name="passed_on" type="date" value={@opened_on} required .../>
}

// These are worked out once, and not at each keystroke.
fn with_keys(entries: [Entry]) -> List<(Text, Entry)> {
  entries.map(entry => (name_key(entry.name), entry))
}

// The person whose whole name is typed. Of two who were saved alike, the spelling decides.
fn whose_name(keyed: [(Text, Entry)], search: Str) -> Entry? {
  key = name_key(search)
  if key == "" { return none }
  alike = keyed.filter(it => it.0 == key).map(it => it.1)
  alike.min_by(entry => (tidy(entry.name) != tidy(search), not entry.status.is_on_list()))
}

// Enter picks the first option, so if the person who is named can't be one, nobody else may be.
fn why_not_offered(named: Entry?, chosen: [Option]) -> Text? {
  entry = try named
  if not entry.status.is_on_list() {
    return "{entry.name} has withdrawn, so they can't be picked."
  }

  if chosen.any(option => option.value == entry.id) { return "{entry.name} is already picked." }
  none
}

fn matching(roster: Roster, search: Str, named: Entry?) -> List<Option> {
  typed = tidy(search)
  others = roster.entries.filter(entry => {
    entry.status.is_on_list()
      and entry.id != named?.id
      and text_search.contains(tidy(entry.name), typed)
  })

  var options = others.map(option_for)
  locale.sort_by(edit options, option => option.label)
  if named is some(entry) { options.insert(0, option_for(entry)) }
  options.truncate(50)
  options
}

fn option_for(entry: Entry) -> Option { Option { value: entry.id, label: entry.name } }
