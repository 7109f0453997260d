// The form in which a recruiter corrects the date of a whole test day.
import calls { Seen }
import fields
import locale
import time { Date }
import extra/data_table { column }
import widgets/toasts
import ../../share/readiness { Check }
import ../../src/corrections { Correction, Preview }
import ./forms { Buttons, FormDialog }

pub view CorrectionForm(checks: List<Check>, on.close) {
  var check_id = ""

  // A field that's tied to a Date would hide a year that's typed as 26, which needs its refusal.
  var recorded_on = ""
  var passed_on = ""

  <FormDialog title="Correct a test day" on.close={on.close()}>
    <label>
      "Check"
      <select value={edit @check_id} autofocus>
        <option value="">"Choose one"</option>
        for check in checks { <option value={check.id}>{check.name}</option> }
      </select>
    </label>
    <div class="field-pair dates">
      <label>"Date on record" <input type="date" value={edit @recorded_on}/></label>
      <label>"Right date" <input type="date" value={edit @passed_on}/></label>
    </div>
    if @check_id != ""
        and Date.parse(@recorded_on) is some(recorded_on)
        and Date.parse(@passed_on) is some(passed_on) {
      correction = Correction { check_id: @check_id, recorded_on, passed_on }
      <Outcome
        key="{@check_id} {recorded_on} {passed_on}"
        correction={correction}
        on.close={on.close()}
      />
    } else {
      <form>
        <p class="muted">"Fill these in to see whose passes would change."</p>
        <Buttons submit="Save" is_disabled on.cancel={on.close()}/>
      </form>
    }
  </FormDialog>
}

// The names follow other people's changes, which may go unnoticed, so the next press is stopped if
// they differ. `calls.deciding_on` would also stop it for a change that has been undone.
view Outcome(correction: Correction, on.close) {
  live preview = Server.corrections.preview(correction)
  live refusal = if @preview.failure is some(failure) { failure.message } else { @preview?.refusal }
  live shown_ids = @preview?.people.map(it => it.id)
  var named_ids: List<Text>? = none
  var was_stopped = false

  task keep_first_names {
    restart on @shown_ids

    if @named_ids is none { @named_ids = @shown_ids }
  }

  fn name_afresh() { (@named_ids, @was_stopped) = (@shown_ids, true) }

  fn save() {
    ids = @shown_ids else return
    if @named_ids != ids {
      name_afresh()
      return
    }

    // allow(unchecked-edit): These have just been compared with those who were named.
    await Server.corrections.save(correction, Seen.of(ids)) catch e {
      if e.code != "changed_elsewhere" { fail e }
      name_afresh()
      return
    }

    toasts.show("Corrected {ids.size.with_noun("pass", "passes")}.", kind: :success)
    await on.close()
  }

  <form class="correction" on.submit={await save()}>
    if @was_stopped {
      <p class="alert warning" role="alert">
        "Nothing was saved, because the people with that pass have changed."
        if @refusal is none { " Here they are now." }
      </p>
    }
    if @refusal is some(reason) {
      <p class="alert danger" role="alert">{reason}</p>
    } else if @preview is some(preview) {
      <People preview={preview}/>
    } else {
      <p class="muted" role="status">"Looking for that pass…"</p>
    }
    <Buttons
      submit="Save"
      is_disabled={@preview is none or @refusal is not none}
      on.cancel={on.close()}
    />
  </form>
}

// These are in the order that they're listed.
table Effect        | label: Str {
  stops_being_ready | "Would stop being ready"
  becomes_ready     | "Would become ready"
  stays_ready       | "Still ready"
  stays_unready     | "Still not ready"
  withdrawn         | "Not changed: withdrawn"
  enrolled          | "Not changed: enrolled"
}

table effect_of(is_ready: Bool, would_be_ready: Bool) -> Effect {
  true  | false => :stops_being_ready
  false | true  => :becomes_ready
  true  | true  => :stays_ready
  false | false => :stays_unready
}

data Row { id: Text, name: Text, effect: Effect }

Row is fields.Fields

view People(preview: Preview) {
  live rows = rows_of(preview)
  live columns = [
    column("name", "Name", sortable: false, cell_class: "wrap"),
    column("effect", "For the start", sortable: false, cell_class: "wrap"),
  ]
  live table = data_table.table(@rows, row => row.id, @columns, is_paged: false)

  fn count(effect: Effect) -> Text { @rows.count(row => row.effect == effect).with_commas() }

  <p role="status">
    "This corrects the pass of "
    <strong>{preview.people.size.with_noun("person", "people")}</strong>
    ". {count(:becomes_ready)} would become ready, and {count(:stops_being_ready)} would stop being ready."
    if not preview.left_alone.is_empty() {
      " It leaves out {preview.left_alone.size.with_noun("who has", "who have")} withdrawn or been enrolled."
    }
  </p>
  <data_table.Table
    table={@table}
    label="People with that pass"
    cards={false}
    style.max-height="32dvh"
  >
    view cell(row, field) {
      if field == "name" {
        {row.name}
      } else {
        <span
          class.success={row.effect is :becomes_ready}
          class.danger={row.effect is :stops_being_ready}
        >
          {row.effect.label}
        </span>
      }
    }
  </data_table.Table>
}

fn rows_of(preview: Preview) -> List<Row> {
  var rows = preview.people.map(it => Row {
    id: it.id,
    name: it.name,
    effect: effect_of(it.is_ready, it.would_be_ready),
  })

  rows += preview.left_alone.map(it => Row {
    id: it.id,
    name: it.name,
    effect: if it.status is :enrolled { :enrolled } else { :withdrawn },
  })

  locale.sort_by(edit rows, row => row.name)
  rows.sorted_by(row => Int(row.effect))
}
