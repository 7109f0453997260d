// The forms in which the chief adds a check, or edits one.
import editing { Draft }
import ../../share/readiness { Check, Terms }
import ../../share/period { Unit }
import ../../share/roster { Roster }
import ../../src/checks
import ./forms { Buttons, Field, FormDialog }
import ./impact { Impact }

pub view NewCheck(roster: Roster?, on.close) {
  var draft = Draft<Terms>.blank()

  <FormDialog title="Add a check" on.close={on.close()}>
    <form
      edits={edit @draft}
      key="new"
      on.submit={
        await Server.checks.add(form)
        on.close()
      }
    >
      <CheckFields draft={edit @draft}/>
      <Preview roster={roster} check={@draft.value()?.to_check("new")}/>
      <Buttons submit="Add" on.cancel={on.close()}/>
    </form>
  </FormDialog>
}

pub view CheckEditor(check: Check, roster: Roster?, on.close) {
  var draft = Draft.of(check.terms())

  <FormDialog title="Edit the check" on.close={on.close()}>
    <form
      edits={edit @draft}
      key={check.id}
      on.submit={
        await Server.checks.update(check.id, form)
        on.close()
      }
    >
      <CheckFields draft={edit @draft}/>
      <Preview roster={roster} check={@draft.value()?.to_check(check.id)}/>
      <Buttons submit="Save" on.cancel={on.close()}/>
    </form>
  </FormDialog>
}

view CheckFields(edit draft: Draft<Terms>) {
  <Field label="Name" value={edit @draft.name} required autofocus/>
  <div class="field-pair">
    <Field label="Valid for" inputmode="numeric" value={edit @draft.length} required/>
    <label>
      "Counted in"
      <select value={edit @draft.unit}>
        for unit in Unit.all { <option value={unit.name}>{unit.name}</option> }
      </select>
    </label>
  </div>
  <label>
    <input type="checkbox" checked={edit @draft.is_required}/>"Every candidate needs it"
  </label>
}

view Preview(roster: Roster?, check: Check?) {
  if roster is some(saved) and check is some(typed) {
    edited_checks = saved.checks.filter(other => other.id != typed.id) + [typed]
    <Impact saved={saved} edited={Roster { ..saved, checks: edited_checks }}/>
  }
}
