// The forms in which the chief adds a check, or edits one.
import editing { Draft }
import ../../share/readiness { Check, Terms }
import ../../share/period { Unit }
import ../../src/checks
import ./forms { Buttons, Field, FormDialog }

pub view NewCheck(on.close) {
  var draft = Draft<Terms>.blank()

  <FormDialog title="Add a check" on.close={on.close()}>
    <form
      edits={edit @draft}
      key="new"
      on.submit={
        await Server.checks.add(form)
        on.close()
      }
    >
      <CheckFields draft={edit @draft}/>
      <Buttons submit="Add" on.cancel={on.close()}/>
    </form>
  </FormDialog>
}

pub view CheckEditor(check: Check, on.close) {
  var draft = Draft.of(check.terms())

  <FormDialog title="Edit the check" on.close={on.close()}>
    <form
      edits={edit @draft}
      key={check.id}
      on.submit={
        await Server.checks.update(check.id, form)
        on.close()
      }
    >
      <CheckFields draft={edit @draft}/>
      <Buttons submit="Save" on.cancel={on.close()}/>
    </form>
  </FormDialog>
}

view CheckFields(edit draft: Draft<Terms>) {
  <Field label="Name" value={edit @draft.name} required autofocus/>
  <div class="field-pair">
    <Field label="Valid for" inputmode="numeric" value={edit @draft.length} required/>
    <label>
      "Counted in"
      <select value={edit @draft.unit}>
        for unit in Unit.all { <option value={unit.name}>{unit.name}</option> }
      </select>
    </label>
  </div>
  <label>
    <input type="checkbox" checked={edit @draft.is_required}/>"Every candidate needs it"
  </label>
}
