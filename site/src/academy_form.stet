// The forms in which the chief plans an academy, or edits it.
import editing { Draft }
import icons { Icon }
import locale
import widgets/combobox
import ../../share/roster { Academy, Roster }
import ../../src/academy
import ./forms { Buttons, Field, FormDialog }
import ./impact { Impact }

// Takes a screen's place until there's a start date to judge passes by.
pub view NoAcademy(may_command: Bool) {
  if may_command {
    <hgroup>
      <h1>"Plan your first academy"</h1>
      <p>"Every pass is judged against its start date. You can move that later."</p>
    </hgroup>
    <PlanForm
      time_zone={locale.zone_name() else "UTC"}
      class="card form-card"
      on.plan={await Server.academy.plan_first(value)}
    >
      <button class="primary">"Plan the academy"</button>
    </PlanForm>
  } else {
    <div class="empty">
      <Icon name={icons.calendar_clock}/>
      <p>"The chief hasn't planned an academy yet."</p>
    </div>
  }
}

// `children` is for the buttons.
pub view PlanForm(time_zone: Text, on.plan: Academy, children: view(), ...form) {
  var draft = Draft<Academy>.blank().preset((edit new) => new.time_zone.set(time_zone))

  <form edits={edit @draft} key="new" on.submit={await on.plan(form)} ...>
    <AcademyFields draft={edit @draft}/>
    children()
  </form>
}

pub view AcademyEditor(roster: Roster, on.close) {
  var draft = Draft.of(roster.academy)

  <FormDialog title="Edit the academy" on.close={on.close()}>
    <form
      edits={edit @draft}
      key="academy"
      on.submit={
        await Server.academy.update(form)
        on.close()
      }
    >
      <AcademyFields draft={edit @draft}/>
      if @draft.value() is some(typed) {
        <Impact saved={roster} edited={Roster { ..(copy roster), academy: typed }}/>
      }
      <Buttons submit="Save" on.cancel={on.close()}/>
    </form>
  </FormDialog>
}

view AcademyFields(edit draft: Draft<Academy>) {
  live zone = @draft.time_zone.text()
  live zones = Server.academy.time_zones(@zone)

  <Field label="Class name" placeholder="Fall class" value={edit @draft.name} required autofocus/>
  <div class="field-pair">
    <Field label="Start date" type="date" value={edit @draft.starts} required/>
    <Field label="Seats" inputmode="numeric" value={edit @draft.seats} required/>
  </div>
  <div>
    <label>
      "Time zone"
      <combobox.Combobox
        text={@zone}
        options={@zones else []}
        form-part={edit @draft.time_zone}
        on.input={@draft.time_zone.set(value)}
        on.pick={@draft.time_zone.set(value)}
      >
        view row(name) { {name} }
      </combobox.Combobox>
    </label>
  </div>
}
