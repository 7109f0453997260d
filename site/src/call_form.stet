// The form in which a recruiter says how a call went.
import editing { Draft }
import ../../share/retakes { booking_problem }
import ../../share/roster { Roster }
import ../../src/call_backs { CallBack, Outcome }
import ./forms { Buttons, Field, FormDialog }
import ./wording

pub view CallForm(roster: Roster, call_back: CallBack, on.log: Outcome, on.close) {
  var draft = Draft.of(Outcome.no_answer)

  <FormDialog title="Log a call to {call_back.entry.name}" on.close={on.close()}>
    <form edits={edit @draft} key={call_back.entry.id} on.submit={await on.log(form)}>
      <p class="muted">
        "{call_back.check.name}: {wording.retake_window(roster, call_back.check)}"
      </p>
      <label>
        "How it went"
        <select value={edit @draft} autofocus>
          <option value="no_answer">"No answer"</option>
          <option value="left_message">"Left a message"</option>
          <option value="booked">"Booked a retake"</option>
          <option value="canceled">"Canceled the retake"</option>
        </select>
      </label>
      if @draft.booked.is_on() {
        <Field label="Booked for" type="date" value={edit @draft.booked} required/>
        if @draft.booked.value() is some(day)
            and day >= roster.today
            and booking_problem(roster, call_back.check, day) is some(problem) {
          <p class="alert warning">"A pass on that day wouldn't count, since {problem}."</p>
        }
      }
      <Buttons submit="Log the call" on.cancel={on.close()}/>
    </form>
  </FormDialog>
}
