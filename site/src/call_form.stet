// The form in which a recruiter says how a call went.
import calls { Seen }
import editing { Draft }
import ../../share/retakes { booking_problem }
import ../../share/roster { Roster }
import ../../src/call_backs { CallBack, LastCall, Outcome }
import ./forms { Buttons, Field, FormDialog }
import ./wording

pub view CallForm(
  roster: Roster,
  call_back: CallBack,
  is_due: Bool,
  seen_in_row: Seen<LastCall?>,
  on.close,
) {
  var draft = Draft.of(Outcome.no_answer)
  live decision = calls.deciding_on(call_back.last_call)

  // Someone else's call stops the first press. The row knows of one from before this opened.
  live seen = if seen_in_row.value == call_back.last_call { seen_in_row } else { @decision.seen }

  <FormDialog title="Log a call to {call_back.entry.name}" on.close={on.close()}>
    <form
      edits={edit @draft}
      key={call_back.entry.id}
      on.submit={
        await Server.call_backs.log_call(call_back.entry.id, call_back.check.id, @seen, form)
        on.close()
      }
    >
      if is_due {
        <p class="muted">
          "{call_back.check.name}: {wording.retake_window(roster, call_back.check)}"
        </p>
      } else {
        <p class="alert warning" role="alert">
          "{call_back.entry.name} is no longer due to retake {call_back.check.name}, so this call can't be logged."
        </p>
      }
      <label>
        "How it went"
        <select value={edit @draft} autofocus>
          <option value="no_answer">"No answer"</option>
          <option value="left_message">"Left a message"</option>
          <option value="booked">"Booked a retake"</option>
          <option value="canceled">"Canceled the retake"</option>
        </select>
      </label>
      if @draft.booked.is_on() {
        <Field label="Booked for" type="date" value={edit @draft.booked} required/>
        if @draft.booked.value() is some(day)
            and day >= roster.today
            and booking_problem(roster, call_back.check, day) is some(problem) {
          <p class="alert warning">"A pass on that day wouldn't count, since {problem}."</p>
        }
      }
      <Buttons submit="Log the call" is_disabled={not is_due} on.cancel={on.close()}/>
    </form>
  </FormDialog>
}
