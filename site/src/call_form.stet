// Logging a call: the button in a retake's row, and the form that it opens.
//
// If someone else has just logged a call about that retake, the recruiter may not have noticed, so
// their first press of "Log the call" is stopped. `calls.deciding_on` does that, but only for a
// change that comes while its view is drawn, and neither view is drawn throughout. The form isn't
// there until the button is pressed, and the row can leave the page while the form is open. So the
// button watches until it's pressed, and the form takes over from there.
import calls { Seen }
import editing { Draft }
import ../../share/retakes { booking_problem }
import ../../share/roster { Roster }
import ../../src/call_backs { CallBack, LastCall, Outcome }
import ./forms { Buttons, Field, FormDialog }
import ./wording

// A retake as its row showed it, when the button was pressed.
pub type BegunCall { pub readonly call_back: CallBack, seen_in_row: Seen<LastCall?> }

pub view LogCallButton(call_back: CallBack, on.begin: BegunCall) {
  live in_row = calls.deciding_on(call_back.last_call)

  <button
    class="small"
    aria-label="Log call to {call_back.entry.name} about {call_back.check.name}"
    on.click={on.begin(BegunCall { call_back, seen_in_row: @in_row.seen })}
  >
    "Log call"
  </button>
}

// `current` is the retake as it's listed now, or none if it's no longer due.
pub view CallForm(roster: Roster, begun: BegunCall, current: CallBack?, on.close) {
  var draft = Draft.of(Outcome.no_answer)
  live call_back = current else begun.call_back
  live in_form = calls.deciding_on(@call_back.last_call)

  // What the button saw holds unless the last call has changed since, which only the form can see.
  live is_as_begun = @call_back.last_call == begun.call_back.last_call
  live seen = if @is_as_begun { begun.seen_in_row } else { @in_form.seen }

  <FormDialog title="Log a call to {@call_back.entry.name}" on.close={on.close()}>
    <form
      edits={edit @draft}
      key={@call_back.entry.id}
      on.submit={
        await Server.call_backs.log_call(@call_back.entry.id, @call_back.check.id, @seen, form)
        on.close()
      }
    >
      if current is not none {
        <p class="muted">
          "{@call_back.check.name}: {wording.retake_window(roster, @call_back.check)}"
        </p>
      } else {
        <p class="alert warning" role="alert">
          "{@call_back.entry.name} is no longer due to retake {@call_back.check.name}, so this call can't be logged."
        </p>
      }
      <label>
        "How it went"
        <select value={edit @draft} autofocus>
          <option value="no_answer">"No answer"</option>
          <option value="left_message">"Left a message"</option>
          <option value="booked">"Booked a retake"</option>
          <option value="canceled">"Canceled the retake"</option>
        </select>
      </label>
      if @draft.booked.is_on() {
        <Field label="Booked for" type="date" value={edit @draft.booked} required/>
        if @draft.booked.value() is some(day)
            and day >= roster.today
            and booking_problem(roster, @call_back.check, day) is some(problem) {
          <p class="alert warning">"A pass on that day wouldn't count, since {problem}."</p>
        }
      }
      <Buttons submit="Log the call" is_disabled={current is none} on.cancel={on.close()}/>
    </form>
  </FormDialog>
}
