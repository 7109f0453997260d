// Trying another start date, to see whom it would send back. Nothing is saved until the chief
// moves the start.
import calls
import locale
import time { Date }
import widgets/dialog
import widgets/toasts
import ../../share/roster { Roster }
import ../../share/trial { Move }
import ../../src/academy
import ../../src/account
import ./academy_form { NoAcademy }
import ./layout { Shell }
import ./trial_chart { ReadyByWeek, weeks_after, weeks_before }
import ./trial_outcome { Outcome }
import ./wording

// The date is in the address, so a recruiter can send the chief a link to it.
view TrialScreen(edit date: Date? = none) at "/try" in Shell {
  live me = await Server.account.me()
  live roster = await Server.academy.roster()

  <title>"Try a date"</title>
  if @roster is some(roster) {
    day = @date else shifted(max(roster.academy.starts, roster.today), 28)
    <header>
      <hgroup>
        <h1>"What if {roster.academy.name} moved?"</h1><p>{wording.start_line(roster)}</p>
      </hgroup>
      if @me.may_command and day >= roster.today and day != roster.academy.starts {
        <MoveButton key={day} roster={roster} day={day} on.move={@date = value}/>
      }
    </header>
    <div class="card stack">
      <DatePicker roster={roster} day={day} on.pick={@date = value}/>
      <ReadyByWeek roster={roster} tried={day} on.pick={@date = value}/>
    </div>
    if day < roster.today {
      <p class="empty">"That day has gone by. Try today or a later one."</p>
    } else {
      <Outcome roster={roster} day={day}/>
    }
  } else {
    <NoAcademy may_command={@me.may_command}/>
  }
}

view DatePicker(roster: Roster, day: Date, on.pick: Date) {
  live starts = roster.academy.starts
  live delay = day.day_number() - @starts.day_number()

  <div class="date-picker">
    <label>"Date to try" <input type="date" value={day} on.change={on.pick(value)}/></label>
    <label>
      <span class="delay">
        if @delay == 0 {
          "The planned start"
        } else if @delay > 0 {
          "{wording.days_between(@starts, day)} later"
        } else {
          "{wording.days_between(@starts, day)} earlier"
        }
      </span>
      <input
        type="range"
        aria-label="Days of delay"
        min={max(-7 * weeks_before, roster.today.day_number() - @starts.day_number())}
        max={7 * weeks_after}
        value={@delay}
        on.input={on.pick(shifted(@starts, value))}
      />
    </label>
  </div>
}

view MoveButton(roster: Roster, day: Date, on.move: Date) {
  live move = Move(roster, day)
  live decision = calls.deciding_on(@move)

  <button
    class="primary"
    on.click={
      question = "Move {roster.academy.name} to {locale.date(day, :full)}?"
      cost = "This sends {@move.sent_back_ids.size.with_noun("ready candidate", "ready candidates")} back for retesting."
      if await dialog.confirm(question, detail: cost, accept: "Move it") {
        await on.move(day)
        await Server.academy.move_start(@decision.seen)
        toasts.show("The start date has moved.", kind: :success)
      }
    }
  >
    "Move the start to {wording.short_date(day, roster.today)}"
  </button>
}

// Stays where it is if that would be off the calendar.
fn shifted(day: Date, days: Int) -> Date { day.plus_days(days) else day }
