// The cells of one retake's row.
import locale
import time { Date }
import ../../share/readiness { Check }
import ../../share/retakes { booking_problem }
import ../../share/roster { Roster }
import ../../src/call_backs { CallBack, Outcome }
import ./call_form { BegunCall, LogCallButton }
import ./marks { ContactLinks, SeatBadge, StandingMark }
import ./wording

pub view Who(call_back: CallBack) {
  <div class="two-lines">
    <span class="badges">
      <a class="name" href="/candidates/{call_back.entry.id}">{call_back.entry.name}</a>
      <SeatBadge status={call_back.entry.status}/>
    </span>
    if call_back.details is some(details) { <ContactLinks details={details} is_brief={true}/> }
  </div>
}

pub view What(roster: Roster, call_back: CallBack) {
  <div class="two-lines">
    <span class="check-name">{call_back.check.name}</span>
    <small>
      <StandingMark
        check={call_back.check}
        passes={call_back.entry.passes}
        starts={roster.academy.starts}
        today={roster.today}
      />
    </small>
  </div>
}

pub view When(roster: Roster, check: Check) {
  <span class="window">{wording.retake_window(roster, check)}</span>
}

pub view LatestCall(roster: Roster, call_back: CallBack) {
  <div class="two-lines latest-call">
    if call_back.last_call is some(call) {
      if call.booking is some(booking) {
        booked = "Booked for {wording.short_date(booking.day, roster.today)}"
        if booking_problem(roster, call_back.check, booking.day) is some(problem) {
          <span class="danger">"{booked}, but {problem}"</span>
        } else {
          <span class="success">{booked}</span>
        }
        <Caller who={booking.who} at={booking.at} today={roster.today}/>
      }
      if unbooked_label(call.outcome) is some(label) {
        <span>{label}</span>
        <Caller who={call.who} at={call.at} today={roster.today}/>
      }
    } else if late_pass(roster, call_back) is some(passed_on) {
      <span>"Passed after the start, {wording.short_date(passed_on, roster.today)}"</span>
    } else {
      <span class="muted">"Not called yet"</span>
    }
  </div>
}

pub fn late_pass(roster: Roster, call_back: CallBack) -> Date? {
  call_back.check.late_pass(call_back.entry.passes, roster.academy.starts)
}

// A call that made a booking is shown as that booking.
table unbooked_label(outcome: Outcome) -> Str? {
  :no_answer    => "No answer"
  :left_message => "Left a message"
  :canceled     => "Canceled the retake"
  :booked(_)    => none
}

view Caller(who: Str, at: Moment, today: Date) {
  live called_on = locale.local_date(at) else time.date(at)

  <small class="muted">"{who}, {wording.short_date(@called_on, today)}"</small>
}

// The screen draws the forms, since a row can leave the page while one is open.
pub view Actions(call_back: CallBack, on.log_call: BegunCall, on.record_pass) {
  <span class="badges">
    <LogCallButton call_back={call_back} on.begin={on.log_call(value)}/>
    <button
      class="small"
      aria-label="Record pass of {call_back.check.name} for {call_back.entry.name}"
      on.click={on.record_pass()}
    >
      "Record pass"
    </button>
  </span>
}
