// The small marks that say how a candidate stands. Each has words as well as a color.
import avatar { Avatar }
import icons { Icon }
import locale
import time { Date }
import ../../share/readiness { Check, Pass }
import ../../share/roster { Entry, Status, Verdict }
import ../../src/candidates { Details }
import ./wording

pub view VerdictBadge(verdict: Verdict) {
  <span class="badge" class.success={verdict is :ready} class.warning={verdict is :needs_retake}>
    {verdict.label}
  </span>
}

pub view SeatBadge(status: Status) {
  if status is :appointed { <span class="badge primary">"Appointed"</span> }
}

// A pass that's too old for the start date may still be valid `today`. `is_brief` suits a column.
pub view StandingMark(
  check: Check,
  passes: List<Pass>,
  starts: Date,
  today: Date,
  is_brief: Bool = false,
) {
  live standing = check.standing(passes, starts)

  if check.late_pass(passes, starts) is some(passed_on) {
    <span class="mark late">
      <Icon name={icons.clock_alert}/>
      "Passed after the start, {date_in_mark(passed_on, today, is_brief)}"
    </span>
  } else if @standing.last_day() is some(last_day) {
    day = date_in_mark(last_day, today, is_brief)
    if @standing is :valid(_) {
      <span class="mark valid">
        <Icon name={icons.circle_check}/>
        if is_brief { "To {day}" } else { "Good to {day}" }
      </span>
    } else if last_day >= today {
      <span class="mark ending"><Icon name={icons.hourglass}/>"Ends {day}"</span>
    } else {
      <span class="mark ended"><Icon name={icons.circle_x}/>"Ended {day}"</span>
    }
  } else {
    <span class="mark missing"><Icon name={icons.circle_dashed}/>"No pass"</span>
  }
}

fn date_in_mark(day: Date, today: Date, is_brief: Bool) -> Text {
  if is_brief { wording.short_date(day, today) } else { locale.date(day) }
}

// With `is_brief`, the email address only shows if there's no phone number.
pub view ContactLinks(details: Details, is_brief: Bool = false) {
  <p class="contact">
    if not details.phone.is_blank() {
      <a href="tel:{details.phone}"><Icon name={icons.phone}/>{details.phone}</a>
    }
    if not details.email.is_blank() and (not is_brief or details.phone.is_blank()) {
      <a href="mailto:{details.email}"><Icon name={icons.mail}/>{details.email}</a>
    }
  </p>
}

// A candidate in a list. `children` goes at the row's end.
pub view PersonRow(entry: Entry, note: Str, children: view()) {
  <li>
    <Avatar name={entry.name}/>
    <div><a class="name" href="/candidates/{entry.id}">{entry.name}</a><small>{note}</small></div>
    children()
  </li>
}
