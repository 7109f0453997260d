// Draws passes as bars, against a line for today and a line for the start date.
import time { Date }
import ../../share/readiness { Check, Pass }
import ../../share/roster { Roster }
import ./wording

// How many days are drawn on each side of those lines.
const margin = 120

// Where a day begins, as a percentage of the width. A day that's out of view is at the edge.
fn position(roster: Roster, day_number: Int) -> F64 {
  (today, starts) = (roster.today.day_number(), roster.academy.starts.day_number())
  (first, last) = (min(today, starts) - margin, max(today, starts) + margin)
  (F64(day_number.clamp(first, last) - first) * 1000.0 / F64(last - first)).round() / 10.0
}

fn position_of(roster: Roster, day: Date) -> F64 { position(roster, day.day_number()) }

// Each label is wholly on the outer side of its line, so that they can't overlap.
pub view Scale(roster: Roster) {
  live is_ahead = roster.today <= roster.academy.starts

  <div class="scale" aria-hidden="true">
    <span class.before={@is_ahead} style.left="{position_of(roster, roster.today)}%">"Today"</span>
    <strong class.before={not @is_ahead} style.left="{position_of(roster, roster.academy.starts)}%">
      "Starts {wording.short_date(roster.academy.starts, roster.today)}"
    </strong>
  </div>
}

// The words beside a track say the same, so a screen reader skips it.
pub view Track(roster: Roster, check: Check, passes: List<Pass>) {
  <div class="track" aria-hidden="true">
    for pass in passes key pass.passed_on {
      left = position_of(roster, pass.passed_on)
      right = position(roster, check.period.last_day(pass.passed_on).day_number() + 1)
      <span
        class="bar"
        class.reaches={check.period.covers(pass.passed_on, roster.academy.starts)}
        style.left="{left}%"
        style.width="calc({right}% - {left}%)"
      ></span>
    }
    <span class="today" style.left="{position_of(roster, roster.today)}%"></span>
    <span class="start" style.left="{position_of(roster, roster.academy.starts)}%"></span>
  </div>
}
