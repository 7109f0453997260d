// How many would be ready, week by week, if nobody retook anything.
import locale
import time { Date }
import ../../share/roster { Roster }
import ./wording

// The chart and the slider go this far on each side of the start date.
pub const weeks_before = 4
pub const weeks_after = 20

pub view ReadyByWeek(roster: Roster, tried: Date, on.pick: Date) {
  live weeks = weeks_around(roster).map(day => (day, roster.count_ready_on(day)))
  live top = max(roster.academy.seats, @weeks.map(week => week.1).max() else 0)

  <figure>
    <figcaption>
      "Candidates ready if it started that week, with no retakes"
      <span class="key">{roster.academy.seats.with_noun("seat", "seats")}</span>
    </figcaption>
    <div class="plot">
      for (day, count) in @weeks key day {
        <button
          class="plain week"
          class.planned={day == roster.academy.starts}
          aria-pressed={day == tried}
          aria-label="{wording.short_date(day, roster.today)}: {count} ready"
          on.click={on.pick(day)}
        >
          <span class="column" style.height="{count * 100 / @top}%"><b>{count}</b></span>
          if (day.day_number() - roster.academy.starts.day_number()) % 28 == 0 {
            <small>{locale.date(day, :month_and_day)}</small>
          }
        </button>
      }
      <div class="seat-line" style.bottom="{roster.academy.seats * 100 / @top}%"></div>
    </div>
  </figure>
}

fn weeks_around(roster: Roster) -> List<Date> {
  var days = List<Date>()
  for week in -weeks_before..=weeks_after {
    if roster.academy.starts.plus_days(week * 7) is some(day) and day >= roster.today {
      days.push(day)
    }
  }

  days
}
