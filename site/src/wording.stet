// Phrases that several screens use.
import locale
import time { Date }
import ../../share/readiness { gaps }
import ../../share/roster { Entry, Roster }

pub fn days_between(a: Date, b: Date) -> Text {
  (b.day_number() - a.day_number()).abs().with_noun("day", "days")
}

pub fn start_line(roster: Roster) -> Text {
  starts = roster.academy.starts
  (day, gap) = (locale.date(starts, :full), days_between(roster.today, starts))
  if starts == roster.today { return "Starts today, {day}" }
  if starts > roster.today { "Starts {day}, in {gap}" } else { "Was to start {day}, {gap} ago" }
}

// How safe a candidate's place is, or else what they lack.
pub fn outlook(roster: Roster, entry: Entry) -> Text {
  if roster.days_to_spare(entry) is some(days) { return "{days.with_noun("day", "days")} to spare" }
  lacking = gaps(roster.checks, entry.passes, roster.academy.starts).map(check => Text(check.name))
  if lacking.is_empty() { "No check is required yet" } else { "Needs {locale.list(lacking)}" }
}

pub fn by_name(take entries: List<Entry>) -> List<Entry> {
  locale.sort_by(edit entries, entry => entry.name)
  entries
}
