// Phrases that several screens use.
import locale
import time { Date }
import ../../share/readiness { Check, gaps }
import ../../share/retakes { first_useful_day }
import ../../share/roster { Entry, Roster }

pub fn days_between(a: Date, b: Date) -> Text {
  (b.day_number() - a.day_number()).abs().with_noun("day", "days")
}

pub fn start_line(roster: Roster) -> Text {
  starts = roster.academy.starts
  (day, gap) = (locale.date(starts, :full), days_between(roster.today, starts))
  if starts == roster.today { return "Starts today, {day}" }
  if starts > roster.today { "Starts {day}, in {gap}" } else { "Was to start {day}, {gap} ago" }
}

// How safe a candidate's place is, or else what they lack.
pub fn outlook(roster: Roster, entry: Entry) -> Text {
  if roster.days_to_spare(entry) is some(days) { return "{days.with_noun("day", "days")} to spare" }
  lacking = gaps(roster.checks, entry.passes, roster.academy.starts).map(check => Text(check.name))
  if lacking.is_empty() { "No check is required yet" } else { "Needs {locale.list(lacking)}" }
}

// The days on which a retake would be valid for the start date.
pub fn retake_window(roster: Roster, check: Check) -> Text {
  (first, last) = (first_useful_day(roster, check), roster.academy.starts)
  if first > last { return "Too late for this class" }
  closes = short_date(last, roster.today)
  if first == roster.today { return "Now to {closes}" }

  // With no year of its own, the first day would be read as in the last one's.
  opens = if last.year == roster.today.year {
    short_date(first, roster.today)
  } else {
    locale.date(first)
  }

  "{opens} to {closes}"
}

// Leaves out the year if it's this one.
pub fn short_date(day: Date, today: Date) -> Text {
  locale.date(day, if day.year == today.year { :month_and_day } else { :medium })
}

pub fn by_name(take entries: List<Entry>) -> List<Entry> {
  locale.sort_by(edit entries, entry => entry.name)
  entries
}
