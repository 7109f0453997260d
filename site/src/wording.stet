// Phrases that several screens use.
import locale
import time { Date }
import ../../share/roster { Roster }

pub fn days_between(a: Date, b: Date) -> Text {
  (b.day_number() - a.day_number()).abs().with_noun("day", "days")
}

pub fn start_line(roster: Roster) -> Text {
  starts = roster.academy.starts
  (day, gap) = (locale.date(starts, :full), days_between(roster.today, starts))
  if starts == roster.today { return "Starts today, {day}" }
  if starts > roster.today { "Starts {day}, in {gap}" } else { "Was to start {day}, {gap} ago" }
}
