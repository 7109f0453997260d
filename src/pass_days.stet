// Which days a pass may have. A form and a file each put the fault in their own words.
import time { Date }

// A year of fewer than four digits was cut short: a browser reads one that's typed as 27 as 0027.
pub type DayFault = still_to_come | short_year | too_early

const first_four_digit_year = 1000

// An earlier year is a slip.
pub const earliest_year = 1900

pub fn fault_of(passed_on: Date, today: Date) -> DayFault? {
  if passed_on > today { return :still_to_come }
  if passed_on.year < first_four_digit_year { return :short_year }
  if passed_on.year < earliest_year { return :too_early }
  none
}
