pub fn date(text: Str) -> Date { Date.parse(text) else panic("a test has a bad date") }

pub fn days(length: Length) -> Period { Period { length, unit: :days } }
pub fn months(length: Length) -> Period { Period { length, unit: :months } }

test "the day of a pass is its first" {
  expect days(1).last_day(date("2027-03-01")) == date("2027-03-01")
  expect days(30).last_day(date("2027-03-01")) == date("2027-03-30")
  expect months(12).last_day(date("2026-03-10")) == date("2027-03-09")
  expect months(6).last_day(date("2026-07-01")) == date("2026-12-31")
}

test "a pass lasts to the end of a month that's too short for its day" {
  expect months(6).last_day(date(each("2026-08-29", "2026-08-31"))) == date("2027-02-28")
  expect months(6).last_day(date("2027-08-31")) == date("2028-02-29")
  expect months(12).last_day(date("2028-02-29")) == date("2029-02-28")
}

test "a pass covers neither the day before it nor the day after its last" {
  around = ["2027-02-28", "2027-03-01", "2027-03-30", "2027-03-31"]
  covered = around.map(day => days(30).covers(date("2027-03-01"), date(day)))
  expect covered == [false, true, true, false]
}

test "the earliest pass is the first that lasts long enough" {
  expect days(90).earliest_pass(date("2027-05-03")) == date("2027-02-03")
  expect months(6).earliest_pass(date("2027-05-03")) == date("2026-11-04")
  expect months(1).earliest_pass(date("2027-03-30")) == date("2027-03-01")
}

test "the calendar's ends don't cut a pass short" {
  period = each(days(9_999), months(9_999))
  expect period.covers(date("9999-06-15"), date("9999-12-31"))
  expect period.earliest_pass(date("0000-06-15")) == date("0000-01-01")
}
