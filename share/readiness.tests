import ./period { date, days, months }

pub fn written() -> Check {
  Check { id: "written", name: "Written exam", period: months(12), is_required: true }
}

pub fn fitness() -> Check {
  Check { id: "fitness", name: "Fitness test", period: days(90), is_required: true }
}

pub fn pass(check_id: Str, passed_on: Str) -> Pass { Pass { check_id, passed_on: date(passed_on) } }

test "every required pass has to be valid on the day itself" {
  checks = [written(), fitness()]
  passes = [pass("written", "2026-09-01"), pass("fitness", "2027-02-03")]
  expect is_ready(checks, passes, date("2027-05-03"))
  expect not is_ready(checks, passes, date("2027-05-04"))
  expect gaps(checks, passes, date("2027-05-04")) == [fitness()]
  expect not is_ready(checks, passes[..1], date("2027-05-03"))
}

test "an optional check holds nobody back, but can't qualify anyone by itself" {
  optional = Check { ..fitness(), is_required: false }
  (passes, day) = ([pass("written", "2026-09-01")], date("2027-05-03"))
  expect is_ready([written(), optional], passes, day)
  expect not is_ready([optional], [pass("fitness", "2027-05-01")], day)
  expect not is_ready([], passes, day)
}

test "the best pass counts, in whatever order they were recorded" {
  passes = [pass("fitness", "2027-03-01"), pass("fitness", "2026-01-01")]
  expect fitness().standing(passes, date("2027-05-03")) == :valid(date("2027-05-29"))
  expect fitness().standing(passes.reversed(), date("2027-06-01")) == :expired(date("2027-05-29"))
}

test "a pass from after the day doesn't count, and doesn't hide one that does" {
  (late, day) = (pass("fitness", "2027-05-04"), date("2027-05-03"))
  expect fitness().standing([late], day) is :missing
  expect fitness().standing([pass("fitness", "2027-03-01"), late], day) is :valid(_)
}
