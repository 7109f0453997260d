import ./period { date }
import ./readiness { fitness, pass, written }
import ./roster { ana, roster_on }

test "a missing pass is only called about for a recruit, and nothing is once they've left" {
  (list, too_old) = (roster_on("2027-03-01"), [pass("fitness", "2027-02-02")])
  expect checks_to_retake(list, ana(too_old)) == [fitness()]
  expect checks_to_retake(list, ana(too_old, :appointed)) == [written(), fitness()]
  expect checks_to_retake(list, ana(too_old, each(:withdrawn, :enrolled))).is_empty()
}

test "two passes that have run out make one call-back, or none if the check is optional" {
  entry = ana([pass("fitness", "2027-02-02"), pass("fitness", "2026-02-02")])
  expect checks_to_retake(roster_on("2027-03-01"), entry) == [fitness()]

  optional = Check { ..fitness(), is_required: false }
  expect checks_to_retake(roster_on("2027-03-01", [written(), optional]), entry).is_empty()
}

test "a booking's warning gives the right reason, on each side of the days that count" {
  list = roster_on("2027-01-15")
  expect booking_problem(list, fitness(), date("2027-01-14")) == "no pass was recorded"
  expect booking_problem(list, fitness(), date(each("2027-01-15", "2027-02-02")))
    == "that's too early to last"
  expect booking_problem(list, fitness(), date(each("2027-02-03", "2027-05-03"))) is none
  expect booking_problem(list, fitness(), date("2027-05-04")) == "that's after the start"
}
