import ./period { date }
import ./readiness { pass }
import ./roster { ana, roster_on }

test "someone who isn't ready falls further behind on the day after a pass ends" {
  entry = ana([pass("fitness", "2027-02-10")])
  list = Roster { ..roster_on("2027-03-01"), entries: [entry] }
  expect further_behind(list, date("2027-05-10")).is_empty()
  expect further_behind(list, date("2027-05-11")) == [entry]
  expect sent_back(list, date("2027-05-11")).is_empty()
}

test "once the start has gone by, a later date spares someone who has passed since" {
  entry = ana([pass("written", "2026-09-01"), pass("fitness", "2027-05-05")])
  list = Roster { ..roster_on("2027-05-10"), entries: [entry] }
  expect spared(list, date("2027-05-10")) == [entry]
  expect spared(list, date("2027-08-03")).is_empty()
}
