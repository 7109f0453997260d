import ./period { date }
import ./readiness { fitness, pass, written }

pub fn ana(passes: [Pass], status: Status = :waiting) -> Entry {
  Entry { id: "ana", revision: "1", name: "Ana", status, passes }
}

// The academy starts on May 3. The written exam lasts 12 months, and the fitness test 90 days.
pub fn roster_on(today: Str, checks: [Check] = [written(), fitness()]) -> Roster {
  academy = Academy { name: "Class 27", starts: date("2027-05-03"), seats: 3, time_zone: "UTC" }
  Roster { today: date(today), academy, checks, entries: [] }
}

test "only a required pass that has run out means a retake, even if another is missing" {
  too_old = ana([pass("fitness", "2027-02-02")])
  expect roster_on("2027-03-01").verdict(too_old) is :needs_retake
  expect roster_on("2027-03-01").verdict(ana([pass("fitness", "2027-02-03")])) is :still_testing

  optional = Check { ..fitness(), is_required: false }
  expect roster_on("2027-03-01", [written(), optional]).verdict(too_old) is :still_testing
}

test "once the start has gone by, a retake since then adds days to spare, unless there's a gap" {
  // The first fitness test lasts to May 3, and the written exam to August 31.
  (retaken_on, spare) = each(("2027-05-04", 90), ("2027-05-05", 0))
  passes = [
    pass("written", "2026-09-01"),
    pass("fitness", "2027-02-03"),
    pass("fitness", retaken_on),
  ]
  expect roster_on("2027-05-10").days_to_spare(ana(passes)) == spare
}
