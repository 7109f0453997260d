// Who should be called back, for what, and when.
import time { Date }
import ./period { is_within }
import ./readiness { Check, gaps, has_run_out, has_valid_pass, is_qualified }
import ./roster { Entry, Roster }

// Whether someone should be called back about this check.
pub spec fn is_due(check: Check, entry: Entry, starts: Date) -> Bool {
  check.is_required and match entry.status {
    :waiting => has_run_out(check, entry.passes, starts)
    :appointed => not has_valid_pass(check, entry.passes, starts)
    :withdrawn | :enrolled => false
  }
}

// The required checks whose passes won't last. A missing pass isn't a retake, but a recruit who
// already has a seat has to be called about that too.
pub fn checks_to_retake(roster: Roster, entry: Entry) -> List<Check> {
  claim every check: Check {
    result.has(check) == (roster.checks.has(check) and is_due(check, entry, roster.academy.starts))
  }

  // Nobody is called after they've left the list, or about a check that they can do without.
  claim if entry.status is :withdrawn | :enrolled { result.is_empty() }
  claim every check in result { check.is_required }

  // Nobody is called twice about one check.
  claim every id: Text {
    result.count(check => check.id == id) <= roster.checks.count(check => check.id == id)
  }

  // A recruit who isn't ready always hears about it.
  claim if entry.status is :appointed and (any check in roster.checks { check.is_required }) {
    result.is_empty() == is_qualified(roster.checks, entry.passes, roster.academy.starts)
  }

  // Nobody is sent to retake a check that they already hold for the start date.
  claim every check in result {
    not has_valid_pass(check, entry.passes, roster.academy.starts)
  }

  // Nobody on the list turns up with a pass that ran out, and wasn't called about it.
  claim every check in roster.checks {
    if entry.status is :waiting | :appointed
        and check.is_required
        and (any pass in entry.passes {
          pass.check_id == check.id and pass.passed_on <= roster.academy.starts
        })
        and not has_valid_pass(check, entry.passes, roster.academy.starts) {
      result.has(check)
    }
  }

  if not entry.status.is_on_list() { return [] }
  starts = roster.academy.starts
  gaps(roster.checks, entry.passes, starts).filter(check => {
    entry.status is :appointed or check.standing(entry.passes, starts) is :expired(_)
  })
}

pub fn all_retakes(roster: Roster) -> List<(Entry, Check)> {
  claim every retake in result {
    (entry, check) = retake
    roster.entries.has(entry)
      and roster.checks.has(check)
      and is_due(check, entry, roster.academy.starts)
  }

  claim every entry in roster.entries {
    every check in roster.checks {
      if is_due(check, entry, roster.academy.starts) { result.has((entry, check)) }
    }
  }

  roster.entries.flat_map(entry => checks_to_retake(roster, entry).map(check => (entry, check)))
}

// The first day on which a retake is worth doing. The last is the start date.
pub fn first_useful_day(roster: Roster, check: Check) -> Date {
  claim every day: Date {
    (result <= day <= roster.academy.starts)
      == (day >= roster.today and is_within(check.period, day, roster.academy.starts))
  }

  max(roster.today, check.period.earliest_pass(roster.academy.starts))
}

// Says why a retake that's booked for `day` wouldn't help. A good booking can go bad when the
// start moves, so this is worked out afresh each time.
pub fn booking_problem(roster: Roster, check: Check, day: Date) -> Literal? {
  claim (result is none)
    == (day >= roster.today and is_within(check.period, day, roster.academy.starts))

  if day < roster.today { return "no pass was recorded" }
  if day > roster.academy.starts { return "that's after the start" }
  if day < first_useful_day(roster, check) { return "that's too early to last" }
  none
}
