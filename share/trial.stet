// What would happen if the academy started on another day.
import time { Date }
import ./readiness { Check, gaps, has_valid_pass, is_qualified }
import ./roster { Entry, Roster }

// Those who are ready for the start date, and wouldn't be on `day`.
pub fn sent_back(roster: Roster, day: Date) -> List<Entry> {
  claim every entry: Entry {
    result.has(entry)
      == (roster.entries.has(entry)
        and entry.status is :waiting | :appointed
        and is_qualified(roster.checks, entry.passes, roster.academy.starts)
        and not is_qualified(roster.checks, entry.passes, day))
  }

  roster.entries.filter(entry => {
    roster.is_ready_on(entry, roster.academy.starts) and not roster.is_ready_on(entry, day)
  })
}

// Those who aren't ready for the start date, but would be on `day`.
pub fn spared(roster: Roster, day: Date) -> List<Entry> {
  roster.entries.filter(entry => {
    roster.is_ready_on(entry, day) and not roster.is_ready_on(entry, roster.academy.starts)
  })
}

// Those who aren't ready as it is, and would lose another pass by `day`.
pub fn further_behind(roster: Roster, day: Date) -> List<Entry> {
  roster.entries.filter(entry => {
    roster.verdict(entry) is :needs_retake | :still_testing
      and not lost_checks(roster, entry, day).is_empty()
  })
}

// The required checks that they hold for the start date, but not for `day`.
pub fn lost_checks(roster: Roster, entry: Entry, day: Date) -> List<Check> {
  claim every check in roster.checks {
    result.has(check)
      == (check.is_required
        and has_valid_pass(check, entry.passes, roster.academy.starts)
        and not has_valid_pass(check, entry.passes, day))
  }

  gaps(roster.checks, entry.passes, day).filter(check => {
    check.standing(entry.passes, roster.academy.starts) is :valid(_)
  })
}

// What the chief agrees to by moving the start.
pub data Move { from: Date, to: Date, sent_back_ids: List<Text> }

pub fn Move.new(roster: Roster, to: Date) -> Move {
  Move {
    from: roster.academy.starts,
    to,
    sent_back_ids: sent_back(roster, to).map(entry => entry.id),
  }
}
