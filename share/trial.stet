// What would happen if the academy started on another day.
import time { Date }
import ./readiness { Check, gaps, has_valid_pass, is_qualified }
import ./roster { Entry, Roster }

// They're on the list, and a required pass that counts for the start date wouldn't on `day`.
spec fn loses_a_pass(roster: Roster, entry: Entry, day: Date) -> Bool {
  entry.status is :waiting | :appointed and any check in roster.checks {
    check.is_required
      and has_valid_pass(check, entry.passes, roster.academy.starts)
      and not has_valid_pass(check, entry.passes, day)
  }
}

// Those who are ready for the start date, and wouldn't be on `day`.
pub fn sent_back(roster: Roster, day: Date) -> List<Entry> {
  claim every entry: Entry {
    result.has(entry)
      == (roster.entries.has(entry)
        and entry.status is :waiting | :appointed
        and is_qualified(roster.checks, entry.passes, roster.academy.starts)
        and not is_qualified(roster.checks, entry.passes, day))
  }

  roster.entries.filter(entry => {
    roster.is_ready_on(entry, roster.academy.starts) and not roster.is_ready_on(entry, day)
  })
}

// Those who aren't ready for the start date, but would be on `day`.
pub fn spared(roster: Roster, day: Date) -> List<Entry> {
  claim result == roster.entries.filter(entry => {
    entry.status is :waiting | :appointed
      and not is_qualified(roster.checks, entry.passes, roster.academy.starts)
      and is_qualified(roster.checks, entry.passes, day)
  })

  roster.entries.filter(entry => {
    roster.is_ready_on(entry, day) and not roster.is_ready_on(entry, roster.academy.starts)
  })
}

// Those who aren't ready as it is, and would lose another pass by `day`.
pub fn further_behind(roster: Roster, day: Date) -> List<Entry> {
  claim every entry: Entry {
    result.has(entry)
      == (roster.entries.has(entry)
        and loses_a_pass(roster, entry, day)
        and not is_qualified(roster.checks, entry.passes, roster.academy.starts))
  }

  roster.entries.filter(entry => {
    roster.verdict(entry) is :needs_retake | :still_testing
      and not lost_checks(roster, entry, day).is_empty()
  })
}

// The required checks that they hold for the start date, but not for `day`.
pub fn lost_checks(roster: Roster, entry: Entry, day: Date) -> List<Check> {
  claim every check: Check {
    result.has(check)
      == (roster.checks.has(check)
        and check.is_required
        and has_valid_pass(check, entry.passes, roster.academy.starts)
        and not has_valid_pass(check, entry.passes, day))
  }

  claim if entry.status is :waiting | :appointed {
    result.is_empty() != loses_a_pass(roster, entry, day)
  }

  gaps(roster.checks, entry.passes, day).filter(check => {
    check.standing(entry.passes, roster.academy.starts) is :valid(_)
  })
}

// A move takes nobody by surprise: whoever it would cost a pass is in one of the two lists.
pub proof fn everyone_who_loses_is_named_once(roster: Roster, day: Date) {
  claim every entry in roster.entries {
    is_sent_back = sent_back(roster, day).has(entry)
    is_behind = further_behind(roster, day).has(entry)
    (is_sent_back or is_behind) == loses_a_pass(roster, entry, day)
      and not (is_sent_back and is_behind)
  }
}

// The names account for the whole change in how many are ready, so nobody is counted twice.
pub proof fn the_figures_add_up(roster: Roster, day: Date) {
  claim roster.count_ready_on(day)
    == roster.count(:ready) - sent_back(roster, day).size + spared(roster, day).size
  decreases roster.entries.size

  if not roster.entries.is_empty() {
    the_figures_add_up(Roster { ..roster, entries: roster.entries[1..] }, day)
  }
}

// What the chief agrees to by moving the start.
pub data Move { from: Date, to: Date, sent_back_ids: List<Text> }

pub fn Move.new(roster: Roster, to: Date) -> Move {
  Move {
    from: roster.academy.starts,
    to,
    sent_back_ids: sent_back(roster, to).map(entry => entry.id),
  }
}
