// The recruiting list, as everyone in the department may see it.
import json { Json }
import time { Date }
import ./readiness { Check, has_run_out, is_qualified, is_ready, Pass, Standing }

// A form shows the message that follows each `where`.
pub type Name = Text
  where not it.is_blank() and it.char_count() <= 100, "Enter a name of up to 100 characters."

pub type Seats = Int where 1 <= it <= 9_999, "Enter a whole number from 1 to 9,999."

// The class that's being recruited for. Its time zone decides what day it is today.
pub data Academy { name: Name, starts: Date, seats: Seats, time_zone: Text }

// Everyone may see all of it, and the chief sets all of it.
pub Academy is Json

// Someone is `appointed` while they have a seat, and `enrolled` once their class has begun.
pub type Status = waiting | withdrawn | appointed | enrolled

pub fn Status.is_on_list(self) -> Bool { self is :waiting | :appointed }

// Why someone withdrew. These are fixed, to keep anything personal out of the history.
pub table Reason | words: Str {
  own_choice     | "chose not to go on"
  another_job    | "took another job"
  moved_away     | "moved away"
  no_response    | "stopped responding"
  mistake        | "was added by mistake"
}

// One candidate. `revision` is different after each change to them.
pub data Entry { key id: Text, revision: Text, name: Text, status: Status, passes: List<Pass> }

pub data Roster { today: Date, academy: Academy, checks: List<Check>, entries: List<Entry> }

// How a candidate stands for the start date. Someone with both an expired pass and a missing one
// needs a retake, so that they're called back.
pub table Verdict | label: Str {
  ready           | "Ready"
  needs_retake    | "Needs a retake"
  still_testing   | "Still testing"
  withdrawn       | "Withdrawn"
  enrolled        | "Enrolled"
}

pub fn Roster.is_start_past(self) -> Bool { @academy.starts < @today }

pub fn Roster.is_ready_on(self, entry: Entry, day: Date) -> Bool {
  entry.status.is_on_list() and is_ready(@checks, entry.passes, day)
}

pub fn Roster.count_ready_on(self, day: Date) -> Int {
  claim result == @entries.count(entry => {
    entry.status is :waiting | :appointed and is_qualified(@checks, entry.passes, day)
  })

  @entries.count(entry => @is_ready_on(entry, day))
}

pub fn Roster.verdict(self, entry: Entry) -> Verdict {
  claim (result is :ready)
    == (entry.status is :waiting | :appointed
      and is_qualified(@checks, entry.passes, @academy.starts))
  claim (result is :needs_retake)
    == (entry.status is :waiting | :appointed and any check in @checks {
      check.is_required and has_run_out(check, entry.passes, @academy.starts)
    })

  // That leaves "Still testing" for everyone else on the list.
  claim (result is :withdrawn) == (entry.status is :withdrawn)
  claim (result is :enrolled) == (entry.status is :enrolled)

  if entry.status is :withdrawn { return :withdrawn }
  if entry.status is :enrolled { return :enrolled }
  if @is_ready_on(entry, @academy.starts) { return :ready }
  if @required_standings(entry).any(it => it is :expired(_)) {
    :needs_retake
  } else {
    :still_testing
  }
}

pub fn Roster.count(self, verdict: Verdict) -> Int {
  @entries.count(entry => @verdict(entry) == verdict)
}

// How many days the start could slip with them still ready, or none if they aren't ready.
pub fn Roster.days_to_spare(self, entry: Entry) -> Int? {
  claim (result is not none)
    == (entry.status is :waiting | :appointed
      and is_qualified(@checks, entry.passes, @academy.starts))

  // A delay of up to that many days keeps them ready, and one more sends them back.
  claim if result is some(spare) {
    spare >= 0 and @academy.starts.plus_days(spare) is not none and every day: Date {
      delay = day.day_number() - @academy.starts.day_number()
      if 0 <= delay <= spare + 1 { is_qualified(@checks, entry.passes, day) == (delay <= spare) }
    }
  }

  if not @is_ready_on(entry, @academy.starts) { return none }
  required = @checks.filter(check => check.is_required)
  first_to_end = try required.map(check => check.held_until(entry.passes, @academy.starts)).min()
  first_to_end.day_number() - @academy.starts.day_number()
}

fn Roster.required_standings(self, entry: Entry) -> List<Standing> {
  @checks
    .filter(check => check.is_required)
    .map(check => check.standing(entry.passes, @academy.starts))
}

pub fn Roster.recruits(self) -> List<Entry> { @entries.filter(entry => entry.status is :appointed) }
