// Whether a candidate's passes qualify them on a given day. The server decides by this, and the
// page uses the same code to show it.
import json { Json }
import time { Date }
import ./period { is_within, Length, Period, Unit }

pub data Check { key id: Text, name: CheckName, period: Period, is_required: Bool }
pub data Pass { check_id: Text, passed_on: Date }

// Everyone in the department may see all of a check and of a pass.
pub Check is Json
pub Pass is Json

pub type CheckName = Text
  where not it.is_blank() and it.char_count() <= 40, "Enter a name of up to 40 characters."

// What the chief enters for a check.
pub data Terms { name: CheckName, length: Length, unit: Unit = :months, is_required: Bool = true }

pub fn Check.terms(self) -> Terms {
  Terms { name: @name, length: @period.length, unit: @period.unit, is_required: @is_required }
}

pub fn Terms.to_check(self, id: Str) -> Check {
  Check {
    id,
    name: @name,
    period: Period { length: @length, unit: @unit },
    is_required: @is_required,
  }
}

// Where someone stands with one check on a given day. The date is their best pass's last day.
pub type Standing = valid(Date) | expired(Date) | missing

pub fn Standing.last_day(self) -> Date? {
  claim every day: Date {
    (result == day) == (self == :valid(day) or self == :expired(day))
  }

  match self {
    :valid(last_day) | :expired(last_day) => last_day
    :missing => none
  }
}

pub spec fn has_valid_pass(check: Check, passes: [Pass], day: Date) -> Bool {
  any pass in passes {
    pass.check_id == check.id and is_within(check.period, pass.passed_on, day)
  }
}

// They had passed it by `day`, but no pass lasts that long.
pub spec fn has_run_out(check: Check, passes: [Pass], day: Date) -> Bool {
  (any pass in passes { pass.check_id == check.id and pass.passed_on <= day })
    and not has_valid_pass(check, passes, day)
}

// The brief's rule. An empty list of required checks qualifies nobody.
pub spec fn is_qualified(checks: [Check], passes: [Pass], day: Date) -> Bool {
  (any check in checks { check.is_required }) and every check in checks {
    if check.is_required { has_valid_pass(check, passes, day) }
  }
}

pub fn Check.standing(self, passes: [Pass], day: Date) -> Standing {
  claim (result is :valid(_)) == has_valid_pass(self, passes, day)
  claim (result is :missing)
    == every pass in passes { pass.check_id != @id or pass.passed_on > day }
  claim (result is :expired(_)) == has_run_out(self, passes, day)

  // The date is the very last on which any pass that they had by `day` is valid.
  spec held = passes.filter(pass => pass.passed_on <= day)
  claim if result is :valid(last) | :expired(last) {
    has_valid_pass(self, held, last) and every later: Date {
      if later > last { not has_valid_pass(self, held, later) }
    }
  }

  passed_by_then = passes.filter(pass => pass.check_id == @id and pass.passed_on <= day)
  last_days = passed_by_then.map(pass => @period.last_day(pass.passed_on))
  last_day = last_days.max() else return :missing
  if day <= last_day { :valid(last_day) } else { :expired(last_day) }
}

// The date of their newest pass, if that's after `start` and they have none that's valid on it.
pub fn Check.late_pass(self, passes: [Pass], start: Date) -> Date? {
  claim (result is not none)
    == (not has_valid_pass(self, passes, start)
      and any pass in passes { pass.check_id == @id and pass.passed_on > start })
  claim if result is some(newest) {
    passes.has(Pass { check_id: @id, passed_on: newest })
      and every pass in passes { pass.check_id != @id or pass.passed_on <= newest }
  }

  late = passes.filter(pass => pass.check_id == @id and pass.passed_on > start)
  newest = try late.map(pass => pass.passed_on).max()
  if @standing(passes, start) is :valid(_) { none } else { newest }
}

// The last day before they'd lack a valid pass, if they have one on `start`. Unlike a standing,
// this counts a retake from after that day, as long as it leaves no gap.
pub fn Check.held_until(self, passes: [Pass], start: Date) -> Date {
  claim result >= start
  claim every day: Date {
    if start < day <= result { has_valid_pass(self, passes, day) }
  }

  claim if result.plus_days(1) is some(next) { not has_valid_pass(self, passes, next) }

  var reached = start
  while reached.plus_days(1) is some(next) and @standing(passes, next) is :valid(last_day) {
    reached = last_day
  }

  reached
}

pub fn is_ready(checks: [Check], passes: [Pass], day: Date) -> Bool {
  claim result == is_qualified(checks, passes, day)

  checks.any(check => check.is_required)
    and checks.all(check => not check.is_required or check.standing(passes, day) is :valid(_))
}

// The required checks that have no valid pass on `day`.
pub fn gaps(checks: [Check], passes: [Pass], day: Date) -> List<Check> {
  claim result
    == checks.filter(check => check.is_required and not has_valid_pass(check, passes, day))

  checks.filter(check => check.is_required and check.standing(passes, day) is not :valid(_))
}

// Nobody loses their place because another pass was recorded, whatever its date.
pub proof fn another_pass_never_hurts(checks: [Check], passes: [Pass], added: Pass, day: Date) {
  claim if is_qualified(checks, passes, day) { is_qualified(checks, passes + [added], day) }
}

// Nobody is waved through by waiting: a delay alone never makes anyone ready.
pub proof fn a_delay_never_helps(checks: [Check], passes: [Pass], day: Date, later: Date) {
  require day <= later and every pass in passes { pass.passed_on <= day }
  claim if is_qualified(checks, passes, later) { is_qualified(checks, passes, day) }
}
