// The tests behind `State.rules`. Each compares the State before a change with the one after it.
import time { Date }
import ../share/readiness { is_ready }
import ../share/typed_text { could_be_name, name_key }
import ./state { Candidate, State }

pub fn new_names_are_unused(before: State, after: State) -> Bool {
  after.candidates.all_new_values(
    before.candidates,
    candidate => candidate.name,
    name => after.candidates.count_by(it => it.name, name_key(name)) == 1,
  )
}

pub fn new_names_could_be_names(before: State, after: State) -> Bool {
  after.candidates.all_changes(before.candidates, (_, was, now) => {
    candidate = now else return true
    candidate.name == was?.name or could_be_name(candidate.name)
  })
}

pub fn new_account_names_are_unused(before: State, after: State) -> Bool {
  after.names.all_changes(before.names, (_, _, now) => {
    name = now else return true
    after.names.count_by(it => it.name, name_key(name)) == 1
  })
}

// A recruit may still withdraw, which is their own decision.
pub fn appointments_are_left_alone(before: State, after: State) -> Bool {
  after.candidates.all_changes(before.candidates, (_, was, now) => {
    (was?.status == :appointed) == (now?.status == :appointed) or now?.status == :withdrawn
  })
}

pub fn recruits_keep_their_names(before: State, after: State) -> Bool {
  after.candidates.all_changes(before.candidates, (_, was, now) => {
    (was?.status != :appointed and was?.status != :enrolled) or now?.name == was?.name
  })
}

pub fn only_the_ready_are_appointed(before: State, after: State, today: Date) -> Bool {
  after.candidates.all_changes(before.candidates, (_, was, now) => {
    candidate = now else return true
    if candidate.status != :appointed or was?.status == :appointed { return true }
    academy = after.academy else return false
    was?.status == :waiting
      and today <= academy.starts
      and is_ready(after.checks, candidate.passes, academy.starts)
  })
}

// Enrolling a class also plans the next, so this goes by the academy as it was before.
pub fn enrollment_is_earned_and_final(
  before: State,
  after: State,
  at: Moment,
  is_chief: Bool,
) -> Bool {
  after.candidates.all_changes(before.candidates, (_, was, now) => {
    if was?.status == :enrolled {
      return now?.status == :enrolled and now?.passes == was?.passes
    }

    candidate = now else return true
    if candidate.status != :enrolled { return true }
    academy = before.academy else return false
    is_chief
      and was?.status == :appointed
      and academy.starts <= before.today(at)
      and is_ready(before.checks, candidate.passes, academy.starts)
  })
}

// An enrolled recruit's record is shown by the terms in their class, so each needs a true one.
pub fn classes_are_saved_as_enrolled(before: State, after: State) -> Bool {
  is_each_true = after.past_classes.all_changes(before.past_classes, (_, _, now) => {
    class = now else return true
    class.academy == before.academy
      and class.checks == before.checks
      and class.recruit_ids == before.recruit_ids()
      and class.recruit_ids.all(id => after.candidates.get(id)?.status == :enrolled)
  })

  is_none_saved = after.past_classes.all_changes(before.past_classes, (_, _, _) => false)
  is_nobody_enrolled = after.candidates.all_changes(before.candidates, (_, was, now) => {
    now?.status != :enrolled or was?.status == :enrolled
  })

  if is_none_saved { is_nobody_enrolled } else { is_each_true }
}

// A proof starts from any rows at all, so this says that a class can't become overfull.
pub fn seats_suffice(before: State, after: State) -> Bool {
  is_overfull(before) or not is_overfull(after)
}

fn is_overfull(db: State) -> Bool { db.seats_taken() > (db.academy?.seats else 0) }

pub fn start_is_not_backdated(before: State, after: State, today: Date) -> Bool {
  after.academy?.starts == before.academy?.starts
    or (after.academy is some(academy) and academy.starts >= today)
}

pub fn no_pass_is_postdated(before: State, after: State, today: Date) -> Bool {
  after.candidates.all_changes(before.candidates, (_, was, now) => {
    candidate = now else return true
    candidate.passes.all(pass => {
      pass.passed_on <= today or (was is some(earlier) and earlier.passes.has(pass))
    })
  })
}

pub fn no_pass_is_ancient(before: State, after: State) -> Bool {
  after.candidates.all_changes(before.candidates, (_, was, now) => {
    candidate = now else return true
    candidate.passes.all(pass => {
      pass.passed_on.year >= 1900 or (was is some(earlier) and earlier.passes.has(pass))
    })
  })
}

// This reads the candidates only when a check has been removed.
pub fn passed_checks_are_kept(before: State, after: State) -> Bool {
  before.checks.all(check => has_check(after, check.id) or not is_passed(before, check.id))
}

pub fn new_passes_have_checks(before: State, after: State) -> Bool {
  after.candidates.all_changes(before.candidates, (_, was, now) => {
    candidate = now else return true
    candidate.passes.all(pass => {
      has_check(after, pass.check_id) or (was is some(earlier) and earlier.passes.has(pass))
    })
  })
}

fn has_check(db: State, id: Str) -> Bool { db.checks.any(check => check.id == id) }

fn is_passed(db: State, check_id: Str) -> Bool {
  db.candidates.all()
    .values()
    .any(candidate => candidate.passes.any(pass => pass.check_id == check_id))
}

pub fn no_check_is_repeated(before: State, after: State) -> Bool {
  after.checks.all(check => times_listed(after, check.id) <= max(1, times_listed(before, check.id)))
}

fn times_listed(db: State, id: Str) -> Int { db.checks.count(check => check.id == id) }

// Someone who withdraws, or comes back, does so with just the passes that they had.
pub fn leavers_are_left_alone(before: State, after: State) -> Bool {
  are_passes_kept = after.candidates.all_changes(before.candidates, (_, was, now) => {
    candidate = now else return true
    if was?.status != :withdrawn and candidate.status != :withdrawn { return true }
    candidate.passes == was?.passes
  })

  are_passes_kept and after.phone_calls.all_changes(before.phone_calls, (key, _, now) => {
    status = after.candidates.get(key.0)?.status
    now is none or status == :waiting or status == :appointed
  })
}

pub fn no_booking_is_backdated(before: State, after: State, today: Date) -> Bool {
  after.phone_calls.all_new_values(
    before.phone_calls,
    call => call.booking()?.day,
    booked => { not (booked is some(day) and day < today) },
  )
}

// Nor may the booking be changed, or its row removed.
pub fn bookings_outlast_missed_calls(before: State, after: State, today: Date) -> Bool {
  after.phone_calls.all_changes(before.phone_calls, (_, was, now) => {
    booking = was?.booking() else return true
    if booking.day < today { return true }
    call = now else return false
    call.outcome is not :no_answer | :left_message or call.booking() == booking
  })
}

pub fn changes_are_recorded(before: State, after: State) -> Bool {
  after.candidates.all_changes(before.candidates, (id, _, now) => {
    candidate = now else return false
    after.history.has((id, candidate.revision)) and not before.history.has((id, candidate.revision))
  })
}

// An import goes by these, so that an old file can't undo a correction.
pub fn losses_are_remembered(before: State, after: State) -> Bool {
  after.candidates.all_changes(before.candidates, (_, was, now) => {
    earlier = was else return true
    now is some(candidate) and remembers(candidate, earlier)
  })
}

pub fn remembers(now: Candidate, was: Candidate) -> Bool {
  was.passes.all(pass => now.passes.has(pass) or now.removed_passes.has(pass))
    and was.removed_passes.all(pass => now.removed_passes.has(pass))
    and (now.name == was.name or now.former_names.has(was.name))
    and was.former_names.all(name => now.former_names.has(name))
}

// A chief whom the server's settings add names themselves, and that needs no line.
pub fn account_names_are_recorded(before: State, after: State, user_id: Str) -> Bool {
  after.names.all_changes(before.names, (id, was, _) => was is none and id == user_id)
    or adds_a_line_about(before, after, "")
}

// `subject` is a candidate's id, or "" for the academy, its checks and the accounts.
pub fn adds_a_line_about(before: State, after: State, subject: Str) -> Bool {
  after.history.count_under(subject) > before.history.count_under(subject)
}

pub fn history_only_grows(before: State, after: State, user_id: Str) -> Bool {
  after.history.all_changes(
    before.history,
    (_, was, now) => was is none and now?.user_id == user_id,
  )
}
