// The chief gives candidates their seats in the academy.
import calls { Seen }
import time { Date }
import server/backend { Tx, User }
import ../share/readiness { gaps, is_qualified, is_ready }
import ../share/roster { Academy }
import ./access
import ./candidates
import ./history { date_text, save_candidate }
import ./roles { Role }
import ./state { Candidate, State }

// What the chief was looking at.
pub data Appointment { candidate_id: Text, revision: Text, starts: Date }

// Nothing from the screen is used to decide whether they're ready. If they are, but the screen was
// out of date, the chief is still asked to look again.
export mutation appoint(user: User, edit db: State, edit tx: Tx, seen: Seen<Appointment>) {
  // From a screen that's up to date, the chief can appoint anyone who may be appointed.
  spec shown = seen.value
  claim succeeds
    == (user.role >= Role.chief.rank()
      and (old db).academy is some(planned)
      and (old db).candidates.row(shown.candidate_id) is some(chosen)
      and shown.starts == planned.starts
      and shown.revision == chosen.revision
      and may_be_appointed(old db, planned, chosen, (old db).today(old tx.now)))

  // That candidate gets the seat, and keeps their passes. Nobody else is changed.
  claim if succeeds {
    db.candidates.row(shown.candidate_id) is some(recruit)
      and recruit.status is :appointed
      and recruit.passes == (old db).candidates.row(shown.candidate_id)?.passes
      and db.candidates.differs_only_at((old db).candidates, shown.candidate_id)
  }

  id = seen.value.candidate_id
  academy = access.academy(db, user, :command)
  var candidate = access.candidate(db, user, id, :command)
  check_appointment(db, academy, candidate, db.today(tx.now))
  seen.check_unchanged(
    Appointment { candidate_id: id, revision: candidate.revision, starts: academy.starts },
    message: "The start date or {candidate.name}'s record has changed since you saw it. Look again before you appoint them.",
  )

  candidate.status = :appointed
  news = "Appointed to {academy.name}, starting {date_text(academy.starts)}"
  save_candidate(edit db, edit tx, id, candidate, news)
}

export mutation take_back(
  user: User,
  edit db: State,
  edit tx: Tx,
  id: Text,
  seen_revision: Seen<Text>,
) {
  var candidate = access.candidate(db, user, id, :command)
  candidates.refuse_if_off_list(candidate)
  if candidate.status != :appointed { fail calls.invalid("{candidate.name} isn't appointed.") }
  seen_revision.check_unchanged(candidate.revision)
  candidate.status = :waiting
  save_candidate(edit db, edit tx, id, candidate, "Appointment taken back")
}

// The rules would all hold if nobody were ever appointed, so this says exactly who may be.
spec fn may_be_appointed(db: State, academy: Academy, candidate: Candidate, today: Date) -> Bool {
  candidate.status is :waiting
    and today <= academy.starts
    and is_qualified(db.checks, candidate.passes, academy.starts)
    and db.seats_taken() < academy.seats
}

fn check_appointment(db: State, academy: Academy, candidate: Candidate, today: Date) {
  claim succeeds == may_be_appointed(db, academy, candidate, today)

  candidates.refuse_if_off_list(candidate)
  if candidate.status is :appointed { fail calls.invalid("{candidate.name} is already appointed.") }
  starts = date_text(academy.starts)
  if academy.starts < today {
    fail calls.invalid(
      "{academy.name} was to start on {starts}. Move its date, or plan the next class."
    )
  }

  if not is_ready(db.checks, candidate.passes, academy.starts) {
    reasons = reasons_not_ready(db, candidate, academy.starts)
    fail calls.invalid("{candidate.name} won't be ready on {starts}: {reasons}.")
  }

  if db.seats_taken() >= academy.seats {
    fail calls.invalid("Every seat in {academy.name} is taken.")
  }
}

pub fn reasons_not_ready(db: State, candidate: Candidate, day: Date) -> Text {
  reasons = gaps(db.checks, candidate.passes, day).map(check => {
    if check.standing(candidate.passes, day).last_day() is some(last_day) {
      "{check.name} is only good to {date_text(last_day)}"
    } else {
      "{check.name} has no pass"
    }
  })

  if reasons.is_empty() { "no check is required yet" } else { reasons.join(", and ") }
}
