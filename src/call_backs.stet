// The retakes that recruiters have to arrange, and the calls that they've made about them.
import calls { Seen }
import time { Date }
import server/backend { Now, Tx, User }
import ../share/readiness { Check, Pass }
import ../share/retakes { all_retakes, is_due }
import ../share/roster { Entry }
import ./access
import ./account
import ./candidates { Details, details_of, refuse_if_off_list }
import ./history { date_text }
import ./state { Booking, PhoneCall, State }

pub type Outcome = state.Outcome

// `booking` is the one that stands, whether this call made it or an earlier one did.
pub data LastCall { outcome: Outcome, at: Moment, who: Text, booking: ShownBooking? }
pub data ShownBooking { day: Date, at: Moment, who: Text }

// One retake. An observer gets no `details`.
pub data CallBack { entry: Entry, check: Check, details: Details?, last_call: LastCall? }

// The booking that's saved about this check, if every pass of it is from before the day on which
// it was made. None of those can be the retake that was booked.
spec fn untaken_booking(db: State, entry: Entry, check_id: Str) -> Booking? {
  saved = try db.phone_calls.row((entry.id, check_id))?.booking()
  is_untaken = every pass in entry.passes {
    if pass.check_id == check_id { pass.passed_on < db.today(saved.at) }
  }

  if is_untaken { saved } else { none }
}

spec fn has_no_pass_since(entry: Entry, check_id: Str, about_pass: Date?) -> Bool {
  every pass in entry.passes {
    if pass.check_id == check_id { about_pass is some(known) and pass.passed_on <= known }
  }
}

export query list(user: User, db: State, now: Now) -> List<CallBack> {
  // By what's saved, every call-back is due, and none that's due is left out.
  claim if succeeds {
    every shown in result {
      db.academy is some(academy)
        and db.is_listed(shown.entry)
        and db.checks.has(shown.check)
        and is_due(shown.check, shown.entry, academy.starts)
    }
  }

  claim if succeeds and db.academy is some(academy) {
    every entry: Entry {
      every check in db.checks {
        if db.is_listed(entry) and is_due(check, entry, academy.starts) {
          any shown in result { shown.entry == entry and shown.check == check }
        }
      }
    }
  }

  // Nobody's booking goes missing before they could have taken the retake.
  claim if succeeds {
    every shown in result {
      if untaken_booking(db, shown.entry, shown.check.id) is some(booking) {
        shown.last_call?.booking?.day == booking.day
      }
    }
  }

  roster = access.roster(db, user, now) else return []
  all_retakes(roster).map(((entry, check)) => CallBack {
    entry,
    check,
    details: details_of(db, user, entry.id),
    last_call: last_call(db, user, entry, check.id),
  })
}

// `seen` keeps a call from an old screen from replacing a booking that someone has just made.
export mutation log_call(
  user: User,
  edit db: State,
  edit tx: Tx,
  id: Text,
  check_id: Text,
  seen: Seen<LastCall?>,
  outcome: Outcome,
) {
  check = access.find_check(db, user, check_id, :recruit)
  candidate = access.candidate(db, user, id, :recruit)
  refuse_if_off_list(candidate)
  latest = last_call(db, user, candidate.entry(id), check_id)
  seen.check_unchanged(
    latest,
    message: "Someone has just logged another call about this. Read that first.",
  )
  if outcome is :canceled and latest?.booking is none {
    fail calls.invalid("There's no booking to cancel.")
  }

  today = db.today(tx.now)
  if outcome is :booked(day) and day < today {
    fail calls.invalid("That day has gone by. If they passed on it, record the pass instead.")
  }

  earlier = access.phone_call(db, user, id, check_id)?.booking()
  is_kept =
    outcome is :no_answer | :left_message and earlier is some(booking) and booking.day >= today
  db.phone_calls.put((id, check_id), PhoneCall {
    outcome,
    at: tx.now,
    user_id: user.id,
    about_pass: newest_pass(candidate.passes, check_id),
    kept_booking: if is_kept { earlier } else { none },
  })

  history.record(
    edit db,
    edit tx,
    "Called about {check.name}: {describe(outcome)}",
    candidate_id: id,
  )
}

// A newer pass settles a call, so that it isn't taken for one about the next retake. But while a
// booking stands, the last call is still about this one.
fn last_call(db: State, user: User, entry: Entry, check_id: Str) -> LastCall? {
  spec row = db.phone_calls.row((entry.id, check_id))
  spec is_booked = untaken_booking(db, entry, check_id) is not none
    or (row?.booking() is some(made) and has_no_pass_since(entry, check_id, made.about_pass))
  claim if succeeds {
    (result is not none)
      == (is_booked
        or (row is some(saved) and has_no_pass_since(entry, check_id, saved.about_pass)))
  }

  claim if succeeds and result is some(shown) {
    shown.outcome == row?.outcome
      and shown.booking?.day == if is_booked { row?.booking()?.day } else { none }
  }

  call = try access.phone_call(db, user, entry.id, check_id)
  newest = newest_pass(entry.passes, check_id)
  booking = standing_booking(db, call, newest)
  if booking is none and is_newer(newest, call.about_pass) { return none }
  LastCall { outcome: call.outcome, at: call.at, who: account.name_of(db, call.user_id), booking }
}

// A pass from before a booking was made is a correction or a late entry, and doesn't end it.
fn standing_booking(db: State, call: PhoneCall, newest: Date?) -> ShownBooking? {
  Booking { day, at, user_id, about_pass } = try call.booking()
  if is_newer(newest, about_pass) and newest is some(passed_on) and passed_on >= db.today(at) {
    return none
  }

  ShownBooking { day, at, who: account.name_of(db, user_id) }
}

fn is_newer(newest: Date?, about_pass: Date?) -> Bool {
  passed_on = newest else return false
  known = about_pass else return true
  passed_on > known
}

fn newest_pass(passes: [Pass], check_id: Str) -> Date? {
  passes.filter(pass => pass.check_id == check_id).map(pass => pass.passed_on).max()
}

fn describe(outcome: Outcome) -> Text {
  match outcome {
    :no_answer => "no answer"
    :left_message => "left a message"
    :booked(day) => "booked for {date_text(day)}"
    :canceled => "canceled the retake"
  }
}
