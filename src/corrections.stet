// Correcting the date of a whole test day.
import calls { Seen }
import time { Date }
import server/backend { Now, Tx, User }
import ../share/readiness { Check, is_ready, is_qualified, Pass }
import ../share/roster { Status }
import ./access
import ./correction_claims {
  affected_ids, are_corrected, has_no_repeats, have_one_more_line, is_affected, is_corrected,
}
import ./history { date_text, save_candidate }
import ./passes { refuse_impossible_day }
import ./roles { Role }
import ./rules { remembers }
import ./state { Candidate, State }
import ./write_claims { edits_are_allowed, has_new_line, history_is_added_to, recruit_count }

// A check's passes that are on record for `recorded_on` were really on `passed_on`.
pub data Correction { check_id: Text, recorded_on: Date, passed_on: Date }

// Someone whose pass would change, and whether they're ready for the start date.
pub data Person { id: Text, name: Text, is_ready: Bool, would_be_ready: Bool }

// Someone who has the pass, but is off the list, so that their results can't be changed.
pub data LeftAlone { id: Text, name: Text, status: Status }

// `refusal` says why there are no people. If the query failed instead, a form that was already open
// would go on showing its last result.
pub data Preview { people: List<Person>, left_alone: List<LeftAlone>, refusal: Text? }

fn Correction.wrong_pass(self) -> Pass { Pass { check_id: @check_id, passed_on: @recorded_on } }
fn Correction.right_pass(self) -> Pass { Pass { check_id: @check_id, passed_on: @passed_on } }

// Strikes out the one pass, and records the other.
fn Correction.applied_to(self, passes: [Pass]) -> List<Pass> {
  claim if @recorded_on != @passed_on { is_corrected(self, passes, result) }

  var kept = passes.filter(pass => pass != @wrong_pass())
  if not kept.has(@right_pass()) { kept.push(@right_pass()) }
  kept
}

export query preview(user: User, db: State, now: Now, correction: Correction) -> Preview {
  // It names just those whom `save` would change, and judges them by the saved terms.
  claim if succeeds {
    result.people.map(it => it.id) == affected_ids(db, correction)
  }

  claim if succeeds {
    every person in result.people {
      db.academy is some(academy)
        and db.candidates.row(person.id) is some(saved)
        and person.name == saved.name
        and person.is_ready == is_qualified(db.checks, saved.passes, academy.starts)
        and person.would_be_ready
          == is_qualified(db.checks, correction.applied_to(saved.passes), academy.starts)
    }
  }

  starts = access.academy(db, user, :recruit).starts
  check = access.find_check(db, user, correction.check_id, :recruit)
  refuse_wrong_dates(correction, db.today(now))

  checks = access.checks(db, user)
  people = ids_to_correct(db, user, correction).map(id => {
    saved = access.candidate(db, user, id, :recruit)
    Person {
      id,
      name: saved.name,
      is_ready: is_ready(checks, saved.passes, starts),
      would_be_ready: is_ready(checks, correction.applied_to(saved.passes), starts),
    }
  })

  refusal = if people.is_empty() { nothing_to_correct(db, user, check, correction) } else { none }
  Preview { people, left_alone: left_alone(db, user, correction), refusal }
}

// `seen` has the ids of the people whom the preview named, in its order.
export mutation save(
  user: User,
  edit db: State,
  edit tx: Tx,
  correction: Correction,
  seen: Seen<List<Text>>,
) {
  // It's refused for no other reason, so other changes to the list don't stop it.
  claim succeeds
    == (user.role >= Role.recruiter.rank()
      and (any known in (old db).checks { known.id == correction.check_id })
      and correction.passed_on != correction.recorded_on
      and correction.passed_on <= (old db).today(old tx.now)
      and correction.passed_on.year >= 1900
      and seen.value == affected_ids(old db, correction)
      and not seen.value.is_empty())

  // It's saved for exactly those who were named, and they're everyone on the list with that pass.
  claim if succeeds {
    every id: Text {
      seen.value.has(id)
        == ((old db).candidates.row(id) is some(was) and is_affected(correction, was))
    }
  }

  claim if succeeds { are_corrected(old db, db, correction, seen.value) }
  claim if succeeds { have_one_more_line(old db, db, seen.value) }

  // Nobody's name or status changes, and nobody gains or loses a pass of another check or date.
  claim if succeeds {
    every id: Text {
      (was, now) = ((old db).candidates.row(id), db.candidates.row(id))
      now?.name == was?.name and now?.status == was?.status and every pass: Pass {
        if pass.check_id != correction.check_id
            or (pass.passed_on != correction.recorded_on
              and pass.passed_on != correction.passed_on) {
          now?.passes.has(pass) == was?.passes.has(pass)
        }
      }
    }
  }

  // Nor does any call or booking.
  claim identical(db.phone_calls, (old db).phone_calls)

  // These are for the proofs of `State.rules`.
  claim if succeeds { edits_are_allowed(old db, db, (old db).today(old tx.now)) }
  claim if succeeds { history_is_added_to(old db, db, old tx.user_id) }
  claim if succeeds { recruit_count(db) == recruit_count(old db) }

  check = access.find_check(db, user, correction.check_id, :recruit)
  refuse_wrong_dates(correction, db.today(tx.now))
  ids = ids_to_correct(db, user, correction)
  seen.check_unchanged(ids, message: "The people with that pass have changed.")
  if ids.is_empty() {
    fail calls.invalid(nothing_to_correct(db, user, check, correction))
  }

  (from, to) = (date_text(correction.recorded_on), date_text(correction.passed_on))
  news = "Corrected the {check.name} pass of {from} to {to}"
  correct_each(edit db, edit tx, user, correction, ids, news)
}

fn ids_to_correct(db: State, user: User, correction: Correction) -> List<Text> {
  claim succeeds == (user.role >= Role.observer.rank())
  claim if succeeds { result == affected_ids(db, correction) }
  claim if succeeds {
    every id: Text {
      result.has(id) == (db.candidates.row(id) is some(saved) and is_affected(correction, saved))
    }
  }

  claim if succeeds { has_no_repeats(result) }

  access.all_candidates(db, user)
    .filter(it => it.1.status.is_on_list() and it.1.passes.has(correction.wrong_pass()))
    .map(it => it.0)
}

fn correct_each(
  edit db: State,
  edit tx: Tx,
  user: User,
  correction: Correction,
  ids: [Text],
  news: Str,
) {
  proved require user.role >= Role.recruiter.rank() and has_no_repeats(ids)
  proved require correction.passed_on != correction.recorded_on
    and correction.passed_on <= db.today(tx.now)
    and correction.passed_on.year >= 1900
  proved require any check in db.checks { check.id == correction.check_id }
  proved require every id in ids {
    db.candidates.row(id) is some(saved) and saved.status is :waiting | :appointed
  }

  claim succeeds
  claim are_corrected(old db, db, correction, ids)
  claim have_one_more_line(old db, db, ids)
  claim edits_are_allowed(old db, db, (old db).today(tx.now))
  claim history_is_added_to(old db, db, tx.user_id)
  claim recruit_count(db) == recruit_count(old db)

  for done, id in ids {
    invariant are_corrected(old db, db, correction, ids[..done])
    invariant have_one_more_line(old db, db, ids[..done])
    invariant edits_are_allowed(old db, db, (old db).today(tx.now))
    invariant history_is_added_to(old db, db, tx.user_id)
    invariant recruit_count(db) == recruit_count(old db)

    // Nobody is corrected twice, which would give them two lines.
    prove not ids[..done].has(id)
    correct_one(edit db, edit tx, user, correction, id, news)
  }
}

fn correct_one(
  edit db: State,
  edit tx: Tx,
  user: User,
  correction: Correction,
  id: Text,
  news: Str,
) {
  proved require user.role >= Role.recruiter.rank() and db.candidates.row(id) is not none
  proved require correction.passed_on != correction.recorded_on
  claim succeeds
  claim tx.user_id == old tx.user_id and tx.now == old tx.now
  claim db.candidates.differs_only_at((old db).candidates, id)
  claim (old db).candidates.row(id) is some(was)
    and db.candidates.row(id) is some(now)
    and now.name == was.name
    and now.status == was.status
    and is_corrected(correction, was.passes, now.passes)
    and remembers(now, was)
    and (every pass in now.passes { was.passes.has(pass) or pass == correction.right_pass() })
  claim has_new_line(old db, db, id)
  claim every other: Text {
    db.history.count_in(:under(other))
      == (old db).history.count_in(:under(other)) + if other == id { 1 } else { 0 }
  }

  claim history_is_added_to(old db, db, tx.user_id)
  claim recruit_count(db) == recruit_count(old db)

  var candidate = access.candidate(db, user, id, :recruit)
  candidate.passes = correction.applied_to(candidate.passes)
  candidate.removed_passes.push(correction.wrong_pass())
  save_candidate(edit db, edit tx, id, candidate, news)
}

fn refuse_wrong_dates(correction: Correction, today: Date) {
  if correction.passed_on == correction.recorded_on {
    fail calls.invalid("The two dates are the same.")
  }

  refuse_impossible_day(correction.passed_on, today)
}

fn left_alone(db: State, user: User, correction: Correction) -> List<LeftAlone> {
  access.all_candidates(db, user)
    .filter(it => not it.1.status.is_on_list() and it.1.passes.has(correction.wrong_pass()))
    .map(((id, saved)) => LeftAlone { id, name: saved.name, status: saved.status })
}

fn nothing_to_correct(db: State, user: User, check: Check, correction: Correction) -> Text {
  pass = "{check.name} pass of {date_text(correction.recorded_on)}"
  if left_alone(db, user, correction).is_empty() { return "There's no {pass} to correct." }
  "Everyone with the {pass} has withdrawn or been enrolled, so there's none to correct."
}
