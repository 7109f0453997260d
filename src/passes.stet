// Recording passes, and striking out those that were wrong.
import calls
import time { Date }
import server/backend { Tx, User }
import ../share/readiness { Check, Pass }
import ./access
import ./candidates
import ./history { date_text, save_candidate }
import ./pass_days { earliest_year, fault_of }
import ./state { State }
import ./write_claims { has_new_line, history_is_added_to }

// Records one test day, for all of these candidates or for none. If two recruiters enter the same
// pass, it's kept once.
export mutation record(
  user: User,
  edit db: State,
  edit tx: Tx,
  candidate_ids: List<Text>,
  check_id: Text,
  passed_on: Date,
) {
  check = access.find_check(db, user, check_id, :recruit)
  if candidate_ids.is_empty() { fail calls.invalid("Choose who passed.") }

  refuse_impossible_day(passed_on, db.today(tx.now))

  pass = Pass { check_id, passed_on }
  news = news_of(check, passed_on)
  for id in candidate_ids {
    // An id may come twice, but whoever is on the list now was on it at first.
    invariant every other: Text {
      db.candidates.row(other)?.status == (old db).candidates.row(other)?.status
    }

    // Whoever has been changed has a new line, which no later one replaces.
    invariant history_is_added_to(old db, db, tx.user_id)
    invariant every other: Text {
      identical(db.candidates.row(other), (old db).candidates.row(other))
        or has_new_line(old db, db, other)
    }

    var candidate = access.candidate(db, user, id, :recruit)
    candidates.refuse_if_off_list(candidate)
    if candidate.passes.has(pass) { continue }
    candidate.passes.push(pass)
    save_candidate(edit db, edit tx, id, candidate, news)
  }
}

pub fn news_of(check: Check, passed_on: Date) -> Text {
  "Passed {check.name} on {date_text(passed_on)}"
}

export mutation strike_out(
  user: User,
  edit db: State,
  edit tx: Tx,
  id: Text,
  check_id: Text,
  passed_on: Date,
) {
  check = access.find_check(db, user, check_id, :recruit)
  var candidate = access.candidate(db, user, id, :recruit)
  candidates.refuse_if_off_list(candidate)
  pass = Pass { check_id, passed_on }
  if not candidate.passes.has(pass) { return }
  candidate.passes.retain(other => other != pass)
  candidate.removed_passes.push(pass)
  news = "Struck out the {check.name} pass of {date_text(passed_on)}"
  save_candidate(edit db, edit tx, id, candidate, news)
}

pub fn refuse_impossible_day(passed_on: Date, today: Date) {
  fault = fault_of(passed_on, today) else return
  reason: Text = match fault {
    :still_to_come => "That day hasn't come yet. Today is {date_text(today)}."
    :short_year => "Enter the year in four digits."
    :too_early => "A pass can't be from before {earliest_year}. Check the year."
  }

  fail calls.invalid(reason, field: "passed_on")
}
