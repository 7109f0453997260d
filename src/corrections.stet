// Correcting the date of a whole test day.
import calls { Seen }
import time { Date }
import server/backend { Now, Tx, User }
import ../share/readiness { Check, is_ready, Pass }
import ../share/roster { Status }
import ./access
import ./history { date_text, save_candidate }
import ./passes { refuse_impossible_day }
import ./state { Candidate, State }

// A check's passes that are on record for `recorded_on` were really on `passed_on`.
pub data Correction { check_id: Text, recorded_on: Date, passed_on: Date }

// Someone whose pass would change, and whether they're ready for the start date.
pub data Person { id: Text, name: Text, is_ready: Bool, would_be_ready: Bool }

// Someone who has the pass, but is off the list, so that their results can't be changed.
pub data LeftAlone { id: Text, name: Text, status: Status }

// `refusal` says why there are no people. If the query failed instead, a form that was already open
// would go on showing its last result.
pub data Preview { people: List<Person>, left_alone: List<LeftAlone>, refusal: Text? }

fn Correction.wrong_pass(self) -> Pass { Pass { check_id: @check_id, passed_on: @recorded_on } }
fn Correction.right_pass(self) -> Pass { Pass { check_id: @check_id, passed_on: @passed_on } }

// Strikes out the one pass, and records the other.
fn Correction.applied_to(self, passes: [Pass]) -> List<Pass> {
  var kept = passes.filter(pass => pass != @wrong_pass())
  if not kept.has(@right_pass()) { kept.push(@right_pass()) }
  kept
}

export query preview(user: User, db: State, now: Now, correction: Correction) -> Preview {
  starts = access.academy(db, user, :recruit).starts
  check = access.find_check(db, user, correction.check_id, :recruit)
  refuse_wrong_dates(correction, db.today(now))
  holders = access.candidates_with(db, user, correction.wrong_pass())

  checks = access.checks(db, user)
  people = holders.filter(it => is_on_list(it.1)).map(((id, saved)) => Person {
    id,
    name: saved.name,
    is_ready: is_ready(checks, saved.passes, starts),
    would_be_ready: is_ready(checks, correction.applied_to(saved.passes), starts),
  })

  left_alone = holders
    .filter(it => not is_on_list(it.1))
    .map(((id, saved)) => LeftAlone { id, name: saved.name, status: saved.status })
  refusal = if people.is_empty() {
    nothing_to_correct(check, correction, holders.size)
  } else {
    none
  }

  Preview { people, left_alone, refusal }
}

// `seen` has the ids of the people whom the preview named, in its order.
export mutation save(
  user: User,
  edit db: State,
  edit tx: Tx,
  correction: Correction,
  seen: Seen<List<Text>>,
) {
  check = access.find_check(db, user, correction.check_id, :recruit)
  refuse_wrong_dates(correction, db.today(tx.now))
  holders = access.candidates_with(db, user, correction.wrong_pass())
  people = holders.filter(it => is_on_list(it.1))
  seen.check_unchanged(people.map(it => it.0), message: "The people with that pass have changed.")
  if people.is_empty() {
    fail calls.invalid(nothing_to_correct(check, correction, holders.size))
  }

  (from, to) = (date_text(correction.recorded_on), date_text(correction.passed_on))
  news = "Corrected the {check.name} pass of {from} to {to}"
  for (id, saved) in people {
    corrected = Candidate { ..saved, passes: correction.applied_to(saved.passes) }
    save_candidate(edit db, edit tx, id, corrected, news)
  }
}

fn is_on_list(candidate: Candidate) -> Bool { candidate.status is :waiting | :appointed }

fn refuse_wrong_dates(correction: Correction, today: Date) {
  if correction.passed_on == correction.recorded_on {
    fail calls.invalid("The two dates are the same.")
  }

  refuse_impossible_day(correction.passed_on, today)
}

fn nothing_to_correct(check: Check, correction: Correction, off_list: Int) -> Text {
  pass = "{check.name} pass of {date_text(correction.recorded_on)}"
  if off_list == 0 { return "There's no {pass} to correct." }
  "Everyone with the {pass} has withdrawn or been enrolled, so there's none to correct."
}
