// The checks that candidates have to pass, which the chief sets.
import calls { Edit, Seen }
import server/backend { Tx, User }
import ../share/readiness { Check, Terms }
import ../share/typed_text { name_key }
import ./access
import ./history
import ./state { State }
import ./write_claims { history_is_added_to }

// Each check is a column of the list, and every change to the store copies them all.
const max_checks = 20

export query list(user: User, db: State) -> List<Check> { access.checks(db, user) }

export mutation add(user: User, edit db: State, edit tx: Tx, terms: Terms) {
  access.permit(user, :command)
  add_check(edit db, edit tx, terms)
}

// Gives a new department something to edit.
export mutation add_usual(user: User, edit db: State, edit tx: Tx) {
  access.permit(user, :command)
  if not db.checks.is_empty() { fail calls.invalid("Some checks have already been added.") }
  add_check(edit db, edit tx, Terms { name: "Written exam", length: 24 })
  add_check(edit db, edit tx, Terms { name: "Fitness test", length: 6 })
  add_check(edit db, edit tx, Terms { name: "Interview", length: 12 })
}

// A new period applies to the passes that are already recorded too.
export mutation update(
  user: User,
  edit db: State,
  edit tx: Tx,
  id: Text,
  change: Edit<Terms>,
) -> Terms {
  saved = access.find_check(db, user, id, :command)
  terms = change.over(saved.terms())
  edited = terms.to_check(id)
  if edited == saved { return terms }

  refuse_taken_name(db, edited)
  db.checks = db.checks.map(check => if check.id == id { edited } else { check })
  history.record(edit db, edit tx, "Changed the check {summary(saved)} to {summary(edited)}")
  terms
}

export mutation remove(user: User, edit db: State, edit tx: Tx, id: Text, seen: Seen<Terms>) {
  saved = access.find_check(db, user, id, :command)
  seen.check_unchanged(saved.terms())
  if db.candidates.all()
      .values()
      .any(candidate => candidate.passes.any(pass => pass.check_id == id)) {
    fail calls.invalid(
      "{saved.name} has passes on record, so it can't be removed. Make it optional instead."
    )
  }

  db.checks.retain(check => check.id != id)
  history.record(edit db, edit tx, "Removed the check {saved.name}")
}

fn add_check(edit db: State, edit tx: Tx, terms: Terms) {
  // `add_usual` calls this three times, and the proofs about the history take them in turn.
  claim tx.user_id == old tx.user_id
  claim if succeeds {
    db.history.count_in(:under("")) > (old db).history.count_in(:under(""))
  }

  claim history_is_added_to(old db, db, tx.user_id)

  if db.checks.size >= max_checks {
    fail calls.invalid("There can be at most {max_checks} checks.")
  }

  added = terms.to_check(tx.new_id())
  if db.checks.any(check => check.id == added.id) { panic("a new id is in use") }
  refuse_taken_name(db, added)
  db.checks.push(added)
  history.record(edit db, edit tx, "Added the check {summary(added)}")
}

// Two that were saved alike may stay so.
fn refuse_taken_name(db: State, check: Check) {
  if db.checks.any(saved => saved.id == check.id and saved.name == check.name) { return }
  key = name_key(check.name)
  if db.checks.any(other => other.id != check.id and name_key(other.name) == key) {
    fail calls.invalid("Another check has that name.", field: "name")
  }
}

fn summary(check: Check) -> Text {
  need = if check.is_required { "required" } else { "optional" }
  "{check.name} ({need}, valid for {check.period.describe()})"
}
