// Putting candidates on the list, and taking them off it.
import calls { Seen }
import server/backend { Tx, User }
import ../share/roster { Name, Reason }
import ./access
import ./history { save_candidate }
import ./state { Candidate, name_key, State }

// Returns the new candidate's id.
export mutation add(user: User, edit db: State, edit tx: Tx, name: Name) -> Text {
  _ = access.academy(db, user, :recruit)
  id = tx.new_id()
  refuse_taken_name(db, id, name)
  save_candidate(edit db, edit tx, id, Candidate { name }, "Added to the list")
  id
}

export mutation withdraw(
  user: User,
  edit db: State,
  edit tx: Tx,
  id: Text,
  seen_revision: Seen<Text>,
  reason: Reason,
) {
  var candidate = access.candidate(db, user, id, :recruit)
  refuse_if_off_list(candidate)
  seen_revision.check_unchanged(candidate.revision)
  candidate.status = :withdrawn
  save_candidate(edit db, edit tx, id, candidate, "Withdrew: {reason.words}")
}

export mutation reinstate(
  user: User,
  edit db: State,
  edit tx: Tx,
  id: Text,
  seen_revision: Seen<Text>,
) {
  var candidate = access.candidate(db, user, id, :recruit)
  if candidate.status != :withdrawn { fail calls.invalid("{candidate.name} isn't withdrawn.") }
  seen_revision.check_unchanged(candidate.revision)
  candidate.status = :waiting
  save_candidate(edit db, edit tx, id, candidate, "Put back on the list")
}

pub fn refuse_if_off_list(candidate: Candidate) {
  if candidate.status is :withdrawn { fail calls.invalid("{candidate.name} has withdrawn.") }
}

// People are picked by name on every screen, so two alike would soon get each other's passes.
fn refuse_taken_name(db: State, id: Str, name: Name) {
  if db.candidates.find(it => it.name, name_key(name)) is some((other_id, other))
      and other_id != id {
    fail calls.invalid(
      "{other.name} already has a record. If this is someone else, add a middle name or an initial.",
      field: "name",
    )
  }
}
