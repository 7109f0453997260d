// What the proofs of `State.rules` need to know of a write that's too long for them to follow, such
// as one with a loop. Claim these of it, and make them the loop's invariants. None of this is run.
import time { Date }
import ../share/readiness { Pass }
import ../share/roster { Status }
import ../share/typed_text { could_be_name }
import ./rules { remembers }
import ./state { State }

// No line is changed or removed, and each new one is this user's.
pub spec fn history_is_added_to(before: State, after: State, user_id: Str) -> Bool {
  every key: (Text, Text) {
    (was, now) = (before.history.row(key), after.history.row(key))
    identical(now, was) or (was is none and now?.user_id == user_id)
  }
}

// This record's revision is a line of the history that wasn't there before.
pub spec fn has_new_line(before: State, after: State, id: Str) -> Bool {
  after.candidates.row(id) is some(now)
    and after.history.row((id, now.revision)) is not none
    and before.history.row((id, now.revision)) is none
}

// Each record that has changed is on the list, keeps its status, and has a new line. Any new name
// or pass is one that the rules allow, and any that it has lost is remembered.
pub spec fn edits_are_allowed(before: State, after: State, today: Date) -> Bool {
  every id: Text {
    was = before.candidates.row(id)
    identical(after.candidates.row(id), was)
      or (after.candidates.row(id) is some(now)
        and now.status is :waiting | :appointed
        and now.status == (was?.status else :waiting)
        and (now.name == was?.name or could_be_name(now.name))
        and (if was is some(prior) { remembers(now, prior) })
        and has_new_line(before, after, id)
        and every pass in now.passes {
          (was is some(earlier) and earlier.passes.has(pass)) or is_possible(before, today, pass)
        })
  }
}

pub spec fn is_possible(db: State, today: Date, pass: Pass) -> Bool {
  pass.passed_on <= today
    and pass.passed_on.year >= 1900
    and any check in db.checks { check.id == pass.check_id }
}

// The rule about seats goes by this.
pub spec fn recruit_count(db: State) -> Int {
  db.candidates.rows_with(it => it.status, Int(Status.appointed)).size()
}
