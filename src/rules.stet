// The tests behind `State.rules`. Each compares the State before a change with the one after it.
import time { Date }
import ./state { State }

pub fn start_is_not_backdated(before: State, after: State, today: Date) -> Bool {
  after.academy?.starts == before.academy?.starts
    or (after.academy is some(academy) and academy.starts >= today)
}

pub fn no_pass_is_postdated(before: State, after: State, today: Date) -> Bool {
  after.candidates.all_changes(before.candidates, (_, was, now) => {
    candidate = now else return true
    candidate.passes.all(pass => {
      pass.passed_on <= today or (was is some(earlier) and earlier.passes.has(pass))
    })
  })
}

pub fn changes_are_recorded(before: State, after: State) -> Bool {
  after.candidates.all_changes(before.candidates, (id, _, now) => {
    candidate = now else return false
    after.history.has((id, candidate.revision)) and not before.history.has((id, candidate.revision))
  })
}

pub fn history_only_grows(before: State, after: State, user_id: Str) -> Bool {
  after.history.all_changes(
    before.history,
    (_, was, now) => was is none and now?.user_id == user_id,
  )
}
