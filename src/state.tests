// These tests break each rule on purpose. The mutations never do, so nothing else would notice if
// one were weakened.
import ../share/period { date }
import ../share/readiness { fitness }
import ./academy { class_27 }

fn sample_state() -> State {
  var sample = State { academy: class_27(), checks: [fitness()] }
  sample.candidates.insert("ana", Candidate { name: "Ana" })
  sample.history.insert(("ana", "1"), event_by("me"))
  sample
}

fn event_by(user_id: Str) -> Event { Event { at: Moment.epoch(), user_id, text: "Did something" } }

// Returns the first rule that this edit breaks, if the user "me" makes it in that role.
fn broken_by(role: Role, today: Str = "2027-03-01", make_edit: fn(edit State)) -> Text? {
  before = sample_state()
  var after = copy before, tx = saved_state.fake_tx("me", date(today).start_of_day(), role.rank())
  make_edit(edit after)
  saved_state.run_rules(before, after, edit tx)
  tx.broken_rule.map(rule => Text("{rule.text()}"))
}

test "only the chief can set someone else's name" {
  expect broken_by(:observer, db => db.names.put("me", "Olu")) is none
  expect broken_by(:chief, db => db.names.put("you", "Olu")) is none
  expect broken_by(:recruiter, db => db.names.put("you", "Olu"))
    == "only the chief can set someone else's name"
}

test "an observer changes no candidate" {
  renamed = Candidate { name: "Anna" }
  expect broken_by(:recruiter, db => db.candidates.put("ana", renamed)) is none
  expect broken_by(:observer, db => db.candidates.put(each("ana", "new"), renamed))
    == "an observer changes no candidate"
}

fn move_start(edit db: State, starts: Str) {
  db.academy = Academy { ..class_27(), starts: date(starts) }
}

test "only the chief sets the terms" {
  expect broken_by(:chief, db => db.checks.clear()) is none
  expect broken_by(:recruiter, db => db.checks.clear()) == "only the chief sets the terms"
  expect broken_by(:recruiter, db => move_start(edit db, "2027-06-01"))
    == "only the chief sets the terms"
}

test "the start date is never moved into the past" {
  expect broken_by(:chief, db => move_start(edit db, "2027-03-01")) is none
  expect broken_by(:chief, db => move_start(edit db, "2027-02-28"))
    == "the start date is never moved into the past"
}

test "the history is only added to, in one's own name" {
  rule = "the history is only added to, in one's own name"
  expect broken_by(:chief, db => db.history.put(("ana", "2"), event_by("me"))) is none
  expect broken_by(:chief, db => db.history.put(("ana", "2"), event_by("you"))) == rule
  expect broken_by(:chief, db => db.history.put(("ana", "1"), Event { ..event_by("me"), text: "" }))
    == rule
  expect broken_by(:chief, db => db.history.remove(("ana", "1"))) == rule
}
