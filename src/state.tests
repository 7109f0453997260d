// These tests break each rule on purpose. The mutations never do, so nothing else would notice if
// one were weakened.

fn sample_state() -> State {
  var sample = State {}
  sample.candidates.insert("ana", Candidate { name: "Ana" })
  sample
}

// Returns the first rule that this edit breaks, if the user "me" makes it in that role.
fn broken_by(role: Role, make_edit: fn(edit State)) -> Text? {
  before = sample_state()
  var after = copy before, tx = saved_state.fake_tx("me", Moment.epoch(), role.rank())
  make_edit(edit after)
  saved_state.run_rules(before, after, edit tx)
  tx.broken_rule.map(rule => Text("{rule.text()}"))
}

test "only the chief can set someone else's name" {
  expect broken_by(:observer, db => db.names.put("me", "Olu")) is none
  expect broken_by(:chief, db => db.names.put("you", "Olu")) is none
  expect broken_by(:recruiter, db => db.names.put("you", "Olu"))
    == "only the chief can set someone else's name"
}

test "an observer changes no candidate" {
  renamed = Candidate { name: "Anna" }
  expect broken_by(:recruiter, db => db.candidates.put("ana", renamed)) is none
  expect broken_by(:observer, db => db.candidates.put(each("ana", "new"), renamed))
    == "an observer changes no candidate"
}
