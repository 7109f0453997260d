// These tests break each rule on purpose. The mutations never do, so nothing else would notice if
// one were weakened.
import ../share/period { date, days }
import ../share/readiness { fitness, pass, written }
import ./academy { class_27 }

fn sample_state() -> State {
  var sample = State { academy: class_27(), checks: [fitness()] }
  sample.candidates.insert("ana", Candidate { name: "Ana" })
  sample.candidates.insert("ben", Candidate { name: "Ben", status: :appointed })
  sample.candidates.insert("fay", Candidate { name: "Fay", status: :withdrawn })
  sample.candidates.insert("gus", Candidate { name: "Gus", status: :enrolled })
  sample.past_classes.insert("26", class_of(["gus"]))
  sample.history.insert(("ana", "1"), event_by("me"))
  sample
}

fn class_of(recruit_ids: [Text]) -> PastClass {
  PastClass { academy: class_27(), checks: [fitness()], recruit_ids }
}

fn event_by(user_id: Str) -> Event { Event { at: Moment.epoch(), user_id, text: "Did something" } }

// Returns the first rule that this edit breaks, if the user "me" makes it in that role.
fn broken_by(role: Role, today: Str = "2027-03-01", make_edit: fn(edit State)) -> Text? {
  broken_from(sample_state(), role, today, make_edit)
}

fn broken_from(before: State, role: Role, today: Str, make_edit: fn(edit State)) -> Text? {
  var after = copy before, tx = saved_state.fake_tx("me", date(today).start_of_day(), role.rank())
  make_edit(edit after)
  saved_state.run_rules(before, after, edit tx)
  tx.broken_rule.map(rule => Text("{rule.text()}"))
}

fn name_account(edit db: State, user_id: Str, name: Name) {
  db.names.put(user_id, name)
  db.history.put(("", "2"), event_by("me"))
}

test "only the chief can set someone else's name" {
  expect broken_by(:observer, db => name_account(edit db, "me", "Olu")) is none
  expect broken_by(:chief, db => name_account(edit db, "you", "Olu")) is none
  expect broken_by(:recruiter, db => name_account(edit db, "you", "Olu"))
    == "only the chief can set someone else's name"
}

test "no account is given another's name" {
  var before = sample_state()
  for (id, name) in [("me", "Rita"), ("you", "Chief"), ("twin", "chief")] {
    before.names.put(id, name)
  }

  expect broken_from(
    before,
    :chief,
    "2027-03-01",
    db => name_account(edit db, each("me", "new"), " CHIEF"),
  ) == "no account is given another's name"

  // Two that were already saved alike stop nothing else, and either can be given a free name.
  expect broken_from(
    before,
    :chief,
    "2027-03-01",
    db => name_account(edit db, each("me", "twin"), "Zed"),
  ) is none
}

test "every invitation, withdrawal and renaming of an account is in the history" {
  rule = "every invitation, withdrawal and renaming of an account is in the history"
  expect broken_by(:chief, db => db.names.put("me", "Chief")) is none

  var before = sample_state()
  for id in ["me", "you"] { before.names.put(id, id) }
  expect broken_from(
    before,
    :chief,
    "2027-03-01",
    db => db.names.put(each("me", "you", "new"), "Zed"),
  ) == rule
  expect broken_from(before, :chief, "2027-03-01", db => db.names.remove("you")) == rule
}

// Saves a candidate, with a line in the history but with none of the mutations' tests.
fn force(edit db: State, id: Str, status: Status, passes: [Pass] = []) {
  name = db.candidates.get(id)?.name else id
  db.candidates.put(id, Candidate { name, status, passes, revision: "2" })
  db.history.put((id, "2"), event_by("me"))
}

test "no candidate is given another's name" {
  rule = "no candidate is given another's name"
  expect broken_by(:chief, db => force(edit db, "BEN", :waiting)) == rule

  // Two that were already saved alike can still be changed.
  var twins = sample_state()
  twins.candidates.insert("BEN", Candidate { name: "BEN" })
  expect broken_from(twins, :chief, "2027-03-01", db => force(edit db, "BEN", :withdrawn)) is none
}

test "no candidate is given a name that has an @, or no letter" {
  rule = "no candidate is given a name that has an @, or no letter"
  slip: Name = each("al@example.com", "555-010-0100")
  expect broken_by(:chief, db => force(edit db, slip, :waiting)) == rule
  expect broken_by(:chief, db => force_name(edit db, "ana", slip)) == rule

  // One that's already saved stops nothing.
  var before = sample_state()
  before.candidates.insert("al", Candidate { name: slip })
  expect broken_from(before, :chief, "2027-03-01", db => force(edit db, "al", :withdrawn)) is none
}

test "an observer changes no candidate" {
  expect broken_by(:recruiter, db => force(edit db, "ana", :withdrawn)) is none
  expect broken_by(:observer, db => force(edit db, each("ana", "new"), :withdrawn))
    == "an observer changes no candidate"
}

test "no pass is recorded for a day that hasn't come" {
  (today, tomorrow) = (pass("fitness", "2027-03-01"), pass("fitness", "2027-03-02"))
  expect broken_by(:chief, db => force(edit db, "ana", :waiting, [today])) is none
  expect broken_by(:chief, db => force(edit db, each("ana", "new"), :waiting, [tomorrow]))
    == "no pass is recorded for a day that hasn't come"
}

test "no pass is recorded for a day before 1900" {
  (first_day, eve) = (pass("fitness", "1900-01-01"), pass("fitness", "1899-12-31"))
  expect broken_by(:chief, db => force(edit db, "ana", :waiting, [first_day])) is none
  expect broken_by(:chief, db => force(edit db, each("ana", "new"), :waiting, [eve]))
    == "no pass is recorded for a day before 1900"

  // One that's already saved stops nothing.
  var before = sample_state()
  before.candidates.put("ana", Candidate { name: "Ana", passes: [eve] })
  expect broken_from(before, :chief, "2027-03-01", db => force(edit db, "ana", :waiting, [
    eve,
    first_day,
  ])) is none
}

test "every change to a candidate is in the history, and none is deleted" {
  rule = "every change to a candidate is in the history, and none is deleted"
  expect broken_by(:chief, db => db.candidates.put("ana", Candidate { name: "Anna" })) == rule
  expect broken_by(:chief, db => {
    force(edit db, "ana", :withdrawn)
    db.candidates.remove("ana")
  }) == rule
}

fn move_start(edit db: State, starts: Str) {
  db.academy = Academy { ..class_27(), starts: date(starts) }
  db.history.put(("", "2"), event_by("me"))
}

fn set_checks(edit db: State, checks: [Check]) {
  db.checks = checks
  db.history.put(("", "2"), event_by("me"))
}

test "only the chief sets the terms" {
  expect broken_by(:chief, db => set_checks(edit db, [])) is none
  expect broken_by(:recruiter, db => set_checks(edit db, [])) == "only the chief sets the terms"
  expect broken_by(:recruiter, db => move_start(edit db, "2027-06-01"))
    == "only the chief sets the terms"
}

test "every change to the terms is in the history" {
  rule = "every change to the terms is in the history"
  (later, shorter) =
    (Academy { ..class_27(), starts: date("2027-06-01") }, Check { ..fitness(), period: days(30) })
  expect broken_by(:chief, db => set_checks(edit db, [shorter])) is none
  expect broken_by(:chief, db => { db.checks = [shorter] }) == rule
  expect broken_by(:chief, db => { db.academy = later }) == rule

  // A line about a candidate doesn't do.
  expect broken_by(:chief, db => {
    db.academy = later
    force(edit db, "ana", :withdrawn)
  }) == rule
}

test "the start date is never moved into the past" {
  expect broken_by(:chief, db => move_start(edit db, "2027-03-01")) is none
  expect broken_by(:chief, db => move_start(edit db, "2027-02-28"))
    == "the start date is never moved into the past"
}

test "the history is only added to, in one's own name" {
  rule = "the history is only added to, in one's own name"
  expect broken_by(:chief, db => db.history.put(("ana", "2"), event_by("me"))) is none
  expect broken_by(:chief, db => db.history.put(("ana", "2"), event_by("you"))) == rule
  expect broken_by(:chief, db => db.history.put(("ana", "1"), Event { ..event_by("me"), text: "" }))
    == rule
  expect broken_by(:chief, db => db.history.remove(("ana", "1"))) == rule
}

// This lasts to May 3, the start date.
fn just_in_time() -> List<Pass> { [pass("fitness", "2027-02-03")] }

test "only the chief appoints someone, or takes that back" {
  rule = "only the chief appoints someone, or takes that back"
  expect broken_by(:chief, db => force(edit db, "ana", :appointed, just_in_time())) is none
  expect broken_by(:recruiter, db => force(edit db, "ana", :appointed, just_in_time())) == rule
  expect broken_by(:recruiter, db => force(edit db, "ben", :waiting)) == rule
  expect broken_by(:recruiter, db => force(edit db, "ben", :withdrawn)) is none
}

fn force_name(edit db: State, id: Str, name: Name) {
  saved = db.candidates.get(id) else panic("no such candidate")
  former_names = saved.former_names + [saved.name]
  db.candidates.put(id, Candidate { ..saved, name, former_names, revision: "2" })
  db.history.put((id, "2"), event_by("me"))
}

test "only the chief changes whose name is on a seat, or on a past class's roll" {
  (recruit, other) = each(("ben", "ana"), ("gus", "fay"))
  expect broken_by(:chief, db => force_name(edit db, recruit, "Zed")) is none
  expect broken_by(:recruiter, db => force_name(edit db, other, "Zed")) is none
  expect broken_by(:recruiter, db => force_name(edit db, recruit, "Zed"))
    == "only the chief changes whose name is on a seat, or on a past class's roll"
}

test "nobody is appointed unless they're ready for a start that's still to come" {
  rule = "nobody is appointed unless they're ready for a start that's still to come"
  too_old = [pass("fitness", "2027-02-02")]
  expect broken_by(:chief, db => force(edit db, "ana", :appointed, too_old)) == rule
  expect broken_by(:chief, db => force(edit db, "fay", :appointed, just_in_time())) == rule
  expect broken_by(:chief, "2027-05-04", db => force(edit db, "ana", :appointed, just_in_time()))
    == rule
}

test "a class never has more recruits than seats" {
  expect broken_by(:chief, db => {
    force(edit db, "ana", :appointed, just_in_time())
    db.academy = Academy { ..class_27(), seats: 1 }
  }) == "a class never has more recruits than seats"
}

fn enroll_ben(edit db: State, class: PastClass) {
  force(edit db, "ben", :enrolled, just_in_time())
  db.past_classes.put("27", class)
  move_start(edit db, "2027-08-02")
}

test "only a recruit who was ready on the day is enrolled, and that's final" {
  rule = "only a recruit who was ready on the day is enrolled, and that's final"
  (eve, day) = ("2027-05-02", "2027-05-03")
  expect broken_by(:chief, day, db => enroll_ben(edit db, class_of(["ben"]))) is none
  expect broken_by(:chief, eve, db => force(edit db, "ben", :enrolled, just_in_time())) == rule
  expect broken_by(:chief, day, db => force(edit db, "ben", :enrolled)) == rule
  expect broken_by(:chief, day, db => force(edit db, "ana", :enrolled, just_in_time())) == rule
  expect broken_by(:chief, day, db => force(edit db, "gus", :enrolled, just_in_time())) == rule
  expect broken_by(:chief, day, db => force(edit db, "gus", :withdrawn)) == rule
}

test "a past class is never changed or removed" {
  rule = "a past class is never changed or removed"
  rewritten = PastClass { ..class_of(["gus"]), checks: [] }
  expect broken_by(:chief, db => db.past_classes.put("26", rewritten)) == rule
  expect broken_by(:chief, db => db.past_classes.remove("26")) == rule
}

test "a class is saved as it's enrolled, with its recruits and their terms" {
  rule = "a class is saved as it's enrolled, with its recruits and their terms"
  (day, class) = ("2027-05-03", class_of(["ben"]))
  expect broken_by(:chief, day, db => force(edit db, "ben", :enrolled, just_in_time())) == rule
  expect broken_by(:chief, day, db => db.past_classes.put("27", class)) == rule

  untrue = each(
    class_of([]),
    class_of(["ben", "gus"]),
    PastClass { ..class, checks: [] },
    PastClass { ..class, academy: Academy { ..class_27(), starts: date("2027-08-02") } },
  )
  expect broken_by(:chief, day, db => enroll_ben(edit db, untrue)) == rule
}

fn log_call(edit db: State, id: Str, outcome: Outcome, kept_booking: Booking? = none) {
  call = PhoneCall { outcome, at: Moment.epoch(), user_id: "me", about_pass: none, kept_booking }
  db.phone_calls.put((id, "fitness"), call)
}

test "no pass or call is recorded for someone who is off the list" {
  rule = "no pass or call is recorded for someone who is off the list"
  expect broken_by(:chief, db => force(edit db, "fay", :waiting)) is none
  expect broken_by(:chief, db => force(edit db, "fay", :withdrawn, just_in_time())) == rule
  expect broken_by(:chief, db => force(edit db, "fay", :waiting, just_in_time())) == rule
  expect broken_by(:chief, db => force(edit db, "ana", :withdrawn, just_in_time())) == rule
  expect broken_by(:chief, db => log_call(edit db, each("ana", "ben"), :no_answer)) is none
  expect broken_by(:chief, db => log_call(edit db, each("fay", "gus", "nobody"), :no_answer))
    == rule
}

test "no retake is booked for a day that has gone by" {
  expect broken_by(:chief, db => log_call(edit db, "ana", :booked(date("2027-03-01")))) is none
  expect broken_by(:chief, db => log_call(edit db, "ana", :booked(date("2027-02-28"))))
    == "no retake is booked for a day that has gone by"
}

test "a call that reaches nobody never ends a booking whose day hasn't gone by" {
  rule = "a call that reaches nobody never ends a booking whose day hasn't gone by"
  (day, next_day, missed) = ("2027-03-20", "2027-03-21", each(Outcome.no_answer, :left_message))
  var booked = sample_state()
  log_call(edit booked, "ana", :booked(date(day)))
  booking = Booking { day: date(day), at: Moment.epoch(), user_id: "me", about_pass: none }
  expect broken_from(booked, :chief, day, db => log_call(edit db, "ana", missed)) == rule
  expect broken_from(booked, :chief, day, db => db.phone_calls.remove(("ana", "fitness"))) == rule
  expect broken_from(booked, :chief, day, db => log_call(edit db, "ana", missed, booking)) is none
  expect broken_from(booked, :chief, day, db => log_call(edit db, "ana", missed, Booking {
    ..booking,
    user_id: "you",
  })) == rule

  expect broken_from(booked, :chief, next_day, db => log_call(edit db, "ana", missed)) is none
  expect broken_from(booked, :chief, day, db => log_call(edit db, "ana", :booked(date(next_day))))
    is none
}

test "no pass is left without its check" {
  rule = "no pass is left without its check"
  unknown = [pass("swimming", "2027-02-03")]
  expect broken_by(:chief, db => force(edit db, each("ana", "new"), :waiting, unknown)) == rule

  // The pass is already on record, whoever has it.
  var before = sample_state()
  status = each(Status.waiting, :withdrawn, :enrolled)
  before.candidates.insert("hal", Candidate { name: "Hal", status, passes: just_in_time() })
  expect broken_from(before, :chief, "2027-03-01", db => set_checks(edit db, [])) == rule

  // Nor can its passes be removed along with it.
  before.candidates.put("hal", Candidate { name: "Hal", passes: just_in_time() })
  expect broken_from(before, :chief, "2027-03-01", db => {
    force(edit db, "hal", :waiting)
    set_checks(edit db, [])
  }) == rule
}

test "a record remembers every pass and name that it has lost" {
  (struck, held) = (pass("fitness", "2027-01-05"), pass("fitness", "2027-02-03"))
  var before = sample_state()
  before.candidates.put("ana", Candidate {
    name: "Ana",
    passes: [held],
    removed_passes: [struck],
    former_names: ["Anna"],
  })

  fair = Candidate {
    name: "Anne",
    revision: "2",
    removed_passes: [struck, held],
    former_names: ["Anna", "Ana"],
  }

  saved = each(
    copy fair,
    Candidate { ..fair, removed_passes: [struck] },
    Candidate { ..fair, removed_passes: [held] },
    Candidate { ..fair, former_names: ["Anna"] },
    Candidate { ..fair, former_names: ["Ana"] },
  )
  broken = broken_from(before, :chief, "2027-03-01", db => {
    db.candidates.put("ana", saved)
    db.history.put(("ana", "2"), event_by("me"))
  })

  expect broken
    == if saved == fair {
      none
    } else {
      some("a record remembers every pass and name that it has lost")
    }
}

test "no check is listed twice" {
  expect broken_by(:chief, db => set_checks(edit db, [fitness(), written()])) is none
  renamed = Check { ..fitness(), name: "Stair climb" }
  expect broken_by(:chief, db => set_checks(edit db, [fitness(), written(), renamed]))
    == "no check is listed twice"
}
