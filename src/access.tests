import calls { Edit }
import server/access_test { Customer }
import server/scenarios { TestClient, anonymous }
import server/two_worlds
import ./academy { class_27, moving }
import ./appointments { appointing }
import ./call_backs { calling }
import ./candidates { as_seen, Details }
import ./checks { set_up_academy }
import ./classes { enrolling }
import ./corrections { of_fitness }
import ./imports { import_lines }
import ./main { play }
import ./passes { days_passed }
import ./people { invited, observer, recruiter, the_chief }
import ./sample { add_tested }
import ./imports

// This finds each export by itself, and fails if a stranger, someone who has left or a lower role
// can use it. The whole department works on one list, so that much is shared.
test "each route is kept from those who may not use it" with scenarios {
  set_time_limit(5m)
  access_test.run(with_academy, set_up_users, [:shared("/*")])
}

fn with_academy(scene: fn()) {
  play(() => {
    the_chief().send(Server.academy.plan_first(class_27()))
    scene()
  })
}

test "only the chief can tell what a user's email address is" with scenarios {
  set_time_limit(5m)
  two_worlds.run(play, worlds => {
    (chief, rae) = (set_up_academy(), recruiter("rae"))
    ana = add_tested(chief, "Ana", fitness: "2027-01-01")
    _ = worlds.secretly_either(
      owner: chief,
      outsiders: [rae, anonymous()],
      () => chief.post_call(Server.people.invite("Ann", "ann@example.com", :observer)),
      () => chief.post_call(Server.people.invite("Ann", "amy@example.com", :observer)),
    )
    try_writes([rae, anonymous()], ana)
  })
}

test "an observer can't tell what a candidate's phone number or email address is" with scenarios {
  set_time_limit(5m)
  two_worlds.run(play, worlds => {
    (chief, olu) = (set_up_academy(), observer("olu"))
    ana = add_tested(chief, "Ana", fitness: "2026-01-01")
    saved = Details { name: "Ana", phone: "555-0100" }
    one = Details { name: "Ana", phone: "555-0111", email: "one@example.org" }
    other = Details { name: "Ana", phone: "555-0222", email: "two@example.org" }
    _ = worlds.secretly_either(
      owner: chief,
      outsiders: [copy olu, anonymous()],
      () => chief.post_call(Server.candidates.update(ana, Edit.of(saved, one))),
      () => chief.post_call(Server.candidates.update(ana, Edit.of(saved, other))),
    )

    // A right guess mustn't be refused differently from a wrong one.
    _ = olu.post_call(Server.candidates.update(ana, Edit.of(one, saved)))
    try_writes([olu, anonymous()], ana)
  })
}

test "nor can an observer tell what details a candidate was first added with" with scenarios {
  set_time_limit(5m)
  two_worlds.run(play, worlds => {
    (chief, olu) = (set_up_academy(), observer("olu"))
    ana = add_tested(chief, "Ana", fitness: "2026-01-01")
    one = Details { name: "Ben", phone: "555-0111", email: "one@example.org" }
    _ = worlds.secretly_either(
      owner: chief,
      outsiders: [copy olu],
      () => chief.post_call(Server.candidates.add(one)),
      () => chief.post_call(Server.candidates.add(Details { name: "Ben" })),
    )
    _ = olu.post_call(Server.candidates.update(ana, Edit.of(one, one)))
    try_writes([olu], ana)
  })
}

// A preview would say whether these are the saved ones.
const guesses = "Name,Phone,Email\nAna,555-0111,one@example.org\nBen,555-0111,one@example.org"

// two_worlds can't make up the arguments for these.
fn try_writes(outsiders: [TestClient], id: Str) {
  chief = the_chief()
  correction = of_fitness(chief, days_passed(chief, id)[0], "2026-02-02")
  for outsider in outsiders {
    _ = outsider.post_call(Server.academy.plan_first(class_27()))
    _ = outsider.post_call(Server.academy.update(Edit.of(class_27(), class_27())))
    _ = outsider.post_call(Server.candidates.withdraw(id, as_seen(chief, id), :mistake))
    _ = outsider.post_call(Server.candidates.reinstate(id, as_seen(chief, id)))
    _ = outsider.post_call(Server.appointments.take_back(id, as_seen(chief, id)))
    _ = outsider.post_call(moving(chief, "2027-06-01"))
    _ = outsider.post_call(calling(chief, id, :no_answer))
    _ = outsider.post_call(enrolling(chief))
    _ = outsider.post_call(appointing(chief, id))
    _ = outsider.post_call(Server.imports.preview(guesses.bytes))
    _ = outsider.post_call(Server.imports.confirm(guesses.bytes, calls.Seen.of([])))
    _ = outsider.post_call(Server.corrections.preview(correction))
    _ = outsider.post_call(Server.corrections.save(correction, calls.Seen.of([id])))
  }
}

// What a role may use is listed after `except`, so a route that's added later has to refuse it too.
const not_for_strangers = """
  /_calls/* except /_calls/account/sign_in /_calls/reset/* /_calls/session /_calls/sign_out
  """

const not_for_observers: Text = """
  {not_for_strangers} /_calls/account/*
  /_calls/academy/roster /_calls/academy/time_zones /_calls/checks/list /_calls/history/*
  /_calls/candidates/profile /_calls/call_backs/list /_calls/classes/past
  """

const not_for_recruiters: Text = """
  {not_for_observers} /_calls/candidates/* /_calls/passes/* /_calls/call_backs/* /_calls/imports/*
  /_calls/corrections/*
  """

// This is called for each of two users, on one server.
fn set_up_users(name: Str) -> Customer {
  (user, signed_out, chief) = (recruiter(name), recruiter("old-{name}"), the_chief())
  expect signed_out.post("/_calls/sign_out", "").status() == 204
  (leaver, leaver_id) = invited("left-{name}", :recruiter)
  chief.send(Server.people.set_disabled(leaver_id, true))

  // The test can't make up a file.
  import_lines(user, "Name\nApplicant of {name}")
  Customer {
    people: [user],
    staff: [copy chief],
    staff_only: ["/_calls/people/*"],
    refused: [
      (signed_out, not_for_strangers),
      (leaver, not_for_strangers),
      (observer("eyes-{name}"), not_for_observers),
      (recruiter("clerk-{name}"), not_for_recruiters),
    ],
  }
}
