import test_tabs { css }
import server/scenarios { TestClient }
import ./academy { class_27 }
import ./main { play }
import ./people { recruiter, the_chief }

with scenarios

// Plans Class 27 with the usual checks: a written exam that lasts 24 months, a fitness test that
// lasts 6 and an interview that lasts 12. Returns the chief.
pub fn set_up_academy() -> TestClient {
  chief = the_chief()
  chief.send(Server.academy.plan_first(class_27()))
  chief.send(Server.checks.add_usual())
  chief
}

pub fn check_named(user: TestClient, name: Str) -> Check {
  user.send(Server.checks.list()).first_where(check => check.name == name)
    else panic("no such check")
}

pub fn set_terms(chief: TestClient, terms: Terms) {
  saved = check_named(chief, terms.name)
  _ = chief.send(Server.checks.update(saved.id, Edit.of(saved.terms(), terms)))
}

test "the chief starts with the usual checks, and adds, edits and removes one" with test_tabs {
  play(() => {
    chief = the_chief()
    chief.send(Server.academy.plan_first(class_27()))
    tab = chief.open_tab("/checks")
    tab.click("Start with the usual three")
    tab.click("Add a check")
    tab.type("Name", " fitness TEST")
    tab.type("Valid for", "90")
    tab.type("Counted in", "days")
    tab.click("Add")
    expect tab.is_visible("Another check has that name.")
    tab.type("Name", "Medical")
    tab.click("Add")

    tab.click("Edit Fitness test")
    tab.type("Valid for", "3")
    tab.click("Every candidate needs it")
    tab.click("Save")
    tab.click("Remove Interview")
    tab.click("Remove")
    expect tab.texts(css("main li strong")) == ["Written exam", "Fitness test", "Medical"]
    expect tab.texts(css("main li .badge")) == ["Required", "Optional", "Required"]
    expect tab.texts(css("main li small")) == [
      "Valid for 24 months. Passes from May 4, 2025 on count for Class 27.",
      "Valid for 3 months. Passes from Feb 4, 2027 on count for Class 27.",
      "Valid for 90 days. Passes from Feb 3, 2027 on count for Class 27.",
    ]
  })
}

test "a recruiter is offered no change to the checks, and is refused each" with test_tabs {
  play(() => {
    (chief, rae) = (set_up_academy(), recruiter("rae"))
    expect rae.open_tab("/checks").count(css("main button")) == 0
    (saved, longer) = (check_named(chief, "Interview"), Terms { name: "Interview", length: 99 })
    expect set_terms(rae, longer) fails e and e.kind is :forbidden
    expect rae.send(Server.checks.add(longer)) fails e and e.kind is :forbidden
    expect rae.send(Server.checks.add_usual()) fails e and e.kind is :forbidden
    expect rae.send(Server.checks.remove(saved.id, Seen.of(saved.terms()))) fails e
      and e.kind is :forbidden
  })
}

test "a check that has changed isn't edited or removed from an old screen" {
  play(() => {
    chief = set_up_academy()
    seen = check_named(chief, "Interview")
    set_terms(chief, Terms { name: "Interview", length: 3 })
    stale = Edit.of(seen.terms(), Terms { ..seen.terms(), name: "Panel" })
    expect chief.send(Server.checks.update(seen.id, stale)) fails e
      and e.code == "changed_elsewhere"
    expect chief.send(Server.checks.remove(seen.id, Seen.of(seen.terms()))) fails e
      and e.code == "changed_elsewhere"
  })
}

test "the twenty-first check is refused" {
  play(() => {
    chief = the_chief()
    for number in 1..=20 {
      chief.send(Server.checks.add(Terms { name: "Check {number}", length: 1 }))
    }

    expect chief.send(Server.checks.add(Terms { name: "One more", length: 1 })) fails e
      and e.message == "There can be at most 20 checks."
  })
}

test "one of two checks that were saved alike may keep its name, but not take the other's" {
  (plain, curly) =
    (Terms { name: "Chief's panel", length: 6 }, Terms { name: "Chief’s panel", length: 6 })
  db = State { checks: [plain.to_check("first"), curly.to_check("second")] }
  refuse_taken_name(db, Terms { ..curly, length: 3 }.to_check("second"))
  expect refuse_taken_name(db, plain.to_check("second")) fails e and e.field == "name"
  expect refuse_taken_name(db, curly.to_check("new")) fails e and e.field == "name"
}
