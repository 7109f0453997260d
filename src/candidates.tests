import tasks
import server/scenarios { TestClient, kill, start }
import ./academy { current_roster, set_start }
import ./appointments { appointing, give_seat }
import ./checks { set_up_academy }
import ./classes { enrolling }
import ./main { play }
import ./people { observer, recruiter }
import ./sample { Sample, sample_list }

with scenarios

pub fn add_candidate(user: TestClient, name: Str) -> Text {
  user.send(Server.candidates.add(Details { name, phone: "555-0100" }))
}

pub fn entry_of(user: TestClient, id: Str) -> Entry {
  user.send(Server.candidates.profile(id)).entry
}

pub fn entry_named(user: TestClient, name: Str) -> Entry {
  current_roster(user).entries.first_where(entry => entry.name == name) else panic("not listed")
}

pub fn as_seen(user: TestClient, id: Str) -> Seen<Text> { Seen.of(entry_of(user, id).revision) }

pub fn record_withdrawal(user: TestClient, id: Str) {
  user.send(Server.candidates.withdraw(id, as_seen(user, id), :another_job))
}

pub fn put_back(user: TestClient, id: Str) {
  user.send(Server.candidates.reinstate(id, as_seen(user, id)))
}

pub fn saved_details(user: TestClient, id: Str) -> Details {
  user.send(Server.candidates.profile(id)).details else panic("it's an observer")
}

// The call that Edit would send from a screen that's drawn now. What isn't given stays as it is.
pub fn editing(
  user: TestClient,
  id: Str,
  name: Name? = none,
  phone: Phone? = none,
  email: Email? = none,
) -> calls.ExportCall<Details> {
  saved = saved_details(user, id)
  Server.candidates.update(id, Edit.of(saved, Details {
    name: name else saved.name,
    phone: phone else saved.phone,
    email: email else saved.email,
  }))
}

pub fn rename(user: TestClient, id: Str, name: Str) { _ = user.send(editing(user, id, name)) }

test "a recruiter withdraws a candidate and puts them back, and an observer can do neither" {
  play(() => {
    (_, rae, olu) = (set_up_academy(), recruiter("rae"), observer("olu"))
    ana = add_candidate(rae, "Ana Ruiz")
    expect add_candidate(olu, "Ben Cho") fails e and e.kind is :forbidden
    expect record_withdrawal(olu, ana) fails e and e.kind is :forbidden
    record_withdrawal(rae, ana)
    expect entry_of(olu, ana).status is :withdrawn
    expect record_withdrawal(rae, ana) fails e and e.message == "Ana Ruiz has withdrawn."
    expect olu.send(Server.candidates.reinstate(ana, as_seen(rae, ana))) fails e
      and e.kind is :forbidden
    put_back(rae, ana)
    expect entry_of(olu, ana).status is :waiting
  })
}

test "a withdrawal that arrives late doesn't undo putting someone back" {
  play(() => {
    chief = set_up_academy()
    ana = add_candidate(chief, "Ana Ruiz")
    late = Server.candidates.withdraw(ana, as_seen(chief, ana), :no_response)
    record_withdrawal(chief, ana)
    put_back(chief, ana)
    expect chief.send(late) fails e and e.code == "changed_elsewhere"
  })
}

test "an edit can't come from an observer, undo another, or take someone else's name" {
  play(() => {
    chief = set_up_academy()
    (ana, _) = (add_candidate(chief, "Ana Ruiz"), add_candidate(chief, "Ben Cho"))
    seen = Details { name: "Ana Ruiz", phone: "555-0100" }
    renaming = Server.candidates.update(ana, Edit.of(seen, Details { ..seen, name: "Ben Cho" }))
    expect observer("olu").send(renaming) fails e and e.kind is :forbidden
    expect chief.send(renaming) fails e and e.field == "name"
    _ = chief.send(Server.candidates.update(ana, Edit.of(seen, Details {
      ..seen,
      phone: "555-0199",
    })))

    expect chief.send(renaming) fails e and e.code == "changed_elsewhere"
  })
}

test "only the chief renames a recruit, even once they're enrolled, and a recruiter does the rest" {
  play(() => {
    (Sample { chief, ana, ben, fay, .. }, rita) = (sample_list(), recruiter("Rita"))
    give_seat(chief, ana)
    expect rename(rita, ana, "Zed Young") fails e and e.kind is :forbidden
    rename(chief, ana, "Ana Ruiz-Vega")

    set_start(chief, "2027-03-01")
    chief.send(enrolling(chief))
    expect rename(rita, ana, each("Zed Young", "ana ruiz-vega")) fails e
      and e.message == "Ana Ruiz-Vega has been enrolled. Ask the chief to change their name."
    expect rita.send(editing(rita, ana, phone: "555-0199")).phone == "555-0199"
    rename(chief, ana, "Ana Vega")
    expect chief.send(Server.classes.past())[0].recruits[0].name == "Ana Vega"

    rename(rita, ben, "Benjamin Cho")
    rename(rita, fay, "Faye Novak")
    expect [entry_of(rita, ben).name, entry_of(rita, fay).name] == ["Benjamin Cho", "Faye Novak"]
  })
}

test "a renaming that races an appointment doesn't get the seat" {
  play(() => {
    (Sample { chief, ana, .. }, rita) = (sample_list(), recruiter("Rita"))
    (renaming, appointment) = (editing(rita, ana, name: "Zed Young"), appointing(chief, ana))
    first = each(0, 1)
    statuses = tasks.map_index(2, i => {
      if i == first {
        rita.post_call(renaming).status()
      } else {
        chief.post_call(appointment).status()
      }
    })

    entry = entry_of(chief, ana)
    expect statuses.count(status => status == 200) == 1
    expect (entry.status is :appointed) == (entry.name == "Ana Ruiz")
  })
}

test "two recruiters who add the same person at once make one record" {
  play(() => {
    chief = set_up_academy()
    (users, names) = ([recruiter("rae"), recruiter("raj")], ["Ana Ruiz", " ana  ruiz"])
    replies =
      tasks.map_index(2, i => users[i].post_call(Server.candidates.add(Details { name: names[i] })))
    expect replies.count(reply => reply.contains("already has a record")) == 1
    expect current_roster(chief).entries.size == 1
  })
}

test "a candidate is added once, even if that's sent again after the server is killed" {
  play(() => {
    chief = set_up_academy()
    same_call = chief.with_header("idempotency-key", "first")
    id = add_candidate(same_call, "Ana Ruiz")
    kill()
    start([])
    expect add_candidate(same_call, "Ana Ruiz") == id
    expect current_roster(chief).entries.size == 1
  })
}

test "a name that's pasted with a no-break space doesn't make a second record" {
  play(() => {
    chief = set_up_academy()
    _ = add_candidate(chief, "Ana Ruiz")
    expect add_candidate(chief, "Ana\u{a0}Ruiz") fails e
      and e.message.starts_with("Ana Ruiz already has a record.")
  })
}

test "a phone's apostrophe or a dash doesn't make a second record, but leaving it out does" {
  play(() => {
    chief = set_up_academy()
    for name in ["Pat O'Brien", "Jo Lee-Ray"] { _ = add_candidate(chief, name) }
    expect add_candidate(chief, "pat o’brien") fails e
      and e.message.starts_with("Pat O'Brien already has a record.")
    expect add_candidate(chief, "Jo Lee–Ray") fails e
      and e.message.starts_with("Jo Lee-Ray already has a record.")
    for name in ["Pat OBrien", "Jo Lee Ray", "Al D’Arcy—Ng"] {
      expect entry_of(chief, add_candidate(chief, name)).name == name
    }
  })
}

test "one of two who were saved alike may keep their name, but not take the other's" {
  var db = State {}
  db.candidates.insert("first", Candidate { name: "Pat O'Brien" })
  db.candidates.insert("second", Candidate { name: "Pat O’Brien" })
  refuse_taken_name(db, "second", "Pat O’Brien")
  refuse_taken_name(db, "second", "Pat J. O’Brien")
  expect refuse_taken_name(db, "second", "Pat O'Brien") fails e and e.field == "name"
  expect refuse_taken_name(db, "new", "Pat O’Brien") fails e and e.field == "name"
}

test "a renaming's line gives the old name, unless that was an address or a number" {
  expect renaming_from("Jon Reyes") == ", and changed their name from Jon Reyes"
  expect renaming_from(each("al@example.com", "555-010-0100")) == ", and changed their name"
}
