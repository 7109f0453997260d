import tasks
import server/scenarios { TestClient }
import ../share/period { date }
import ./candidates { add_candidate, entry_of, record_withdrawal }
import ./checks { check_named, set_up_academy }
import ./main { play }
import ./people { observer, recruiter }

with scenarios

pub fn record_pass(user: TestClient, id: Str, check_name: Str, passed_on: Str) {
  user.send(Server.passes.record([id], check_named(user, check_name).id, date(passed_on)))
}

pub fn strike_pass(user: TestClient, id: Str, check_name: Str, passed_on: Str) {
  user.send(Server.passes.strike_out(id, check_named(user, check_name).id, date(passed_on)))
}

pub fn days_passed(user: TestClient, id: Str, check_name: Str = "Fitness test") -> List<Text> {
  check = check_named(user, check_name)
  entry_of(user, id).passes.filter(it => it.check_id == check.id).map(it => "{it.passed_on}")
}

test "a pass can be from today, but not from tomorrow or the year 27" {
  play(() => {
    (_, rae) = (set_up_academy(), recruiter("rae"))
    ana = add_candidate(rae, "Ana Ruiz")
    record_pass(rae, ana, "Interview", "2027-03-01")
    expect record_pass(rae, ana, "Interview", "2027-03-02") fails e
      and e.message == "That day hasn't come yet. Today is Mar 1, 2027."
    expect record_pass(rae, ana, "Interview", "0027-03-01") fails e
      and e.message == "Enter the year in four digits."
  })
}

test "striking out a pass leaves the others, and an observer can't strike or record one" {
  play(() => {
    (_, rae, olu) = (set_up_academy(), recruiter("rae"), observer("olu"))
    ana = add_candidate(rae, "Ana Ruiz")
    record_pass(rae, ana, "Interview", "2026-01-05")
    record_pass(rae, ana, "Fitness test", "2027-01-05")
    others = entry_of(rae, ana).passes
    record_pass(rae, ana, "Interview", "2027-01-05")
    expect record_pass(olu, ana, "Interview", "2027-02-01") fails e and e.kind is :forbidden
    expect strike_pass(olu, ana, "Interview", "2027-01-05") fails e and e.kind is :forbidden
    strike_pass(rae, ana, "Interview", "2027-01-05")
    expect entry_of(rae, ana).passes == others
  })
}

test "a test day is refused whole if one of its candidates has withdrawn" {
  play(() => {
    chief = set_up_academy()
    (ana, ben) = (add_candidate(chief, "Ana Ruiz"), add_candidate(chief, "Ben Cho"))
    record_withdrawal(chief, ben)
    recording =
      Server.passes.record([ana, ben], check_named(chief, "Interview").id, date("2027-02-01"))
    expect chief.send(recording) fails e and e.message == "Ben Cho has withdrawn."
    expect entry_of(chief, ana).passes.is_empty()
  })
}

test "recruiters who record at the same time lose no pass, and repeat none" {
  play(() => {
    users = [set_up_academy(), recruiter("rae"), recruiter("raj")]
    (ana, checks) =
      (add_candidate(users[0], "Ana Ruiz"), ["Interview", "Interview", "Fitness test"])
    _ = tasks.map_index(3, i => record_pass(users[i], ana, checks[i], "2027-02-01"))
    expect entry_of(users[0], ana).passes.size == 2
  })
}

test "a check that someone has passed can't be removed" {
  play(() => {
    chief = set_up_academy()
    record_pass(chief, add_candidate(chief, "Ana Ruiz"), "Interview", "2027-02-01")
    interview = check_named(chief, "Interview")
    expect chief.send(Server.checks.remove(interview.id, calls.Seen.of(interview.terms()))) fails e
      and e.message
        == "Interview has passes on record, so it can't be removed. Make it optional instead."
  })
}

test "if a check is removed just as a pass of it is recorded, only one of them is saved" {
  play(() => {
    chief = set_up_academy()
    (ana, interview) = (add_candidate(chief, "Ana Ruiz"), check_named(chief, "Interview"))
    racing = [
      Server.passes.record([ana], interview.id, date("2027-02-01")),
      Server.checks.remove(interview.id, calls.Seen.of(interview.terms())),
    ]
    first = each(0, 1)
    replies = tasks.map_index(2, i => chief.post_call(racing[(first + i) % 2]))
    expect replies.count(reply => reply.status() == 200) == 1
    expect chief.send(Server.checks.list()).has(interview)
      == (entry_of(chief, ana).passes.size == 1)
  })
}
