import tasks
import server/scenarios { TestClient, anonymous, wait }
import ../share/period { date }
import ../share/readiness { Terms }
import ./academy { class_27, current_roster, moving, set_start }
import ./candidates { as_seen, entry_of, put_back, record_withdrawal }
import ./checks { set_terms, set_up_academy }
import ./main { play }
import ./passes { strike_pass }
import ./people { observer, recruiter }
import ./sample { add_tested, Sample, sample_list }

with scenarios

// The call that Appoint would send from a screen that's drawn now.
pub fn appointing(user: TestClient, id: Str) -> calls.ExportCall<()> {
  (revision, starts) = (entry_of(user, id).revision, current_roster(user).academy.starts)
  Server.appointments.appoint(Seen.of(Appointment { candidate_id: id, revision, starts }))
}

pub fn give_seat(chief: TestClient, id: Str) { chief.send(appointing(chief, id)) }

test "only the chief appoints someone, or takes that back" {
  play(() => {
    (list, other) =
      (sample_list(), if each(true, false) { recruiter("rae") } else { observer("olu") })
    expect give_seat(other, list.ben) fails e and e.message == "Only the chief can do that."
    expect anonymous().send(appointing(other, list.ben)) fails e and e.kind is :signed_out
    give_seat(list.chief, list.ben)
    expect give_seat(list.chief, list.ben) fails e and e.message == "Ben Cho is already appointed."

    taking_back = Server.appointments.take_back(list.ben, as_seen(other, list.ben))
    expect other.send(taking_back) fails e and e.message == "Only the chief can do that."
    list.chief.send(taking_back)
    give_seat(list.chief, list.ben)
    expect list.chief.send(taking_back) fails e and e.code == "changed_elsewhere"
  })
}

test "a refusal names each pass that's missing or won't last" {
  play(() => {
    list = sample_list()
    expect give_seat(list.chief, list.cy) fails e
      and e.message
        == "Cy Dunn won't be ready on May 3, 2027: Fitness test is only good to May 2, 2027."
    expect give_seat(list.chief, list.eli) fails e
      and e.message.ends_with(": Fitness test has no pass, and Interview has no pass.")
  })
}

table Meanwhile     | refusal: Str {
  date_moves        | "won't be ready on May 4, 2027: Fitness test is only good to May 3, 2027."
  date_moves_safely | "The start date or Ben Cho's record has changed since you saw it."
  period_shrinks    | "won't be ready on May 3, 2027: Interview is only good to Mar 31, 2027."
  check_is_added    | "won't be ready on May 3, 2027: Medical has no pass."
  pass_is_struck    | "won't be ready on May 3, 2027: Fitness test has no pass."
  he_withdraws      | "Ben Cho has withdrawn."
}

test "an appointment from an old screen is checked against the current date and results" {
  play(() => {
    Sample { chief, ben, .. } = sample_list()
    (from_old_screen, meanwhile) = (appointing(chief, ben), Meanwhile.all[each(0..6)])
    match meanwhile {
      :date_moves => set_start(chief, "2027-05-04")
      :date_moves_safely => set_start(chief, "2027-05-02")
      :period_shrinks => set_terms(chief, Terms { name: "Interview", length: 6 })
      :check_is_added => chief.send(Server.checks.add(Terms { name: "Medical", length: 6 }))
      :pass_is_struck => strike_pass(chief, ben, "Fitness test", "2026-11-04")
      :he_withdraws => record_withdrawal(chief, ben)
    }

    expect chief.send(from_old_screen) fails e and e.message.contains(meanwhile.refusal)
    expect entry_of(chief, ben).status != :appointed
  })
}

test "someone can be appointed on the start date, but not the day after" {
  play(() => {
    Sample { chief, ana, ben, .. } = sample_list()
    set_start(chief, "2027-03-01")
    give_seat(chief, ana)
    from_old_screen = appointing(chief, ben)
    wait(15h)
    expect chief.send(from_old_screen) fails e
      and e.message.starts_with("Class 27 was to start on Mar 1, 2027.")
  })
}

test "four appointments race for three seats, and exactly three are made" {
  play(() => {
    Sample { chief, ana, ben, gus, .. } = sample_list()
    hal = add_tested(chief, "Hal Weiss", fitness: "2027-02-01")
    racing = [ana, ben, gus, hal].map(id => appointing(chief, id))
    replies = tasks.map_index(racing.size, i => chief.post_call(racing[i]))
    expect replies.count(reply => reply.status() == 200) == 3
    expect replies.count(reply => reply.contains("Every seat in Class 27 is taken.")) == 1

    shrinking = Server.academy.update(calls.Edit.of(class_27(), Academy { ..class_27(), seats: 2 }))
    expect chief.send(shrinking) fails e and e.field == "seats"
  })
}

test "an appointment that races a delay is only made if it comes first" {
  play(() => {
    Sample { chief, ben, .. } = sample_list()
    (racing, first) = ([appointing(chief, ben), moving(chief, "2027-05-04")], each(0, 1))
    _ = tasks.map_index(2, i => chief.post_call(racing[(first + i) % 2]))
    expect current_roster(chief).academy.starts == date("2027-05-04")

    // Ben is only ready for May 3.
    lines = chief.send(Server.candidates.profile(ben)).history.map(line => line.text)
    made = lines.filter(text => text.starts_with("Appointed"))
    if entry_of(chief, ben).status is :appointed {
      expect made == ["Appointed to Class 27, starting May 3, 2027"]
    } else {
      expect made.is_empty()
    }
  })
}

test "a recruit who withdraws gives up their seat, and doesn't get it back by returning" {
  play(() => {
    (Sample { chief, ana, .. }, rae) = (sample_list(), recruiter("rae"))
    give_seat(chief, ana)
    record_withdrawal(rae, ana)
    put_back(rae, ana)
    expect entry_of(chief, ana).status is :waiting
  })
}

test "an appointment is saved once, even if the server crashes or its disk fails" {
  set_time_limit(3m)
  play(() => {
    chief = set_up_academy()
    ana = add_tested(chief, "Ana Ruiz", fitness: "2027-02-10")
    (call, same_call) = (appointing(chief, ana), chief.with_header("idempotency-key", "first"))
    _ = simulate(() => same_call.post_call(call))
    same_call.send(call)
    profile = chief.send(Server.candidates.profile(ana))
    expect profile.entry.status is :appointed
    expect profile.history.count(line => line.text.starts_with("Appointed")) == 1
  })
}
