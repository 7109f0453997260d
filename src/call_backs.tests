import tasks
import server/scenarios { TestClient, wait }
import ../share/period { date }
import ../share/roster { Academy }
import ./academy { class_27, set_start }
import ./appointments { give_seat }
import ./checks { check_named }
import ./main { play }
import ./passes { record_pass, strike_pass }
import ./people { observer, recruiter }
import ./sample { Sample, sample_list }

with scenarios

// The first call about someone's fitness test.
pub fn calling(user: TestClient, id: Str, outcome: Outcome) -> calls.ExportCall<()> {
  Server.call_backs.log_call(id, check_named(user, "Fitness test").id, Seen.of(none), outcome)
}

// Logs a call about someone's fitness test, from a screen that's up to date.
pub fn call_about(user: TestClient, id: Str, outcome: Outcome) {
  check = check_named(user, "Fitness test")
  row = user.send(Server.call_backs.list())
    .first_where(it => it.entry.id == id and it.check == check)
  user.send(Server.call_backs.log_call(id, check.id, Seen.of(row?.last_call), outcome))
}

pub fn to_call(user: TestClient) -> List<Text> {
  user.send(Server.call_backs.list()).map(it => "{it.entry.name}: {it.check.name}").sorted()
}

test "the call-backs are for passes that won't last, and for whatever a recruit lacks" {
  play(() => {
    Sample { chief, ana, cy, .. } = sample_list()
    expect to_call(chief) == ["Cy Dunn: Fitness test", "Dee Okafor: Interview"]
    record_pass(chief, cy, "Fitness test", "2027-03-01")
    give_seat(chief, ana)
    strike_pass(chief, ana, "Interview", "2026-10-01")

    // Fay's fitness test ends before this too, but she has withdrawn.
    set_start(chief, "2027-05-15")
    expect to_call(chief)
      == ["Ana Ruiz: Interview", "Ben Cho: Fitness test", "Dee Okafor: Interview"]
  })
}

test "of two recruiters who log a call at once, the second is asked to read the first's" {
  play(() => {
    (cy, users) = (sample_list().cy, [recruiter("rae"), recruiter("raj")])
    call = calling(users[0], cy, :no_answer)
    replies = tasks.map_index(2, i => users[i].post_call(call))
    expect replies.count(reply => reply.status() == 200) == 1
    expect replies.count(reply => reply.contains("has just logged another call")) == 1
  })
}

test "a cancellation from an old screen doesn't end a booking that has been made since" {
  play(() => {
    Sample { chief, cy, .. } = sample_list()
    call_about(chief, cy, :booked(date("2027-03-20")))
    seen =
      Seen.of(chief.send(Server.call_backs.list()).first_where(it => it.entry.id == cy)?.last_call)
    call_about(recruiter("rae"), cy, :booked(date("2027-03-27")))
    late = Server.call_backs.log_call(cy, check_named(chief, "Fitness test").id, seen, :canceled)
    expect chief.send(late) fails e and e.code == "changed_elsewhere"
  })
}

test "no call is logged by an observer, for someone who has withdrawn, or for a day gone by" {
  play(() => {
    Sample { chief, cy, fay, .. } = sample_list()
    expect observer("olu").send(calling(chief, cy, :no_answer)) fails e and e.kind is :forbidden
    expect chief.send(calling(chief, fay, :no_answer)) fails e
      and e.message == "Fay Novak has withdrawn."
    expect chief.send(calling(chief, cy, :booked(date("2027-02-28")))) fails e
      and e.message.starts_with("That day has gone by")
  })
}

test "a booking is forgotten once there's a newer pass, but not for an older one" {
  play(() => {
    Sample { chief, cy, .. } = sample_list()
    chief.send(calling(chief, cy, :booked(date("2027-03-01"))))
    (passed_on, is_kept) = each(("2027-03-01", false), ("2026-01-01", true))
    record_pass(chief, cy, "Fitness test", passed_on)
    set_start(chief, "2027-09-15")
    expect to_call(chief).has("Cy Dunn: Fitness test")
    expect chief.send(Server.call_backs.list()).any(it => it.last_call is not none) == is_kept
  })
}

test "striking out a pass doesn't lose the booking for its retake" {
  play(() => {
    Sample { chief, cy, .. } = sample_list()
    chief.send(calling(chief, cy, :booked(date("2027-03-08"))))

    // A recruiter corrects the date of the pass that ran out.
    strike_pass(chief, cy, "Fitness test", "2026-11-03")
    record_pass(chief, cy, "Fitness test", "2026-10-03")
    his = chief.send(Server.call_backs.list()).first_where(it => it.entry.id == cy)
    expect his?.last_call?.outcome == :booked(date("2027-03-08"))
  })
}

test "nor does correcting that pass to a later date, which still won't last" {
  play(() => {
    Sample { chief, cy, .. } = sample_list()
    set_start(chief, "2027-06-01")
    chief.send(calling(chief, cy, :booked(date("2027-03-08"))))
    strike_pass(chief, cy, "Fitness test", "2026-11-03")
    record_pass(chief, cy, "Fitness test", "2026-11-13")
    his = chief.send(Server.call_backs.list()).first_where(it => it.entry.id == cy)
    expect his?.last_call?.outcome == :booked(date("2027-03-08"))
  })
}

test "a pass settles a booking from the day of the call, by the academy's clock" {
  play(() => {
    Sample { chief, cy, .. } = sample_list()

    // It's still February 28 there. No pass from then lasts to the start.
    in_honolulu = Academy {
      ..class_27(),
      starts: date("2027-09-15"),
      time_zone: "Pacific/Honolulu",
    }

    _ = chief.send(Server.academy.update(calls.Edit.of(class_27(), in_honolulu)))
    (outcome, passed_on, is_kept) = each(
      (Outcome.booked(date("2027-04-05")), "2027-02-27", true),
      (Outcome.booked(date("2027-04-05")), "2027-02-28", false),
      (Outcome.no_answer, "2027-02-27", false),
    )
    chief.send(calling(chief, cy, outcome))
    record_pass(chief, cy, "Fitness test", passed_on)
    expect to_call(chief).has("Cy Dunn: Fitness test")
    expect chief.send(Server.call_backs.list()).any(it => it.last_call is not none) == is_kept
  })
}

test "after a reminder, a pass ends a booking by the day on which the booking was made" {
  play(() => {
    Sample { chief, cy, .. } = sample_list()
    set_start(chief, "2027-09-15")
    call_about(chief, cy, :booked(date("2027-04-05")))
    wait(48h)
    call_about(chief, cy, :left_message)
    (passed_on, is_kept) = each(("2027-02-28", true), ("2027-03-01", false))
    record_pass(chief, cy, "Fitness test", passed_on)
    his = chief.send(Server.call_backs.list()).first_where(it => it.entry.id == cy)
      else panic("not listed")
    expect (his.last_call?.booking?.day == date("2027-04-05")) == is_kept
    expect (his.last_call?.outcome == :left_message) == is_kept
  })
}
