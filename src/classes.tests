import test_tabs { css }
import server/scenarios { TestClient, wait }
import ../share/period { date }
import ../share/readiness { Terms }
import ./academy { class_27, current_roster, set_start }
import ./appointments { give_seat }
import ./candidates { entry_of, record_withdrawal }
import ./checks { set_terms }
import ./main { play }
import ./passes { record_pass, strike_pass }
import ./people { recruiter }
import ./sample { Sample, sample_list }

with scenarios

pub fn enrolling(user: TestClient) -> calls.ExportCall<()> {
  shown = current_roster(user)
  recruit_ids = shown.recruits().map(entry => entry.id)
  roll = Roll { name: shown.academy.name, starts: shown.academy.starts, recruit_ids }
  Server.classes.enroll(Seen.of(roll), Academy { ..class_27(), name: "Class 28" })
}

test "the chief enrolls the class, and everyone else is judged by the next" with test_tabs {
  play(() => {
    Sample { chief, ben, gus, .. } = sample_list()
    for id in [copy ben, gus] { give_seat(chief, id) }
    expect not chief.open_tab("/academy").is_visible("Enroll the class")
    set_start(chief, "2027-03-01")
    tab = chief.open_tab("/academy")
    tab.click("Enroll the class")
    tab.type("Class name", "Class 28")
    tab.type("Start date", "2027-08-02")
    tab.type("Seats", "1")
    tab.click("Enroll, and plan the next")
    expect tab.is_visible("0 of 1 seat taken") and tab.texts(css("#ready .name")) == ["Ana Ruiz"]
    expect tab.texts(css("#past small")) == ["Started Mar 1, 2027, with 2 recruits"]
    expect current_roster(chief).entries.size == 5

    // Ben's record keeps the date and the periods that he was enrolled under.
    set_terms(chief, Terms { name: "Fitness test", length: 1 })
    tab.click("Ben Cho")
    expect tab.is_visible("Enrolled") and tab.texts(css(".mark"))[1] == "Good to May 3, 2027"
    refusal = "Ben Cho has been enrolled, so that can't be changed."
    expect strike_pass(chief, ben, "Fitness test", "2026-11-04") fails e and e.message == refusal
    expect record_withdrawal(chief, ben) fails e and e.message == refusal
    expect give_seat(chief, ben) fails e and e.message == refusal
  })
}

test "a class isn't enrolled early, by a recruiter, from an old screen, or twice" {
  play(() => {
    Sample { chief, ana, .. } = sample_list()
    expect chief.send(enrolling(chief)) fails e
      and e.message == "Class 27 doesn't start until May 3, 2027."
    set_start(chief, "2027-03-01")
    without_ana = enrolling(chief)
    give_seat(chief, ana)
    expect chief.send(without_ana) fails e and e.code == "changed_elsewhere"

    call = enrolling(chief)
    expect recruiter("rae").send(call) fails e and e.kind is :forbidden
    chief.send(call)
    expect chief.send(call) fails e and e.code == "changed_elsewhere"
  })
}

test "a recruit who wasn't ready on the day holds up the class, even if they passed a day later" {
  play(() => {
    Sample { chief, ana, ben, .. } = sample_list()
    for id in [copy ana, copy ben] { give_seat(chief, id) }
    set_start(chief, "2027-03-01")
    strike_pass(chief, ben, "Interview", "2026-10-01")
    wait(15h)
    record_pass(chief, ben, "Interview", "2027-03-02")
    expect chief.send(enrolling(chief)) fails e
      and e.message.starts_with("Ben Cho can't be enrolled: Interview has no pass.")
    expect entry_of(chief, ana).status is :appointed

    record_pass(chief, ben, "Interview", "2027-03-01")
    chief.send(enrolling(chief))
  })
}

test "if the next class can't be planned, nobody is enrolled" {
  play(() => {
    Sample { chief, ana, .. } = sample_list()
    give_seat(chief, ana)
    set_start(chief, "2027-03-01")
    (next, field) = each(
      (Academy { ..class_27(), starts: date("2027-02-28") }, "starts"),
      (Academy { ..class_27(), time_zone: "Mars/Olympus" }, "time_zone"),
    )
    before = current_roster(chief)
    roll = Roll { name: "Class 27", starts: date("2027-03-01"), recruit_ids: [ana] }
    expect chief.send(Server.classes.enroll(Seen.of(roll), next)) fails e and e.field == field
    expect current_roster(chief) == before and chief.send(Server.classes.past()).is_empty()
  })
}
