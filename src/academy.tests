import test_tabs { css }
import server/scenarios { TestClient, wait }
import ../share/period { date }
import ./main { play }
import ./people { recruiter, the_chief }
import ./passes { record_pass }
import ./sample { Sample, sample_list }
import ./screens { let_pages_catch_up }

with scenarios

// A scene starts on Monday, March 1, 2027, so this is nine weeks away.
pub fn class_27() -> Academy {
  Academy { name: "Class 27", starts: date("2027-05-03"), seats: 3, time_zone: "UTC" }
}

pub fn current_roster(user: TestClient) -> Roster {
  user.send(Server.academy.roster()) else panic("no academy has been planned")
}

pub fn verdicts(user: TestClient) -> List<Text> {
  list = current_roster(user)
  list.entries.map(entry => "{entry.name}: {list.verdict(entry).label}").sorted()
}

pub fn set_start(chief: TestClient, starts: Str) {
  saved = current_roster(chief).academy
  _ = chief.send(Server.academy.update(Edit.of(saved, Academy { ..saved, starts: date(starts) })))
}

test "the chief plans the first academy, and moves it, but not into the past" with test_tabs {
  play(() => {
    waiting = recruiter("rae").open_tab("/academy")
    expect waiting.is_visible("The chief hasn't planned an academy yet.")

    tab = the_chief().open_tab("/academy")
    tab.type("Class name", "Class 27")
    tab.type("Start date", "2027-05-03")
    tab.type("Seats", "12")
    tab.type("Time zone", "los angeles")
    tab.click("America/Los_Angeles")
    tab.click("Plan the academy")
    expect tab.is_visible("Starts Monday, May 3, 2027, in 63 days")
    expect current_roster(the_chief()).academy.time_zone == "America/Los_Angeles"

    tab.click("Edit date and seats")
    tab.type("Start date", "2027-02-28")
    tab.click("Save")
    expect tab.is_visible("That day has gone by. Choose today or a later one.")
    tab.type("Start date", "2027-03-01")
    tab.click("Save")
    let_pages_catch_up()
    expect waiting.texts(css("hgroup p")) == ["Starts today, Monday, March 1, 2027"]
  })
}

test "only the chief plans or edits the academy, and a second plan can't replace the first" {
  play(() => {
    (chief, rae, planning) = (the_chief(), recruiter("rae"), Server.academy.plan_first(class_27()))
    expect rae.send(planning) fails e and e.message == "Only the chief can do that."
    chief.send(planning)
    expect set_start(rae, "2027-06-01") fails e and e.message == "Only the chief can do that."
    expect chief.send(planning) fails e and e.message == "An academy has already been planned."
  })
}

test "an edit from an old screen doesn't put the old date back" {
  play(() => {
    chief = the_chief()
    chief.send(Server.academy.plan_first(class_27()))
    set_start(chief, "2027-06-01")
    stale = Edit.of(class_27(), Academy { ..class_27(), seats: 9 })
    expect chief.send(Server.academy.update(stale)) fails e and e.code == "changed_elsewhere"
  })
}

test "today is the date in the academy's time zone, which has to exist" {
  play(() => {
    chief = the_chief()
    on_mars = Academy { ..class_27(), time_zone: "Mars/Olympus" }
    expect chief.send(Server.academy.plan_first(on_mars)) fails e and e.field == "time_zone"
    chief.send(Server.academy.plan_first(Academy { ..class_27(), time_zone: "Pacific/Honolulu" }))
    expect current_roster(chief).today == date("2027-02-28")
    wait(1h)
    expect current_roster(chief).today == date("2027-03-01")
  })
}

pub fn moving(user: TestClient, to: Str) -> calls.ExportCall<()> {
  Server.academy.move_start(Seen.of(Move(current_roster(user), date(to))))
}

test "only the chief moves the start, and not if it would send back someone they weren't shown" {
  play(() => {
    (Sample { chief, dee, .. }, rae) = (sample_list(), recruiter("rae"))
    from_old_screen = moving(chief, "2027-06-01")
    expect rae.send(from_old_screen) fails e and e.kind is :forbidden
    expect chief.send(moving(chief, "2027-02-28")) fails e
      and e.message.starts_with("That day has gone by")
    record_pass(rae, dee, "Interview", "2027-03-01")
    expect chief.send(from_old_screen) fails e
      and e.message.ends_with("Look again before you move it.")
    chief.send(moving(chief, "2027-06-01"))
  })
}
