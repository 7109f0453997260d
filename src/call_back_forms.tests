// A form on Call-backs stays open while other people change the list behind it.
import test_tabs { BrowserTab, css }
import server/scenarios { TestClient }
import ../share/period { date }
import ./academy { set_start }
import ./call_backs { call_about }
import ./candidates { entry_named, put_back, record_withdrawal, rename }
import ./checks { set_up_academy }
import ./import_preview { file_of }
import ./imports { import_lines }
import ./main { play }
import ./passes { days_passed, record_pass, strike_pass }
import ./people { recruiter, the_chief }
import ./screens { let_pages_catch_up }

with scenarios, test_tabs

fn person(number: Int) -> Text { "Person {number.zero_pad(2)}" }

// A fitness test of this day ends a day too soon.
const too_early = "11/3/26"

// Returns Rita and Sam. The first 25 retakes are on page 1.
fn thirty_retakes() -> (TestClient, TestClient) {
  names = List.filled_by(30, i => person(i + 1))
  import_lines(set_up_academy(), file_of(names, fitness: too_early))
  (recruiter("Rita"), recruiter("Sam"))
}

type Form = call | pass

fn filling_in(user: TestClient, form: Form, number: Int) -> BrowserTab {
  tab = user.open_tab("/call-backs")
  if number > 25 { tab.click("Next page") }
  match form {
    :call => {
      tab.click("Log call to {person(number)} about Fitness test")
      tab.type("How it went", "Booked a retake")
      tab.type("Booked for", "2027-03-10")
    }
    :pass => {
      tab.click("Record pass of Fitness test for {person(number)}")
      tab.type("Passed on", "2027-02-20")
    }
  }

  tab
}

fn is_filled_in(tab: BrowserTab, form: Form) -> Bool {
  tab.count(css("dialog[open]")) == 1 and match form {
    :call => tab.value("How it went") == "booked" and tab.value("Booked for") == "2027-03-10"
    :pass => tab.value("Passed on") == "2027-02-20"
  }
}

fn bookings(user: TestClient) -> List<Text> {
  user.send(Server.call_backs.list()).filter_map(it => {
    it.last_call?.booking.map(booking => "{it.entry.id} {booking.day}")
  })
}

fn expect_it_saves(user: TestClient, tab: BrowserTab, form: Form, id: Str) {
  tab.click(if form is :call { "Log the call" } else { "Record" })
  expect tab.count(css("dialog[open]")) == 0
  expect bookings(user) == if form is :call { ["{id} 2027-03-10"] } else { [] }
  expect days_passed(user, id).has("2027-02-20") == (form is :pass)
}

test "a form stays open when its row moves up to the page before" {
  play(() => {
    ((rita, sam), form) = (thirty_retakes(), each(Form.call, :pass))
    tab = filling_in(rita, form, 26)
    record_pass(sam, entry_named(sam, "Person 01").id, "Fitness test", "2027-03-01")
    let_pages_catch_up()
    expect tab.texts(css("tbody .name"))[0] == "Person 27" and is_filled_in(tab, form)
    expect_it_saves(rita, tab, form, entry_named(rita, "Person 26").id)
  })
}

test "a form stays open when an import moves its row down to the next page" {
  play(() => {
    ((rita, sam), form) = (thirty_retakes(), each(Form.call, :pass))
    tab = filling_in(rita, form, 25)
    import_lines(sam, file_of(["Abe Lee"], fitness: too_early))
    let_pages_catch_up()
    expect tab.texts(css("tbody .name")).last() == "Person 24" and is_filled_in(tab, form)
    expect_it_saves(rita, tab, form, entry_named(rita, "Person 25").id)
  })
}

test "a call's form says whose retake is no longer due, and works again if it comes to be" {
  play(() => {
    (rita, sam) = thirty_retakes()
    (id, tab) = (entry_named(sam, "Person 26").id, filling_in(rita, :call, 26))
    record_pass(sam, id, "Fitness test", "2027-03-01")
    let_pages_catch_up()
    expect tab.is_visible(
      "Person 26 is no longer due to retake Fitness test, so this call can't be logged."
    )
    expect is_filled_in(tab, :call) and tab.is_disabled("Log the call")

    strike_pass(sam, id, "Fitness test", "2027-03-01")
    let_pages_catch_up()
    expect_it_saves(rita, tab, :call, id)
  })
}

test "a form for a pass can still be saved once the retake is no longer due" {
  play(() => {
    (rita, sam) = thirty_retakes()
    (id, tab) = (entry_named(sam, "Person 26").id, filling_in(rita, :pass, 26))
    record_pass(sam, id, "Fitness test", "2027-03-01")
    let_pages_catch_up()
    expect_it_saves(rita, tab, :pass, id)
  })
}

test "a form for a pass keeps its date while the candidate is withdrawn, and saves once they're back" {
  play(() => {
    (rita, sam) = thirty_retakes()
    (id, tab) = (entry_named(sam, "Person 02").id, filling_in(rita, :pass, 2))
    record_withdrawal(sam, id)
    let_pages_catch_up()
    tab.click("Record")
    expect tab.has_text(css("dialog[open]"), "Person 02 has withdrawn.")
    expect is_filled_in(tab, :pass) and days_passed(rita, id) == ["2026-11-03"]

    put_back(sam, id)
    let_pages_catch_up()
    expect_it_saves(rita, tab, :pass, id)
  })
}

// These are the rows at each end of both pages.
table Spot     | number: Int {
  first        | 1
  last_of_page | 25
  top_of_page  | 26
  last         | 30
}

type Meanwhile =
  | pass(Spot)
  | withdraw(Spot)
  | rename_to_first(Spot)
  | rename_to_last(Spot)
  | import_above
  | start_early  // Then nobody needs a retake.
  | start_as_planned

type Changes = List<Meanwhile> where it.size <= 4

fn make_change(user: TestClient, ids: [Text], change: Meanwhile, step: Int) {
  match change {
    :pass(spot) => record_pass(user, ids[Int(spot)], "Fitness test", "2027-03-01")
    :withdraw(spot) => record_withdrawal(user, ids[Int(spot)])
    :rename_to_first(spot) => rename(user, ids[Int(spot)], "Al {step}")
    :rename_to_last(spot) => rename(user, ids[Int(spot)], "Zoe {step}")
    :import_above => import_lines(user, file_of(["Abe {step}"], fitness: too_early))
    :start_early => set_start(user, "2027-05-01")
    :start_as_planned => set_start(user, "2027-05-03")
  }
}

test "nothing that others do to the list loses what's in a form, or changes whom it's for" (
  form: Form,
  spot: Spot,
  changes: Changes,
) {
  set_time_limit(5m)
  play(() => {
    (rita, chief) = (thirty_retakes().0, the_chief())
    ids = Spot.all.map(it => entry_named(rita, person(it.number)).id)
    tab = filling_in(rita, form, spot.number)
    for step, change in changes {
      _ = make_change(chief, ids, change, step) catch e { expect e.message.ends_with("withdrawn.") }
      let_pages_catch_up()
      expect is_filled_in(tab, form)
    }

    id = ids[Int(spot)]
    if rita.send(Server.call_backs.list()).any(it => it.entry.id == id) {
      expect_it_saves(rita, tab, form, id)
    }
  })
}

test "a call that someone else has just logged stops the first press, even if the row shows it" {
  play(() => {
    (rita, sam) = thirty_retakes()
    (id, tab, is_open_first) =
      (entry_named(sam, "Person 02").id, rita.open_tab("/call-backs"), each(true, false))
    if is_open_first { tab.click("Log call to Person 02 about Fitness test") }
    call_about(sam, id, :booked(date("2027-03-20")))
    let_pages_catch_up()
    if not is_open_first { tab.click("Log call to Person 02 about Fitness test") }
    tab.type("How it went", "Booked a retake")
    tab.type("Booked for", "2027-03-10")
    if each(true, false) {
      rename(sam, id, "Zoe Young")  // This moves the row to page 2.
      let_pages_catch_up()
    }

    tab.click("Log the call")
    expect bookings(rita) == ["{id} 2027-03-20"] and is_filled_in(tab, :call)
    expect_it_saves(rita, tab, :call, id)
  })
}
