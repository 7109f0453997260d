import test_tabs { BrowserTab, css }
import server/scenarios { TestClient, wait }
import ../share/period { date }
import ../share/readiness { Terms }
import ./academy { set_start }
import ./appointments { give_seat }
import ./account { signed_in }
import ./call_backs { call_about, calling }
import ./checks { set_terms, set_up_academy }
import ./main { play }
import ./people { observer, recruiter, the_chief }
import ./sample { Sample, sample_list }
import ./screens { let_pages_catch_up }

with scenarios, test_tabs

test "a recruiter books a retake, and recording the pass takes it off the list" {
  play(() => {
    _ = sample_list()
    tab = recruiter("rae").open_tab("/call-backs")
    expect tab.texts(css("tbody .mark")) == ["Ends May 2, 2027", "Ended Feb 9, 2027"]
    expect tab.texts(css(".contact")) == ["555-0100", "555-0100"]
    tab.click("Log call to Dee Okafor about Interview")
    tab.click("Log the call")
    tab.click("Log call to Cy Dunn about Fitness test")
    tab.type("How it went", "Booked a retake")
    tab.type("Booked for", "2027-05-04")
    expect tab.is_visible("A pass on that day wouldn't count, since that's after the start.")
    tab.type("Booked for", "2027-05-03")
    tab.click("Log the call")
    expect tab.texts(css(".latest-call > *"))
      == ["Booked for May 3", "rae, Mar 1", "No answer", "rae, Mar 1"]
    expect tab.is_visible("2 retakes due by May 3, 2027, for 2 candidates. 1 booked so far.")

    tab.click("Record pass of Fitness test for Cy Dunn")
    tab.click("Record")
    expect tab.texts(css("tbody .name")) == ["Dee Okafor"]
  })
}

test "a recruit with a seat comes first, and an observer gets no numbers or buttons" {
  play(() => {
    Sample { chief, gus, .. } = sample_list()
    give_seat(chief, gus)
    set_start(chief, "2027-06-01")
    tab = observer("olu").open_tab("/call-backs")
    expect tab.texts(css("tbody .name"))
      == ["Gus Patel", "Ben Cho", "Cy Dunn", "Dee Okafor", "Dee Okafor"]
    expect tab.texts(css(".check-name"))
      == ["Interview", "Fitness test", "Fitness test", "Fitness test", "Interview"]
    expect tab.is_visible("5 retakes due by Jun 1, 2027, for 4 candidates. 0 booked so far.")
    expect tab.count(css("tbody button")) == 0 and not tab.received_text().contains("555-")
  })
}

test "a booking is flagged once it's too early to last, or has gone by with no pass" {
  play(() => {
    Sample { chief, cy, .. } = sample_list()
    chief.send(calling(chief, cy, :booked(date("2027-03-01"))))
    tab = chief.open_tab("/call-backs")
    expect tab.is_visible("Booked for Mar 1") and tab.texts(css(".window"))[0] == "Now to May 3"

    set_terms(chief, Terms { name: "Fitness test", length: 63, unit: :days })
    let_pages_catch_up()
    expect tab.is_visible("Booked for Mar 1, but that's too early to last")
    expect tab.texts(css(".window"))[0] == "Mar 2 to May 3" and tab.screen().contains("0 booked")

    tab.close()
    wait(15h)
    expect chief.open_tab("/call-backs").is_visible("Booked for Mar 1, but no pass was recorded")
  })
}

test "an empty list says so" {
  play(() => {
    expect set_up_academy().open_tab("/call-backs").is_visible("Nobody needs to be called back.")
  })
}

test "the list can be narrowed to those whom nobody has tried yet" {
  play(() => {
    Sample { chief, cy, .. } = sample_list()
    chief.send(calling(chief, cy, :left_message))
    tab = chief.open_tab("/call-backs")
    tab.click(css("button:not(th *)", text: "Progress"))
    tab.click(css("label", text: "To call 1"))
    expect tab.texts(css("tbody .name")) == ["Dee Okafor"]
  })
}

test "a call from last year isn't shown as one from this week" {
  play(() => {
    Sample { chief, cy, .. } = sample_list()
    chief.send(calling(chief, cy, :no_answer))
    set_start(chief, "2028-05-01")
    wait(24h * 368)
    expect the_chief().open_tab("/call-backs").texts(css(".latest-call small"))
      == ["Chief, Mar 1, 2027"]
  })
}

// What the first row says of its calls.
fn first_calls(tab: BrowserTab) -> List<Text> {
  tab.texts(css("tbody tr:first-child .latest-call > *"))
}

// The names that the Progress filter lists under this label.
pub fn listed_under(user: TestClient, label: Str) -> List<Text> {
  tab = user.open_tab("/call-backs")
  tab.click(css("button:not(th *)", text: "Progress"))
  option =
    tab.texts(css("label")).first_where(it => it.starts_with(label)) else panic("no such filter")
  tab.click(css("label", text: option))
  names = tab.texts(css("tbody .name"))
  tab.close()
  names
}

test "a booking stays through a reminder that gets no answer, until its day has gone by" {
  play(() => {
    (cy, rita, _) = (sample_list().cy, recruiter("Rita"), recruiter("Sam"))
    call_about(rita, cy, :booked(date("2027-03-20")))
    wait(24h * 18)
    tab = signed_in("Sam").open_tab("/call-backs")
    log_by_form(tab, "No answer")
    expect first_calls(tab) == ["Booked for Mar 20", "Rita, Mar 1", "No answer", "Sam, Mar 19"]
    expect tab.is_visible("2 retakes due by May 3, 2027, for 2 candidates. 1 booked so far.")
    expect listed_under(signed_in("Sam"), "Booked") == ["Cy Dunn"]
    tab.close()

    wait(48h)
    sam = signed_in("Sam")
    later = sam.open_tab("/call-backs")
    expect first_calls(later)[0] == "Booked for Mar 20, but no pass was recorded"
    expect listed_under(sam, "Book again") == ["Cy Dunn"]
    log_by_form(later, "Left a message")
    expect first_calls(later) == ["Left a message", "Sam, Mar 21"]
    expect listed_under(sam, "Tried") == ["Cy Dunn"]
  })
}

fn log_by_form(tab: BrowserTab, outcome: Str, booked_for: Str = "") {
  tab.click("Log call to Cy Dunn about Fitness test")
  tab.type("How it went", outcome)
  if booked_for != "" { tab.type("Booked for", booked_for) }
  tab.click("Log the call")
}

test "a new booking replaces the last, and canceling it puts the row back to be called" {
  play(() => {
    (cy, rita) = (sample_list().cy, recruiter("Rita"))
    tab = rita.open_tab("/call-backs")
    log_by_form(tab, "Booked a retake", "2027-03-20")
    log_by_form(tab, "Booked a retake", "2027-03-27")
    expect first_calls(tab) == ["Booked for Mar 27", "Rita, Mar 1"]
    log_by_form(tab, "Canceled the retake")
    expect first_calls(tab) == ["Canceled the retake", "Rita, Mar 1"]
    expect tab.is_visible("2 retakes due by May 3, 2027, for 2 candidates. 0 booked so far.")
    log_by_form(tab, "Canceled the retake")
    expect tab.is_visible("There's no booking to cancel.")

    expect listed_under(rita, "To call") == ["Cy Dunn", "Dee Okafor"]
    expect rita.open_tab("/candidates/{cy}").texts(css(".events li > div"))[..4] == [
      "Called about Fitness test: canceled the retake",
      "Called about Fitness test: booked for Mar 27, 2027",
      "Called about Fitness test: booked for Mar 20, 2027",
      "Passed Interview on Oct 1, 2026",
    ]
  })
}

test "a booking that's too early to last is still to be booked again after a reminder" {
  play(() => {
    Sample { chief, cy, .. } = sample_list()
    set_start(chief, "2027-10-01")
    call_about(chief, cy, :booked(date("2027-03-20")))
    call_about(chief, cy, :no_answer)
    expect listed_under(chief, "Book again") == ["Cy Dunn"]
  })
}
