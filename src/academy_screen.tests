import test_tabs { BrowserTab, css }
import server/scenarios { wait }
import ./academy { set_start }
import ./appointments { give_seat }
import ./candidates { entry_of, record_withdrawal }
import ./main { play }
import ./passes { strike_pass }
import ./people { recruiter }
import ./sample { add_tested, Sample, sample_list }
import ./screens { let_pages_catch_up }

with scenarios, test_tabs

fn press_appoint(tab: BrowserTab, name: Str) {
  tab.click("Appoint {name}")
  tab.click("Yes, appoint")
}

test "the chief fills the seats from those who are ready, and takes one back" {
  play(() => {
    chief = sample_list().chief
    _ = add_tested(chief, "Hal Weiss", fitness: "2026-11-05")
    tab = chief.open_tab("/academy")
    expect tab.texts(css("#ready .name")) == ["Ana Ruiz", "Ben Cho", "Gus Patel", "Hal Weiss"]
    expect tab.texts(css("#ready small"))
      == ["98 days to spare", "0 days to spare", "14 days to spare", "1 day to spare"]
    for name in ["Gus Patel", "Ana Ruiz", "Ben Cho"] { press_appoint(tab, name) }
    expect tab.is_visible("3 of 3 seats taken") and not tab.is_visible("Appoint Hal Weiss")

    tab.click("Take back Ben Cho's seat")
    tab.click("Take it back")
    expect tab.texts(css("#recruits .name")) == ["Ana Ruiz", "Gus Patel"]
    expect tab.texts(css("#ready .name")) == ["Ben Cho", "Hal Weiss"]
    tab.click("Readiness")
    expect tab.texts(css(".stats .appointed dd")) == ["2", "of 3 seats"]
    expect tab.texts(css("tr:has(.badge.primary) .row-link")) == ["Ana Ruiz", "Gus Patel"]
  })
}

test "a recruiter sees the seats, but has no button to give or take one" {
  play(() => {
    Sample { chief, ana, ben, .. } = sample_list()
    give_seat(chief, ana)
    tab = recruiter("rae").open_tab("/academy")
    expect tab.is_visible("1 of 3 seats taken") and tab.count(css("main button")) == 0
    tab.visit("/candidates/{ben}")
    expect tab.is_visible("Ready") and not tab.is_visible("Appoint Ben Cho")
  })
}

test "the chief is told why, if a pass is struck out while an appointment is on its way" {
  play(() => {
    (Sample { chief, ben, .. }, rae) = (sample_list(), recruiter("rae"))
    tab = chief.open_tab(each("/academy", "/candidates/{ben}"))
    tab.set_network(:late_request(2s))
    press_appoint(tab, "Ben Cho")
    strike_pass(rae, ben, "Fitness test", "2026-11-04")
    wait(5s)
    expect tab.is_visible("Ben Cho won't be ready on May 3, 2027: Fitness test has no pass.")
    expect entry_of(chief, ben).status is :waiting
  })
}

test "the question is taken away if the candidate withdraws while it's being asked" {
  play(() => {
    (Sample { chief, ben, .. }, rae) = (sample_list(), recruiter("rae"))
    tab = chief.open_tab("/academy")
    tab.click("Appoint Ben Cho")
    record_withdrawal(rae, ben)
    let_pages_catch_up()
    expect tab.screen().contains("This page changed before you")
    expect not tab.is_visible("Yes, appoint") and entry_of(chief, ben).status is :withdrawn
  })
}

test "a screen that's left open overnight stops offering seats once the start has gone by" {
  play(() => {
    chief = sample_list().chief
    set_start(chief, "2027-03-01")
    wait(14h + 55m)
    tab = chief.open_tab("/academy")
    expect tab.is_visible("Appoint Ben Cho")
    wait(10m)
    expect tab.is_visible("Was to start Monday, March 1, 2027, 1 day ago")
    expect not tab.is_visible("Appoint Ben Cho")
  })
}

test "Appoint is stopped once if the date moved while the chief was away" {
  play(() => {
    Sample { chief, ana, .. } = sample_list()
    tab = chief.open_tab("/academy")
    tab.hide()
    set_start(chief, "2027-06-01")
    tab.show()
    press_appoint(tab, "Ana Ruiz")
    expect tab.screen().contains("has changed since") and entry_of(chief, ana).status is :waiting
    press_appoint(tab, "Ana Ruiz")
    expect entry_of(chief, ana).status is :appointed
  })
}

test "a recruit whom a delay catches out keeps their seat, and is flagged" {
  play(() => {
    Sample { chief, ana, ben, .. } = sample_list()
    for id in [ana, ben] { give_seat(chief, id) }
    set_start(chief, "2027-05-04")
    tab = chief.open_tab("/academy")
    expect tab.texts(css("#recruits small")) == ["97 days to spare", "Needs Fitness test"]
    expect tab.texts(css(".alert")) == ["Appointed, but no longer ready on the day: Ben Cho."]
  })
}

test "a new date, period or check shows whom it would send back, before it's saved" {
  play(() => {
    tab = sample_list().chief.open_tab("/academy")
    tab.click("Edit date and seats")
    expect tab.count(css(".impact")) == 0
    tab.type("Start date", "2027-05-04")
    expect tab.texts(css(".impact")) == ["2 would be ready, instead of 3. This sends back Ben Cho."]
    tab.click("Cancel")

    tab.click("Checks")
    tab.click("Edit Fitness test")
    tab.type("Valid for", "7")
    expect tab.texts(css(".impact")) == ["4 would be ready, instead of 3."]
    tab.click("Cancel")
    tab.click("Add a check")
    tab.type("Name", "Medical")
    tab.type("Valid for", "6")
    expect tab.texts(css(".impact"))
      == ["0 would be ready, instead of 3. This sends back Ana Ruiz, Ben Cho, and Gus Patel."]
  })
}

test "if an edit would send back many, five are named and the rest are counted" {
  play(() => {
    chief = sample_list().chief
    for name in ["Hal", "Ida", "Jo", "Kit"] { _ = add_tested(chief, name, fitness: "2027-02-01") }
    tab = chief.open_tab("/academy")
    tab.click("Edit date and seats")
    tab.type("Start date", "2028-01-01")
    expect tab.has_text(css(".impact"), "Ana Ruiz, Ben Cho, Gus Patel, Hal, Ida and 2 more.")
  })
}
