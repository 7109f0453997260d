// What the screens say of a pass that's dated after the start.
import test_tabs { css }
import server/scenarios { wait }
import ../share/period { date }
import ../share/readiness { Terms }
import ./academy { set_start }
import ./appointments { give_seat }
import ./call_backs { call_about }
import ./call_backs_screen { listed_under }
import ./checks { set_terms, set_up_academy }
import ./candidates { add_candidate, record_withdrawal }
import ./main { play }
import ./passes { record_pass, strike_pass }
import ./sample { add_tested }
import ./screens { let_pages_catch_up, rows_of }

with scenarios, test_tabs

test "a pass from after the start is shown as that, and counts once the start is moved" {
  play(() => {
    chief = set_up_academy()
    dee = add_tested(chief, "Dee Okafor", fitness: "2026-11-20", interview: "2026-02-10")
    eli = add_candidate(chief, "Eli Marsh")
    for check in ["Written exam", "Interview"] { record_pass(chief, eli, check, "2026-10-01") }
    set_start(chief, "2027-03-02")
    wait(72h)
    record_pass(chief, eli, "Fitness test", "2027-03-04")
    tab = chief.open_tab("/call-backs")
    tab.click("Record pass of Interview for Dee Okafor")
    tab.click("Record")
    expect tab.texts(css("tbody .mark")) == ["Passed after the start, Mar 4, 2027"]
    expect tab.texts(css(".latest-call")) == ["Passed after the start, Mar 4"]
    expect listed_under(chief, "To call").is_empty()
    expect listed_under(chief, "Passed after the start") == ["Dee Okafor"]

    tab.visit("/candidates/{dee}")
    expect tab.texts(css(".mark"))[2] == "Passed after the start, Mar 4, 2027"
    tab.visit("/")
    expect rows_of(tab, "main") == [
      "Dee Okafor|Needs a retake|To Jun 14, 2028|To May 19|Passed after the start, Mar 4|",
      "Eli Marsh|Still testing|To Sep 30, 2028|Passed after the start, Mar 4|To Sep 30|",
    ]

    set_start(chief, "2027-03-15")
    let_pages_catch_up()
    expect tab.texts(css("tbody .badge")) == ["Ready", "Ready"]
    expect not tab.screen().contains("after the start")
    tab.visit("/call-backs")
    expect tab.is_visible("Nobody needs to be called back.")
  })
}

// Fitness passes, in the order that they're recorded, and their mark for a start on March 2.
const histories: List<(List<Text>, Text)> = [
  ([], "No pass"),
  (["2026-01-10"], "Ended Jul 9"),
  (["2027-03-03"], "Passed after the start, Mar 3"),
  (["2026-01-10", "2027-03-04", "2027-03-03"], "Passed after the start, Mar 4"),
  (["2027-03-03", "2027-03-04", "2026-01-10"], "Passed after the start, Mar 4"),
  (["2027-03-02", "2027-03-04"], "to Sep 1"),
  (["2026-09-03", "2027-03-04"], "to Mar 2"),
]

type Situation = waiting | appointed | withdrawn | optional

test "every screen marks a late pass, for anyone, unless another is valid on the start date" {
  set_time_limit(3m)
  play(() => {
    (chief, situation) = (set_up_academy(), Situation.all[each(0..4)])
    cy = add_tested(chief, "Cy Dunn", fitness: "2027-01-01")
    if situation is :appointed { give_seat(chief, cy) }
    if situation is :optional {
      set_terms(chief, Terms { name: "Fitness test", length: 6, is_required: false })
    }

    strike_pass(chief, cy, "Fitness test", "2027-01-01")
    set_start(chief, "2027-03-02")
    wait(96h)

    (days, mark) = histories[each(0..7)]
    for day in days { record_pass(chief, cy, "Fitness test", day) }
    if situation is :withdrawn { record_withdrawal(chief, cy) }
    tab = chief.open_tab(if situation is :withdrawn { "/?group=withdrawn" } else { "/" })
    expect says(tab.texts(css(".mark"))[1], mark)
    tab.visit("/candidates/{cy}")
    expect says(tab.texts(css(".mark"))[1], mark)
    tab.visit("/call-backs")
    expect tab.texts(css(".mark")).all(shown => says(shown, mark))
    expect tab.texts(css(".latest-call")).all(shown => {
      shown == if mark.starts_with("Passed") { mark } else { "Not called yet" }
    })
  })
}

// The screens differ in a mark's first word, and in whether it has a year.
fn says(shown: Str, mark: Str) -> Bool { shown.lower_ascii().contains(mark.lower_ascii()) }

test "someone who has passed after the start isn't to be called, even after a cancellation" {
  play(() => {
    chief = set_up_academy()
    cy = add_tested(chief, "Cy Dunn", fitness: "2026-01-10")
    set_start(chief, "2027-03-01")
    wait(24h)
    record_pass(chief, cy, "Fitness test", "2027-03-02")
    call_about(chief, cy, :booked(date("2027-03-09")))
    call_about(chief, cy, :canceled)
    expect listed_under(chief, "To call").is_empty()

    strike_pass(chief, cy, "Fitness test", "2027-03-02")
    expect listed_under(chief, "To call") == ["Cy Dunn"]
  })
}
