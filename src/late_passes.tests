// What the screens say of a pass that's dated after the start.
import test_tabs { css }
import server/scenarios { wait }
import ./academy { set_start }
import ./call_backs_screen { listed_under }
import ./checks { set_up_academy }
import ./candidates { add_candidate }
import ./main { play }
import ./passes { record_pass }
import ./sample { add_tested }

with scenarios, test_tabs

test "a pass from after the start is shown as that, and counts once the start is moved" {
  play(() => {
    chief = set_up_academy()
    dee = add_tested(chief, "Dee Okafor", fitness: "2026-11-20", interview: "2026-02-10")
    eli = add_candidate(chief, "Eli Marsh")
    for check in ["Written exam", "Interview"] { record_pass(chief, eli, check, "2026-10-01") }
    set_start(chief, "2027-03-02")
    wait(72h)
    record_pass(chief, eli, "Fitness test", "2027-03-04")
    tab = chief.open_tab("/call-backs")
    tab.click("Record pass of Interview for Dee Okafor")
    tab.click("Record")
    expect tab.texts(css("tbody .mark")) == ["Passed after the start, Mar 4, 2027"]
    expect tab.texts(css(".latest-call")) == ["Passed after the start, Mar 4"]
    expect listed_under(chief, "To call").is_empty()
    expect listed_under(chief, "Passed after the start") == ["Dee Okafor"]

    tab.visit("/candidates/{dee}")
    expect tab.texts(css(".mark"))[2] == "Passed after the start, Mar 4, 2027"
    tab.visit("/")
    expect tab.texts(css("tbody tr > *")).chunks(6).map(cells => cells.join(" | ")) == [
      "Dee Okafor | Needs a retake | To Jun 14, 2028 | To May 19 | Passed after the start, Mar 4 | ",
      "Eli Marsh | Still testing | To Sep 30, 2028 | Passed after the start, Mar 4 | To Sep 30 | ",
    ]

    set_start(chief, "2027-03-15")
    wait(15s)
    expect tab.texts(css("tbody .badge")) == ["Ready", "Ready"]
    expect not tab.screen().contains("after the start")
    tab.visit("/call-backs")
    expect tab.is_visible("Nobody needs to be called back.")
  })
}
