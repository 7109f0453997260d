// The forms that record passes save just what they show.
import test_tabs { BrowserTab, css }
import server/scenarios
import ./academy { current_roster }
import ./main { play }
import ./sample { sample_list }

with scenarios, test_tabs

// Opens the form for a test day of interviews.
fn begin_test_day(tab: BrowserTab) {
  tab.click("Record passes")
  tab.type("Check", "Interview")
}

fn pick(tab: BrowserTab, name: Str) {
  tab.type("Who passed", name)
  tab.click(css("[role=option]", text: name))
}

test "a test day isn't recorded without someone whose name was typed but not picked" {
  play(() => {
    chief = sample_list().chief
    (before, tab) = (current_roster(chief), chief.open_tab("/"))
    begin_test_day(tab)
    pick(tab, "Dee Okafor")
    tab.type("Who passed", "Eli Marsh")
    tab.focus("Passed on")
    tab.click("Record")
    expect current_roster(chief) == before
    expect tab.is_visible("Pick “Eli Marsh” from the list, or clear it.")

    pick(tab, "Eli Marsh")
    tab.focus("Passed on")
    tab.click("Record")
    expect tab.is_visible("Recorded 2 passes.")
  })
}
