import test_tabs { BrowserTab, css }
import server/scenarios { wait }
import ./academy { set_start }
import ./appointments { give_seat }
import ./candidates { Details }
import ./checks { set_up_academy }
import ./main { play }
import ./people { observer, recruiter }
import ./sample { Sample, sample_list }

with scenarios, test_tabs

test "a recruiter adds a candidate, corrects them, withdraws them and puts them back" {
  play(() => {
    _ = set_up_academy()
    tab = recruiter("rae").open_tab("/")
    tab.click("Add a candidate")
    tab.type("Name", "Ana Ruis")
    tab.type("Phone", "555-0101")
    tab.click("Add")
    tab.click("Edit")
    tab.type("Name", "Ana Ruiz")
    tab.type("Email", "ana@example.org")
    tab.click("Save")
    expect tab.texts(css(".contact a")) == ["555-0101", "ana@example.org"]
    expect tab.attribute("555-0101", "href") == "tel:555-0101"

    tab.click("Withdraw")
    tab.type("The candidate", "moved away")
    tab.click("Record withdrawal")
    expect tab.is_visible("Withdrawn")
    tab.click("Put back on the list")
    expect tab.is_visible("Still testing")
    expect tab.texts(css(".events li > div")) == [
      "Put back on the list",
      "Withdrew: moved away",
      "Edited their details, and changed their name from Ana Ruis",
      "Added to the list",
    ]
    expect tab.texts(css(".events small")).all(line => line.starts_with("rae, Mar 1, 2027"))
  })
}

test "a recruiter can't rename someone who was appointed while the form was open" {
  play(() => {
    Sample { chief, ana, .. } = sample_list()
    tab = recruiter("Rita").open_tab("/candidates/{ana}")
    tab.click("Edit")
    give_seat(chief, ana)
    tab.type("Name", "Zed Young")
    tab.type("Phone", "555-0199")
    tab.click("Save")
    expect chief.send(Server.candidates.profile(ana)).details
      == Details { name: "Ana Ruiz", phone: "555-0100" }
    expect tab.is_visible("Ana Ruiz has a seat. Ask the chief to change their name.")

    tab.type("Name", "Ana Ruiz")
    tab.click("Save")
    expect tab.texts(css("h1")) == ["Ana Ruiz"] and tab.texts(css(".contact a")) == ["555-0199"]
  })
}

test "an observer sees a candidate with no contact details and no buttons" {
  play(() => {
    ana = sample_list().ana
    tab = observer("olu").open_tab("/")
    expect not tab.is_visible("Add a candidate") and not tab.is_visible("Record passes")
    tab.click("Ana Ruiz")
    expect tab.address() == "/candidates/{ana}" and tab.is_visible("Ready")
    expect tab.count(css("main button")) == 0 and not tab.received_text().contains("555-")
  })
}

test "a link to nobody says so" {
  play(() => {
    expect set_up_academy().open_tab("/candidates/nobody").is_visible("There's no such candidate.")
  })
}

test "a retake makes a candidate ready, until it's struck out" {
  play(() => {
    cy = sample_list().cy
    tab = recruiter("rae").open_tab("/candidates/{cy}")
    tab.click("Record a pass for Fitness test")
    expect tab.value("Passed on") == "2027-03-01"
    tab.type("Passed on", "2027-03-02")
    tab.click("Record")
    expect tab.is_visible("That day hasn't come yet. Today is Mar 1, 2027.")
    tab.type("Passed on", "2027-02-27")
    tab.click("Record")
    expect tab.is_visible("Ready") and tab.texts(css(".mark"))[1] == "Good to Aug 26, 2027"
    expect tab.texts(css(".passes li:nth-child(2) .pass-line span"))
      == ["Passed Feb 27, 2027", "Passed Nov 3, 2026"]

    tab.click("Strike out Fitness test of Feb 27, 2027")
    tab.click("Strike it out")
    expect tab.is_visible("Needs a retake") and tab.texts(css(".mark"))[1] == "Ends May 2, 2027"
  })
}

// The drawing has the 303 days from November 1. Today is day 120, and the start is day 183.
test "each pass is drawn from its first day through its last" {
  play(() => {
    list = sample_list()
    tab = list.chief.open_tab("/candidates/{list.dee}")
    (fitness, interview) = (".passes li:nth-child(2)", ".passes li:nth-child(3)")
    expect span_of(tab, interview, ".today").0 == 40 and span_of(tab, interview, ".start").0 == 60
    expect span_of(tab, fitness, ".bar.reaches") == (6, 66)          // Days 19 to 200.
    expect span_of(tab, interview, ".bar:not(.reaches)") == (0, 33)  // To day 101.
  })
}

// Where a part of a row's track begins and ends, in percent.
fn span_of(tab: BrowserTab, row: Str, part: Str) -> (Int, Int) {
  (track, box) = (tab.bounding_box(css("{row} .track")), tab.bounding_box(css("{row} {part}")))
  [left, right] = [box.x, box.x + box.width].map(
    x => ((x - track.x) * 100.0 / track.width).round().to_int_clamped(-999, 999)
  ) else never
  (left, right)
}

test "“Today” and “Starts” can both be read when they're days apart, or on one day" {
  play(() => {
    Sample { chief, cy, .. } = sample_list()
    set_start(chief, "2027-03-02")
    wait(24h * each(0, 1, 3))
    tab = chief.open_tab("/candidates/{cy}")
    expect tab.texts(css(".scale > *")) == ["Today", "Starts Mar 2"]
    for width in [1280, 1160, 800, 390, 320] {
      tab.resize(width, 800)
      [left, right] = tab.bounding_boxes(css(".scale > *")).sorted_by(box => box.x) else never

      // They need a gap, or they'd read as one word.
      expect right.x - (left.x + left.width) >= 6.0
      expect left.x >= 0.0 and right.x + right.width <= F64(width)
    }
  })
}
