import test_tabs { css }
import server/scenarios { wait }
import ../share/period { date }
import ../share/roster { Academy }
import ../share/readiness { Terms }
import ./academy { class_27, set_start }
import ./call_backs { calling }
import ./candidates { add_candidate }
import ./checks { set_terms, set_up_academy }
import ./main { play }
import ./people { observer, recruiter, the_chief }
import ./sample { add_tested, Sample, sample_list }
import ./screens { let_pages_catch_up, rows_of }

with scenarios, test_tabs

test "the first screen shows how each candidate stands on the start date" {
  play(() => {
    _ = sample_list()
    tab = observer("olu").open_tab("/")
    expect tab.texts(css(".stats dd"))[..6] == [
      "3",
      "of 6 on the list",
      "2",
      "1 of them would qualify today",
      "1",
      "with a check yet to pass",
    ]
    expect rows_of(tab, "main") == [
      "Ana Ruiz|Ready|To Jun 14, 2028|To Aug 9|To Sep 30|98",
      "Ben Cho|Ready|To Jun 14, 2028|To May 3|To Sep 30|0",
      "Cy Dunn|Needs a retake|To Jun 14, 2028|Ends May 2|To Sep 30|",
      "Dee Okafor|Needs a retake|To Jun 14, 2028|To May 19|Ended Feb 9|",
      "Eli Marsh|Still testing|To Jun 14, 2028|No pass|No pass|",
      "Gus Patel|Ready|To Jun 14, 2028|To Jul 19|To May 17|14",
    ]
  })
}

test "each tab lists its own group" {
  play(() => {
    tab = sample_list().chief.open_tab("/")
    for (group, names) in [
      ("Ready", "Ana Ruiz, Ben Cho, Gus Patel"),
      ("Needs a retake", "Cy Dunn, Dee Okafor"),
      ("Still testing", "Eli Marsh"),
      ("Withdrawn", "Fay Novak"),
    ] {
      tab.click(css("[role=tab]", text: group))
      expect tab.texts(css(".row-link")).join(", ") == names
    }
  })
}

test "an open screen follows a shorter period, and a check that becomes optional" {
  play(() => {
    (chief, tab) = (sample_list().chief, observer("olu").open_tab("/?group=ready"))
    set_terms(chief, Terms { name: "Fitness test", length: 90, unit: :days })
    let_pages_catch_up()
    expect tab.texts(css(".row-link")) == ["Ana Ruiz"]
    set_terms(chief, Terms { name: "Fitness test", length: 6, is_required: false })
    let_pages_catch_up()
    expect tab.texts(css(".row-link")) == ["Ana Ruiz", "Ben Cho", "Cy Dunn", "Gus Patel"]
    expect tab.texts(css("tbody td:last-child")) == ["150", "150", "150", "14"]
  })
}

test "the screen says so if no check is required, or if the start date has gone by" {
  play(() => {
    chief = the_chief()
    chief.send(Server.academy.plan_first(Academy { ..class_27(), starts: date("2027-03-01") }))
    _ = add_candidate(chief, "Ana Ruiz")
    wait(24h)
    tab = chief.open_tab("/")
    expect tab.texts(css(".stats .ready dd")) == ["0", "of 1 on the list"]
    expect tab.is_visible("Was to start Monday, March 1, 2027, 1 day ago")
    expect tab.screen().contains("No check is required yet")
    expect tab.screen().contains("The start date has gone by")
  })
}

test "a test day is recorded once for everyone who passed, whatever the network does" {
  play(() => {
    list = sample_list()
    tab = recruiter("rae").open_tab("/?group=ready")
    tab.click("Record passes")
    tab.type("Check", "Fitness test")
    tab.click("Record")
    expect tab.is_visible("Choose who passed.")
    for name in ["Cy Dunn", "Eli Marsh"] {
      tab.type("Who passed", name)
      tab.click(css("[role=option]", text: name))
    }

    tab.focus("Passed on")
    tab.set_network(each(:ok, :lost_reply(1)))
    tab.click("Record")
    wait(45s)
    expect tab.texts(css(".row-link")) == ["Ana Ruiz", "Ben Cho", "Cy Dunn", "Gus Patel"]
    expect list.chief.send(Server.candidates.profile(list.eli)).history.map(line => line.text) == [
      "Passed Fitness test on Mar 1, 2027",
      "Passed Written exam on Jun 15, 2026",
      "Added to the list",
    ]
  })
}

test "a pass hasn't ended until its last day is over" {
  play(() => {
    chief = set_up_academy()
    _ = add_tested(chief, "Ana Ruiz", fitness: "2026-09-02", interview: "2026-03-01")
    expect chief.open_tab("/").texts(css(".mark"))[1..] == ["Ends Mar 1", "Ended Feb 28"]
  })
}

test "a test day doesn't offer someone who has withdrawn" {
  play(() => {
    tab = sample_list().chief.open_tab("/")
    tab.click("Record passes")
    tab.type("Who passed", "f")
    expect tab.texts(css("[role=option]")) == ["Dee Okafor"]
  })
}

test "no screen leaves the year off a date that's in another one" {
  play(() => {
    // Each date in November or December is then in another year, or begins a span that ends in one.
    Sample { chief, cy, .. } = sample_list()
    set_start(chief, "2028-11-06")
    chief.send(calling(chief, cy, :booked(date("2028-11-01"))))
    tab = chief.open_tab(each("/", "/call-backs", "/try", "/academy", "/candidates/{cy}"))

    // The chart's axis has no room for years.
    var shown = tab.texts(css("main")).join(" ")
    for chart in tab.texts(css(".plot")) { shown = shown.replace(chart, "") }
    words = shown.words().list()
    for i, word in words {
      if word is "Nov" | "November" | "Dec" | "December" {
        expect words[i + 1].ends_with(",") and words[i + 2].starts_with("202")
      }
    }
  })
}
