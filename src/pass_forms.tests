// The forms that record passes save just what they show.
import test_tabs { BrowserTab, css }
import server/scenarios { TestClient, wait }
import ../share/period { date }
import ./academy { current_roster }
import ./appointments { give_seat }
import ./candidates { add_candidate, entry_of, record_withdrawal, rename }
import ./checks { set_up_academy }
import ./imports { import_lines }
import ./main { play }
import ./people { recruiter }
import ./sample { add_tested, Sample, sample_list }

with scenarios, test_tabs

// Opens the form for a test day of interviews.
fn begin_test_day(tab: BrowserTab) {
  tab.click("Record passes")
  tab.type("Check", "Interview")
}

fn pick(tab: BrowserTab, name: Str) {
  tab.type("Who passed", name)
  tab.click(css("[role=option]", text: name))
}

test "a test day isn't recorded without someone whose name was typed but not picked" {
  play(() => {
    chief = sample_list().chief
    (before, tab) = (current_roster(chief), chief.open_tab("/"))
    begin_test_day(tab)
    pick(tab, "Dee Okafor")
    tab.type("Who passed", "Eli Marsh")
    tab.focus("Passed on")
    tab.click("Record")
    expect current_roster(chief) == before
    expect tab.is_visible("Pick “Eli Marsh” from the list, or clear it.")

    pick(tab, "Eli Marsh")
    tab.focus("Passed on")
    tab.click("Record")
    expect tab.is_visible("Recorded 2 passes.")
  })
}

type Sending = by_button | by_enter_in_the_date | by_enter_in_the_names

test "however a test day is sent, it's saved for everyone whom it names, or stays open" {
  set_time_limit(3m)
  play(() => {
    chief = sample_list().chief
    (before, tab) = (current_roster(chief), chief.open_tab("/"))
    begin_test_day(tab)
    pick(tab, "Dee Okafor")

    // Part of a name, someone who has withdrawn, a stranger, and no name at all.
    leftover = each("Eli", "Fay Novak", "Nobody", " ")
    tab.type("Who passed", leftover)
    match Sending.all[each(0..3)] {
      :by_button => {
        tab.focus("Passed on")
        tab.click("Record")
      }
      :by_enter_in_the_date => tab.press_in("Passed on", "enter")
      :by_enter_in_the_names => {
        tab.press("escape")
        tab.press("enter")
      }
    }

    if not leftover.is_blank() {
      expect current_roster(chief) == before and tab.has_text(css("dialog[open]"), "Dee Okafor")
      tab.type("Who passed", "")
      tab.press_in("Passed on", "enter")
    }

    expect tab.is_visible("Recorded 1 pass.")
  })
}

test "a name is found with the space that a phone's keyboard puts after it" {
  play(() => {
    tab = sample_list().chief.open_tab("/")
    begin_test_day(tab)
    tab.type("Who passed", "Ben Cho ")
    expect tab.texts(css("[role=option]")) == ["Ben Cho"]
  })
}

test "a name is found with the apostrophe that a phone's keyboard types" {
  play(() => {
    chief = set_up_academy()
    (_, tab) = (add_candidate(chief, "Pat O'Brien"), chief.open_tab("/"))
    begin_test_day(tab)
    tab.type("Who passed", "O’Brien")
    expect tab.texts(css("[role=option]")) == ["Pat O'Brien"]
  })
}

// These all read the same on a screen.
fn spacings(first: Str, last: Str) -> List<Text> {
  [
    "{first} {last}",
    " {first} {last} ",
    "{first}  {last}",
    "{first}\u{a0}{last}",
    "\u{200e}{first} \u{200b}{last}",
  ]
}

test "each field that offers choices finds one, however it's spaced or was saved" {
  play(() => {
    chief = set_up_academy()
    id = add_candidate(chief, spacings("Ben", "Cho")[each(0..5)])
    (_, tab) = (add_candidate(chief, "Ben Chan"), chief.open_tab("/"))
    begin_test_day(tab)
    for typed in spacings("ben", "cho") {
      tab.type("Who passed", typed)
      expect tab.count(css("[role=option]")) == 1
    }

    tab.press("enter")
    tab.press_in("Passed on", "enter")
    expect entry_of(chief, id).passes.size == 1
    for typed in spacings("los", "angeles") {
      expect chief.send(Server.academy.time_zones(typed)) == ["America/Los_Angeles"]
    }
  })
}

test "a test day finds a name by any apostrophe and any dash, and shows it as it was saved" {
  play(() => {
    spellings: List<Text> = [
      "O'Lee-Ray",
      "O‘Lee\u{2010}Ray",
      "O’Lee\u{2011}Ray",
      "OʼLee–Ray",
      "O'Lee—Ray",
    ]
    (chief, saved) = (set_up_academy(), spellings[each(0..5)])
    for name in [copy saved, "OLee-Ray", "O'Lee Ray"] { _ = add_candidate(chief, name) }
    tab = chief.open_tab("/")
    begin_test_day(tab)
    for typed in spellings {
      tab.type("Who passed", typed)
      expect tab.texts(css("[role=option]")) == [saved]
    }
  })
}

fn enter(tab: BrowserTab, typed: Str) {
  tab.type("Who passed", typed)
  tab.press("enter")
}

fn picked(tab: BrowserTab) -> List<Text> {
  tab.texts(css(".chip")).map(chip => chip.replace("×", "").trim())
}

fn ready_names(user: TestClient) -> List<Text> {
  list = current_roster(user)
  list.entries.filter(entry => list.verdict(entry) is :ready).map(entry => entry.name)
}

test "Enter picks the person whose whole name is typed, however many others contain it" {
  set_time_limit(2m)
  play(() => {
    (_, rita) = (set_up_academy(), recruiter("Rita"))
    names: List<Text> = [
      "Ana Ruiz", "Adriana Ruiz", "Eric Lee", "Deric Lee", "José Vega", "Jose Vega",
    ]
    for name in names { _ = add_tested(rita, name, fitness: "2026-11-03") }
    var others = "Name\n"
    for i in 1..=each(0, 60) { others.add("Adriana Ruiz {i.zero_pad(2)}\n") }
    import_lines(rita, others)

    (tab, vega) = (rita.open_tab("/"), each("José Vega", "Jose Vega"))
    tab.click("Record passes")
    tab.type("Check", "Fitness test")
    tab.type("Passed on", "2027-01-05")
    enter(tab, "ana ruiz")
    enter(tab, "Ana Ruiz")
    expect tab.is_visible("Ana Ruiz is already picked.")
    enter(tab, "Eric Lee")
    enter(tab, vega)
    tab.press_in("Passed on", "enter")
    expect ready_names(rita) == ["Ana Ruiz", "Eric Lee", vega]
  })
}

test "the whole name of someone who has withdrawn picks nobody, and the form says why" {
  play(() => {
    (_, rita) = (set_up_academy(), recruiter("Rita"))
    record_withdrawal(rita, add_candidate(rita, "Ana Ruiz"))
    (_, tab) = (add_candidate(rita, "Adriana Ruiz"), rita.open_tab("/"))
    tab.click("Record passes")
    if each(true, false) { tab.type("Check", "Interview") }
    enter(tab, "Ana Ruiz")
    expect picked(tab) == []
    expect tab.is_visible("Ana Ruiz has withdrawn, so they can't be picked.")
    enter(tab, "Adri")
    expect picked(tab) == ["Adriana Ruiz"] and not tab.screen().contains("has withdrawn")
  })
}

test "part of a name offers those who have it, however it's typed, and a former name nobody" {
  play(() => {
    chief = set_up_academy()
    for name in ["Mo Lee-Ray", "José Vega", "Jose Vega"] { _ = add_candidate(chief, name) }
    rename(chief, add_candidate(chief, "Jon Reyes"), "John Reyes")
    tab = chief.open_tab("/")
    begin_test_day(tab)
    for typed in ["lee–ray", "mo  lee"] {
      tab.type("Who passed", typed)
      expect tab.texts(css("[role=option]")) == ["Mo Lee-Ray"]
    }

    tab.type("Who passed", "sé veg")
    expect tab.texts(css("[role=option]")) == ["Jose Vega", "José Vega"]

    tab.type("Who passed", "Jon Reyes")
    expect tab.count(css("[role=option]")) == 0
    expect tab.is_visible("Nobody on the list has that name.")
    tab.press("enter")
    expect picked(tab) == []
  })
}

// A search for most of these finds some of the others. `retyped` is the same name.
table Namesake | name: Str          | retyped: Str {
  ana          | "Ana"              | " ANA "
  ana_ruiz     | "Ana Ruiz"         | "ana\u{a0} ruiz"
  accented     | "Ána Ruíz"         | "A\u{301}NA RUI\u{301}Z"
  adriana      | "Adriana Ruiz"     | "\u{200e}adriana ruiz"
  hyphenated   | "Ana Ruiz-O'Ng"    | "Ana Ruiz–O’Ng"
  longer       | "A. Ana Ruiz-O'Ng" | "a. ana ruiz—oʼng"
}

type Place = waiting | appointed | withdrawn
type Namesakes = List<(Namesake, Place)> where it.size <= 6

test "a whole name picks that person or nobody, whoever else is on record" (
  drawn: Namesakes,
  is_retyped: Bool,
) {
  set_time_limit(5m)
  play(() => {
    chief = set_up_academy()
    _ = add_candidate(chief, "Zed Young")  // An empty list has no form.
    places = Map.of(drawn, it => it)
    for who, place in places {
      id = add_tested(chief, who.name, fitness: "2027-02-10")
      if place is :withdrawn { record_withdrawal(chief, id) }
      if place is :appointed and current_roster(chief).recruits().is_empty() {
        give_seat(chief, id)
      }
    }

    tab = chief.open_tab("/")
    begin_test_day(tab)
    var meant = List<Text>()
    for (who, _) in drawn {
      enter(tab, if is_retyped { who.retyped } else { who.name })
      if places[who] != :withdrawn and not meant.has(who.name) { meant.push(who.name) }
      expect picked(tab) == meant
    }

    tab.type("Who passed", "")
    tab.press_in("Passed on", "enter")
    passed = current_roster(chief).entries.filter(entry => entry.passes.size == 4)
    expect passed.map(entry => entry.name).sorted() == meant.sorted()
  })
}

test "a test day that's being entered at midnight keeps its date" {
  play(() => {
    chief = sample_list().chief
    wait(14h + 55m)
    tab = chief.open_tab("/")
    begin_test_day(tab)
    pick(tab, "Dee Okafor")
    wait(10m)
    expect tab.value("Passed on") == "2027-03-01"
  })
}

type PassEntry = from_the_list | from_a_candidate | from_a_call_back

fn open_form(tab: BrowserTab, entry: PassEntry, dee: Str) {
  match entry {
    :from_the_list => {
      begin_test_day(tab)
      pick(tab, "Dee Okafor")
    }
    :from_a_candidate => {
      tab.visit("/candidates/{dee}")
      tab.click("Record a pass for Interview")
    }
    :from_a_call_back => {
      tab.visit("/call-backs")
      tab.click("Record pass of Interview for Dee Okafor")
    }
  }
}

test "every form for a pass saves the day that it opened on, however long it's open" {
  play(() => {
    Sample { chief, dee, .. } = sample_list()
    wait(14h + 55m)
    tab = chief.open_tab("/")

    // Midnight comes either while the form is open, or before it is.
    (before_opening, while_open, day) = each((0m, 10m, "2027-03-01"), (10m, 0m, "2027-03-02"))
    wait(before_opening)
    open_form(tab, PassEntry.all[each(0..3)], dee)
    wait(while_open)
    tab.press_in("Passed on", "enter")
    expect entry_of(chief, dee).passes.last()?.passed_on == date(day)
  })
}

test "every form for a pass refuses one from before 1900, and takes one from its first day" {
  play(() => {
    Sample { chief, dee, .. } = sample_list()
    (before, tab) = (current_roster(chief), chief.open_tab("/"))
    open_form(tab, PassEntry.all[each(0..3)], dee)
    for day in ["1026-11-04", "1899-12-31"] {
      tab.type("Passed on", day)
      tab.press_in("Passed on", "enter")
      expect current_roster(chief) == before
      expect tab.is_visible("A pass can't be from before 1900. Check the year.")
    }

    tab.type("Passed on", "1900-01-01")
    tab.press_in("Passed on", "enter")
    expect entry_of(chief, dee).passes.last()?.passed_on == date("1900-01-01")
  })
}
