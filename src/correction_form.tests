import test_tabs { BrowserTab, css }
import server/scenarios { TestClient, wait }
import ./academy { current_roster, set_start }
import ./candidates { editing }
import ./checks { set_up_academy }
import ./corrections { correct, four_records, FourRecords, refusals, with_two_gone }
import ./history { history_lines }
import ./imports { import_lines }
import ./main { play }
import ./passes { days_passed, record_pass, strike_pass }
import ./people { observer, recruiter }
import ./screens { let_pages_catch_up, rows_of }

with scenarios, test_tabs

pub fn filled_in(user: TestClient, from: Str, to: Str) -> BrowserTab {
  tab = user.open_tab("/")
  tab.click("Correct a test day")
  tab.type("Check", "Fitness test")
  set_dates(tab, from, to)
  tab
}

fn set_dates(tab: BrowserTab, from: Str, to: Str) {
  tab.type("Date on record", from)
  tab.type("Right date", to)
}

fn summary(tab: BrowserTab) -> Text { tab.texts(css("dialog form > p[role=status]")).join("") }
fn alerts(tab: BrowserTab) -> List<Text> { tab.texts(css("dialog .alert")) }

test "the form names who would become ready, and saves once, even if its reply is lost" {
  play(() => {
    rita = four_records().rita
    tab = filled_in(rita, "2026-11-03", "2026-11-04")
    expect summary(tab)
      == "This corrects the pass of 2 people. 2 would become ready, and 0 would stop being ready."
    expect rows_of(tab, "dialog") == ["Cy Dunn|Would become ready", "Dee Okafor|Would become ready"]
    expect current_roster(rita).count(:ready) == 2

    tab.set_network(each(:ok, :lost_reply(1)))
    tab.click("Save")
    expect test_tabs.becomes_true(10s, () => tab.is_visible("Corrected 2 passes."))
    expect tab.count(css("dialog[open]")) == 0
    expect tab.texts(css(".stats .ready dd")) == ["4", "of 4 on the list"]
    expect history_lines(rita).count(line => line.contains("|Corrected ")) == 2
  })
}

test "the form names who would stop being ready, and the chief's open screen can't appoint one" {
  play(() => {
    FourRecords { chief, rita, ben, .. } = four_records()
    chiefs_tab = chief.open_tab("/candidates/{ben}")
    chiefs_tab.click("Appoint Ben Cole")
    chiefs_tab.set_network(:offline)

    // Changing one's own dates doesn't stop the save.
    tab = filled_in(rita, "2026-11-03", "2026-11-02")
    tab.type("Date on record", "2026-11-04")
    expect summary(tab)
      == "This corrects the pass of 2 people. 0 would become ready, and 2 would stop being ready."
    expect rows_of(tab, "dialog")
      == ["Ana Ruiz|Would stop being ready", "Ben Cole|Would stop being ready"]
    tab.click("Save")
    expect tab.is_visible("Appointed, but no longer ready on the day: Ana Ruiz.")
    tab.visit("/call-backs")
    expect tab.texts(css("tbody a.name")).first() == "Ana Ruiz"

    chiefs_tab.click("Yes, appoint")
    chiefs_tab.set_network(:ok)
    wait(5s)
    expect chiefs_tab.screen().contains("Ben Cole won't be ready on May 3, 2027")
    expect current_roster(chief).recruits().map(it => it.name) == ["Ana Ruiz"]
  })
}

test "those whose readiness would change come first, and those who are left out come last" {
  play(() => {
    FourRecords { rita, cy, .. } = four_records()
    record_pass(rita, cy, "Fitness test", "2026-11-04")
    tab = filled_in(rita, "2026-11-03", "2026-11-04")
    expect summary(tab)
      == "This corrects the pass of 2 people. 1 would become ready, and 0 would stop being ready."
    expect rows_of(tab, "dialog") == ["Dee Okafor|Would become ready", "Cy Dunn|Still ready"]
    tab.type("Right date", "2026-11-01")
    expect rows_of(tab, "dialog") == ["Cy Dunn|Still ready", "Dee Okafor|Still not ready"]
  })
}

test "the form says whom it leaves out" {
  play(() => {
    tab = filled_in(with_two_gone().rita, "2026-11-04", "2026-11-05")
    expect summary(tab)
      == "This corrects the pass of 1 person. 0 would become ready, and 0 would stop being ready. It leaves out 2 who have withdrawn or been enrolled."
    expect rows_of(tab, "dialog") == [
      "Cy Dunn|Still ready",
      "Ben Cole|Not changed: withdrawn",
      "Ana Ruiz|Not changed: enrolled",
    ]
    tab.click("Save")
    expect tab.is_visible("Corrected 1 pass.")
  })
}

// Presses Save after a change. A tab that's offline hasn't heard of it, so the server has to
// notice.
fn save_after(tab: BrowserTab, is_heard: Bool, change: fn()) {
  if not is_heard { tab.set_network(:offline) }
  change()
  wait(5s)
  tab.click("Save")
  tab.set_network(:ok)
  wait(5s)
}

test "if the people have changed, nothing is saved until they've been named afresh" {
  set_time_limit(3m)
  play(() => {
    (FourRecords { rita, ben, cy, dee, .. }, sam) = (four_records(), recruiter("Sam"))
    (tab, is_struck) = (filled_in(rita, "2026-11-03", "2026-11-04"), each(true, false))
    save_after(tab, each(true, false), () => {
      if is_struck {
        strike_pass(sam, dee, "Fitness test", "2026-11-03")
      } else {
        record_pass(sam, ben, "Fitness test", "2026-11-03")
      }
    })

    expect days_passed(rita, cy) == ["2026-11-03"]
    expect alerts(tab)
      == ["Nothing was saved, because the people with that pass have changed. Here they are now."]
    names: List<Text> = if is_struck { ["Cy Dunn"] } else { ["Cy Dunn", "Dee Okafor", "Ben Cole"] }
    expect rows_of(tab, "dialog").map(row => Text(row.cut('|').0)) == names

    tab.click("Save")
    expect tab.count(css("dialog[open]")) == 0
    corrected = history_lines(rita).filter(line => line.contains("|Corrected "))
    expect corrected.map(line => Text(line.split('|').list()[1])).sorted() == names.sorted()
  })
}

test "if someone else has corrected the day first, the form says that nothing was saved" {
  play(() => {
    FourRecords { chief, rita, cy, .. } = four_records()
    tab = filled_in(rita, "2026-11-03", "2026-11-04")
    save_after(tab, false, () => correct(chief, "2026-11-03", "2026-11-05"))
    expect alerts(tab) == [
      "Nothing was saved, because the people with that pass have changed.",
      "There's no Fitness test pass of Nov 3, 2026 to correct.",
    ]
    expect rows_of(tab, "dialog").is_empty() and days_passed(rita, cy) == ["2026-11-05"]
    expect tab.texts(css("#notices")).join("").is_blank()
  })
}

test "an open form follows the last pass being struck out, and another being recorded" {
  play(() => {
    FourRecords { chief, rita, ben, cy, dee, .. } = four_records()
    tab = filled_in(rita, "2026-11-03", "2026-11-04")
    for id in [cy, dee] { strike_pass(chief, id, "Fitness test", "2026-11-03") }
    let_pages_catch_up()
    expect alerts(tab) == ["There's no Fitness test pass of Nov 3, 2026 to correct."]
    expect rows_of(tab, "dialog").is_empty() and tab.is_disabled("Save")

    record_pass(chief, ben, "Fitness test", "2026-11-03")
    let_pages_catch_up()
    expect alerts(tab).is_empty() and rows_of(tab, "dialog") == ["Ben Cole|Still ready"]
  })
}

test "other changes don't stop the form, even those that it shows" {
  play(() => {
    (FourRecords { chief, rita, cy, dee, .. }, sam) = (four_records(), recruiter("Sam"))
    tab = filled_in(rita, "2026-11-03", "2026-11-04")
    _ = sam.send(editing(sam, dee, phone: "555-0199"))
    _ = sam.send(editing(sam, cy, name: "Zed Dunn", phone: ""))
    set_start(chief, "2027-05-04")
    let_pages_catch_up()
    expect rows_of(tab, "dialog") == ["Dee Okafor|Still not ready", "Zed Dunn|Still not ready"]
    tab.click("Save")
    expect [cy, dee].all(id => days_passed(rita, id) == ["2026-11-04"])
  })
}

test "nor does a change to the people that has been undone" {
  play(() => {
    FourRecords { chief, rita, cy, dee, .. } = four_records()
    tab = filled_in(rita, "2026-11-03", "2026-11-04")
    strike_pass(chief, dee, "Fitness test", "2026-11-03")
    let_pages_catch_up()
    save_after(tab, true, () => record_pass(chief, dee, "Fitness test", "2026-11-03"))
    expect [cy, dee].all(id => days_passed(rita, id) == ["2026-11-04"])
  })
}

test "the form gives the reason for a refusal, and has nothing to save until that's put right" {
  play(() => {
    FourRecords { rita, cy, .. } = four_records()
    tab = filled_in(rita, "2026-11-03", "")
    expect tab.is_disabled("Save") and alerts(tab).is_empty()
    for (from, to, reason) in refusals {
      set_dates(tab, from, to)
      expect alerts(tab) == [reason]
        and rows_of(tab, "dialog").is_empty()
        and tab.is_disabled("Save")
    }

    set_dates(tab, "2026-11-03", "2027-03-01")
    expect alerts(tab).is_empty()
    tab.click("Save")
    expect days_passed(rita, cy) == ["2027-03-01"]
  })
}

test "a date that's half rubbed out can't be saved, and the one that's typed in its place is" {
  play(() => {
    FourRecords { rita, cy, .. } = four_records()
    tab = filled_in(rita, "2026-11-03", "2026-11-04")
    tab.focus("Date on record")
    tab.focus("Right date")
    tab.press("backspace")
    expect tab.is_disabled("Save") and rows_of(tab, "dialog").is_empty()

    for digit in "01052027".chars { tab.press("{digit}") }
    tab.click("Save")
    expect days_passed(rita, cy) == ["2027-01-05"]
  })
}

test "the chief can correct a test day, and an observer isn't offered that" {
  play(() => {
    expect four_records().chief.open_tab("/").is_visible("Correct a test day")
    expect not observer("Olu").open_tab("/").is_visible("Correct a test day")
  })
}

test "a test day of 2,000 people is counted, and leaves the buttons in view" {
  set_time_limit(5m)
  play(() => {
    chief = set_up_academy()
    var lines = "Name,Fitness test"
    for i in 0..2_000 { lines.add("\nPerson {i.zero_pad(4)},2/10/2027") }
    import_lines(chief, lines)
    tab = filled_in(chief, "2027-02-10", "2027-02-11")
    expect summary(tab).starts_with("This corrects the pass of 2,000 people.")
    for (width, height) in [(320, 568), (390, 750), (1280, 500), (1280, 720)] {
      tab.resize(width, height)
      for button in ["Cancel", "Save"] {
        box = tab.bounding_box(button)
        expect box.y >= 0.0 and box.y + box.height <= F64(height)
      }
    }

    tab.scroll_by(css("dialog table"), 0.0, 1_000_000.0)
    expect rows_of(tab, "dialog").last() == "Person 1999|Still not ready"
    tab.click("Save")
    expect tab.is_visible("Corrected 2,000 passes.")
    expect current_roster(chief).entries
      .all(it => { it.passes.map(pass => "{pass.passed_on}") == ["2027-02-11"] })
  })
}
