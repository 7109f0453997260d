// A department goes on adding rows to one spreadsheet, which doesn't have its later corrections.
import test_tabs
import server/scenarios { TestClient, kill, start }
import ./academy { set_start, verdicts }
import ./appointments { give_seat }
import ./candidates { add_candidate, entry_named, put_back, record_withdrawal, rename }
import ./checks { set_up_academy }
import ./classes { enrolling }
import ./corrections { correct }
import ./import_preview { file_of, preview_for }
import ./import_screen { counts, previewing }
import ./imports { import_lines }
import ./main { play }
import ./passes { days_passed, record_pass, strike_pass }
import ./people { recruiter }
import ./screens { rows_of }

with scenarios, test_tabs

fn left_out(user: TestClient, file: Str) -> List<Text> {
  tab = previewing(user, file)
  expect tab.is_visible("This file has nothing new, so there's nothing to import.")
  rows_of(tab, "#left-out")
}

test "an old file leaves out the passes that were corrected or struck out, and adds the rest" {
  play(() => {
    (chief, rita) = (set_up_academy(), recruiter("Rita"))
    import_lines(rita, file_of(["Ben Cole", "Cy Dunn"]))
    (ben, cy) = (entry_named(rita, "Ben Cole").id, entry_named(rita, "Cy Dunn").id)
    correct(rita, "2026-11-04", "2026-11-02")
    strike_pass(rita, cy, "Interview", "2026-10-01")
    kill()
    start([])

    longer = file_of(["Ben Cole", "Cy Dunn", "Hal Reyes"])
    taken_off: List<Text> = [
      "2|Ben Cole|Fitness test|Nov 4, 2026",
      "3|Cy Dunn|Fitness test|Nov 4, 2026",
      "3|Cy Dunn|Interview|Oct 1, 2026",
    ]
    tab = previewing(rita, longer)
    expect counts(tab)[..3] == ["1", "3", "3"] and rows_of(tab, "#left-out") == taken_off
    expect tab.is_visible("For the start on May 3, 2027, 0 are ready now, and 1 would be.")
    tab.click("Confirm the import")
    expect verdicts(rita)
      == ["Ben Cole: Needs a retake", "Cy Dunn: Needs a retake", "Hal Reyes: Ready"]
    expect give_seat(chief, ben) fails e and e.message.starts_with("Ben Cole won't be ready")
    expect left_out(rita, longer) == taken_off

    record_pass(rita, cy, "Interview", "2026-10-01")
    expect left_out(rita, longer) == taken_off[..2]
    import_lines(rita, "Name,Fitness test\nBen Cole,2/10/2027")
    expect verdicts(rita).has("Ben Cole: Ready")
  })
}

test "a day can be corrected back, and then it's the other date that a file can't bring back" {
  play(() => {
    chief = set_up_academy()
    import_lines(chief, file_of(["Ben Cole"]))
    correct(chief, "2026-11-04", "2026-11-02")
    correct(chief, "2026-11-02", "2026-11-04")
    expect verdicts(chief) == ["Ben Cole: Ready"]
    expect left_out(chief, "Name,Fitness test,Interview\nBen Cole,11/2/26,10/1/26")
      == ["2|Ben Cole|Fitness test|Nov 2, 2026"]
  })
}

test "after two corrections, both of the earlier dates are left out, and no other" {
  play(() => {
    chief = set_up_academy()
    import_lines(chief, file_of(["Ben Cole"]))
    correct(chief, "2026-11-04", "2026-11-02")
    correct(chief, "2026-11-02", "2026-11-01")
    for day in [4, 2] {
      expect left_out(chief, file_of(["Ben Cole"], fitness: "11/{day}/26"))
        == ["2|Ben Cole|Fitness test|Nov {day}, 2026"]
    }

    expect left_out(chief, file_of(["Ben Cole"], fitness: "11/1/26")).is_empty()
    expect counts(previewing(chief, file_of(["Ben Cole"], fitness: "11/3/26")))[..3]
      == ["0", "1", "0"]
  })
}

// Jon Reyes's interview is struck out, and he's renamed John Reyes. Returns his id.
fn add_struck_and_renamed(user: TestClient) -> Text {
  import_lines(user, file_of(["Jon Reyes"]))
  id = entry_named(user, "Jon Reyes").id
  strike_pass(user, id, "Interview", "2026-10-01")
  rename(user, id, "John Reyes")
  id
}

test "a struck-out pass isn't listed while its owner is withdrawn, and is left out once he's back" {
  play(() => {
    chief = set_up_academy()
    john = add_struck_and_renamed(chief)
    record_withdrawal(chief, john)
    file = "Name,Email,Interview\nJohn Reyes,john@example.com,10/1/26"
    skipping = previewing(chief, file)
    expect rows_of(skipping, "#skipped") == ["2|John Reyes|Withdrawn"]
    expect counts(skipping) == ["0", "0", "0", "0", "1", "0"]

    put_back(chief, john)
    tab = previewing(chief, file)
    expect rows_of(tab, "#details") == ["2|John Reyes|Email|john@example.com"]
    expect rows_of(tab, "#left-out") == ["2|John Reyes|Interview|Oct 1, 2026"]
    tab.click("Confirm the import")
    expect tab.is_visible("Imported 0 new candidates, 0 new passes and 1 filled-in detail.")
    expect days_passed(chief, john, "Interview").is_empty()
  })
}

test "a pass is left out for the record that lost it, and not for whoever has its old name" {
  play(() => {
    chief = set_up_academy()
    _ = add_struck_and_renamed(chief)
    _ = add_candidate(chief, "Jon Reyes")
    tab = previewing(chief, "Name,Interview\nJon Reyes,10/1/26\nJohn Reyes,10/1/26")
    expect rows_of(tab, "#problems").is_empty()
    expect rows_of(tab, "#passes") == ["2|Jon Reyes|Interview|Oct 1, 2026"]
    expect rows_of(tab, "#left-out") == ["3|John Reyes|Interview|Oct 1, 2026"]
  })
}

test "a corrected test day of 2,000 people is counted as left out" {
  set_time_limit(5m)
  play(() => {
    chief = set_up_academy()
    var file = "Name,Fitness test"
    for i in 0..2_000 { file.add("\nPerson {i},11/4/2026") }
    import_lines(chief, file)
    correct(chief, "2026-11-04", "2026-11-02")
    tab = previewing(chief, file)
    expect tab.is_visible("This file has nothing new, so there's nothing to import.")
    expect counts(tab)[..3] == ["0", "0", "2,000"] and rows_of(tab, "#left-out").size == 25
  })
}

fn now_called(name: Str) -> Text {
  "This used to be the name of {name}. Put their current name in the file or, if this is someone else, add them by hand first."
}

fn reasons(user: TestClient, names: [Text]) -> List<Text> {
  preview_for(user, file_of(names)).findings.problems.map(it => it.reason)
}

test "a row with a record's former name is a problem, until someone has that name again" {
  play(() => {
    (_, rita) = (set_up_academy(), recruiter("Rita"))
    original = file_of(["Jon Reyes", "Kat Wu"])
    import_lines(rita, original)
    (john, kat) = (entry_named(rita, "Jon Reyes").id, entry_named(rita, "Kat Wu").id)
    rename(rita, john, "John Reyes")
    rename(rita, kat, "Katherine Wu")
    record_withdrawal(rita, kat)
    kill()
    start([])

    tab = previewing(rita, original)
    expect rows_of(tab, "#problems")
      == ["2|Name|{now_called("John Reyes")}", "3|Name|{now_called("Katherine Wu")}"]
    expect not tab.is_visible("Confirm the import")
    expect import_lines(rita, original) fails e and e.code == "has_problems"

    mended = previewing(rita, file_of(["John Reyes", "Katherine Wu"]))
    expect mended.is_visible("This file has nothing new, so there's nothing to import.")
    expect rows_of(mended, "#skipped") == ["3|Katherine Wu|Withdrawn"]

    rename(rita, john, "John A. Reyes")
    expect reasons(rita, ["jon reyes", "John Reyes"])
      == [now_called("John A. Reyes"), now_called("John A. Reyes")]

    other = add_candidate(rita, "Jon Reyes")
    expect preview_for(rita, file_of(["Jon Reyes"])).findings.additions.map(it => it.change.who)
      == [:saved(other)]
  })
}

test "a former name's problem names everyone who has had it, once, even if they're enrolled" {
  play(() => {
    chief = set_up_academy()
    import_lines(chief, file_of(["Jon Reyes"]))
    first = entry_named(chief, "Jon Reyes").id
    give_seat(chief, first)
    set_start(chief, "2027-03-01")
    chief.send(enrolling(chief))
    for name in ["JON REYES", "Jon Reyes", "John Reyes"] { rename(chief, first, name) }
    rename(chief, add_candidate(chief, "Jon Reyes"), "Jonas Reyes")
    expect reasons(chief, ["Jon Reyes"]) == [now_called("John Reyes and of Jonas Reyes")]
  })
}

test "a row's problems come in order: its name's, its email's, and then its dates' by column" {
  play(() => {
    chief = set_up_academy()
    rename(chief, add_candidate(chief, "Jon Reyes"), "John Reyes")
    file = "Interview,Email,Name,Fitness test\n3/2/2027,nope,Jon Reyes,12/31/1899\n,,jon reyes,"
    advice = "If this is someone else, add a middle name or an initial."
    expect rows_of(previewing(chief, file), "#problems") == [
      "2|Name|Row 3 has the same name. {advice}",
      "2|Name|{now_called("John Reyes")}",
      "2|Email|“nope” isn't an email address.",
      "2|Interview|Mar 2, 2027 hasn't come yet.",
      "2|Fitness test|Dec 31, 1899 is before 1900. Check the year.",
      "3|Name|Row 2 has the same name. {advice}",
      "3|Name|{now_called("John Reyes")}",
    ]
  })
}
