// A department goes on adding rows to one spreadsheet, which doesn't have its later corrections.
import test_tabs
import server/scenarios { TestClient, kill, start }
import ./academy { set_start, verdicts }
import ./appointments { give_seat }
import ./candidates { add_candidate, entry_named, record_withdrawal, rename }
import ./checks { set_up_academy }
import ./classes { enrolling }
import ./corrections { correct }
import ./import_preview { file_of, preview_for }
import ./import_screen { counts, previewing }
import ./imports { import_lines }
import ./main { play }
import ./passes { record_pass, strike_pass }
import ./people { recruiter }
import ./screens { rows_of }

with scenarios, test_tabs

fn left_out(user: TestClient, file: Str) -> List<Text> {
  tab = previewing(user, file)
  expect tab.is_visible("This file has nothing new, so there's nothing to import.")
  rows_of(tab, "#left-out")
}

test "an old file leaves out the passes that were corrected or struck out, and adds the rest" {
  play(() => {
    (chief, rita) = (set_up_academy(), recruiter("Rita"))
    import_lines(rita, file_of(["Ben Cole", "Cy Dunn"]))
    (ben, cy) = (entry_named(rita, "Ben Cole").id, entry_named(rita, "Cy Dunn").id)
    correct(rita, "2026-11-04", "2026-11-02")
    strike_pass(rita, cy, "Interview", "2026-10-01")
    kill()
    start([])

    longer = file_of(["Ben Cole", "Cy Dunn", "Hal Reyes"])
    taken_off: List<Text> = [
      "2|Ben Cole|Fitness test|Nov 4, 2026",
      "3|Cy Dunn|Fitness test|Nov 4, 2026",
      "3|Cy Dunn|Interview|Oct 1, 2026",
    ]
    tab = previewing(rita, longer)
    expect counts(tab)[..3] == ["1", "3", "3"] and rows_of(tab, "#left-out") == taken_off
    expect tab.is_visible("For the start on May 3, 2027, 0 are ready now, and 1 would be.")
    tab.click("Confirm the import")
    expect verdicts(rita)
      == ["Ben Cole: Needs a retake", "Cy Dunn: Needs a retake", "Hal Reyes: Ready"]
    expect give_seat(chief, ben) fails e and e.message.starts_with("Ben Cole won't be ready")
    expect left_out(rita, longer) == taken_off

    record_pass(rita, cy, "Interview", "2026-10-01")
    expect left_out(rita, longer) == taken_off[..2]
    import_lines(rita, "Name,Fitness test\nBen Cole,2/10/2027")
    expect verdicts(rita).has("Ben Cole: Ready")
  })
}

test "a day can be corrected back, and then it's the other date that a file can't bring back" {
  play(() => {
    chief = set_up_academy()
    import_lines(chief, file_of(["Ben Cole"]))
    correct(chief, "2026-11-04", "2026-11-02")
    correct(chief, "2026-11-02", "2026-11-04")
    expect verdicts(chief) == ["Ben Cole: Ready"]
    expect left_out(chief, "Name,Fitness test,Interview\nBen Cole,11/2/26,10/1/26")
      == ["2|Ben Cole|Fitness test|Nov 2, 2026"]
  })
}

test "a corrected test day of 2,000 people is counted as left out" {
  set_time_limit(5m)
  play(() => {
    chief = set_up_academy()
    var file = "Name,Fitness test"
    for i in 0..2_000 { file.add("\nPerson {i},11/4/2026") }
    import_lines(chief, file)
    correct(chief, "2026-11-04", "2026-11-02")
    tab = previewing(chief, file)
    expect tab.is_visible("This file has nothing new, so there's nothing to import.")
    expect counts(tab)[..3] == ["0", "0", "2,000"] and rows_of(tab, "#left-out").size == 25
  })
}

fn now_called(name: Str) -> Text {
  "This used to be the name of {name}. Put their current name in the file or, if this is someone else, add them by hand first."
}

fn reasons(user: TestClient, names: [Text]) -> List<Text> {
  preview_for(user, file_of(names)).findings.problems.map(it => it.reason)
}

test "a row with a record's former name is a problem, until someone has that name again" {
  play(() => {
    (_, rita) = (set_up_academy(), recruiter("Rita"))
    original = file_of(["Jon Reyes", "Kat Wu"])
    import_lines(rita, original)
    (john, kat) = (entry_named(rita, "Jon Reyes").id, entry_named(rita, "Kat Wu").id)
    rename(rita, john, "John Reyes")
    rename(rita, kat, "Katherine Wu")
    record_withdrawal(rita, kat)
    kill()
    start([])

    tab = previewing(rita, original)
    expect rows_of(tab, "#problems")
      == ["2|Name|{now_called("John Reyes")}", "3|Name|{now_called("Katherine Wu")}"]
    expect not tab.is_visible("Confirm the import")
    expect import_lines(rita, original) fails e and e.code == "has_problems"

    mended = previewing(rita, file_of(["John Reyes", "Katherine Wu"]))
    expect mended.is_visible("This file has nothing new, so there's nothing to import.")
    expect rows_of(mended, "#skipped") == ["3|Katherine Wu|Withdrawn"]

    rename(rita, john, "John A. Reyes")
    expect reasons(rita, ["jon reyes", "John Reyes"])
      == [now_called("John A. Reyes"), now_called("John A. Reyes")]

    other = add_candidate(rita, "Jon Reyes")
    expect preview_for(rita, file_of(["Jon Reyes"])).findings.additions.map(it => it.change.who)
      == [:saved(other)]
  })
}

test "a former name's problem names everyone who has had it, once, even if they're enrolled" {
  play(() => {
    chief = set_up_academy()
    import_lines(chief, file_of(["Jon Reyes"]))
    first = entry_named(chief, "Jon Reyes").id
    give_seat(chief, first)
    set_start(chief, "2027-03-01")
    chief.send(enrolling(chief))
    for name in ["JON REYES", "Jon Reyes", "John Reyes"] { rename(chief, first, name) }
    rename(chief, add_candidate(chief, "Jon Reyes"), "Jonas Reyes")
    expect reasons(chief, ["Jon Reyes"]) == [now_called("John Reyes and of Jonas Reyes")]
  })
}
