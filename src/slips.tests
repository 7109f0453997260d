// Whichever way a plain slip comes in, it's refused.
import test_tabs
import server/scenarios
import ./academy { current_roster }
import ./candidates { add_candidate, entry_named, rename }
import ./checks { set_up_academy }
import ./correction_form { filled_in }
import ./corrections { correct }
import ./history { history_lines }
import ./import_preview { preview_for }
import ./imports { import_lines }
import ./main { play }
import ./passes { days_passed, record_pass }

with scenarios, test_tabs

const name_advice = "A name needs at least one letter, and can't have an @."

test "an email address or a phone number is refused as a name, in either form and in a file" {
  play(() => {
    (chief, slip) = (set_up_academy(), each("al@example.com", "555-010-0100"))
    id = add_candidate(chief, "Al Ng")
    before = (current_roster(chief), history_lines(chief))

    tab = chief.open_tab("/")
    tab.click("Add a candidate")
    tab.type("Name", slip)
    tab.click("Add")
    expect tab.is_visible(name_advice)
    tab.click("Cancel")

    tab.visit("/candidates/{id}")
    tab.click("Edit")
    tab.type("Name", slip)
    tab.click("Save")
    expect tab.is_visible(name_advice)

    file = "Name\nHal Reyes\n{slip}"
    expect preview_for(chief, file).findings.problems.map(it => (it.row, it.column, it.reason))
      == [(3, "Name", name_advice)]
    expect import_lines(chief, file) fails e and e.code == "has_problems"
    expect (current_roster(chief), history_lines(chief)) == before
  })
}

test "a name can be in any alphabet, and can have digits" {
  play(() => {
    (chief, name) = (set_up_academy(), each("李 明", "Person 01", "Ольга", "محمد"))
    rename(chief, add_candidate(chief, name), "{name} 2")
    import_lines(chief, "Name\n{name} 3")
    expect current_roster(chief).entries.map(entry => entry.name) == ["{name} 2", "{name} 3"]
  })
}

test "a pass from before 1900 is a problem of its row, and one from its first day is saved" {
  play(() => {
    chief = set_up_academy()
    file = "Name,Fitness test\nAl,11/4/1026\nBo,1899-12-31\nCy,1/1/1900"
    expect preview_for(chief, file).findings.problems.map(it => (it.row, it.column, it.reason)) == [
      (2, "Fitness test", "Nov 4, 1026 is before 1900. Check the year."),
      (3, "Fitness test", "Dec 31, 1899 is before 1900. Check the year."),
    ]
    expect import_lines(chief, file) fails e and e.code == "has_problems"

    import_lines(chief, "Name,Fitness test\nCy,1/1/1900\nDi,1/2/1900")
    correct(chief, "1900-01-02", "1900-01-01")
    expect days_passed(chief, entry_named(chief, each("Cy", "Di")).id) == ["1900-01-01"]
  })
}

test "a form and a file each tell a year of three digits from one that's too early" {
  play(() => {
    chief = set_up_academy()
    id = add_candidate(chief, "Al Ng")
    for (day, reason) in [
      ("0999-12-31", "Enter the year in four digits."),
      ("1000-01-01", "A pass can't be from before 1900. Check the year."),
    ] {
      expect record_pass(chief, id, "Interview", day) fails e and e.message == reason
      expect filled_in(chief, "2026-11-03", day).is_visible(reason)
    }

    // A form that sends a Date is stopped by Stet, in its own words, before it gets to the server.
    tab = chief.open_tab("/candidates/{id}")
    tab.click("Record a pass for Interview")
    tab.type("Passed on", "0999-12-31")
    tab.click("Record")
    expect tab.is_visible("Enter the year in full.")

    file = "Name,Interview\nBo,12/31/0999\nCy,1/1/1000"
    expect preview_for(chief, file).findings.problems.map(it => it.reason) == [
      "“12/31/0999” isn't a real date. Write it as 2027-02-10, 2/10/2027 or 2/10/27, or leave it blank.",
      "Jan 1, 1000 is before 1900. Check the year.",
    ]
  })
}
