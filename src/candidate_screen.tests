import test_tabs { css }
import server/scenarios
import ./checks { set_up_academy }
import ./main { play }
import ./people { observer, recruiter }
import ./sample { sample_list }

with scenarios, test_tabs

test "a recruiter adds a candidate, corrects them, withdraws them and puts them back" {
  play(() => {
    _ = set_up_academy()
    tab = recruiter("rae").open_tab("/")
    tab.click("Add a candidate")
    tab.type("Name", "Ana Ruis")
    tab.type("Phone", "555-0101")
    tab.click("Add")
    tab.click("Edit")
    tab.type("Name", "Ana Ruiz")
    tab.type("Email", "ana@example.org")
    tab.click("Save")
    expect tab.texts(css(".contact a")) == ["555-0101", "ana@example.org"]
    expect tab.attribute("555-0101", "href") == "tel:555-0101"

    tab.click("Withdraw")
    tab.type("The candidate", "moved away")
    tab.click("Record withdrawal")
    expect tab.is_visible("Withdrawn")
    tab.click("Put back on the list")
    expect tab.is_visible("Still testing")
    expect tab.texts(css(".events li > div")) == [
      "Put back on the list",
      "Withdrew: moved away",
      "Edited their details, and changed their name from Ana Ruis",
      "Added to the list",
    ]
    expect tab.texts(css(".events small")).all(line => line.starts_with("rae, Mar 1, 2027"))
  })
}

test "an observer sees a candidate with no contact details and no buttons" {
  play(() => {
    ana = sample_list().ana
    tab = observer("olu").open_tab("/")
    expect not tab.is_visible("Add a candidate")
    tab.click("Ana Ruiz")
    expect tab.address() == "/candidates/{ana}" and tab.is_visible("Ready")
    expect tab.count(css("main button")) == 0 and not tab.received_text().contains("555-")
  })
}

test "a link to nobody says so" {
  play(() => {
    expect set_up_academy().open_tab("/candidates/nobody").is_visible("There's no such candidate.")
  })
}
