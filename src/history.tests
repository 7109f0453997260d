import test_tabs { css }
import server/scenarios { TestClient, wait }
import ./academy { class_27, set_start }
import ./main { play }
import ./people { id_of, observer, the_chief }

// The newest hundred lines, oldest first.
pub fn history_lines(user: TestClient) -> List<Text> {
  newest = user.send(Server.history.page(Query { page_size: 100 })).rows
  newest.reversed().map(line => "{line.who}|{line.candidate}|{line.text}")
}

test "the history lists who did what, newest first, and can be searched" with scenarios, test_tabs {
  play(() => {
    chief = the_chief()
    chief.send(Server.academy.plan_first(class_27()))
    set_start(chief, "2027-06-01")
    tab = observer("olu").open_tab("/history")
    expect tab.texts(css("tbody .what")) == [
      "Invited olu as observer",
      "Changed Class 27: start moved from May 3, 2027 to Jun 1, 2027",
      "Planned Class 27 for May 3, 2027, with 3 seats",
    ]
    tab.type("Search", "chief planned")
    wait(1s)
    expect tab.texts(css("tbody .what")) == ["Planned Class 27 for May 3, 2027, with 3 seats"]
  })
}

test "an observer sees what the chief did to an account, but not its address"
    with scenarios, test_tabs {
  play(() => {
    (chief, olu) = (the_chief(), observer("olu"))
    chief.send(Server.people.invite("Sam", "sam@example.com", :observer))
    sam = id_of(chief, "sam")
    chief.send(Server.people.set_role(sam, :recruiter))
    chief.send(Server.people.set_disabled(sam, true))
    chief.send(Server.people.set_disabled(sam, false))
    chief.send(Server.people.set_role(sam, :recruiter))

    tab = olu.open_tab("/history")
    expect tab.texts(css("tbody .what")) == [
      "Enabled Sam's account",
      "Disabled Sam's account",
      "Changed Sam's role from observer to recruiter",
      "Invited Sam as observer",
      "Invited olu as observer",
    ]
    expect tab.texts(css("tbody tr > :nth-child(3)")) == List.filled(5, "Chief")
    expect not tab.received_text().contains("sam@")
  })
}
