import test_tabs { css }
import server/scenarios { wait }
import ./academy { class_27, set_start }
import ./main { play }
import ./people { observer, the_chief }

test "the history lists who did what, newest first, and can be searched" with scenarios, test_tabs {
  play(() => {
    chief = the_chief()
    chief.send(Server.academy.plan_first(class_27()))
    set_start(chief, "2027-06-01")
    tab = observer("olu").open_tab("/history")
    expect tab.texts(css("tbody .what")) == [
      "Changed Class 27: start moved from May 3, 2027 to Jun 1, 2027",
      "Planned Class 27 for May 3, 2027, with 3 seats",
    ]
    tab.type("Search", "chief planned")
    wait(1s)
    expect tab.texts(css("tbody .what")) == ["Planned Class 27 for May 3, 2027, with 3 seats"]
  })
}
