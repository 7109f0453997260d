import test_tabs { css }
import server/scenarios
import ../share/period { date }
import ./academy { current_roster, set_start }
import ./appointments { give_seat }
import ./main { play }
import ./people { observer }
import ./sample { Sample, sample_list }

with scenarios, test_tabs

test "a later date names exactly whom it sends back, and saves nothing" {
  play(() => {
    Sample { chief, ana, gus, .. } = sample_list()
    for id in [ana, gus] { give_seat(chief, id) }
    (before, tab) = (current_roster(chief), observer("olu").open_tab("/try"))
    tab.type("Date to try", "2027-05-17")
    expect tab.texts(css("#sent-back .name")) == ["Ben Cho"] and tab.is_visible("14 days later")
    expect tab.count(css("#behind")) == 0

    tab.type("Days of delay", "17")
    expect tab.value("Date to try") == "2027-05-20"
    expect tab.texts(css(".stats dd")) == ["3", "1", "2", "1"]
    expect tab.texts(css("#sent-back .name")) == ["Ben Cho", "Gus Patel"]
    expect tab.texts(css("#sent-back small"))
      == ["Fitness test ends May 3, 2027", "Interview ends May 17, 2027"]
    expect tab.texts(css("#behind .name")) == ["Dee Okafor"]
    expect tab.texts(css("#behind small")) == ["Fitness test ends May 19, 2027"]
    expect not tab.is_visible("Move the start to May 20") and current_roster(chief) == before
  })
}

test "an earlier date shows whom it would spare, unless it has gone by" {
  play(() => {
    tab = sample_list().chief.open_tab("/try?date=2027-05-02")
    expect tab.texts(css(".stats dd")) == ["3", "4", "0", "0"] and tab.is_visible("1 day earlier")
    expect tab.texts(css("#spared .name")) == ["Cy Dunn"]
    tab.type("Date to try", "2027-02-28")
    expect tab.is_visible("That day has gone by. Try today or a later one.")
  })
}

test "the chief moves the start, after being told what it costs" {
  play(() => {
    chief = sample_list().chief
    tab = chief.open_tab("/try")
    if each(false, true) {
      for days in ["3", "28"] { tab.type("Days of delay", days) }
    }

    tab.click("Move the start to May 31")
    expect tab.is_visible("This sends 2 ready candidates back for retesting.")
    tab.click("Move it")
    expect current_roster(chief).academy.starts == date("2027-05-31")
    expect tab.is_visible("The planned start")
      and tab.texts(css(".stats dd")) == ["1", "1", "0", "0"]
  })
}

test "the chart has each week's count, to scale, and a click tries that week" {
  play(() => {
    tab = sample_list().chief.open_tab("/try")

    // Cy is ready until May 2, Ben until May 3, Gus until May 17 and Ana until August 9.
    expect tab.texts(css(".column b")).join("") == "4444" + "3" + "22" + "111111111111" + "000000"
    expect tab.texts(css(".week small"))
      == ["Apr 5", "May 3", "May 31", "Jun 28", "Jul 26", "Aug 23", "Sep 20"]
    expect tab.attribute(css(".planned .column"), "style")?.contains("75%") == true
    expect tab.attribute(css(".seat-line"), "style")?.contains("75%") == true
    tab.click("Aug 16: 0 ready")
    expect tab.texts(css("#sent-back .name")) == ["Ana Ruiz", "Ben Cho", "Gus Patel"]
    expect tab.is_visible("Fitness test ends Jul 19, 2027; Interview ends May 17, 2027")
  })
}

test "the chart leaves out weeks that have gone by, and its line is at the number of seats" {
  play(() => {
    chief = sample_list().chief
    set_start(chief, "2027-03-08")
    tab = chief.open_tab("/try")
    expect tab.name_of(css(".week:first-child")) == "Mar 1: 4 ready"
    expect tab.attribute(css(".planned .column"), "style")?.contains("100%") == true
    expect tab.attribute(css(".seat-line"), "style")?.contains("75%") == true
  })
}

test "someone who is still testing is listed too, if a delay would cost them a pass" {
  play(() => {
    tab = sample_list().chief.open_tab("/try?date={each("2028-06-15", "9999-12-31")}")
    expect tab.texts(css("#behind .name")) == ["Cy Dunn", "Dee Okafor", "Eli Marsh"]
  })
}

test "a delay of a year isn't shown as the same day" {
  play(() => {
    tab = sample_list().chief.open_tab("/try?date=2028-05-03")
    expect tab.texts(css(".stats dt"))[..2]
      == ["Ready on May 3, as planned", "Ready on May 3, 2028"]
    expect tab.is_visible("Move the start to May 3, 2028")
  })
}
