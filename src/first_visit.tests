// Follows README.md's example, step by step. If one of them changes, change the other.
import test_tabs { BrowserTab, css }
import time { Date }
import server/scenarios { wait }
import ../share/period { date }
import ./main { play }
import ./people { the_chief }
import ./screens { rows_of }

with scenarios, test_tabs

fn months_from(today: Date, months: Int) -> Text { "{today.plus_months(months) else never}" }

fn record_test_day(tab: BrowserTab, check_name: Str, passed_on: Str, names: [Text]) {
  tab.click("Record passes")
  tab.type("Check", check_name)
  tab.type("Passed on", passed_on)
  for name in names {
    tab.type("Who passed", name)
    tab.press("enter")
  }

  tab.click("Record")
}

test "README's example goes as it says, on a month's first day, a year's last and a leap day" {
  set_time_limit(5m)
  play(() => {
    today = date(each("2027-03-01", "2027-12-31", "2028-02-29"))
    wait(24h * (today.day_number() - date("2027-03-01").day_number()))
    tab = the_chief().open_tab("/")
    tab.type("Class name", "Class 1")
    tab.type("Start date", months_from(today, 2))
    tab.type("Seats", "2")
    tab.click("Plan the academy")
    tab.click("Checks")
    tab.click("Start with the usual three")

    names: List<Text> = ["Ana Ruiz", "Ben Cho", "Cy Dunn", "Dee Okafor"]
    for name in names {
      tab.click("Readiness")
      tab.click("Add a candidate")
      tab.type("Name", name)
      tab.click("Add")
    }

    tab.click("Readiness")
    record_test_day(tab, "Written exam", "{today}", names)
    record_test_day(tab, "Interview", "{today}", names[..3])
    record_test_day(tab, "Fitness test", "{today}", ["Ana Ruiz"])
    record_test_day(tab, "Fitness test", months_from(today, -3), ["Ben Cho"])
    record_test_day(tab, "Fitness test", months_from(today, -5), ["Cy Dunn"])
    expect tab.texts(css("tbody .badge")) == ["Ready", "Ready", "Needs a retake", "Still testing"]

    tab.click("Call-backs")
    expect rows_of(tab, "main") is [row]
      and row.starts_with("Cy Dunn|Fitness test")
      and row.contains("|Now to ")
      and row.contains("|Not called yet|")

    tab.click("Try a date")
    tab.type("Date to try", months_from(today, 4))
    expect tab.texts(css(".stats dd")) == ["2", "1", "1", "0"]
    expect tab.texts(css("#sent-back .name")) == ["Ben Cho"]

    tab.click("Academy")
    expect tab.texts(css("#ready .name")) == ["Ana Ruiz", "Ben Cho"]
    tab.click("Appoint Ana Ruiz")
    tab.click("Yes, appoint")
    expect tab.is_visible("1 of 2 seats taken")
  })
}
