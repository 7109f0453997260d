import test_tabs { css }
import server/backend
import server/scenarios
import ../share/period { date }
import ../share/readiness { fitness, pass, written }
import ./checks { set_up_academy }
import ./main { play }
import ./sheet_names { Named, OtherNames, read_name }
import ./state { State }

// Reads the only row of a file, with nobody on record.
fn read_row(row: Row) -> (Named, Person, List<Text>) {
  (db, user) = (State {}, backend.fake_user("rita"))
  var problems = List<Problem>()
  named = read_name(db, user, OtherNames(db, user, [row]), row, edit problems)
  person = read_person(row, date("2027-03-01"), edit problems)
  (named, person, problems.map(it => "{it.row}, {it.column}: {it.reason}"))
}

test "a date is read in each of its three forms, with the month first" {
  expect read_date(each("2027-02-10", "2/10/2027", "2/10/27", "02/10/2027", "\u{200e}2/10/27"))
    == date("2027-02-10")
  expect read_date("1/2/99") == date("2099-01-02") and read_date("2/29/00") == date("2000-02-29")
}

test "any day of this century is read back from each form" (offset: u16) {
  day = date("2000-01-01").plus_days(offset % 36_525) else never
  for year in ["{day.year}", (day.year - 2000).zero_pad(2)] {
    expect read_date("{day.month}/{day.day}/{year}") == day
  }

  expect read_date("{day}") == day
}

test "nothing else is a date" {
  not_real = [
    "2/30/2027", "2/29/27", "13/1/2027", "0/1/27", "2027-02-30", "0027-02-10", "2/10/0027",
  ]
  other_forms = [
    "Fail", "46428", "2/10", "2/10/7", "2/10/027", "2/10/20270", "2027/02/10", "2027-2-10",
    "2-10-27", "+2/10/27", "2/10/27/1", "2/ 1/27", "002/10/27", "2/10/2027 0:00", "10-Feb-27", "//",
  ]
  for cell in not_real[..] + other_forms {
    (_, person, problems) = read_row(Row { number: 2, name: "Al", results: [(fitness(), cell)] })
    expect person.passes.is_empty() and problems == ["2, Fitness test: {not_a_date(cell)}"]
  }
}

test "a row can hold all that the forms take, and a pass from today" {
  (name, phone, email) = ("é".repeat(100), "5".repeat(40), "{"a".repeat(248)}@b.com")
  expect read_row(Row { number: 2, name, phone, email, results: [(fitness(), "3/1/27")] })
    == (:new(name), Person { phone, email, passes: [pass("fitness", "2027-03-01")] }, [])
}

test "each of a row's problems is given, with its column and the reason" {
  too_long = Row {
    number: 7,
    name: "a".repeat(101),
    phone: "5".repeat(41),
    email: "{"a".repeat(249)}@b.com",
    results: [(written(), "3/2/27"), (fitness(), "Fail")],
  }

  expect read_row(too_long).2 == [
    "7, Name: A name can have up to 100 characters.",
    "7, Phone: A phone number can have up to 40 characters.",
    "7, Email: An email address can have up to 254 characters.",
    "7, Written exam: Mar 2, 2027 hasn't come yet.",
    "7, Fitness test: “Fail” isn't a real date. Write it as 2027-02-10, 2/10/2027 or 2/10/27, or leave it blank.",
  ]
  expect read_row(Row { number: 3, email: "n/a" }).2
    == ["3, Name: The name is missing.", "3, Email: “n/a” isn't an email address."]
}

test "an email address is taken just when the form takes it" with scenarios, test_tabs {
  play(() => {
    tab = set_up_academy().open_tab("/")
    addresses = [
      "a@b", ".a..b@c.com", "o'b+x/y=z@1.2-3.org", "a@{"b".repeat(63)}.com", "nope", "@b.com", "a@",
      "a@b@c.com", "a b@c.com", "josé@b.com", "a@b.com.", "a@b..com", "a@-b.com", "a@b-.com",
      "a@b_c.com", "a@b.com,c@d.com", "<a@b.com>", "a@{"b".repeat(64)}.com",
    ]
    tab.click("Add a candidate")
    for address in addresses {
      tab.type("Email", address)
      expect is_address(address) == (tab.count(css("input[type=email]:valid")) == 1)
    }

    expect addresses.count(address => is_address(address)) == 4
  })
}
