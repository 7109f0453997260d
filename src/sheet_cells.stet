// Reads one row's cells, by the rules of the forms that they'd otherwise be typed into. Its name is
// read in sheet_names.stet.
import time { Date }
import unicode
import ../share/readiness { Pass }
import ../share/sheet_format { Column }
import ../share/typed_text { tidy }
import ./candidates { Email, Phone }
import ./history { date_text }
import ./pass_days { DayFault, earliest_year, fault_of }
import ./sheet { Row }

pub data Problem { row: Int, column: Text, reason: Text }

pub fn Problem.new(row: Row, column: Column, reason: Str) -> Problem {
  Problem { row: row.number, column: column.heading(), reason }
}

// What a row says of someone. A cell that has a problem is left out.
pub data Person { phone: Phone = "", email: Email = "", passes: List<Pass> = [] }

pub fn read_person(row: Row, today: Date, edit problems: List<Problem>) -> Person {
  claim every pass in result.passes {
    pass.passed_on <= today
      and pass.passed_on.year >= 1900
      and any it in row.results { it.0.id == pass.check_id }
  }

  var person = Person {}
  if Phone.of(row.phone) is some(phone) {
    person.phone = phone
  } else {
    problems.push(Problem(row, :phone, "A phone number can have up to 40 characters."))
  }

  match Email.of(row.email) {
    some(email) if email == "" or is_address(email) => person.email = email
    some(_) => problems.push(Problem(row, :email, "{quoted(row.email)} isn't an email address."))
    none => problems.push(Problem(row, :email, "An email address can have up to 254 characters."))
  }

  for (check, cell) in row.results {
    match read_date(cell) {
      none => problems.push(Problem(row, :check(check), not_a_date(cell)))
      some(day) if fault_of(day, today) is some(fault) => {
        problems.push(Problem(row, :check(check), describe(fault, day, cell)))
      }
      some(day) => person.passes.push(Pass { check_id: check.id, passed_on: day })
    }
  }

  person
}

fn describe(fault: DayFault, day: Date, cell: Str) -> Text {
  match fault {
    :still_to_come => "{date_text(day)} hasn't come yet."
    :short_year => not_a_date(cell)
    :too_early => "{date_text(day)} is before {earliest_year}. Check the year."
  }
}

fn not_a_date(cell: Str) -> Text {
  "{quoted(cell)} isn't a real date. Write it as 2027-02-10, 2/10/2027 or 2/10/27, or leave it blank."
}

// A cell can be as long as the file.
pub fn quoted(cell: Str) -> Text { "“{unicode.truncate(cell.first_bytes(400), 60)}”" }

// Reads 2027-02-10, 2/10/2027 or 2/10/27.
fn read_date(cell: Str) -> Date? {
  text = tidy(cell)
  if text.has('/') { read_month_first(text) } else { Date.parse(text) }
}

fn read_month_first(text: Str) -> Date? {
  [month, day, year] = text.split('/').list() else return none
  if month.size > 2 or day.size > 2 or year.size is not 2 | 4 { return none }
  century = if year.size == 2 { 2000 } else { 0 }
  Date.of(century + try year.parse_digits(10), try month.parse_digits(10), try day.parse_digits(10))
}

const label_bytes = ascii_set_where(c => c is 'a'..='z' | 'A'..='Z' | '0'..='9' | '-')
const mailbox_marks = ascii_set(".!#$%&'*+/=?^_`\{|}~")

// HTML's rule for an email field, which is what the form goes by. Stet's own `email` is stricter.
fn is_address(text: Str) -> Bool {
  (mailbox, some(domain)) = text.cut('@') else return false
  not mailbox.is_empty()
    and mailbox.bytes.all(c => label_bytes.has(c) or mailbox_marks.has(c))
    and domain.split('.').list().all(label => {
      1 <= label.size <= 63
        and label.bytes.all(c => label_bytes.has(c))
        and not label.starts_with("-")
        and not label.ends_with("-")
    })
}
