// What the page and the server both know about a spreadsheet that's imported.
import csv
import ./readiness { Check }

// 2 MB, as Windows counts it. That's a little more than a Mac's.
pub const max_bytes = 2 * 1024 * 1024
pub const max_people = 2_000

pub const too_big =
  "That file is over 2 MB. Delete the columns that aren't imported, or split it into smaller files."

// What a column can hold.
pub type Column = name | phone | email | check(Check)

pub fn Column.heading(self) -> Text {
  match self {
    :name => "Name"
    :phone => "Phone"
    :email => "Email"
    :check(check) => check.name
  }
}

pub fn columns(checks: [Check]) -> List<Column> {
  details: List<Column> = [:name, :phone, :email]
  details + checks.map(check => Column.check(check))
}

// Without the byte order mark, Excel wouldn't read it or save it as UTF-8.
pub fn blank_sheet(checks: [Check]) -> Text {
  var sheet = csv.Writer.for_people(',')
  sheet.write_row(columns(checks).map(column => column.heading()))
  "\u{feff}{sheet.take_text()}"
}
