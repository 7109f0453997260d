// Reads a file that Excel saved as "CSV UTF-8" into a row for each person, or refuses it whole.
// What's wrong with a single cell is left for the preview to say.
import calls
import csv
import unicode
import ../share/readiness { Check }
import ../share/sheet_format { Column, max_bytes, max_people, too_big }
import ../share/typed_text { name_key }

// `number` is the one that Excel shows. A blank cell is "", and `results` leaves those out.
pub data Row {
  number: Int,
  name: Text = "",
  phone: Text = "",
  email: Text = "",
  results: List<(Check, Text)> = [],
}

pub data Sheet { rows: List<Row>, ignored_columns: List<Text> }

const excel_columns = 16_384
const how_to_save = "In Excel, choose Save As and then “CSV UTF-8”, and import that file."

pub spec fn has_known_checks(rows: [Row], checks: [Check]) -> Bool {
  every row in rows {
    every it in row.results { checks.has(it.0) }
  }
}

pub fn read_sheet(file: [u8], checks: [Check]) -> Sheet {
  claim if succeeds { has_known_checks(result.rows, checks) }

  text = csv.repair(text_of(file), ',', csv.Leniency { trim_around_quotes: true })
  var reader = csv.reader(text, ',')
  reader.max_cells = excel_columns
  headings = if next_row(edit reader) { reader.row.map(cell => clean(cell)) } else { [] }
  used = find_columns(headings, checks)

  var rows = List<Row>(), is_filled = List.filled(excel_columns, false)
  while next_row(edit reader) {
    invariant has_known_checks(rows, checks)

    for at, cell in reader.row {
      if not cell.is_blank() { is_filled[at] = true }
    }

    row = to_row(reader.row_number, reader.row, used) else continue
    if rows.size == max_people {
      fail calls.invalid(
        "That file has more than {max_people.with_commas()} people. Split it into smaller files."
      )
    }

    rows.push(row)
  }

  var ignored_columns = List<Text>()
  for at in 0..excel_columns {
    if used.has(at) { continue }
    if headings.get(at) is some(heading) and heading != "" {
      ignored_columns.push(heading)
    } else if is_filled[at] {
      ignored_columns.push("Column {letters(at)} (no heading)")
    }
  }

  Sheet { rows, ignored_columns }
}

// A workbook is a zip file, or if it's old or has a password, a compound file.
fn text_of(file: [u8]) -> Str {
  if file.size > max_bytes { fail calls.invalid(too_big) }
  if file.be32(0) is some(0x504b_0304 | 0xd0cf_11e0) {
    fail calls.invalid("That file is a workbook, and not CSV. {how_to_save}")
  }

  // UTF-16 can pass for UTF-8, but for its zeros.
  if file.utf8() is some(text) and not file.has(0) { return text }
  fail calls.invalid("That file isn't in UTF-8, so names could be misread. {how_to_save}")
}

// Moves to the next row that isn't blank.
fn next_row(edit reader: csv.Reader) -> Bool {
  loop {
    has_row = reader.next() catch problem {
      fail calls.invalid(
        "That file can't be read as CSV, at line {problem.line}: {problem.kind.message()}. {how_to_save}"
      )
    }

    if not has_row or reader.row.any(cell => not cell.is_blank()) { return has_row }
  }
}

// The columns that we use, by their positions.
fn find_columns(headings: [Text], checks: [Check]) -> Map<Int, Column> {
  claim if succeeds {
    every _, column in result {
      if column is :check(check) { checks.has(check) }
    }
  }

  known = sheet_format.columns(checks).map(column => (name_key(column.heading()), column))
  var used = Map<Int, Column>()
  for at, heading in headings {
    // The blank sheet marks a check's name that Excel would take for a formula.
    key = name_key(csv.unescape_formula(heading))
    meanings = known.filter(it => it.0 == key)
    (_, column) = meanings.first() else continue
    if meanings.size > 1 {
      fail calls.invalid(
        "The heading “{heading}” could mean two things. Ask the chief to rename the check with that name."
      )
    }

    if used.any((_, other) => other == column) {
      fail calls.invalid(
        "That file has the heading “{column.heading()}” twice. Delete or rename one of those columns."
      )
    }

    used[at] = column
  }

  if not used.any((_, column) => column is :name) {
    fail calls.invalid(
      "That file has no Name column. Put the headings in its first row, as the blank sheet does, with “Name” above the names."
    )
  }

  used
}

// Returns none if the row has nothing that we use.
fn to_row(number: Int, cells: [Text], used: Map<Int, Column>) -> Row? {
  claim if result is some(row) {
    every it in row.results {
      any _, column in used { column == :check(it.0) }
    }
  }

  var row = Row { number }
  for at, column in used {
    cell = clean(cells.get(at) else continue)
    if cell == "" { continue }
    match column {
      :name => row.name = cell
      :phone => row.phone = cell
      :email => row.email = cell
      :check(check) => row.results.push((check, cell))
    }
  }

  if row == (Row { number }) { none } else { row }
}

// A form's field can't hold a line break, so it would run the words on each side together.
fn clean(cell: Str) -> Text {
  if cell.is_blank() { return "" }
  unicode.trim(cell).replace("\r\n", " ").replace("\n", " ").replace("\r", " ")
}

// Excel calls its columns A to Z, then AA, AB and so on.
fn letters(at: Int) -> Text {
  var name = "", rest = at
  while rest >= 0 {
    name = "{Char(u8(65 + rest % 26))}{name}"
    rest = rest / 26 - 1
  }

  name
}
