import ../share/readiness { fitness, written }
import ../share/sheet_format { blank_sheet }

fn sheet_of(file: [u8]) -> Sheet { read_sheet(file, [written(), fitness()]) }

// A file of this many new people, with three passes each.
pub fn crowd(size: Int) -> Text {
  var file = "Name,Written exam,Fitness test,Interview\r\n"
  for i in 0..size { file.add("Person {i},2026-06-15,2/10/2027,10/1/26\r\n") }
  file
}

test "the headings can be in any order, and are compared as names are" {
  ending = each("\r\n", "\n", "\r")
  lines = [
    "\u{feff}\"EMAIL\",Notes, fitness\u{a0} TEST ,name,Notes,Phone",
    "hal@example.com,knee injury,11/4/2026,\"Hal \"\"H\"\" Reyes, Jr.\",,555-0100",
  ]
  expect sheet_of(lines.join(ending)) == Sheet {
    rows: [
      Row {
        number: 2,
        name: "Hal \"H\" Reyes, Jr.",
        phone: "555-0100",
        email: "hal@example.com",
        results: [(fitness(), "11/4/2026")],
      },
    ],
    ignored_columns: ["Notes", "Notes"],
  }
}

test "blank rows and spaces around a cell don't count, but rows keep Excel's numbers" {
  file = """
    ,,
    Name,Notes,Phone
    \u{a0}Ana  Ruiz ,"two
    lines", 555-0100

     , ,\u{a0}
    ,only a note,
     "Ben
    Cho"\u{20}
    ,,555-0101
    """
  expect sheet_of(file).rows == [
    Row { number: 3, name: "Ana  Ruiz", phone: "555-0100" },
    Row { number: 7, name: "Ben Cho" },
    Row { number: 8, phone: "555-0101" },
  ]
}

test "a column with no heading is listed by its letter, if it holds anything" {
  expect sheet_of("Name,,,\nAna, ,x,{",".repeat(24)}y").ignored_columns
    == ["Column C (no heading)", "Column AB (no heading)"]
}

test "a workbook, another encoding and broken CSV are each refused, with what to do" {
  workbook = each(concat(["PK", [3, 4, 20, 0]]), concat([[0xd0, 0xcf, 0x11, 0xe0, 0xa1]]))
  expect sheet_of(workbook) fails e
    and e.message == "That file is a workbook, and not CSV. {how_to_save}"
  for encoded in [concat(["Name\r\nJos", [0xe9]]), concat(["N\0a\0m\0e\0"])] {
    expect sheet_of(encoded) fails e
      and e.message == "That file isn't in UTF-8, so names could be misread. {how_to_save}"
  }

  expect sheet_of("Name\nAna\n\"Ben\nCy") fails e
    and e.message
      == "That file can't be read as CSV, at line 3: a quote isn't closed. {how_to_save}"
}

test "a file needs a Name column, and can't repeat a heading that we use" {
  expect sheet_of(each("", "\u{feff}\r\n", "Full name,Phone\nAna,1", "Name;Phone")) fails e
    and e.message.starts_with("That file has no Name column. Put the headings in its first row")
  expect sheet_of("Name,Fitness test,fitness  test") fails e
    and e.message
      == "That file has the heading “Fitness test” twice. Delete or rename one of those columns."
  expect sheet_of("Name,NAME") fails e and e.message.contains("“Name” twice")
}

test "a heading that could mean two things is refused, and only if the file has it" {
  checks = [fitness(), Check { ..written(), name: each("phone", "FITNESS TEST") }]
  expect read_sheet("Name,Phone,Fitness test", checks) fails e
    and e.message.ends_with("Ask the chief to rename the check with that name.")
  expect read_sheet("Name,Email\nAna", checks).rows.size == 1
}

test "a file can have 2,000 people and 2 MB, and no more" {
  expect sheet_of(crowd(2_000) + ",,,\r\n").rows.size == 2_000
  expect sheet_of(crowd(2_001)) fails e
    and e.message == "That file has more than 2,000 people. Split it into smaller files."
  full = "Name,Notes\nAna,".pad_end(2_097_152, 'x')
  expect sheet_of(full).rows.size == 1
  expect sheet_of(full + "x") fails e and e.message.starts_with("That file is over 2 MB.")
}

test "the blank sheet's headings are read back, whatever a check is called" {
  check = Check { ..fitness(), name: each("Run, 1.5 \"miles\"", "=Ladder", "+50 lb", "'@home") }
  expect read_sheet(blank_sheet([check]) + "Ana,,,2/10/27", [check]) == Sheet {
    rows: [Row { number: 2, name: "Ana", results: [(check, "2/10/27")] }],
    ignored_columns: [],
  }
}

type Piece = comma | quote | line | cr | space | word | heading

test "any file is either read or refused" (pieces: List<Piece>) {
  spelled: List<Text> = [",", "\"", "\n", "\r", " ", "é", "Phone"]
  file = "Name" + pieces.map(piece => spelled[Int(piece)]).join("")
  sheet = sheet_of(file) catch refusal {
    expect refusal.kind is :invalid
    return
  }

  expect sheet.rows.all(row => row.number > 1 and (row.name != "" or row.phone != ""))
}
