import server/scenarios { TestClient }
import ../share/period { date }
import ../share/roster { Academy }
import ./academy { class_27, current_roster, set_start }
import ./appointments { give_seat }
import ./candidates { Details, record_withdrawal }
import ./checks { set_up_academy }
import ./classes { enrolling }
import ./main { play }
import ./passes { record_pass, strike_pass }
import ./people { observer, recruiter, the_chief }
import ./imports

with scenarios

// Ana has a seat, Cy's fitness test ends a day too soon, and Fay has withdrawn.
pub data Department { chief: TestClient, rita: TestClient, ana: Text, cy: Text, fay: Text }

pub fn three_records() -> Department {
  chief = set_up_academy()
  ana = add_interviewed(chief, Details { name: "Ana Ruiz", email: "ana@example.com" })
  cy = add_interviewed(chief, Details { name: "Cy Dunn", phone: "555-0101" })
  fay = add_interviewed(chief, Details { name: "Fay Novak" })
  record_pass(chief, ana, "Fitness test", "2027-02-10")
  record_pass(chief, cy, "Fitness test", "2026-11-03")
  give_seat(chief, ana)
  record_withdrawal(chief, fay)
  Department { chief, rita: recruiter("Rita"), ana, cy, fay }
}

fn add_interviewed(chief: TestClient, details: Details) -> Text {
  id = chief.send(Server.candidates.add(details))
  record_pass(chief, id, "Written exam", "2026-06-15")
  record_pass(chief, id, "Interview", "2026-10-01")
  id
}

// With Excel's byte order mark and line endings.
pub fn from_excel(lines: Str) -> List<u8> { "\u{feff}{lines.replace("\n", "\r\n")}\r\n".bytes }

// Each of these people has passed all three checks. By default they'd be ready.
pub fn file_of(names: [Text], fitness: Str = "11/4/26") -> Text {
  "Name,Written exam,Fitness test,Interview"
    + names.map(name => "\n{name},6/15/26,{fitness},10/1/26").join("")
}

pub const applicants = """
  Email,Name,written exam,Fitness test,Interview,Notes
  hal@example.com,Hal Reyes,2026-06-15,11/4/2026,10/1/26,knee injury
  ,"Ida Boyd, Jr.",2026-06-15,11/3/2026,2026-10-01,
  ,José Vega,2026-06-15,,,
  """

pub const results = """
  Name,Phone,Email,Fitness test,Interview
  cy  dunn,555-0199,cy@example.com,2/27/2027,10/1/2026
  ANA RUIZ,,ANA@example.com,3/1/2027,
  Fay Novak,555-0102,,Fail,
  """

pub const faulty = """
  Name,Email,Fitness test
  Hal Reyes,,3/1/2027
  ,,
  Ida Boyd,,3/2/2027
  Jo Lee,,2/30/2027
  Kim Roy,,Fail
  ,,2/10/2027
  Ana Ruiz,other@example.com,
  Pat O'Brien,,
  pat o’brien,,
  """

pub fn preview_for(user: TestClient, lines: Str) -> Preview {
  user.send(Server.imports.preview(from_excel(lines)))
}

fn additions_in(shown: Preview) -> List<Text> {
  shown.findings.additions.map(it => {
    Change { who, passes, phone, email } = it.change
    days = passes.map(pass => "{pass.passed_on}").join(" ")
    "{it.row} {it.name}{if who is :new(_) { " (new)" } else { "" }}|{phone}|{email}|{days}"
  })
}

test "a preview has the new candidates and who would be ready, and saves nothing" {
  play(() => {
    rita = three_records().rita
    before = current_roster(rita)
    shown = preview_for(rita, applicants)
    expect additions_in(shown) == [
      "2 Hal Reyes (new)||hal@example.com|2026-06-15 2026-11-04 2026-10-01",
      "3 Ida Boyd, Jr. (new)|||2026-06-15 2026-11-03 2026-10-01",
      "4 José Vega (new)|||2026-06-15",
    ]
    expect shown.ignored_columns == ["Notes"] and shown.findings.problems.is_empty()
    expect (shown.ready_now, shown.would_be_ready) == (1, 2)
    expect current_roster(rita) == before
  })
}

test "a preview has only what a record lacks, points out another phone, and skips a leaver" {
  play(() => {
    shown = preview_for(three_records().rita, results)
    expect additions_in(shown)
      == ["2 Cy Dunn||cy@example.com|2027-02-27", "3 Ana Ruiz|||2027-03-01"]
    expect shown.findings.other_phones
      == [OtherPhone { row: 2, name: "Cy Dunn", saved: "555-0101", in_file: "555-0199" }]
    expect shown.findings.skipped == [SkippedRow { row: 4, name: "Fay Novak", status: :withdrawn }]
    expect shown.findings.problems.is_empty() and shown.would_be_ready == 2
  })
}

test "a preview lists every problem at once" {
  play(() => {
    shown = preview_for(three_records().rita, faulty)
    expect shown.findings.problems.map(it => (it.row, it.column)) == [
      (4, "Fitness test"), (5, "Fitness test"), (6, "Fitness test"), (7, "Name"), (8, "Email"),
      (9, "Name"), (10, "Name"),
    ]
    expect additions_in(shown) == ["2 Hal Reyes (new)|||2027-03-01"]
  })
}

test "someone who has left is skipped whatever their rows hold, even if there are two" {
  play(() => {
    Department { chief, rita, .. } = three_records()
    set_start(chief, "2027-03-01")
    chief.send(enrolling(chief))
    lines = "Name,Email,Interview\nAna Ruiz,other@example.com,1/1/99\nFay Novak,nope,\nfay novak,,"
    expect preview_for(rita, lines).findings == Findings {
      skipped: [
        SkippedRow { row: 2, name: "Ana Ruiz", status: :enrolled },
        SkippedRow { row: 3, name: "Fay Novak", status: :withdrawn },
        SkippedRow { row: 4, name: "Fay Novak", status: :withdrawn },
      ],
    }
  })
}

test "a pass that was struck out is left out, and a saved detail's outer spaces don't count" {
  play(() => {
    Department { rita, cy, .. } = three_records()
    strike_pass(rita, cy, "Interview", "2026-10-01")
    _ = rita.send(Server.candidates.add(Details { name: "Di", phone: " ", email: " di@b.org " }))
    shown =
      preview_for(rita, "Name,Phone,Email,Interview\nCy Dunn,555 -0101,,10/1/26\nDi,1,DI@b.org")
    expect additions_in(shown) == ["3 Di|1||"]
    expect shown.findings.left_out.map(it => "{it.row} {it.name} {it.pass.passed_on}")
      == ["2 Cy Dunn 2026-10-01"]
    expect preview_for(rita, "Name,Email,Interview\nCy Dunn,nope,10/1/26").findings.left_out == []
    expect shown.findings.other_phones.is_empty() and shown.findings.problems.is_empty()
  })
}

test "a name that matches two saved records is a problem" {
  var db = State {}
  db.candidates.insert("1", Candidate { name: "Pat O'Brien", status: each(:waiting, :withdrawn) })
  db.candidates.insert("2", Candidate { name: "Pat O’Brien" })
  rows = [Row { number: 2, name: "pat o'brien" }]
  found = compare(db, backend.fake_user("rita"), date("2027-03-01"), rows)
  reason = "More than one record has this name. Rename one of them."
  expect found == Findings { problems: [Problem { row: 2, column: "Name", reason }] }
}

test "a row with a slip that was saved as a name means that record, until it's put right" {
  var db = State {}
  db.candidates.insert("1", Candidate { name: "al@example.com", status: :withdrawn })
  db.candidates.insert("2", Candidate { name: "Bo Ng", former_names: ["555-010-0100"] })
  rows = [Row { number: 2, name: "al@example.com" }, Row { number: 3, name: "555-010-0100" }]
  found = compare(db, backend.fake_user("rita"), date("2027-03-01"), rows)
  expect found.skipped.map(it => it.row) == [2]
  expect found.problems is [problem] and problem.reason.contains("the name of Bo Ng.")
}

test "a day has come when it has in the academy's time zone" {
  play(() => {
    chief = the_chief()
    chief.send(Server.academy.plan_first(Academy { ..class_27(), time_zone: "Pacific/Honolulu" }))
    chief.send(Server.checks.add_usual())
    shown = preview_for(chief, "Name,Interview\nHal,2/28/27\nIda,3/1/27")
    expect shown.findings.problems.map(it => it.reason) == ["Mar 1, 2027 hasn't come yet."]
  })
}

test "there's no preview for an observer, or before an academy is planned" {
  play(() => {
    expect preview_for(the_chief(), applicants) fails e
      and e.message == "The chief hasn't planned an academy yet."
    _ = set_up_academy()
    expect preview_for(observer("olu"), each(applicants, "")) fails e and e.kind is :forbidden
  })
}

test "a name that's too long still gets its other problems, and those of the record that it means" {
  play(() => {
    file = "Name,Email\n{"5".repeat(101)},\nAna{" ".repeat(100)}Ruiz,other@example.com"
    too_long = "A name can have up to 100 characters."
    expect preview_for(three_records().rita, file).findings.problems.map(it => (it.row, it.reason))
      == [
        (2, "A name needs at least one letter, and can't have an @."),
        (2, too_long),
        (3, too_long),
        (3, "Ana Ruiz's record has “ana@example.com”. {tell_apart}"),
      ]
  })
}
