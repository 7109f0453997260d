import server/scenarios { TestClient }
import ../share/period { date }
import ./academy { set_start }
import ./appointments { give_seat }
import ./candidates { add_candidate, record_withdrawal }
import ./checks { check_named, set_up_academy }
import ./classes { enrolling }
import ./imports { import_lines }
import ./main { play }
import ./passes { record_pass }
import ./people { observer, recruiter }
import ./sample { add_tested }

with scenarios

// Ana has a seat and Ben is ready, both by a fitness test of November 4. Cy's and Dee's is from the
// day before, and so ends a day too soon.
pub data FourRecords {
  chief: TestClient,
  rita: TestClient,
  ana: Text,
  ben: Text,
  cy: Text,
  dee: Text,
}

pub fn four_records() -> FourRecords {
  chief = set_up_academy()
  ana = add_tested(chief, "Ana Ruiz", fitness: "2026-11-04", interview: "2026-11-03")
  ben = add_tested(chief, "Ben Cole", fitness: "2026-11-04", interview: "2026-11-03")
  cy = add_tested(chief, "Cy Dunn", fitness: "2026-11-03", interview: "2026-11-03")
  dee = add_candidate(chief, "Dee Okafor")
  import_lines(
    chief,
    "Name,Written exam,Fitness test,Interview\nDee Okafor,6/15/26,11/3/26,11/3/26",
  )
  give_seat(chief, ana)
  FourRecords { chief, rita: recruiter("Rita"), ana, ben, cy, dee }
}

pub fn of_fitness(user: TestClient, from: Str, to: Str) -> Correction {
  check_id = check_named(user, "Fitness test").id
  Correction { check_id, recorded_on: date(from), passed_on: date(to) }
}

fn preview_of(user: TestClient, from: Str, to: Str) -> Preview {
  user.send(Server.corrections.preview(of_fitness(user, from, to)))
}

// Each name, with whether they're ready now and whether they would be.
fn named(user: TestClient, from: Str, to: Str) -> List<(Text, Bool, Bool)> {
  preview_of(user, from, to).people.map(it => (it.name, it.is_ready, it.would_be_ready))
}

test "a preview names whoever has that pass, typed or imported, and what it would do to them" {
  play(() => {
    FourRecords { rita, cy, .. } = four_records()
    expect named(rita, "2026-11-03", "2026-11-04")
      == [("Cy Dunn", false, true), ("Dee Okafor", false, true)]
    expect named(rita, "2026-11-04", "2026-11-02")
      == [("Ana Ruiz", true, false), ("Ben Cole", true, false)]

    record_pass(rita, cy, "Fitness test", "2026-11-04")
    expect named(rita, "2026-11-03", "2026-11-04")
      == [("Cy Dunn", true, true), ("Dee Okafor", false, true)]
    expect named(rita, "2026-11-03", "2026-11-01")
      == [("Cy Dunn", true, true), ("Dee Okafor", false, false)]
  })
}

// The date on record, the right date, and why that's refused.
pub const refusals: List<(Text, Text, Text)> = [
  ("2026-11-03", "2026-11-03", "The two dates are the same."),
  ("2026-11-05", "2026-11-06", "There's no Fitness test pass of Nov 5, 2026 to correct."),
  ("2026-11-03", "2027-03-02", "That day hasn't come yet. Today is Mar 1, 2027."),
  ("2026-11-03", "0026-11-04", "Enter the year in four digits."),
]

test "a preview is refused with the reason, and to an observer" {
  play(() => {
    rita = four_records().rita
    for (from, to, reason) in refusals {
      expect preview_of(rita, from, to) fails e and e.message == reason
    }

    expect preview_of(observer("Olu"), "2026-11-03", "2026-11-04") fails e and e.kind is :forbidden
  })
}

// Ana is enrolled and Ben has withdrawn, and Cy has their pass of November 4 too.
pub fn with_two_gone() -> FourRecords {
  records = four_records()
  record_pass(records.rita, records.cy, "Fitness test", "2026-11-04")
  record_withdrawal(records.rita, records.ben)
  set_start(records.chief, "2027-03-01")
  records.chief.send(enrolling(records.chief))
  records
}

test "a preview names those who have withdrawn or been enrolled apart from the rest" {
  play(() => {
    FourRecords { rita, cy, .. } = with_two_gone()
    shown = preview_of(rita, "2026-11-04", "2026-11-05")
    expect shown.people.map(it => it.name) == ["Cy Dunn"]
    expect shown.left_alone.map(it => "{it.name}: {it.status.name}")
      == ["Ana Ruiz: enrolled", "Ben Cole: withdrawn"]

    record_withdrawal(rita, cy)
    expect preview_of(rita, "2026-11-04", "2026-11-05") fails e
      and e.message
        == "Everyone with the Fitness test pass of Nov 4, 2026 has withdrawn or been enrolled, so there's none to correct."
  })
}
