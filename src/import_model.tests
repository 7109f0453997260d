// Imports generated files into the server and into a plain model, which is written from the ticket
// and shares no code with it. Someone may change a record between a preview and its confirmation.
import server/scenarios { TestClient }
import ../share/roster { Status }
import ./academy { current_roster }
import ./candidates { add_candidate, editing, Phone, record_withdrawal, rename, saved_details }
import ./checks { check_named }
import ./corrections { correct }
import ./history { history_lines }
import ./import_preview { preview_for, three_records }
import ./imports { confirming }
import ./main { play }
import ./passes { record_pass, strike_pass }

table Who | name_on_record: Str | name_in_file: Str {
  ana     | "Ana Ruiz"          | "ANA RUIZ"
  cy      | "Cy Dunn"           | " cy  dunn"
  fay     | "Fay Novak"         | "Fay Novak"
  hal     | "Hal Reyes"         | "Hal Reyes "
  ida     | "Ida O’Day, Jr."    | "\"Ida O’Day, Jr.\""
}

table Day | cell: Str    | meaning: Str {
  blank   | " "          | ""
  autumn  | "11/3/26"    | "2026-11-03"
  winter  | "2027-02-10" | "2027-02-10"
  today   | "3/1/2027"   | "2027-03-01"
  to_come | "3/2/27"     | "2027-03-02"
}

table Number | cell: Str {
  blank      | ""
  his        | "555-0101"
  other      | "555-0199"
}

table Address | cell: Str {
  blank       | ""
  hers        | "ANA@example.com"
  other       | "x@example.com"
}

data Line { who: Who, phone: Number, email: Address, fitness: Day }
type Lines = List<Line> where it.size <= 3

type Meanwhile =
  | nothing
  | withdraw(Who)
  | add(Who)
  | record(Who)
  | strike_out(Who)
  | correct
  | correct_back
  | set_phone(Who)
  | rename(Who)
  | give_name(Who, Who)

type Rounds = List<(Lines, Meanwhile)> where it.size <= 3

// All that a record has been seen to have, however it came to lose it.
data Past { names: List<Text> = [], days: List<Text> = [] }
type Pasts = Map<Text, Past>  // By id.

data Record {
  status: Status = :waiting,
  phone: Text = "",
  email: Text = "",
  days: List<Text> = [],
  past: Past = Past {},
}

type Records = Map<Text, Record>

// The records after an import, and each thing that it saves. This is none if there's a problem.
fn imported(take records: Records, lines: [Line]) -> (Records, List<Text>)? {
  var saves = List<Text>()
  for line in lines {
    name = line.who.name_on_record
    if records.get(name)?.status == :withdrawn { continue }
    if line.fitness is :to_come or lines.count(it => it.who == line.who) > 1 { return none }
    (phone, email, day) = (line.phone.cell, line.email.cell, line.fitness.meaning)
    if not records.has(name) {
      if records.any((_, other) => other.past.names.has(name)) { return none }
      records[name] = Record { phone, email }
      saves.push("{name} is added")
    }

    edit record = records[name]
    if record.phone == "" and phone != "" {
      record.phone = phone
      saves.push("{name} gets {phone}")
    }

    if record.email == "" and email != "" {
      record.email = email
      saves.push("{name} gets {email}")
    }

    if email != "" and email.lower_ascii() != record.email.lower_ascii() { return none }
    if day != "" and not record.days.has(day) and not record.past.days.has(day) {
      record.days.push(day)
      saves.push("{name} passed on {day}")
    }
  }

  (records, saves)
}

fn saved_records(user: TestClient, pasts: Pasts) -> Records {
  fitness = check_named(user, "Fitness test")
  Map.of(current_roster(user).entries, entry => {
    details = saved_details(user, entry.id)
    days = entry.passes.filter(it => it.check_id == fitness.id).map(it => "{it.passed_on}")
    (phone, email, past) = (details.phone, details.email, pasts.get(entry.id) else Past {})
    (entry.name, Record { status: entry.status, phone, email, days, past })
  })
}

fn remember(user: TestClient, edit pasts: Pasts) {
  fitness = check_named(user, "Fitness test")
  for entry in current_roster(user).entries {
    edit past = pasts.get_or_insert(entry.id, Past {})
    past.names.push(entry.name)
    past.days += entry.passes.filter(it => it.check_id == fitness.id).map(it => "{it.passed_on}")
  }
}

fn id_of(user: TestClient, who: Who) -> Text {
  current_roster(user).entries.first_where(it => it.name == who.name_on_record)?.id else "nobody"
}

fn change_by_hand(user: TestClient, meanwhile: Meanwhile) {
  match meanwhile {
    :nothing => {}
    :withdraw(who) => record_withdrawal(user, id_of(user, who))
    :add(who) => _ = add_candidate(user, who.name_on_record)
    :record(who) => record_pass(user, id_of(user, who), "Fitness test", "2027-03-01")
    :strike_out(who) => strike_pass(user, id_of(user, who), "Fitness test", "2026-11-03")
    :correct => correct(user, "2026-11-03", "2027-02-10")
    :correct_back => correct(user, "2027-02-10", "2026-11-03")
    :rename(who) => rename(user, id_of(user, who), "{who.name_on_record} II")
    :give_name(who, other) => rename(user, id_of(user, who), other.name_on_record)
    :set_phone(who) => {
      id = id_of(user, who)
      phone: Phone = if saved_details(user, id).phone == "" { "555-0177" } else { "" }
      _ = user.send(editing(user, id, phone: phone))
    }
  }
}

// This is imported before the drawn rounds, and again after them.
const old_file: Lines = [
  Line { who: :ana, phone: :blank, email: :blank, fitness: :winter },
  Line { who: :cy, phone: :blank, email: :blank, fitness: :autumn },
  Line { who: :hal, phone: :blank, email: :blank, fitness: :autumn },
]

test "imports agree with a plain model" (rounds: Rounds) with scenarios {
  set_time_limit(5m)
  play(() => {
    department = three_records()
    rita = department.rita
    var pasts = Pasts()
    old_round: List<(Lines, Meanwhile)> = [(old_file, :nothing)]
    for (lines, meanwhile) in old_round + rounds + old_round {
      remember(rita, edit pasts)
      file = "Name,Phone,Email,Fitness test\n"
        + lines
          .map(it => {
            "{it.who.name_in_file},{it.phone.cell},{it.email.cell},{it.fitness.cell}\n"
          })
          .join("")
      previewed = imported(saved_records(rita, pasts), lines)
      expect preview_for(rita, file).findings.problems.is_empty() == (previewed is not none)
      confirmation = confirming(rita, file)
      if previewed is not none {
        _ = change_by_hand(department.chief, meanwhile) catch refusal {
          expect refusal.kind is :invalid | :not_found
        }
      }

      (before, line_count) = (saved_records(rita, pasts), history_lines(rita).size)
      is_accepted = rita.post_call(confirmation).status() == 200
      if imported(before, lines) is some((after, saves)) and previewed?.1 == saves {
        expect is_accepted and saved_records(rita, pasts) == after
        expect history_lines(rita).size == line_count + saves.size + min(saves.size, 1)

        once = (current_roster(rita), history_lines(rita))
        expect rita.send(confirming(rita, file)) is none
        expect (current_roster(rita), history_lines(rita)) == once
          and saved_records(rita, pasts) == after
      } else {
        expect not is_accepted
        expect saved_records(rita, pasts) == before and history_lines(rita).size == line_count
      }
    }
  })
}
