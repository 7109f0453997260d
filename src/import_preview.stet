// Works out what a file would add to the list as it's saved now. This changes nothing.
import time { Date }
import unicode
import server/backend { User }
import ../share/readiness { Check, Pass }
import ../share/roster { Entry, Name, Roster, Status }
import ../share/typed_text { tidy }
import ./access
import ./candidates { Email, Phone }
import ./import_claims { is_new_to }
import ./sheet { has_known_checks, read_sheet, Row }
import ./sheet_cells { Person, Problem, quoted, read_person }
import ./sheet_names { OtherNames, read_name, tell_apart }
import ./state { Candidate, Contact, State }
import ./write_claims { is_possible }

pub type Who = new(Name) | saved(id: Text)

// All that one row would save, and nothing else, since an import is stopped if any of this differs
// from its preview. A detail that's "" is left as it is.
pub data Change { who: Who, passes: List<Pass>, phone: Phone, email: Email }

// Each `name` is as it's saved, if they have a record.
pub data Addition { row: Int, name: Text, change: Change }
pub data SkippedRow { row: Int, name: Text, status: Status }
pub data OtherPhone { row: Int, name: Text, saved: Text, in_file: Text }

// A pass in the file that was struck out or corrected on that person's record.
pub data LeftOut { row: Int, name: Text, pass: Pass }

// A row that has a problem is in none of the other lists.
pub data Findings {
  problems: List<Problem> = [],
  additions: List<Addition> = [],
  left_out: List<LeftOut> = [],
  other_phones: List<OtherPhone> = [],
  skipped: List<SkippedRow> = [],
}

pub data Preview {
  findings: Findings,
  ignored_columns: List<Text>,
  checks: List<Check>,
  starts: Date,
  ready_now: Int,
  would_be_ready: Int,
}

pub fn preview_of(db: State, user: User, now: Moment, file: [u8]) -> Preview {
  claim if succeeds {
    every addition in result.findings.additions { is_new_to(db, db.today(now), addition.change) }
  }

  starts = access.academy(db, user, :recruit).starts
  roster = access.roster(db, user, now) else panic("there's an academy")
  sheet = read_sheet(file, roster.checks)
  findings = compare(db, user, roster.today, sheet.rows)
  Preview {
    findings,
    ignored_columns: sheet.ignored_columns,
    checks: roster.checks,
    starts,
    ready_now: roster.count_ready_on(starts),
    would_be_ready: with_additions(roster, findings.additions).count_ready_on(starts),
  }
}

fn compare(db: State, user: User, today: Date, rows: [Row]) -> Findings {
  claim if succeeds and has_known_checks(rows, db.checks) {
    every addition in result.additions { is_new_to(db, today, addition.change) }
  }

  others = OtherNames(db, user, rows)
  var found = Findings {}
  for row in rows {
    invariant if has_known_checks(rows, db.checks) {
      every addition in found.additions { is_new_to(db, today, addition.change) }
    }

    match judge(db, user, today, others, row) {
      :skipped(skipped) => found.skipped.push(skipped)
      :faulty(problems) => found.problems.append(problems)
      :new(name, person) => found.additions.push(new_candidate(row.number, name, person))
      :on_record(record, person) => {
        if record.addition(row.number, person) is some(addition) { found.additions.push(addition) }
        if record.other_phone(row.number, person) is some(other) { found.other_phones.push(other) }
        found.left_out += record.left_out(row.number, person)
      }
    }
  }

  found
}

// What becomes of one row.
type Judgment =
  | skipped(SkippedRow)
  | faulty(List<Problem>)
  | new(Name, Person)
  | on_record(Record, Person)

// What's saved of someone on the list.
data Record { id: Text, saved: Candidate, contact: Contact }

fn judge(db: State, user: User, today: Date, others: OtherNames, row: Row) -> Judgment {
  // This spares the proof of `compare` a long search.
  claim if succeeds and result is :new(_, person) | :on_record(_, person) {
    if every it in row.results { db.checks.has(it.0) } {
      every pass in person.passes { is_possible(db, today, pass) }
    }
  }

  var problems = List<Problem>()
  named = read_name(db, user, others, row, edit problems)
  if named is :off_list(saved) {
    return :skipped(SkippedRow { row: row.number, name: saved.name, status: saved.status })
  }

  person = read_person(row, today, edit problems)
  match take named {
    :new(name) if problems.is_empty() => :new(name, person)
    :on_list(id, saved) => {
      contact = access.contact(db, user, id) else panic("every candidate has a contact")
      if is_other_email(contact.email, person.email) {
        reason = "{saved.name}'s record has {quoted(contact.email)}. {tell_apart}"
        problems.push(Problem(row, :email, reason))
      }

      if not problems.is_empty() { return :faulty(problems) }
      :on_record(Record { id, saved, contact }, person)
    }
    else => :faulty(problems)
  }
}

fn is_other_email(saved: Str, given: Str) -> Bool {
  given != "" and not saved.is_blank() and not unicode.equals_no_case(unicode.trim(saved), given)
}

fn new_candidate(row: Int, name: Name, take person: Person) -> Addition {
  Person { phone, email, passes } = take person
  Addition { row, name, change: Change { who: :new(name), passes, phone, email } }
}

// What the row has and the record lacks, if there's anything.
fn Record.addition(self, row: Int, person: Person) -> Addition? {
  claim if result is some(addition) {
    Change { who, passes, phone, email } = addition.change
    who == :saved(@id)
      and (phone == "" or @contact.phone.is_blank())
      and (email == "" or @contact.email.is_blank())
      and every pass in passes {
        person.passes.has(pass)
          and not @saved.passes.has(pass)
          and not @saved.removed_passes.has(pass)
      }
  }

  change = Change {
    who: :saved(@id),
    passes: person.passes.filter(pass => @lacks(pass) and not @saved.removed_passes.has(pass)),
    phone: if @contact.phone.is_blank() { person.phone } else { "" },
    email: if @contact.email.is_blank() { person.email } else { "" },
  }

  if change.passes.is_empty() and change.phone == "" and change.email == "" { return none }
  Addition { row, name: @saved.name, change }
}

fn Record.left_out(self, row: Int, person: Person) -> List<LeftOut> {
  person.passes
    .filter(pass => @saved.removed_passes.has(pass) and @lacks(pass))
    .map(pass => LeftOut { row, name: @saved.name, pass })
}

fn Record.lacks(self, pass: Pass) -> Bool { not @saved.passes.has(pass) }

fn Record.other_phone(self, row: Int, person: Person) -> OtherPhone? {
  if person.phone == "" or @contact.phone.is_blank() { return none }
  if tidy(@contact.phone).replace(" ", "") == tidy(person.phone).replace(" ", "") { return none }
  OtherPhone { row, name: @saved.name, saved: @contact.phone, in_file: person.phone }
}

fn with_additions(take roster: Roster, additions: [Addition]) -> Roster {
  var new_passes = Map<Text, List<Pass>>()
  for addition in additions {
    passes = addition.change.passes
    match addition.change.who {
      :new(name) => roster.entries.push(Candidate { name, passes }.entry(""))
      :saved(id) => new_passes[id] = passes
    }
  }

  for edit entry in roster.entries {
    if new_passes.get(entry.id) is some(passes) { entry.passes.extend(passes) }
  }

  roster
}
