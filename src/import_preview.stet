// Works out what a file would add to the list as it's saved now. This changes nothing.
import time { Date }
import unicode
import server/backend { User }
import ../share/readiness { Check, Pass }
import ../share/roster { Entry, Name, Roster, Status }
import ../share/typed_text { could_be_name, name_key, tidy }
import ./access
import ./candidates { Email, not_a_name, Phone }
import ./import_claims { is_new_to }
import ./sheet { has_known_checks, read_sheet, Row }
import ./sheet_cells { Person, Problem, quoted, read_person }
import ./state { Candidate, Contact, State }

pub type Who = new(Name) | saved(id: Text)

// All that one row would save, and nothing else, since an import is stopped if any of this differs
// from its preview. A detail that's "" is left as it is.
pub data Change { who: Who, passes: List<Pass>, phone: Phone, email: Email }

// Each `name` is as it's saved, if they have a record.
pub data Addition { row: Int, name: Text, change: Change }
pub data SkippedRow { row: Int, name: Text, status: Status }
pub data OtherPhone { row: Int, name: Text, saved: Text, in_file: Text }

// A pass in the file that was struck out or corrected on that person's record.
pub data LeftOut { row: Int, name: Text, pass: Pass }

// A row that has a problem is in none of the other lists.
pub data Findings {
  problems: List<Problem> = [],
  additions: List<Addition> = [],
  left_out: List<LeftOut> = [],
  other_phones: List<OtherPhone> = [],
  skipped: List<SkippedRow> = [],
}

pub data Preview {
  findings: Findings,
  ignored_columns: List<Text>,
  checks: List<Check>,
  starts: Date,
  ready_now: Int,
  would_be_ready: Int,
}

pub fn preview_of(db: State, user: User, now: Moment, file: [u8]) -> Preview {
  claim if succeeds {
    every addition in result.findings.additions { is_new_to(db, db.today(now), addition.change) }
  }

  starts = access.academy(db, user, :recruit).starts
  roster = access.roster(db, user, now) else panic("there's an academy")
  sheet = read_sheet(file, roster.checks)
  findings = compare(db, user, roster.today, sheet.rows)
  Preview {
    findings,
    ignored_columns: sheet.ignored_columns,
    checks: roster.checks,
    starts,
    ready_now: roster.count_ready_on(starts),
    would_be_ready: with_additions(roster, findings.additions).count_ready_on(starts),
  }
}

fn compare(db: State, user: User, today: Date, rows: [Row]) -> Findings {
  claim if succeeds and has_known_checks(rows, db.checks) {
    every addition in result.additions { is_new_to(db, today, addition.change) }
  }

  var rows_by_name = Map<Text, List<Int>>()
  for row in rows {
    rows_by_name.get_or_insert(name_key(row.name), []).push(row.number)
  }

  renamed = renamed_records(db, user)
  var found = Findings {}
  for row in rows {
    invariant if has_known_checks(rows, db.checks) {
      every addition in found.additions { is_new_to(db, today, addition.change) }
    }

    records = if row.name == "" { [] } else { access.candidates_named(db, user, row.name) }
    if records is [(_, saved)] and saved.status is :withdrawn | :enrolled {
      found.skipped.push(SkippedRow { row: row.number, name: saved.name, status: saved.status })
      continue
    }

    var problems = List<Problem>()
    twin = rows_by_name.get(name_key(row.name))?.first_where(number => number != row.number)
    if row.name != "" and twin is some(number) {
      problems.push(Problem(row, :name, "Row {number} has the same name. {tell_apart}"))
    }

    if records.size > 1 {
      problems.push(Problem(row, :name, "More than one record has this name. Rename one of them."))
    }

    if row.name != "" and records.is_empty() and why_not_new(renamed, row.name) is some(reason) {
      problems.push(Problem(row, :name, reason))
    }

    person = read_person(row, today, edit problems)
    if records is [(id, saved)] {
      contact = access.contact(db, user, id) else panic("every candidate has a contact")
      if is_other_email(contact.email, person.email) {
        reason = "{saved.name}'s record has {quoted(contact.email)}. {tell_apart}"
        problems.push(Problem(row, :email, reason))
      }

      if problems.is_empty() { found.add_to_record(row.number, id, saved, contact, person) }
    } else if problems.is_empty() and person.name is some(name) {
      change = Change {
        who: :new(name),
        passes: person.passes,
        phone: person.phone,
        email: person.email,
      }

      found.additions.push(Addition { row: row.number, name, change })
    }

    found.problems.append(problems)
  }

  found
}

const tell_apart = "If this is someone else, add a middle name or an initial."

// A record's current name, and the `name_key` of each that it used to have.
data Renamed { name: Text, former_keys: List<Text> }

fn renamed_records(db: State, user: User) -> List<Renamed> {
  claim if succeeds {
    every id: Text {
      if db.candidates.row(id) is some(saved) {
        every former in saved.former_names {
          any it in result { it.former_keys.has(name_key(former)) }
        }
      }
    }
  }

  access.all_candidates(db, user).filter(it => not it.1.former_names.is_empty()).map(it => Renamed {
    name: it.1.name,
    former_keys: it.1.former_names.map(name => name_key(name)),
  })
}

// Says why a name that's nobody's now can't be a new candidate's.
fn why_not_new(renamed: [Renamed], name: Str) -> Text? {
  claim (result is none)
    == (could_be_name(name) and every it in renamed { not it.former_keys.has(name_key(name)) })

  key = name_key(name)
  owners = renamed.filter(it => it.former_keys.has(key))
  if owners.is_empty() {
    return if could_be_name(name) { none } else { not_a_name }
  }

  names = owners.map(it => it.name).join(" and of ")
  "This used to be the name of {names}. Put their current name in the file or, if this is someone else, add them by hand first."
}

fn is_other_email(saved: Str, given: Str) -> Bool {
  given != "" and not saved.is_blank() and not unicode.equals_no_case(unicode.trim(saved), given)
}

fn Findings.add_to_record(
  edit self,
  row: Int,
  id: Str,
  saved: Candidate,
  contact: Contact,
  person: Person,
) {
  claim every addition in @additions {
    Change { who, passes, phone, email } = addition.change
    (old @additions).has(addition)
      or (who == :saved(id)
        and (phone == "" or contact.phone.is_blank())
        and (email == "" or contact.email.is_blank())
        and every pass in passes {
          person.passes.has(pass)
            and not saved.passes.has(pass)
            and not saved.removed_passes.has(pass)
        })
  }

  if person.phone != ""
      and not contact.phone.is_blank()
      and tidy(contact.phone).replace(" ", "") != tidy(person.phone).replace(" ", "") {
    @other_phones.push(OtherPhone {
      row,
      name: saved.name,
      saved: contact.phone,
      in_file: person.phone,
    })
  }

  lacked = person.passes.filter(pass => not saved.passes.has(pass))
  removed = lacked.filter(pass => saved.removed_passes.has(pass))
  @left_out += removed.map(pass => LeftOut { row, name: saved.name, pass })

  change = Change {
    who: :saved(id),
    passes: lacked.filter(pass => not saved.removed_passes.has(pass)),
    phone: if contact.phone.is_blank() { person.phone } else { "" },
    email: if contact.email.is_blank() { person.email } else { "" },
  }

  if change.passes.is_empty() and change.phone == "" and change.email == "" { return }
  @additions.push(Addition { row, name: saved.name, change })
}

fn with_additions(take roster: Roster, additions: [Addition]) -> Roster {
  var new_passes = Map<Text, List<Pass>>()
  for addition in additions {
    passes = addition.change.passes
    match addition.change.who {
      :new(name) => roster.entries.push(Candidate { name, passes }.entry(""))
      :saved(id) => new_passes[id] = passes
    }
  }

  for edit entry in roster.entries {
    if new_passes.get(entry.id) is some(passes) { entry.passes.extend(passes) }
  }

  roster
}
