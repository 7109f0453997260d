// Works out whom a row's name means. All that can be wrong with a name in a file is decided here.
import server/backend { User }
import ../share/roster { Name }
import ../share/typed_text { could_be_name, name_key }
import ./access
import ./candidates { not_a_name }
import ./sheet { Row }
import ./sheet_cells { Problem }
import ./state { Candidate, State }

pub type Named = new(Name) | on_list(id: Text, saved: Candidate) | off_list(Candidate) | nobody

pub const tell_apart = "If this is someone else, add a middle name or an initial."

// The names that a row's could clash with, besides those on record. These are found once per file.
pub type OtherNames { rows_by_key: Map<Text, List<Int>>, renamed: List<Renamed> }

// A record's current name, and the `name_key` of each that it used to have.
data Renamed { name: Text, former_keys: List<Text> }

pub fn OtherNames.new(db: State, user: User, rows: [Row]) -> OtherNames {
  var rows_by_key = Map<Text, List<Int>>()
  for row in rows {
    rows_by_key.get_or_insert(name_key(row.name), []).push(row.number)
  }

  OtherNames { rows_by_key, renamed: renamed_records(db, user) }
}

// Someone who is off the list is skipped whole, so their name has no problem.
pub fn read_name(
  db: State,
  user: User,
  others: OtherNames,
  row: Row,
  edit problems: List<Problem>,
) -> Named {
  // Otherwise that row would be dropped without a word.
  claim if succeeds and result is :nobody { not problems.is_empty() }

  if row.name == "" {
    problems.push(Problem(row, :name, "The name is missing."))
    return :nobody
  }

  var records = access.candidates_named(db, user, row.name)
  if records is [(_, saved)] and not saved.status.is_on_list() { return :off_list(saved) }

  if others.twin_of(row) is some(number) {
    problems.push(Problem(row, :name, "Row {number} has the same name. {tell_apart}"))
  }

  if records.size > 1 {
    problems.push(Problem(row, :name, "More than one record has this name. Rename one of them."))
  }

  if records.is_empty() and why_not_new(others.renamed, row.name) is some(reason) {
    problems.push(Problem(row, :name, reason))
  }

  name = Name.of(row.name)
  if name is none {
    problems.push(Problem(row, :name, "A name can have up to 100 characters."))
  }

  if records.size > 1 { return :nobody }
  if records.pop() is some((id, saved)) { return :on_list(id, saved) }
  if name is some(valid) { :new(valid) } else { :nobody }
}

// The number of another row that has the same name.
fn OtherNames.twin_of(self, row: Row) -> Int? {
  @rows_by_key.get(name_key(row.name))?.first_where(number => number != row.number)
}

// Says why a name that's nobody's now can't be a new candidate's.
fn why_not_new(renamed: [Renamed], name: Str) -> Text? {
  claim (result is none)
    == (could_be_name(name) and every it in renamed { not it.former_keys.has(name_key(name)) })

  key = name_key(name)
  owners = renamed.filter(it => it.former_keys.has(key))
  if not owners.is_empty() {
    names = owners.map(it => it.name).join(" and of ")
    return "This used to be the name of {names}. Put their current name in the file or, if this is someone else, add them by hand first."
  }

  if not could_be_name(name) { return not_a_name }
  none
}

fn renamed_records(db: State, user: User) -> List<Renamed> {
  claim if succeeds {
    every id: Text {
      if db.candidates.row(id) is some(saved) {
        every former in saved.former_names {
          any it in result { it.former_keys.has(name_key(former)) }
        }
      }
    }
  }

  access.all_candidates(db, user).filter(it => not it.1.former_names.is_empty()).map(it => Renamed {
    name: it.1.name,
    former_keys: it.1.former_names.map(name => name_key(name)),
  })
}
