// Who may see and do what. Queries and mutations get their rows from these functions, and don't
// test the user themselves.
import calls
import server/backend { User }
import server/private_rows
import ../share/readiness { Check }
import ../share/roster { Academy, Entry, Roster }
import ../share/typed_text { name_key }
import ./roles { Role }
import ./state { Candidate, Contact, Event, PastClass, PhoneCall, State }

// Every account may look at the list, since only the chief's invitation makes one.
pub table Right | least_role: Role | refusal: Str {
  look          | :observer        | "Only the department can see this."
  recruit       | :recruiter       | "Only a recruiter or the chief can do that."
  command       | :chief           | "Only the chief can do that."
}

pub fn may(user: User, right: Right) -> Bool { user.role >= right.least_role.rank() }

pub fn permit(user: User, right: Right) {
  if not may(user, right) { fail calls.forbidden(right.refusal) }
}

pub fn candidate(db: State, user: User, id: Str, right: Right) -> Candidate {
  permit(user, right)
  db.candidates.get(id) else fail calls.not_found("There's no such candidate.")
}

// There's more than one only if they were saved before their spellings counted as one name.
pub fn candidates_named(db: State, user: User, name: Str) -> List<(Text, Candidate)> {
  permit(user, :look)
  db.candidates.all_with_key(it => it.name, name_key(name)).to_list()
}

// This includes those who have withdrawn or been enrolled.
pub fn all_candidates(db: State, user: User) -> List<(Text, Candidate)> {
  permit(user, :look)
  db.candidates.all().to_list()
}

// Another name on a seat, or on a past class's roll, could be another person's.
pub fn permit_renaming(user: User, saved: Candidate) {
  if may(user, :command) or saved.status is :waiting | :withdrawn { return }
  place = if saved.status is :appointed { "has a seat" } else { "has been enrolled" }
  fail calls.forbidden("{saved.name} {place}. Ask the chief to change their name.")
}

// Returns none to an observer.
pub fn contact(db: State, user: User, candidate_id: Str) -> Contact? {
  claim if result is not none { user.role >= Role.recruiter.rank() }

  if not may(user, :recruit) { return none }
  stored = try db.contacts.get(candidate_id)
  copy try stored.read(private_rows.read_as(stored.owner))
}

pub fn academy(db: State, user: User, right: Right) -> Academy {
  permit(user, right)
  db.academy else fail calls.invalid("The chief hasn't planned an academy yet.")
}

pub fn checks(db: State, user: User) -> List<Check> {
  permit(user, :look)
  db.checks
}

pub fn find_check(db: State, user: User, id: Str, right: Right) -> Check {
  permit(user, right)
  db.checks.first_where(check => check.id == id)
    else fail calls.not_found("The chief has removed that check.")
}

pub fn roster(db: State, user: User, now: Moment) -> Roster? {
  claim succeeds == (user.role >= Role.observer.rank())
  claim if succeeds { (result is none) == (db.academy is none) }

  // Every list is judged by the saved terms, and has everyone who hasn't been enrolled.
  claim if succeeds and result is some(list) {
    list.academy == db.academy
      and list.checks == db.checks
      and list.today == db.today(now)
      and every entry: Entry { list.entries.has(entry) == db.is_listed(entry) }
  }

  permit(user, :look)
  var entries = db.candidates.all().to_list().map(((id, saved)) => saved.entry(id))
  entries.retain(entry => entry.status != :enrolled)
  Roster { today: db.today(now), academy: try db.academy, checks: db.checks, entries }
}

// Gives the newest first.
pub fn past_classes(db: State, user: User) -> List<(Text, PastClass)> {
  permit(user, :look)
  db.past_classes.all().reversed().to_list()
}

pub fn phone_call(db: State, user: User, candidate_id: Str, check_id: Str) -> PhoneCall? {
  permit(user, :look)
  db.phone_calls.get((candidate_id, check_id))
}

// Gives the newest first.
pub fn history(db: State, user: User) -> List<((Text, Text), Event)> {
  permit(user, :look)
  db.history.all_by(it => it.id).reversed().to_list()
}

pub fn history_of(db: State, user: User, candidate_id: Str) -> List<((Text, Text), Event)> {
  permit(user, :look)
  db.history.all().under(candidate_id).reversed().to_list()
}
