// Putting candidates on the list, and taking them off it.
import calls { Edit, Seen }
import server/backend { Now, Tx, User }
import server/private_rows { Private }
import ../share/roster { Entry, Name, Reason, Roster }
import ../share/typed_text { could_be_name, name_key }
import ./access
import ./history { save_candidate }
import ./state { Candidate, Contact, State }

pub type Phone = Text where it.char_count() <= 40, "Enter a number of up to 40 characters."
pub type Email = Text where it.char_count() <= 254, "Enter an address of up to 254 characters."
pub data Details { name: Name, phone: Phone = "", email: Email = "" }

// `roster` has the terms that they're judged by, and no entries. An observer gets no `details`.
pub data Profile { entry: Entry, roster: Roster, details: Details?, history: List<history.Line> }

export query profile(user: User, db: State, now: Now, id: Text) -> Profile {
  candidate = access.candidate(db, user, id, :look)
  their_class =
    access.past_classes(db, user).first_where(it => it.1.recruit_ids.has(id)).map(it => it.1)
  academy = their_class?.academy else access.academy(db, user, :look)
  checks = their_class?.checks else access.checks(db, user)
  Profile {
    entry: candidate.entry(id),
    roster: Roster { today: db.today(now), academy, checks, entries: [] },
    details: details_of(db, user, id),
    history: history.lines_about(db, user, id),
  }
}

pub fn details_of(db: State, user: User, id: Str) -> Details? {
  Contact { phone, email } = try access.contact(db, user, id)
  Details { name: access.candidate(db, user, id, :look).name, phone, email }
}

// Returns the new candidate's id.
export mutation add(user: User, edit db: State, edit tx: Tx, details: Details) -> Text {
  _ = access.academy(db, user, :recruit)
  id = tx.new_id()
  if db.candidates.has(id) { panic("a new id is in use") }
  refuse_non_name(details.name)
  refuse_taken_name(db, id, details.name)
  save_candidate(edit db, edit tx, id, Candidate { name: details.name }, "Added to the list")
  save_contact(edit db, id, Contact { phone: details.phone, email: details.email })
  id
}

export mutation update(
  user: User,
  edit db: State,
  edit tx: Tx,
  id: Text,
  change: Edit<Details>,
) -> Details {
  var candidate = access.candidate(db, user, id, :recruit)
  saved = details_of(db, user, id) else panic("every candidate has a contact")
  edited = change.over(saved)
  if edited == saved { return edited }

  var news = "Edited their details"
  if edited.name != saved.name {
    access.permit_renaming(user, candidate)
    refuse_non_name(edited.name)
    news.add(renaming_from(saved.name))
    candidate.former_names.push(saved.name)
    candidate.name = edited.name
  }

  refuse_taken_name(db, id, edited.name)
  save_candidate(edit db, edit tx, id, candidate, news)
  save_contact(edit db, id, Contact { phone: edited.phone, email: edited.email })
  edited
}

// An earlier release took an email address or a phone number for a name, and observers read this.
fn renaming_from(name: Str) -> Text {
  if could_be_name(name) {
    ", and changed their name from {name}"
  } else {
    ", and changed their name"
  }
}

pub fn save_contact(edit db: State, id: Str, contact: Contact) {
  db.contacts.put(id, Private(state.recruiting_office, contact))
}

export mutation withdraw(
  user: User,
  edit db: State,
  edit tx: Tx,
  id: Text,
  seen_revision: Seen<Text>,
  reason: Reason,
) {
  var candidate = access.candidate(db, user, id, :recruit)
  refuse_if_off_list(candidate)
  seen_revision.check_unchanged(candidate.revision)
  candidate.status = :withdrawn
  save_candidate(edit db, edit tx, id, candidate, "Withdrew: {reason.words}")
}

export mutation reinstate(
  user: User,
  edit db: State,
  edit tx: Tx,
  id: Text,
  seen_revision: Seen<Text>,
) {
  var candidate = access.candidate(db, user, id, :recruit)
  if candidate.status != :withdrawn { fail calls.invalid("{candidate.name} isn't withdrawn.") }
  seen_revision.check_unchanged(candidate.revision)
  candidate.status = :waiting
  save_candidate(edit db, edit tx, id, candidate, "Put back on the list")
}

pub fn refuse_if_off_list(candidate: Candidate) {
  if candidate.status is :withdrawn { fail calls.invalid("{candidate.name} has withdrawn.") }
  if candidate.status is :enrolled {
    fail calls.invalid("{candidate.name} has been enrolled, so that can't be changed.")
  }
}

pub const not_a_name = "A name needs at least one letter, and can't have an @."

fn refuse_non_name(name: Str) {
  if not could_be_name(name) { fail calls.invalid(not_a_name, field: "name") }
}

// People are picked by name on every screen, so two alike would soon get each other's passes.
// Two that were saved alike may stay so.
fn refuse_taken_name(db: State, id: Str, name: Name) {
  if db.candidates.get(id)?.name == name { return }
  alike = db.candidates.all_with_key(it => it.name, name_key(name)).to_list()
  if alike.first_where(it => it.0 != id) is some((_, other)) {
    fail calls.invalid(
      "{other.name} already has a record. If this is someone else, add a middle name or an initial.",
      field: "name",
    )
  }
}
