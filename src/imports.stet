// Importing candidates and their passes from a spreadsheet.
import calls { Seen }
import server/backend { Now, Tx, User }
import ./access
import ./candidates { save_contact }
import ./history { save_candidate }
import ./import_preview { Change, Preview, preview_of }
import ./passes
import ./state { Candidate, Contact, State }

// A mutation could take the file as an Upload, but its reply would be saved.
export query preview(user: User, db: State, now: Now, file: List<u8>) -> Preview {
  preview_of(db, user, now, file)
}

// `seen` is what the preview showed. Returns the history's line for the import, if it has one.
export mutation confirm(
  user: User,
  edit db: State,
  edit tx: Tx,
  file: List<u8>,
  seen: Seen<List<Change>>,
) -> Text? {
  found = preview_of(db, user, tx.now, file).findings
  if not found.problems.is_empty() {
    fail calls.invalid("That file has problems, so nothing was imported.").with_code("has_problems")
  }

  changes = found.additions.map(it => it.change)
  seen.check_unchanged(changes, message: "What that file would save has changed.")
  if changes.is_empty() { return none }

  for change in changes { save_change(edit db, edit tx, user, change) }
  line = summary(changes)
  history.record(edit db, edit tx, line)
  line
}

fn save_change(edit db: State, edit tx: Tx, user: User, change: Change) {
  lines = news_of(db, user, change).map(news => "{news} (imported)")
  (id, candidate, contact) = match change.who {
    :new(name) => {
      new_id = tx.new_id()
      if db.candidates.has(new_id) { panic("a new id is in use") }
      (new_id, Candidate { name }, Contact { phone: "", email: "" })
    }
    :saved(saved_id) => (
      saved_id,
      access.candidate(db, user, saved_id, :recruit),
      access.contact(db, user, saved_id) else panic("every candidate has a contact"),
    )
  }

  with_passes = Candidate { ..candidate, passes: candidate.passes + change.passes }
  save_candidate(edit db, edit tx, id, with_passes, lines[0])
  for line in lines[1..] { history.record(edit db, edit tx, line, candidate_id: id) }
  save_contact(edit db, id, Contact {
    phone: if change.phone == "" { contact.phone } else { change.phone },
    email: if change.email == "" { contact.email } else { change.email },
  })
}

// Observers read these, so they don't give the details.
fn news_of(db: State, user: User, change: Change) -> List<Text> {
  var news = List<Text>()
  if change.who is :new(_) {
    news.push("Added to the list")
  } else {
    if change.phone != "" { news.push("Filled in their phone number") }
    if change.email != "" { news.push("Filled in their email address") }
  }

  news + change.passes.map(pass => {
    passes.news_of(access.find_check(db, user, pass.check_id, :recruit), pass.passed_on)
  })
}

fn summary(changes: [Change]) -> Text {
  on_record = changes.filter(change => change.who is :saved(_))
  people = (changes.size - on_record.size).with_noun("new candidate", "new candidates")
  new_passes = changes.sum(change => change.passes.size).with_noun("new pass", "new passes")
  details = on_record.count(it => it.phone != "") + on_record.count(it => it.email != "")
  "Imported {people}, {new_passes} and {details.with_noun("filled-in detail", "filled-in details")}"
}
