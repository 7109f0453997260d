// Importing candidates and their passes from a spreadsheet.
import calls { Seen }
import server/backend { Now, Tx, User }
import ./access
import ./candidates { save_contact }
import ./history { save_candidate }
import ./import_claims {
  has_listed_details, has_listed_passes, has_listed_people, is_applied, is_new_to, only_adds,
  undoes_no_correction,
}
import ./import_preview { Change, Preview, preview_of }
import ./passes
import ./state { Candidate, Contact, State }
import ./write_claims { edits_are_allowed, has_new_line, history_is_added_to, recruit_count }

// A mutation could take the file as an Upload, but its reply would be saved.
export query preview(user: User, db: State, now: Now, file: List<u8>) -> Preview {
  preview_of(db, user, now, file)
}

// `seen` is what the preview showed. Returns the history's line for the import, if it has one.
export mutation confirm(
  user: User,
  edit db: State,
  edit tx: Tx,
  file: List<u8>,
  seen: Seen<List<Change>>,
) -> Text? {
  // A preview that's made now has no problem, and would save just what was seen.
  claim if succeeds and preview_of(old db, user, tx.now, file) returns fresh {
    fresh.findings.problems.is_empty()
      and fresh.findings.additions.map(it => it.change) == seen.value
  }

  claim if succeeds { only_adds(old db, db) }
  claim if succeeds { undoes_no_correction(old db, db) }
  claim if succeeds {
    has_listed_people(old db, db, seen.value)
      and has_listed_passes(old db, db, seen.value)
      and has_listed_details(old db, db, seen.value)
  }

  // With nothing new, there isn't even a line in the history.
  claim if seen.value.is_empty() { identical(db, old db) }

  // These spare the proofs of `State.rules` from following the import's last line.
  claim if succeeds { history_is_added_to(old db, db, old tx.user_id) }
  claim if succeeds { edits_are_allowed(old db, db, (old db).today(old tx.now)) }
  claim if succeeds { recruit_count(db) == recruit_count(old db) }

  found = preview_of(db, user, tx.now, file).findings
  if not found.problems.is_empty() {
    fail calls.invalid("That file has problems, so nothing was imported.").with_code("has_problems")
  }

  changes = found.additions.map(it => it.change)
  seen.check_unchanged(changes, message: "What that file would save has changed.")
  if changes.is_empty() { return none }

  save_changes(edit db, edit tx, user, changes)
  line = summary(changes)
  history.record(edit db, edit tx, line)
  line
}

fn save_changes(edit db: State, edit tx: Tx, user: User, changes: [Change]) {
  proved require every change in changes { is_new_to(db, db.today(tx.now), change) }
  claim if succeeds { only_adds(old db, db) }
  claim if succeeds { has_listed_people(old db, db, changes) }
  claim if succeeds { has_listed_passes(old db, db, changes) }
  claim if succeeds { has_listed_details(old db, db, changes) }

  // These are for the proofs of `State.rules`.
  claim if succeeds { edits_are_allowed(old db, db, (old db).today(tx.now)) }
  claim if succeeds { history_is_added_to(old db, db, tx.user_id) }
  claim if succeeds { recruit_count(db) == recruit_count(old db) }

  for done, change in changes {
    invariant only_adds(old db, db)
    invariant has_listed_people(old db, db, changes[..done])
    invariant has_listed_passes(old db, db, changes[..done])
    invariant has_listed_details(old db, db, changes[..done])
    invariant edits_are_allowed(old db, db, (old db).today(tx.now))
    invariant history_is_added_to(old db, db, tx.user_id)
    invariant recruit_count(db) == recruit_count(old db)

    _ = save_change(edit db, edit tx, user, change)
  }
}

// Returns the candidate's id.
fn save_change(edit db: State, edit tx: Tx, user: User, change: Change) -> Text {
  claim tx.user_id == old tx.user_id and tx.now == old tx.now
  claim if succeeds { is_applied(old db, db, result, change) }
  claim if succeeds {
    db.candidates.differs_only_at((old db).candidates, result)
      and db.contacts.differs_only_at((old db).contacts, result)
      and db.candidates.size()
        == (old db).candidates.size() + if change.who is :new(_) { 1 } else { 0 }
  }

  claim if succeeds { history_is_added_to(old db, db, tx.user_id) }
  claim if succeeds { has_new_line(old db, db, result) }
  claim if succeeds { recruit_count(db) == recruit_count(old db) }

  lines = news_of(db, user, change).map(news => "{news} (imported)")
  (id, candidate, contact) = match change.who {
    :new(name) => {
      new_id = tx.new_id()
      if db.candidates.has(new_id) { panic("a new id is in use") }
      (new_id, Candidate { name }, Contact { phone: "", email: "" })
    }
    :saved(saved_id) => (
      saved_id,
      access.candidate(db, user, saved_id, :recruit),
      access.contact(db, user, saved_id) else panic("every candidate has a contact"),
    )
  }

  with_passes = Candidate { ..candidate, passes: candidate.passes + change.passes }

  // This is the one write that could change `recruit_count`, and it doesn't, since the record keeps
  // its seat or its lack of one. The two steps say so, which only makes the proof quicker.
  prove (with_passes.status is :appointed) == (db.candidates.row(id)?.status == :appointed)
  save_candidate(edit db, edit tx, id, with_passes, lines[0])
  prove recruit_count(db) == recruit_count(old db)
  record_lines(edit db, edit tx, id, lines[1..])
  save_contact(edit db, id, Contact {
    phone: if change.phone == "" { contact.phone } else { change.phone },
    email: if change.email == "" { contact.email } else { change.email },
  })

  id
}

fn record_lines(edit db: State, edit tx: Tx, id: Str, lines: [Text]) {
  claim history_is_added_to(old db, db, tx.user_id)

  for line in lines {
    invariant history_is_added_to(old db, db, tx.user_id)

    history.record(edit db, edit tx, line, candidate_id: id)
  }
}

// Observers read these, so they don't give the details.
fn news_of(db: State, user: User, change: Change) -> List<Text> {
  var news = List<Text>()
  if change.who is :new(_) {
    news.push("Added to the list")
  } else {
    if change.phone != "" { news.push("Filled in their phone number") }
    if change.email != "" { news.push("Filled in their email address") }
  }

  news + change.passes.map(pass => {
    passes.news_of(access.find_check(db, user, pass.check_id, :recruit), pass.passed_on)
  })
}

fn summary(changes: [Change]) -> Text {
  on_record = changes.filter(change => change.who is :saved(_))
  people = (changes.size - on_record.size).with_noun("new candidate", "new candidates")
  new_passes = changes.sum(change => change.passes.size).with_noun("new pass", "new passes")
  details = on_record.count(it => it.phone != "") + on_record.count(it => it.email != "")
  "Imported {people}, {new_passes} and {details.with_noun("filled-in detail", "filled-in details")}"
}
