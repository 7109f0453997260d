// What the claims about an import mean. None of this is ever run.
import time { Date }
import server/private_rows
import ../share/readiness { Pass }
import ../share/typed_text { could_be_name, name_key }
import ./import_preview { Change }
import ./state { Contact, State }
import ./write_claims { is_possible }

pub spec fn contact_of(db: State, id: Str) -> Contact? {
  stored = try db.contacts.row(id)
  copy try stored.read(private_rows.read_as(stored.owner))
}

pub spec fn is_former_name(db: State, name: Str) -> Bool {
  any id: Text {
    db.candidates.row(id) is some(saved)
      and any former in saved.former_names { name_key(former) == name_key(name) }
  }
}

// If it's for a record, that person is on the list, lacks all that it gives them, and has had none
// of those passes taken off.
pub spec fn is_new_to(db: State, today: Date, change: Change) -> Bool {
  (every pass in change.passes { is_possible(db, today, pass) })
    and (if change.who is :new(name) { could_be_name(name) and not is_former_name(db, name) })
    and if change.who is :saved(id) {
      db.candidates.row(id) is some(saved)
        and saved.status is :waiting | :appointed
        and (every pass in change.passes {
          not saved.passes.has(pass) and not saved.removed_passes.has(pass)
        })
        and contact_of(db, id) is some(contact)
        and (change.phone == "" or contact.phone.is_blank())
        and (change.email == "" or contact.email.is_blank())
    }
}

// One record has had one change made to it.
pub spec fn is_applied(before: State, after: State, id: Str, change: Change) -> Bool {
  if change.who is :new(_) {
    return before.candidates.row(id) is none and is_saved_as(after, id, change)
  }

  change.who == :saved(id)
    and before.candidates.row(id) is some(was)
    and after.candidates.row(id) is some(now)
    and now.name == was.name
    and now.status == was.status
    and identical(now.removed_passes, was.removed_passes)
    and identical(now.former_names, was.former_names)
    and (every pass: Pass {
      now.passes.has(pass) == (was.passes.has(pass) or change.passes.has(pass))
    })
    and contact_of(before, id) is some(had)
    and contact_of(after, id) is some(has)
    and has.phone == (if change.phone == "" { had.phone } else { change.phone })
    and has.email == (if change.email == "" { had.email } else { change.email })
}

// Nobody has lost anything.
pub spec fn only_adds(before: State, after: State) -> Bool {
  every id: Text {
    if before.candidates.row(id) is some(was) {
      after.candidates.row(id) is some(now)
        and now.name == was.name
        and now.status == was.status
        and (every pass in was.passes { now.passes.has(pass) })
        and if contact_of(before, id) is some(had) {
          contact_of(after, id) is some(has)
            and (had.phone.is_blank() or has.phone == had.phone)
            and (had.email.is_blank() or has.email == had.email)
        }
    }
  }
}

// Nobody has a pass back that was taken off their record, and nobody is new under a former name.
pub spec fn undoes_no_correction(before: State, after: State) -> Bool {
  every id: Text {
    if after.candidates.row(id) is some(now) {
      if before.candidates.row(id) is some(was) {
        every pass in was.removed_passes { now.passes.has(pass) == was.passes.has(pass) }
      } else {
        not is_former_name(before, now.name)
      }
    }
  }
}

// Each record has the passes that it had and those that are listed for it, and no others.
pub spec fn has_listed_passes(before: State, after: State, changes: [Change]) -> Bool {
  every id: Text {
    if before.candidates.row(id) is some(was) {
      after.candidates.row(id) is some(now) and every pass: Pass {
        now.passes.has(pass)
          == (was.passes.has(pass)
            or any change in changes { change.who == :saved(id) and change.passes.has(pass) })
      }
    }
  }
}

// Each record's phone and email are ones that are listed for it, or if none is, as they were.
pub spec fn has_listed_details(before: State, after: State, changes: [Change]) -> Bool {
  every id: Text {
    if before.candidates.row(id) is not none and contact_of(before, id) is some(had) {
      contact_of(after, id) is some(has)
        and ((any it in changes {
          it.who == :saved(id) and it.phone != "" and it.phone == has.phone
        })
          or (has.phone == had.phone
            and every it in changes { it.who != :saved(id) or it.phone == "" }))
        and ((any it in changes {
          it.who == :saved(id) and it.email != "" and it.email == has.email
        })
          or (has.email == had.email
            and every it in changes { it.who != :saved(id) or it.email == "" }))
    }
  }
}

// The new records are just the new candidates who are listed, one for each.
pub spec fn has_listed_people(before: State, after: State, changes: [Change]) -> Bool {
  after.candidates.size() == before.candidates.size() + changes.count(it => it.who is :new(_))
    and (every change in changes {
      if change.who is :new(_) {
        any id: Text {
          before.candidates.row(id) is none and is_saved_as(after, id, change)
        }
      }
    })
    and every id: Text {
      if before.candidates.row(id) is none and after.candidates.row(id) is not none {
        any change in changes { is_saved_as(after, id, change) }
      }
    }
}

pub spec fn is_saved_as(db: State, id: Str, change: Change) -> Bool {
  db.candidates.row(id) is some(saved)
    and change.who == :new(saved.name)
    and saved.status is :waiting
    and saved.passes == change.passes
    and contact_of(db, id) is some(contact)
    and contact.phone == change.phone
    and contact.email == change.email
}
