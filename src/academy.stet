// Planning the academy, and the list that's being recruited for it.
import calls { Edit, Seen }
import text_search
import tzdata
import server/backend { Now, Tx, User }
import ../share/roster { Academy, Roster }
import ../share/trial { Move }
import ../share/typed_text { tidy }
import ./access
import ./history { date_text }
import ./state { State }

// This is none until the chief has planned the first academy.
export query roster(user: User, db: State, now: Now) -> Roster? { access.roster(db, user, now) }

export query time_zones(_user: User, search: Text) -> List<Text> {
  typed = tidy(search).replace(" ", "_")
  var names = tzdata.names().filter(name => text_search.contains(name, typed))
  names.truncate(20)
  names
}

// allow(mass-assignment): The chief sets every field.
export mutation plan_first(user: User, edit db: State, edit tx: Tx, academy: Academy) {
  access.permit(user, :command)
  if db.academy is not none { fail calls.invalid("An academy has already been planned.") }
  plan(edit db, edit tx, academy)
}

// allow(mass-assignment): The chief sets every field.
export mutation update(user: User, edit db: State, edit tx: Tx, change: Edit<Academy>) -> Academy {
  saved = access.academy(db, user, :command)
  edited = change.over(saved)
  revise(edit db, edit tx, saved, edited)
  edited
}

// This is refused if it would now send back anyone other than those whom the chief was shown.
export mutation move_start(user: User, edit db: State, edit tx: Tx, seen: Seen<Move>) {
  saved = access.academy(db, user, :command)
  current = access.roster(db, user, tx.now) else panic("there's an academy")
  seen.check_unchanged(
    Move(current, seen.value.to),
    message: "The start date or the results have changed since you tried this date. Look again before you move it.",
  )
  revise(edit db, edit tx, saved, Academy { ..saved, starts: seen.value.to })
}

// Its time zone exists, and its start hasn't gone by there.
pub spec fn may_be_planned(academy: Academy, now: Moment) -> Bool {
  tzdata.load(academy.time_zone) is some(zone) and academy.starts >= zone.to_local(now).date
}

pub fn plan(edit db: State, edit tx: Tx, academy: Academy) {
  claim succeeds == may_be_planned(academy, old tx.now)

  check_time_zone(academy)
  db.academy = academy
  check_not_past(db, tx, academy)
  seats = academy.seats.with_noun("seat", "seats")
  history.record(
    edit db,
    edit tx,
    "Planned {academy.name} for {date_text(academy.starts)}, with {seats}",
  )
}

fn revise(edit db: State, edit tx: Tx, saved: Academy, edited: Academy) {
  if edited == saved { return }
  if edited.seats < db.seats_taken() {
    fail calls.invalid(
      "{db.seats_taken()} recruits already have seats. Take an appointment back first.",
      field: "seats",
    )
  }

  check_time_zone(edited)
  db.academy = edited
  if edited.starts != saved.starts { check_not_past(db, tx, edited) }
  history.record(edit db, edit tx, "Changed {saved.name}: {differences(saved, edited).join("; ")}")
}

fn check_time_zone(academy: Academy) {
  if tzdata.load(academy.time_zone) is none {
    fail calls.invalid("Choose a time zone from the list.", field: "time_zone")
  }
}

fn check_not_past(db: State, tx: Tx, academy: Academy) {
  if academy.starts < db.today(tx.now) {
    fail calls.invalid("That day has gone by. Choose today or a later one.", field: "starts")
  }
}

fn differences(saved: Academy, edited: Academy) -> List<Text> {
  var found = List<Text>()
  if edited.starts != saved.starts {
    found.push("start moved from {date_text(saved.starts)} to {date_text(edited.starts)}")
  }

  if edited.seats != saved.seats { found.push("seats from {saved.seats} to {edited.seats}") }
  if edited.name != saved.name { found.push("renamed {edited.name}") }
  if edited.time_zone != saved.time_zone { found.push("time zone now {edited.time_zone}") }
  found
}
