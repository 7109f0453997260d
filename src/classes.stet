// Once the start date has come, the chief enrolls the recruits and plans the next class. Everyone
// else stays on the list.
import calls { Seen }
import time { Date }
import server/backend { Tx, User }
import ../share/readiness { is_ready }
import ../share/roster { Academy, Status }
import ./academy { plan }
import ./access
import ./appointments { reasons_not_ready }
import ./history { date_text, save_candidate }
import ./state { PastClass, State }

pub data Recruit { key id: Text, name: Text }
pub data Class { key id: Text, name: Text, started: Date, recruits: List<Recruit> }

// Gives the newest first.
export query past(user: User, db: State) -> List<Class> {
  access.past_classes(db, user).map(((id, class)) => Class {
    id,
    name: class.academy.name,
    started: class.academy.starts,
    recruits: class.recruit_ids.map(recruit_id => recruit(db, user, recruit_id)),
  })
}

fn recruit(db: State, user: User, id: Str) -> Recruit {
  Recruit { id, name: access.candidate(db, user, id, :look).name }
}

// What the chief was looking at.
pub data Roll { name: Text, starts: Date, recruit_ids: List<Text> }

// allow(mass-assignment): The chief sets every field of the next academy.
export mutation enroll(user: User, edit db: State, edit tx: Tx, seen: Seen<Roll>, next: Academy) {
  academy = access.academy(db, user, :command)
  recruit_ids = db.candidates.all_with_key(it => it.status, Int(Status.appointed)).keys()
  seen.check_unchanged(Roll { name: academy.name, starts: academy.starts, recruit_ids })
  if db.today(tx.now) < academy.starts {
    fail calls.invalid("{academy.name} doesn't start until {date_text(academy.starts)}.")
  }

  for id in recruit_ids {
    // The history only grows, so each event that's added here is new.
    invariant every key: (Text, Text) {
      if (old db).history.row(key) is not none { db.history.row(key) is not none }
    }

    var candidate = access.candidate(db, user, id, :command)
    if not is_ready(db.checks, candidate.passes, academy.starts) {
      reasons = reasons_not_ready(db, candidate, academy.starts)
      fail calls.invalid(
        "{candidate.name} can't be enrolled: {reasons}. Record their pass, or take back their seat."
      )
    }

    candidate.status = :enrolled
    save_candidate(edit db, edit tx, id, candidate, "Enrolled in {academy.name}")
  }

  if db.seats_taken() != 0 { panic("every recruit has been enrolled") }
  db.past_classes.insert(tx.new_id(), PastClass { academy, checks: db.checks, recruit_ids })
  plan(edit db, edit tx, next)
}
