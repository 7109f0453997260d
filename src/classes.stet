// Once the start date has come, the chief enrolls the recruits and plans the next class. Everyone
// else stays on the list.
import calls { Seen }
import time { Date }
import server/backend { Tx, User }
import ../share/readiness { is_qualified, is_ready }
import ../share/roster { Academy }
import ./academy { may_be_planned, plan }
import ./access
import ./appointments { reasons_not_ready }
import ./history { date_text, save_candidate }
import ./roles { Role }
import ./state { PastClass, State }
import ./write_claims { history_is_added_to }

pub data Recruit { key id: Text, name: Text }
pub data Class { key id: Text, name: Text, started: Date, recruits: List<Recruit> }

// Gives the newest first.
export query past(user: User, db: State) -> List<Class> {
  access.past_classes(db, user).map(((id, class)) => Class {
    id,
    name: class.academy.name,
    started: class.academy.starts,
    recruits: class.recruit_ids.map(recruit_id => recruit(db, user, recruit_id)),
  })
}

fn recruit(db: State, user: User, id: Str) -> Recruit {
  Recruit { id, name: access.candidate(db, user, id, :look).name }
}

// What the chief was looking at.
pub data Roll { name: Text, starts: Date, recruit_ids: List<Text> }

spec fn is_up_to_date(roll: Roll, db: State, academy: Academy) -> Bool {
  roll.name == academy.name
    and roll.starts == academy.starts
    and roll.recruit_ids == db.recruit_ids()
}

spec fn are_recruits_ready(db: State, starts: Date) -> Bool {
  every id: Text {
    if db.candidates.row(id) is some(candidate) and candidate.status is :appointed {
      is_qualified(db.checks, candidate.passes, starts)
    }
  }
}

spec fn just_the_recruits_are_enrolled(before: State, after: State) -> Bool {
  every id: Text {
    if before.candidates.row(id) is some(was) and was.status is :appointed {
      after.candidates.row(id) is some(now) and now.status is :enrolled and now.passes == was.passes
    } else {
      after.candidates.row(id) == before.candidates.row(id)
    }
  }
}

// allow(mass-assignment): The chief sets every field of the next academy.
export mutation enroll(user: User, edit db: State, edit tx: Tx, seen: Seen<Roll>, next: Academy) {
  // From a screen that's up to date, the chief can enroll any class that's ready, once it has
  // begun.
  claim succeeds
    == (user.role >= Role.chief.rank()
      and (old db).academy is some(planned)
      and is_up_to_date(seen.value, old db, planned)
      and planned.starts <= (old db).today(old tx.now)
      and are_recruits_ready(old db, planned.starts)
      and may_be_planned(next, old tx.now))
  claim if succeeds { just_the_recruits_are_enrolled(old db, db) }

  // The class is saved with the date and the periods that it was judged by.
  claim if succeeds {
    db.academy == next and any class_id: Text {
      db.past_classes.row(class_id) is some(class)
        and class.academy == (old db).academy
        and class.checks == (old db).checks
        and class.recruit_ids == seen.value.recruit_ids
    }
  }

  academy = access.academy(db, user, :command)
  recruit_ids = db.recruit_ids()
  seen.check_unchanged(Roll { name: academy.name, starts: academy.starts, recruit_ids })
  if db.today(tx.now) < academy.starts {
    fail calls.invalid("{academy.name} doesn't start until {date_text(academy.starts)}.")
  }

  enroll_recruits(user, edit db, edit tx, academy)
  db.past_classes.insert(tx.new_id(), PastClass { academy, checks: db.checks, recruit_ids })
  plan(edit db, edit tx, next)
}

fn enroll_recruits(user: User, edit db: State, edit tx: Tx, academy: Academy) {
  require user.role >= Role.chief.rank()
  claim succeeds == are_recruits_ready(old db, academy.starts)
  claim if succeeds {
    just_the_recruits_are_enrolled(old db, db) and db.seats_taken() == 0
  }

  recruit_ids = db.recruit_ids()
  for done, id in recruit_ids {
    // Those who are done were ready, and are enrolled.
    invariant every other: Text {
      if recruit_ids[..done].has(other) {
        (old db).candidates.row(other) is some(was)
          and is_qualified(db.checks, was.passes, academy.starts)
          and db.candidates.row(other) is some(now)
          and now.status is :enrolled
          and now.passes == was.passes
          and now.name == was.name
          and now.removed_passes == was.removed_passes
          and now.former_names == was.former_names
      } else {
        db.candidates.row(other) == (old db).candidates.row(other)
      }
    }

    // The history only grows, so each event that's added here is new.
    invariant db.history.count_in(:under("")) >= (old db).history.count_in(:under(""))
    invariant history_is_added_to(old db, db, tx.user_id)

    var candidate = access.candidate(db, user, id, :command)
    if not is_ready(db.checks, candidate.passes, academy.starts) {
      reasons = reasons_not_ready(db, candidate, academy.starts)
      fail calls.invalid(
        "{candidate.name} can't be enrolled: {reasons}. Record their pass, or take back their seat."
      )
    }

    candidate.status = :enrolled
    save_candidate(edit db, edit tx, id, candidate, "Enrolled in {academy.name}")
  }
}
