// What the claims about a correction mean. None of this is ever run.
import ../share/readiness { Pass }
import ./corrections { Correction }
import ./state { Candidate, State }

spec fn is_misdated(correction: Correction, pass: Pass) -> Bool {
  pass.check_id == correction.check_id and pass.passed_on == correction.recorded_on
}

pub spec fn is_affected(correction: Correction, candidate: Candidate) -> Bool {
  candidate.status is :waiting | :appointed
    and any pass in candidate.passes { is_misdated(correction, pass) }
}

pub spec fn affected_ids(db: State, correction: Correction) -> List<Text> {
  db.candidates.entries().filter(it => is_affected(correction, it.1)).map(it => it.0)
}

// The right date takes the place of the one on record, unless they had it. The rest is as it was.
pub spec fn is_corrected(correction: Correction, was: [Pass], now: [Pass]) -> Bool {
  // This spares the proof of `corrections.save` from going by the counts.
  claim if result {
    every pass: Pass {
      if pass.check_id != correction.check_id
          or (pass.passed_on != correction.recorded_on and pass.passed_on != correction.passed_on) {
        now.has(pass) == was.has(pass)
      }
    }
  }

  every pass: Pass {
    times = was.count(it => it == pass)
    now.count(it => it == pass)
      == if pass.check_id == correction.check_id and pass.passed_on == correction.passed_on {
        max(times, 1)
      } else if is_misdated(correction, pass) {
        0
      } else {
        times
      }
  }
}

// Those people's passes are corrected, and everyone else's record is untouched.
pub spec fn are_corrected(
  before: State,
  after: State,
  correction: Correction,
  ids: [Text],
) -> Bool {
  every id: Text {
    if ids.has(id) {
      before.candidates.row(id) is some(was)
        and after.candidates.row(id) is some(now)
        and now.name == was.name
        and now.status == was.status
        and is_corrected(correction, was.passes, now.passes)
    } else {
      identical(after.candidates.row(id), before.candidates.row(id))
    }
  }
}

pub spec fn has_no_repeats(ids: [Text]) -> Bool {
  every i in 0..ids.size {
    every j in 0..i { ids[i] != ids[j] }
  }
}

pub spec fn have_one_more_line(before: State, after: State, ids: [Text]) -> Bool {
  every id: Text {
    after.history.count_in(:under(id))
      == before.history.count_in(:under(id)) + if ids.has(id) { 1 } else { 0 }
  }
}
