// Who did what, and when.
import fields
import text_search
import time { Date }
import zone
import extra/data_table { Query, ServerPage }
import server/backend { Tx, User }
import ./access
import ./account
import ./state { Candidate, Event, State }

// `candidate` is "" for a change to the academy, its checks or an account.
pub data Line {
  key id: Text,
  at: Moment,
  who: Text,
  candidate_id: Text,
  candidate: Text,
  text: Text,
}

pub Line is fields.Fields

pub fn record(edit db: State, edit tx: Tx, text: Str, candidate_id: Str = "") {
  db.history.insert((candidate_id, tx.new_id()), Event { at: tx.now, user_id: tx.user_id, text })
}

// Every change to a candidate is saved by this, so that it's in their history.
pub fn save_candidate(edit db: State, edit tx: Tx, id: Str, candidate: Candidate, text: Str) {
  revision = tx.new_id()
  db.history.insert((id, revision), Event { at: tx.now, user_id: tx.user_id, text })
  db.candidates.put(id, Candidate { ..candidate, revision })
}

// A date as it's written in the history and in refusals.
pub fn date_text(day: Date) -> Text { zone.format("%b %-d, %Y", day.start_of_day()) }

// Gives the newest first.
export query page(user: User, db: State, query: Query) -> ServerPage<Line> {
  words = query.search_words()
  var lines = access.history(db, user).map(((key, event)) => to_line(db, user, key, event))
  lines.retain(line => {
    words.all(word => text_search.contains("{line.who} {line.candidate} {line.text}", word))
  })

  query.page_of(lines)
}

pub fn lines_about(db: State, user: User, candidate_id: Str) -> List<Line> {
  access.history_of(db, user, candidate_id).map(((key, event)) => to_line(db, user, key, event))
}

fn to_line(db: State, user: User, key: (Text, Text), event: Event) -> Line {
  (candidate_id, id) = key
  candidate: Text = if candidate_id == "" {
    ""
  } else {
    access.candidate(db, user, candidate_id, :look).name
  }

  who = account.name_of(db, event.user_id)
  Line { id, at: event.at, who, candidate_id, candidate, text: event.text }
}
