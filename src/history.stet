// Who did what, and when.
import fields
import text_search
import time { Date }
import zone
import extra/data_table { Query, ServerPage }
import server/backend { Tx, User }
import ./access
import ./account
import ./state { Candidate, Event, State }

// `candidate` is "" for a change to the academy or its checks.
pub data Entry {
  key id: Text,
  at: Moment,
  who: Text,
  candidate_id: Text,
  candidate: Text,
  text: Text,
}

pub Entry is fields.Fields

pub fn record(edit db: State, edit tx: Tx, text: Str) {
  db.history.insert(("", tx.new_id()), Event { at: tx.now, user_id: tx.user_id, text })
}

// Every change to a candidate is saved by this, so that it's in their history.
pub fn save_candidate(edit db: State, edit tx: Tx, id: Str, candidate: Candidate, text: Str) {
  revision = tx.new_id()
  db.history.insert((id, revision), Event { at: tx.now, user_id: tx.user_id, text })
  db.candidates.put(id, Candidate { ..candidate, revision })
}

// A date as it's written in the history and in refusals.
pub fn date_text(day: Date) -> Text { zone.format("%b %-d, %Y", day.start_of_day()) }

// Gives the newest first.
export query page(user: User, db: State, query: Query) -> ServerPage<Entry> {
  words = query.search_words()
  var entries = access.history(db, user).map(((key, event)) => entry(db, user, key, event))
  entries.retain(entry => {
    words.all(word => text_search.contains("{entry.who} {entry.candidate} {entry.text}", word))
  })

  query.page_of(entries)
}

fn entry(db: State, user: User, key: (Text, Text), event: Event) -> Entry {
  (candidate_id, id) = key
  candidate: Text = if candidate_id == "" {
    ""
  } else {
    access.candidate(db, user, candidate_id, :look).name
  }

  who = account.name_of(db, event.user_id)
  Entry { id, at: event.at, who, candidate_id, candidate, text: event.text }
}
