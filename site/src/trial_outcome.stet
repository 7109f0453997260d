// Who would be affected if the academy started on `day`.
import locale
import time { Date }
import ../../share/roster { Entry, Roster }
import ../../share/trial
import ./marks { PersonRow, SeatBadge }
import ./wording { by_name }

pub view Outcome(roster: Roster, day: Date) {
  live sent_back = trial.sent_back(roster, day)
  live behind = trial.further_behind(roster, day)
  live spared = trial.spared(roster, day)

  <dl class="stats" aria-live="polite">
    <div>
      <dt>"Ready on {wording.short_date(roster.academy.starts, roster.today)}, as planned"</dt>
      <dd>{roster.count(:ready)}</dd>
    </div>
    <div class="ready">
      <dt>"Ready on {wording.short_date(day, roster.today)}"</dt>
      <dd>{roster.count_ready_on(day)}</dd>
    </div>
    <div class="needs_retake"><dt>"Sent back"</dt><dd>{@sent_back.size}</dd></div>
    <div>
      <dt>"Of those, already appointed"</dt>
      <dd>{@sent_back.count(entry => entry.status is :appointed)}</dd>
    </div>
  </dl>
  <div class="columns">
    <section id="sent-back">
      <h2>"Sent back for retesting"</h2>
      if @sent_back.is_empty() {
        <p class="empty">"Everyone who's ready would still be ready."</p>
      }
      <People roster={roster} entries={@sent_back} day={day}/>
    </section>
    if not @behind.is_empty() {
      <section id="behind">
        <h2>"Not ready yet, and would lose another pass"</h2>
        <People roster={roster} entries={@behind} day={day}/>
      </section>
    }
    if not @spared.is_empty() {
      <section id="spared">
        <h2>"Ready only if it moves"</h2>
        <People roster={roster} entries={@spared} day={day}/>
      </section>
    }
  </div>
}

view People(roster: Roster, entries: List<Entry>, day: Date) {
  <ul class="list">
    for entry in by_name(entries) {
      <PersonRow entry={entry} note={losses(roster, entry, day)}>
        <SeatBadge status={entry.status}/>
      </PersonRow>
    }
  </ul>
}

fn losses(roster: Roster, entry: Entry, day: Date) -> Text {
  endings = trial.lost_checks(roster, entry, day).filter_map(check => {
    check.standing(entry.passes, day)
      .last_day()
      .map(last => "{check.name} ends {locale.date(last)}")
  })

  endings.join("; ")
}
