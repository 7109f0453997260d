// Who has a seat in the academy, and who could be given one.
import ../../share/roster { Roster }
import ./appointment_buttons { AppointButton, TakeBackButton }
import ./marks { PersonRow, VerdictBadge }
import ./wording { by_name }

pub view Seats(roster: Roster, may_command: Bool) {
  live recruits = by_name(roster.recruits())
  live ready = by_name(
    roster.entries.filter(entry => entry.status is :waiting and roster.verdict(entry) is :ready)
  )
  live is_full = @recruits.size >= roster.academy.seats

  <label class="seats-taken">
    <span>"{@recruits.size} of {roster.academy.seats.with_noun("seat", "seats")} taken"</span>
    <progress value={@recruits.size} max={roster.academy.seats}></progress>
  </label>
  <div class="columns">
    <section id="recruits">
      <h2>"Appointed recruits"</h2>
      if @recruits.is_empty() { <p class="empty">"Nobody has been appointed yet."</p> }
      <ul class="list" tabindex="-1">
        for entry in @recruits {
          <PersonRow entry={entry} note={wording.outlook(roster, entry)}>
            <VerdictBadge verdict={roster.verdict(entry)}/>
            if may_command { <TakeBackButton entry={entry}/> }
          </PersonRow>
        }
      </ul>
    </section>
    <section id="ready">
      <h2>"Ready to appoint"</h2>
      if @ready.is_empty() {
        <p class="empty">"Nobody who's waiting will be ready on the day."</p>
      } else if @is_full {
        <p class="muted">"The class is full. These could fill a seat that comes free."</p>
      }
      <ul class="list" tabindex="-1">
        for entry in @ready {
          <PersonRow entry={entry} note={wording.outlook(roster, entry)}>
            if may_command and not @is_full and not roster.is_start_past() {
              <AppointButton entry={entry} starts={roster.academy.starts}/>
            }
          </PersonRow>
        }
      </ul>
    </section>
  </div>
}
