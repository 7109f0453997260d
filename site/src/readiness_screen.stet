// The first screen shows who will be fully qualified on the start date.
import icons { Icon }
import widgets/tabs
import ../../share/roster { Roster, Verdict }
import ../../src/academy
import ../../src/account
import ./academy_form { NoAcademy }
import ./candidate_form { NewCandidate }
import ./correction_form { CorrectionForm }
import ./layout { Shell }
import ./pass_forms { TestDayForm }
import ./readiness_table { ReadinessTable }
import ./warnings { Warnings }
import ./wording

// With no `group`, it shows everyone who hasn't withdrawn.
view ReadinessScreen(edit group: Verdict? = none) at "/" in Shell {
  live me = await Server.account.me()
  live roster = await Server.academy.roster()

  if @roster is some(roster) {
    <Heading roster={roster} may_recruit={@me.may_recruit}/>
    <Warnings roster={roster}/>
    <Totals roster={roster}/>
    <Groups roster={roster} group={edit @group}/>
  } else {
    <NoAcademy may_command={@me.may_command}/>
  }
}

view Heading(roster: Roster, may_recruit: Bool) {
  var is_adding = false
  var is_recording = false
  var is_correcting = false

  <header>
    <hgroup>
      <h1>"Who's ready for {roster.academy.name}"</h1><p>{wording.start_line(roster)}</p>
    </hgroup>
    if may_recruit {
      <div class="row">
        <a class="button" href="/import"><Icon name={icons.file_up}/>"Import"</a>
        <button on.click={@is_adding = true}>
          <Icon name={icons.user_plus}/>"Add a candidate"
        </button>
        if not roster.checks.is_empty() and not roster.entries.is_empty() {
          <button on.click={@is_correcting = true}>
            <Icon name={icons.calendar_sync}/>"Correct a test day"
          </button>
          <button class="primary" on.click={@is_recording = true}>
            <Icon name={icons.check_check}/>"Record passes"
          </button>
        }
      </div>
    }
  </header>
  if @is_recording {
    <TestDayForm roster={roster} on.close={@is_recording = false}/>
  }
  if @is_correcting {
    <CorrectionForm checks={roster.checks} on.close={@is_correcting = false}/>
  }
  if @is_adding { <NewCandidate on.close={@is_adding = false}/> }
}

view Totals(roster: Roster) {
  live on_list = roster.entries.count(entry => entry.status.is_on_list())
  live only_ready_today = roster.entries.count(entry => {
    roster.is_ready_on(entry, roster.today) and roster.verdict(entry) is :needs_retake
  })

  <dl class="stats">
    <div class="ready">
      <dt>"Ready on {wording.short_date(roster.academy.starts, roster.today)}"</dt>
      <dd>{roster.count(:ready)}</dd>
      <dd>"of {@on_list} on the list"</dd>
    </div>
    <div class="needs_retake">
      <dt>"Need a retake"</dt>
      <dd>{roster.count(:needs_retake)}</dd>
      <dd>"{@only_ready_today} of them would qualify today"</dd>
    </div>
    <div>
      <dt>"Still testing"</dt>
      <dd>{roster.count(:still_testing)}</dd>
      <dd>"with a check yet to pass"</dd>
    </div>
    <div class="appointed">
      <dt>"Appointed"</dt>
      <dd>{roster.recruits().size}</dd>
      <dd>"of {roster.academy.seats.with_noun("seat", "seats")}"</dd>
    </div>
  </dl>
}

const groups: List<Verdict?> = [none, :ready, :needs_retake, :still_testing, :withdrawn]

view Groups(roster: Roster, edit group: Verdict?) {
  live shown = roster.entries.filter(entry => {
    if @group is some(verdict) {
      roster.verdict(entry) == verdict
    } else {
      entry.status.is_on_list()
    }
  })

  <div class="stack">
    <tabs.Tabs
      id="groups"
      aria-label="Groups"
      items={groups}
      selected={@group}
      on.select={@group = value}
    >
      view label(verdict) { {verdict?.label else "On the list"} }
    </tabs.Tabs>
    <tabs.Panel id="groups"><ReadinessTable roster={roster} entries={@shown}/></tabs.Panel>
  </div>
}
