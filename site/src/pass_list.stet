// One candidate's passes, check by check.
import icons { Icon }
import locale
import widgets/dialog
import ../../share/readiness { Check, Pass }
import ../../share/roster { Entry, Roster }
import ../../src/passes
import ./marks { StandingMark }
import ./pass_forms { PassForm }
import ./timeline

pub view PassList(roster: Roster, entry: Entry, may_edit: Bool) {
  <section>
    <div class="check-row"><h2>"Passes"</h2><timeline.Scale roster={roster}/></div>
    if roster.checks.is_empty() {
      <p class="empty">"The chief hasn't added any checks yet."</p>
    }
    <ul class="list passes">
      for check in roster.checks {
        <CheckRow roster={roster} entry={entry} check={check} may_edit={may_edit}/>
      }
    </ul>
  </section>
}

view CheckRow(roster: Roster, entry: Entry, check: Check, may_edit: Bool) {
  live recorded =
    entry.passes.filter(pass => pass.check_id == check.id).sorted_by(pass => pass.passed_on)
  var is_recording = false

  <li class="check-row" tabindex="-1">
    <div>
      <strong>{check.name}</strong>
      <small>
        "Valid for {check.period.describe()}" if not check.is_required { ", optional" }
      </small>
    </div>
    <div>
      <timeline.Track roster={roster} check={check} passes={@recorded}/>
      for pass in @recorded.reversed() key pass.passed_on {
        <PassLine entry={entry} check={check} pass={pass} may_edit={may_edit}/>
      }
    </div>
    <div class="row outcome">
      <StandingMark
        check={check}
        passes={entry.passes}
        starts={roster.academy.starts}
        today={roster.today}
      />
      if may_edit {
        <button
          class="small"
          aria-label="Record a pass for {check.name}"
          on.click={@is_recording = true}
        >
          <Icon name={icons.plus}/>"Record a pass"
        </button>
      }
    </div>
    if @is_recording {
      <PassForm entry={entry} check={check} today={roster.today} on.close={@is_recording = false}/>
    }
  </li>
}

view PassLine(entry: Entry, check: Check, pass: Pass, may_edit: Bool) {
  live day = locale.date(pass.passed_on)

  <p class="pass-line">
    <span>"Passed {@day}"</span>
    if may_edit {
      <button
        class="link"
        aria-label="Strike out {check.name} of {@day}"
        on.click={
          detail = "{entry.name}'s {check.name} of {@day} will no longer count."
          if await dialog.confirm(
            "Strike out this pass?",
            detail: detail,
            accept: "Strike it out",
            is_destructive: true,
          ) {
            await Server.passes.strike_out(entry.id, check.id, pass.passed_on)
          }
        }
      >
        "Strike out"
      </button>
    }
  </p>
}
