// What needs the chief's attention before the list can be relied on.
import locale
import ../../share/roster { Roster }
import ./wording { by_name }

pub view Warnings(roster: Roster) {
  live at_risk = by_name(roster.recruits().filter(entry => roster.verdict(entry) != :ready))

  if not @at_risk.is_empty() {
    <p class="alert danger">
      "Appointed, but no longer ready on the day: {locale.list(@at_risk.map(entry => entry.name))}."
    </p>
  }
  if not roster.checks.any(check => check.is_required) {
    <p class="alert warning">
      <span>
        "No check is required yet, so nobody can be ready. " <a href="/checks">"See the checks"</a>
      </span>
    </p>
  }
  if roster.is_start_past() {
    <p class="alert warning">
      "The start date has gone by, and passes are still judged by it. The chief can move it, or enroll this class and plan the next."
    </p>
  }
}
