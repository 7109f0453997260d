// The chief's two decisions. Each sends what was on the screen, and the server has the last word.
import calls
import locale
import time { Date }
import widgets/dialog
import widgets/toasts
import ../../share/roster { Entry }
import ../../src/appointments { Appointment }

pub view AppointButton(entry: Entry, starts: Date, ...button) {
  live decision =
    calls.deciding_on(Appointment { candidate_id: entry.id, revision: entry.revision, starts })

  <button
    aria-label="Appoint {entry.name}"
    on.click={
      // Rows move up as they're appointed, so without this a double click could appoint two.
      detail = "They'll start on {locale.date(starts, :full)}."
      if await dialog.confirm("Appoint {entry.name}?", detail, accept: "Yes, appoint") {
        await Server.appointments.appoint(@decision.seen)
        toasts.show("{entry.name} is appointed.", kind: :success)
      }
    }
    ...
  >
    "Appoint"
  </button>
}

pub view TakeBackButton(entry: Entry) {
  live decision = calls.deciding_on(entry.revision)

  <button
    class="ghost"
    aria-label="Take back {entry.name}'s seat"
    on.click={
      (question, detail) = ("Take back {entry.name}'s seat?", "They'll stay on the list.")
      if await dialog.confirm(question, detail, accept: "Take it back", is_destructive: true) {
        await Server.appointments.take_back(entry.id, @decision.seen)
      }
    }
  >
    "Take back seat"
  </button>
}
