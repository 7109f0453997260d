// Enrolling a class on its start date, and the classes that have been enrolled.
import calls
import locale
import ../../share/roster { Roster }
import ../../src/classes { Class, Roll }
import ./academy_form { PlanForm }
import ./forms { Buttons, FormDialog }

pub view EnrollButton(roster: Roster) {
  live recruit_ids = roster.recruits().map(entry => entry.id)
  live decision = calls.deciding_on(Roll {
    name: roster.academy.name,
    starts: roster.academy.starts,
    recruit_ids: @recruit_ids,
  })

  var is_asking = false

  <button class="primary" on.click={@is_asking = true}>"Enroll the class"</button>
  if @is_asking {
    <FormDialog title="Enroll {roster.academy.name}" on.close={@is_asking = false}>
      <p>
        "{@recruit_ids.size.with_noun("recruit", "recruits")} will leave the list for good. Everyone else will be judged by the next class's date, which you can move later."
      </p>
      <h3>"The next class"</h3>
      <PlanForm
        time_zone={roster.academy.time_zone}
        on.plan={
          await Server.classes.enroll(@decision.seen, value)
          @is_asking = false
        }
      >
        <Buttons submit="Enroll, and plan the next" on.cancel={@is_asking = false}/>
      </PlanForm>
    </FormDialog>
  }
}

pub view PastClasses(past: List<Class>) {
  if past.is_empty() { return }
  <section id="past">
    <h2>"Earlier classes"</h2>
    <ul class="list">
      for class in past {
        <li>
          <div>
            <strong>{class.name}</strong>
            <small>
              "Started {locale.date(class.started)}, with {class.recruits.size.with_noun("recruit", "recruits")}"
            </small>
            <p class="row">
              for recruit in class.recruits {
                <a href="/candidates/{recruit.id}">{recruit.name}</a>
              }
            </p>
          </div>
        </li>
      }
    </ul>
  </section>
}
