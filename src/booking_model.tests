// Runs generated calls and passes on the server and on a plain model, which remembers every call
// and works out the row from those. Its days are numbers, and 0 is March 1.
import time { Date }
import server/scenarios { TestClient, kill, start, wait }
import ../share/period { date }
import ./academy { set_start }
import ./call_backs { call_about, Outcome }
import ./candidates { add_candidate }
import ./checks { set_up_academy }
import ./corrections { correct }
import ./main { play }
import ./passes { record_pass, strike_pass }

// Each of these counts from today.
type DaysAhead = Int where 0 <= it <= 2
type DaysAgo = Int where 0 <= it <= 2

type Step =
  | book(DaysAhead)
  | no_answer
  | leave_message
  | cancel
  | record(DaysAgo)
  | strike_out(DaysAgo)
  | correct(DaysAgo, DaysAgo)
  | next_day
  | crash

type Steps = List<Step> where it.size <= 12

// `newest_pass` is the newest that there was then.
data Call { outcome: Outcome, made_on: Int, newest_pass: Int }

const old_pass = -100

data Model { today: Int = 0, passes: List<Int> = [old_pass], calls: List<Call> = [] }

fn Model.newest_pass(self) -> Int { @passes.max() else panic("the old pass stays") }

fn Model.booked_day(self) -> Date? {
  at = try @calls.find_last_where(call => call.outcome is :booked(_) | :canceled)
  made = @calls[at]
  :booked(day) = made.outcome else return none
  is_replaced = @calls[at..].any(call => date_of(call.made_on) > day)
  is_taken = @passes.any(pass => pass > made.newest_pass and pass >= made.made_on)
  if is_replaced or is_taken { none } else { day }
}

fn Model.shown_outcome(self) -> Outcome? {
  call = try @calls.last()
  if @booked_day() is none and @newest_pass() > call.newest_pass { none } else { call.outcome }
}

fn date_of(day: Int) -> Date {
  date("2027-03-01").plus_days(day) else panic("it's on the calendar")
}

fn call_in_both(chief: TestClient, id: Str, edit model: Model, outcome: Outcome) {
  if outcome is :canceled and model.booked_day() is none {
    expect call_about(chief, id, outcome) fails e and e.message == "There's no booking to cancel."
    return
  }

  call_about(chief, id, outcome)
  model.calls.push(Call { outcome, made_on: model.today, newest_pass: model.newest_pass() })
}

fn step_in_both(chief: TestClient, id: Str, edit model: Model, step: Step) {
  today = model.today
  match step {
    :book(ahead) => call_in_both(chief, id, edit model, :booked(date_of(today + ahead)))
    :no_answer => call_in_both(chief, id, edit model, :no_answer)
    :leave_message => call_in_both(chief, id, edit model, :left_message)
    :cancel => call_in_both(chief, id, edit model, :canceled)
    :record(ago) => {
      record_pass(chief, id, "Fitness test", "{date_of(today - ago)}")
      model.passes.push(today - ago)
    }
    :strike_out(ago) => {
      strike_pass(chief, id, "Fitness test", "{date_of(today - ago)}")
      model.passes.retain(pass => pass != today - ago)
    }
    :correct(was_ago, ago) => {
      (from, to) = (today - was_ago, today - ago)
      if from == to or not model.passes.has(from) {
        expect correct(chief, "{date_of(from)}", "{date_of(to)}") fails e and e.kind is :invalid
        return
      }

      correct(chief, "{date_of(from)}", "{date_of(to)}")
      model.passes.retain(pass => pass != from)
      model.passes.push(to)
    }
    :next_day => {
      wait(24h)
      model.today += 1
    }
    :crash => {
      kill()
      start([])
    }
  }
}

fn run_both(steps: [Step]) {
  play(() => {
    // No pass lasts to this start, so the call-back is always there.
    chief = set_up_academy()
    set_start(chief, "2028-03-01")
    cy = add_candidate(chief, "Cy Dunn")
    record_pass(chief, cy, "Fitness test", "{date_of(old_pass)}")

    var model = Model {}
    for step in steps {
      step_in_both(chief, cy, edit model, step)
      shown = chief.send(Server.call_backs.list())[0].last_call
      expect (shown?.booking?.day, shown?.outcome) == (model.booked_day(), model.shown_outcome())
    }
  })
}

test "a call-back's booking and last call agree with a plain model" (steps: Steps) with scenarios {
  set_time_limit(5m)
  run_both(steps)
}

test "they agree on a booking that's hidden by a wrong pass, restored, missed and canceled"
    with scenarios {
  run_both([
    :cancel, :book(1), :record(0), :cancel, :no_answer, :strike_out(0), :next_day, :leave_message,
    :crash, :next_day, :no_answer, :cancel, :book(0), :next_day, :cancel, :no_answer,
  ])
}

test "they agree on a pass that's corrected to either side of the day that a booking was made"
    with scenarios {
  run_both([
    :record(2), :book(2), :correct(2, 1), :correct(1, 0), :correct(0, 2), :cancel, :correct(2, 1),
    :correct(1, 2),
  ])
}
