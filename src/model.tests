// Runs generated steps on the server and on a plain model. The rules say what a mutation mustn't
// do, and this shows that each accepts what it should, and saves what was asked.
//
// The model shares no code with the server. Its days are numbers, and 0 is March 1.
import calls { Seen }
import time { Date }
import server/scenarios { TestClient, kill, start, wait }
import ../share/period { date }
import ../share/readiness { Terms }
import ../share/roster { Academy, Status }
import ./academy { class_27, current_roster, moving }
import ./appointments { give_seat }
import ./candidates { add_candidate, as_seen, entry_of, put_back, record_withdrawal }
import ./checks { set_terms }
import ./classes { Roll }
import ./corrections { correct }
import ./main { play }
import ./passes { record_pass, strike_pass }
import ./people { the_chief }
import ./call_backs

type Who = ana | ben | cy
type Exam = written | fitness
type Day = Int where -1 <= it <= 3
type Days = Int where 1 <= it <= 3

type Step =
  | record(Who, Exam, Day)
  | strike_out(Who, Exam, Day)
  | correct(Exam, Day, Day)
  | withdraw(Who)
  | reinstate(Who)
  | appoint(Who)
  | take_back(Who)
  | move_start(Day)
  | set_terms(Exam, Days, Bool)
  | enroll(Day)
  | next_day
  | crash

type Steps = List<Step> where it.size <= 16

data Person { status: Status = :waiting, passes: List<(Exam, Int)> = [] }
data Rule { days: Int = 2, is_required: Bool = true }

data Model {
  today: Int = 0,
  starts: Int = 0,
  rules: List<Rule> = [Rule {}, Rule {}],
  people: List<Person> = [Person {}, Person {}, Person {}],
}

const seats = 2

fn Model.lacks(self, person: Person, exam: Exam) -> Bool {
  rule = @rules[Int(exam)]
  rule.is_required
    and not person.passes.any(
      ((passed, day)) => passed == exam and day <= @starts < day + rule.days
    )
}

fn Model.is_ready(self, person: Person) -> Bool {
  @rules.any(rule => rule.is_required) and not Exam.all.any(exam => @lacks(person, exam))
}

fn Model.is_called_back(self, person: Person, exam: Exam) -> Bool {
  has_passed = person.passes.any(((passed, day)) => passed == exam and day <= @starts)
  @lacks(person, exam)
    and (person.status is :appointed or (person.status is :waiting and has_passed))
}

fn Person.can_correct(self, exam: Exam, day: Int) -> Bool {
  @status is :waiting | :appointed and @passes.has((exam, day))
}

fn Model.allows(self, step: Step) -> Bool {
  recruits = @people.filter(person => person.status is :appointed)
  match step {
    :record(who, _, day) => day <= @today and @people[Int(who)].status is :waiting | :appointed
    :strike_out(who, _, _) | :withdraw(who) => @people[Int(who)].status is :waiting | :appointed
    :correct(exam, from, to) => {
      from != to and to <= @today and @people.any(person => person.can_correct(exam, from))
    }
    :reinstate(who) => @people[Int(who)].status is :withdrawn
    :appoint(who) => {
      person = @people[Int(who)]
      person.status is :waiting
        and @is_ready(person)
        and @today <= @starts
        and recruits.size < seats
    }
    :take_back(who) => @people[Int(who)].status is :appointed
    :move_start(day) => day >= @today or day == @starts
    :enroll(next) => @starts <= @today <= next and recruits.all(person => @is_ready(person))
    :set_terms(_, _, _) | :next_day | :crash => true
  }
}

fn Model.apply(edit self, step: Step) {
  match step {
    :record(who, exam, day) => {
      edit passes = @people[Int(who)].passes
      if not passes.has((exam, day)) { passes.push((exam, day)) }
    }
    :strike_out(who, exam, day) => @people[Int(who)].passes.retain(it => it != (exam, day))
    :correct(exam, from, to) => {
      for who in Who.all {
        if not @people[Int(who)].can_correct(exam, from) { continue }
        @apply(:strike_out(who, exam, from))
        @apply(:record(who, exam, to))
      }
    }
    :withdraw(who) => @people[Int(who)].status = :withdrawn
    :reinstate(who) | :take_back(who) => @people[Int(who)].status = :waiting
    :appoint(who) => @people[Int(who)].status = :appointed
    :move_start(day) => @starts = day
    :set_terms(exam, days, is_required) => @rules[Int(exam)] = Rule { days, is_required }
    :enroll(next) => {
      for edit person in @people {
        if person.status is :appointed { person.status = :enrolled }
      }

      @starts = next
    }
    :next_day => @today += 1
    :crash => {}
  }
}

fn date_of(day: Int) -> Date {
  date("2027-03-01").plus_days(day) else panic("it's on the calendar")
}

fn send(chief: TestClient, ids: [Text], step: Step) {
  match step {
    :record(who, exam, day) => record_pass(chief, ids[Int(who)], exam.name, "{date_of(day)}")
    :strike_out(who, exam, day) => strike_pass(chief, ids[Int(who)], exam.name, "{date_of(day)}")
    :correct(exam, from, to) => correct(chief, "{date_of(from)}", "{date_of(to)}", exam.name)
    :withdraw(who) => record_withdrawal(chief, ids[Int(who)])
    :reinstate(who) => put_back(chief, ids[Int(who)])
    :appoint(who) => give_seat(chief, ids[Int(who)])
    :take_back(who) => {
      id = ids[Int(who)]
      chief.send(Server.appointments.take_back(id, as_seen(chief, id)))
    }
    :move_start(day) => chief.send(moving(chief, "{date_of(day)}"))
    :set_terms(exam, length, is_required) => {
      set_terms(chief, Terms { name: exam.name, length, unit: :days, is_required })
    }
    :enroll(next) => {
      shown = current_roster(chief)
      recruit_ids = shown.recruits().map(entry => entry.id)
      roll = Roll { name: shown.academy.name, starts: shown.academy.starts, recruit_ids }
      chief.send(Server.classes.enroll(Seen.of(roll), Academy {
        ..shown.academy,
        starts: date_of(next),
      }))
    }
    :next_day => wait(24h)
    :crash => {
      kill()
      start([])
    }
  }
}

fn is_accepted(chief: TestClient, ids: [Text], step: Step) -> Bool {
  send(chief, ids, step) catch refusal {
    // A broken rule or a panic would be another kind.
    expect refusal.kind is :invalid
    return false
  }

  true
}

fn compare(chief: TestClient, ids: [Text], model: Model) {
  (list, call_backs) = (current_roster(chief), chief.send(Server.call_backs.list()))
  expect (list.today, list.academy.starts) == (date_of(model.today), date_of(model.starts))
  for i, person in model.people {
    entry = entry_of(chief, ids[i])
    expect entry.status == person.status
    expect list.entries.has(entry) == (person.status != :enrolled)
    expect (list.verdict(entry) is :ready)
      == (person.status is :waiting | :appointed and model.is_ready(person))
    for exam in Exam.all {
      check = list.checks[Int(exam)]
      saved = entry.passes.filter(pass => pass.check_id == check.id).map(pass => pass.passed_on)
      expect saved.sorted()
        == person.passes.filter(it => it.0 == exam).map(it => date_of(it.1)).sorted()
      times_listed = call_backs.count(it => it.entry == entry and it.check == check)
      expect times_listed == if model.is_called_back(person, exam) { 1 } else { 0 }
    }
  }
}

// So that a short run has something to undo: Ana has a seat, Ben is ready and Cy is halfway.
const opening: List<Step> = [
  :record(:ana, :written, 0),
  :record(:ana, :fitness, -1),
  :appoint(:ana),
  :record(:ben, :written, 0),
  :record(:ben, :fitness, 0),
  :record(:cy, :written, -1),
]

fn run_both(steps: [Step]) {
  play(() => {
    chief = the_chief()
    chief.send(Server.academy.plan_first(Academy { ..class_27(), starts: date_of(0), seats }))
    for exam in Exam.all {
      chief.send(Server.checks.add(Terms { name: exam.name, length: 2, unit: :days }))
    }

    ids = Who.all.map(who => add_candidate(chief, who.name))
    var model = Model {}
    for step in opening + steps {
      is_allowed = model.allows(step)
      expect is_accepted(chief, ids, step) == is_allowed
      if is_allowed { model.apply(step) }
      compare(chief, ids, model)
    }
  })
}

test "the server agrees with a plain model" (steps: Steps) with scenarios {
  set_time_limit(5m)
  run_both(steps)
}

test "they agree on a class that fills up, is delayed, retests and is enrolled late"
    with scenarios {
  run_both([
    :record(:cy, :fitness, 0), :appoint(:ben), :appoint(:cy), :withdraw(:ben), :appoint(:cy),
    :reinstate(:ben), :move_start(1), :enroll(3), :next_day, :enroll(3), :record(:ana, :fitness, 1),
    :next_day, :record(:cy, :written, 2), :enroll(3), :take_back(:cy), :appoint(:ben), :crash,
    :enroll(3), :withdraw(:ana),
  ])
}

test "they agree on corrections that merge passes, unready a recruit and pass over who has left"
    with scenarios {
  run_both([
    :correct(:written, 0, 0), :correct(:written, 0, 1), :correct(:fitness, 1, 0),
    :record(:cy, :written, 0), :correct(:written, -1, 0), :withdraw(:ben),
    :correct(:fitness, 0, -1), :correct(:written, 0, -1), :reinstate(:ben), :move_start(1),
    :next_day, :enroll(3), :correct(:written, -1, 1), :correct(:fitness, -1, 1), :enroll(3),
    :correct(:written, 1, 0), :correct(:fitness, 1, 0),
  ])
}
