import tasks
import server/scenarios { TestClient, kill, start }
import ../share/period { date }
import ./academy { current_roster, set_start }
import ./appointments { appointing, give_seat }
import ./call_backs { call_about }
import ./candidates { add_candidate, editing, entry_of, put_back, record_withdrawal }
import ./checks { check_named, set_up_academy }
import ./classes { enrolling }
import ./history { history_lines }
import ./imports { import_lines }
import ./main { play }
import ./passes { days_passed, record_pass, strike_pass }
import ./people { observer, recruiter }
import ./sample { add_tested }

with scenarios

// Ana has a seat and Ben is ready, both by a fitness test of November 4. Cy's and Dee's is from the
// day before, and so ends a day too soon.
pub data FourRecords {
  chief: TestClient,
  rita: TestClient,
  ana: Text,
  ben: Text,
  cy: Text,
  dee: Text,
}

pub fn four_records() -> FourRecords {
  chief = set_up_academy()
  ana = add_tested(chief, "Ana Ruiz", fitness: "2026-11-04", interview: "2026-11-03")
  ben = add_tested(chief, "Ben Cole", fitness: "2026-11-04", interview: "2026-11-03")
  cy = add_tested(chief, "Cy Dunn", fitness: "2026-11-03", interview: "2026-11-03")
  dee = add_candidate(chief, "Dee Okafor")
  import_lines(
    chief,
    "Name,Written exam,Fitness test,Interview\nDee Okafor,6/15/26,11/3/26,11/3/26",
  )
  give_seat(chief, ana)
  FourRecords { chief, rita: recruiter("Rita"), ana, ben, cy, dee }
}

pub fn of_fitness(user: TestClient, from: Str, to: Str) -> Correction {
  check_id = check_named(user, "Fitness test").id
  Correction { check_id, recorded_on: date(from), passed_on: date(to) }
}

fn preview_of(user: TestClient, from: Str, to: Str) -> Preview {
  user.send(Server.corrections.preview(of_fitness(user, from, to)))
}

// Each name, with whether they're ready now and whether they would be.
fn named(user: TestClient, from: Str, to: Str) -> List<(Text, Bool, Bool)> {
  preview_of(user, from, to).people.map(it => (it.name, it.is_ready, it.would_be_ready))
}

test "a preview names whoever has that pass, typed or imported, and what it would do to them" {
  play(() => {
    FourRecords { rita, cy, .. } = four_records()
    expect named(rita, "2026-11-03", "2026-11-04")
      == [("Cy Dunn", false, true), ("Dee Okafor", false, true)]
    expect named(rita, "2026-11-04", "2026-11-02")
      == [("Ana Ruiz", true, false), ("Ben Cole", true, false)]

    record_pass(rita, cy, "Fitness test", "2026-11-04")
    expect named(rita, "2026-11-03", "2026-11-04")
      == [("Cy Dunn", true, true), ("Dee Okafor", false, true)]
    expect named(rita, "2026-11-03", "2026-11-01")
      == [("Cy Dunn", true, true), ("Dee Okafor", false, false)]
  })
}

fn refusal_of(user: TestClient, from: Str, to: Str) -> Text? {
  shown = preview_of(user, from, to) catch e { return e.message }
  shown.refusal
}

// The date on record, the right date, and why that's refused.
pub const refusals: List<(Text, Text, Text)> = [
  ("2026-11-03", "2026-11-03", "The two dates are the same."),
  ("2026-11-05", "2026-11-06", "There's no Fitness test pass of Nov 5, 2026 to correct."),
  ("2026-11-03", "2027-03-02", "That day hasn't come yet. Today is Mar 1, 2027."),
  ("2026-11-03", "0026-11-04", "Enter the year in four digits."),
  ("2026-11-03", "1026-11-04", "A pass can't be from before 1900. Check the year."),
  ("2026-11-03", "1899-12-31", "A pass can't be from before 1900. Check the year."),
]

test "a preview is refused with the reason, and to an observer" {
  play(() => {
    rita = four_records().rita
    for (from, to, reason) in refusals { expect refusal_of(rita, from, to) == reason }

    expect preview_of(observer("Olu"), "2026-11-03", "2026-11-04") fails e and e.kind is :forbidden
  })
}

// Ana is enrolled and Ben has withdrawn, and Cy has their pass of November 4 too.
pub fn with_two_gone() -> FourRecords {
  records = four_records()
  record_pass(records.rita, records.cy, "Fitness test", "2026-11-04")
  record_withdrawal(records.rita, records.ben)
  set_start(records.chief, "2027-03-01")
  records.chief.send(enrolling(records.chief))
  records
}

test "a preview names those who have withdrawn or been enrolled apart from the rest" {
  play(() => {
    FourRecords { rita, cy, .. } = with_two_gone()
    shown = preview_of(rita, "2026-11-04", "2026-11-05")
    expect shown.people.map(it => it.name) == ["Cy Dunn"]
    expect shown.left_alone.map(it => "{it.name}: {it.status.name}")
      == ["Ana Ruiz: enrolled", "Ben Cole: withdrawn"]

    record_withdrawal(rita, cy)
    expect refusal_of(rita, "2026-11-04", "2026-11-05")
      == "Everyone with the Fitness test pass of Nov 4, 2026 has withdrawn or been enrolled, so there's none to correct."
  })
}

// The call that saves a correction, from a preview that's made now.
fn correcting(
  user: TestClient,
  from: Str,
  to: Str,
  check_name: Str = "Fitness test",
) -> calls.ExportCall<()> {
  check_id = check_named(user, check_name).id
  correction = Correction { check_id, recorded_on: date(from), passed_on: date(to) }
  ids = user.send(Server.corrections.preview(correction)).people.map(it => it.id)
  Server.corrections.save(correction, Seen.of(ids))
}

pub fn correct(user: TestClient, from: Str, to: Str, check_name: Str = "Fitness test") {
  user.send(correcting(user, from, to, check_name))
}

fn fitness_ends(user: TestClient, id: Str) -> Date? {
  check_named(user, "Fitness test")
    .standing(entry_of(user, id).passes, date("2027-05-03"))
    .last_day()
}

test "a correction moves that day's passes and no others, with a line for each person" {
  play(() => {
    FourRecords { rita, ana, ben, cy, dee, .. } = four_records()
    (earlier, others) = (history_lines(rita), [entry_of(rita, ana), entry_of(rita, ben)])
    correct(rita, "2026-11-03", "2026-11-04")
    kill()
    start([])
    for id in [cy, dee] {
      expect days_passed(rita, id) == ["2026-11-04"]
      expect fitness_ends(rita, id) == date("2027-05-03")
      expect days_passed(rita, id, "Interview") == ["2026-11-03"]
    }

    expect current_roster(rita).count(:ready) == 4
    expect rita.send(Server.call_backs.list()).is_empty()
    expect [entry_of(rita, ana), entry_of(rita, ben)] == others
    expect history_lines(rita)
      == earlier + [
        "Rita|Cy Dunn|Corrected the Fitness test pass of Nov 3, 2026 to Nov 4, 2026",
        "Rita|Dee Okafor|Corrected the Fitness test pass of Nov 3, 2026 to Nov 4, 2026",
      ]
  })
}

test "a recruit who stops being ready keeps their seat, and an old screen can't appoint" {
  play(() => {
    FourRecords { chief, rita, ana, ben, .. } = four_records()
    old_screen = appointing(chief, ben)
    correct(rita, "2026-11-04", "2026-11-02")
    expect [ana, ben].all(id => fitness_ends(rita, id) == date("2027-05-01"))
    expect entry_of(rita, ana).status is :appointed
    expect chief.send(old_screen) fails e
      and e.message
        == "Ben Cole won't be ready on May 3, 2027: Fitness test is only good to May 1, 2027."

    // He's ready again, but the chief still has to look.
    correct(rita, "2026-11-02", "2026-11-04")
    expect chief.send(old_screen) fails e and e.code == "changed_elsewhere"
  })
}

test "someone who has a pass on the right date keeps it once, and gets one line" {
  play(() => {
    FourRecords { rita, cy, .. } = four_records()
    record_pass(rita, cy, "Fitness test", "2026-11-04")
    line_count = rita.send(Server.candidates.profile(cy)).history.size
    correct(rita, "2026-11-03", "2026-11-04")
    expect days_passed(rita, cy) == ["2026-11-04"]
    expect rita.send(Server.candidates.profile(cy)).history.size == line_count + 1
  })
}

test "a booking outlasts a correction, and the correction back" {
  play(() => {
    FourRecords { rita, cy, .. } = four_records()
    call_about(recruiter("Sam"), cy, :booked(date("2027-03-10")))
    for (from, to, ends) in [
      ("2026-11-03", "2026-11-01", "2027-04-30"),
      ("2026-11-01", "2026-11-03", "2027-05-02"),
    ] {
      correct(rita, from, to)
      expect fitness_ends(rita, cy) == date(ends)
      row = rita.send(Server.call_backs.list()).first_where(it => it.entry.id == cy)
      expect row?.last_call?.booking?.day == date("2027-03-10")
    }
  })
}

test "nothing is saved if the people are no longer the same" {
  play(() => {
    (FourRecords { rita, ben, cy, dee, .. }, sam) = (four_records(), recruiter("Sam"))
    saving = correcting(rita, "2026-11-03", "2026-11-04")
    match each(0..5) {
      0 => strike_pass(sam, dee, "Fitness test", "2026-11-03")
      1 => record_pass(sam, ben, "Fitness test", "2026-11-03")
      2 => record_withdrawal(sam, cy)
      3 => correct(sam, "2026-11-03", "2026-11-05")
      else => {
        // There are still two of them.
        strike_pass(sam, dee, "Fitness test", "2026-11-03")
        record_pass(sam, ben, "Fitness test", "2026-11-03")
      }
    }

    before = (current_roster(rita), history_lines(rita))
    expect rita.send(saving) fails e and e.code == "changed_elsewhere"
    expect (current_roster(rita), history_lines(rita)) == before
  })
}

test "other changes don't stop a correction, and it doesn't undo them" {
  play(() => {
    (FourRecords { chief, rita, ben, cy, dee, .. }, sam) = (four_records(), recruiter("Sam"))
    saving = correcting(rita, "2026-11-03", "2026-11-04")
    _ = sam.send(editing(sam, dee, name: "Dee Abara", phone: "555-0199"))
    record_pass(sam, cy, "Fitness test", "2027-02-01")
    give_seat(chief, cy)
    record_withdrawal(sam, ben)
    _ = add_candidate(sam, "Eli Marsh")
    set_start(chief, "2027-06-01")

    rita.send(saving)
    expect days_passed(rita, cy) == ["2027-02-01", "2026-11-04"]
    expect days_passed(rita, dee) == ["2026-11-04"]
    expect entry_of(rita, cy).status is :appointed and entry_of(rita, dee).name == "Dee Abara"
  })
}

test "a correction that's refused saves nothing, and today can be the right date" {
  play(() => {
    (FourRecords { rita, cy, dee, .. }, olu) = (four_records(), observer("Olu"))
    before = (current_roster(rita), history_lines(rita))
    for (from, to, reason) in refusals {
      ids = [copy cy, copy dee].filter(id => days_passed(rita, id).has(from))
      expect rita.send(Server.corrections.save(of_fitness(rita, from, to), Seen.of(ids))) fails e
        and e.message == reason
    }

    expect olu.send(correcting(rita, "2026-11-03", "2026-11-04")) fails e and e.kind is :forbidden
    expect (current_roster(rita), history_lines(rita)) == before

    correct(rita, "2026-11-03", "2027-03-01")
    expect fitness_ends(rita, cy) == date("2027-08-31")
  })
}

test "a correction leaves alone those who have withdrawn or been enrolled" {
  play(() => {
    FourRecords { rita, ana, ben, cy, .. } = with_two_gone()
    gone = [entry_of(rita, ana), entry_of(rita, ben)]
    correction = of_fitness(rita, "2026-11-04", "2026-11-05")
    expect rita.send(Server.corrections.save(correction, Seen.of([ana, ben, cy]))) fails e
      and e.code == "changed_elsewhere"
    correct(rita, "2026-11-04", "2026-11-05")
    expect days_passed(rita, cy) == ["2026-11-03", "2026-11-05"]
    expect [entry_of(rita, ana), entry_of(rita, ben)] == gone

    // Once he's back, the same correction reaches him.
    put_back(rita, ben)
    correct(rita, "2026-11-04", "2026-11-05")
    expect days_passed(rita, ben) == ["2026-11-05"]
  })
}

test "of two recruiters who correct one day at once, just one is saved" {
  play(() => {
    FourRecords { rita, cy, dee, .. } = four_records()
    (users, days) = ([copy rita, recruiter("Sam")], ["2026-11-04", "2026-11-05"])
    savings = days.map(day => correcting(rita, "2026-11-03", day))
    replies = tasks.map_index(2, i => users[i].post_call(savings[i]).status())
    expect replies.count(status => status == 200) == 1

    winner = replies.find(200) else never
    expect [cy, dee].all(id => days_passed(rita, id) == [days[winner]])
    expect history_lines(rita).count(line => line.contains("|Corrected ")) == 2
  })
}

test "a correction is saved for all or for none, and once, through a crash or a failing disk" {
  set_time_limit(3m)
  play(() => {
    FourRecords { chief, cy, dee, .. } = four_records()
    earlier = history_lines(chief).size
    call = correcting(chief, "2026-11-03", "2026-11-04")
    same_call = chief.with_header("idempotency-key", "one")
    _ = simulate(() => same_call.post_call(call))
    expect days_passed(chief, cy) == days_passed(chief, dee)

    same_call.send(call)
    expect [cy, dee].all(id => days_passed(chief, id) == ["2026-11-04"])
    expect history_lines(chief).size == earlier + 2
  })
}
