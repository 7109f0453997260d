import ../../share/period { date }
import ../../share/roster { Academy, Status }

fn roster_of(people: [(Text, Status)]) -> Roster {
  today = date("2027-03-01")
  academy = Academy { name: "Class 27", starts: today, seats: 3, time_zone: "UTC" }
  entries =
    people.map(((name, status)) => Entry { id: name, revision: "", name, status, passes: [] })
  Roster { today, academy, checks: [], entries }
}

// The server refuses such names today, so no scene can have them.
test "of two who were saved alike, a whole name means the one who is spelled that way" {
  roster = roster_of([("Pat O'Brien", :withdrawn), ("Pat O’Brien", :waiting)])
  for name in ["Pat O'Brien", "Pat O’Brien"] { expect whose_name(roster, "{name} ")?.id == name }
  expect whose_name(roster, "pat o'brien")?.status == :waiting
}

test "an empty field doesn't name someone who was saved with an invisible name" {
  expect whose_name(roster_of([("\u{200b}", :withdrawn)]), "") is none
}
