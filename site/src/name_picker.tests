import ../../share/roster { Status }

fn on_record(people: [(Text, Status)]) -> List<Known> {
  people.map(((name, status)) => known(Entry { id: name, revision: "", name, status, passes: [] }))
}

// The server refuses such names today, so no scene can have them.
test "of two who were saved alike, a whole name means the one who is spelled that way" {
  twins = on_record([("Pat O'Brien", :withdrawn), ("Pat O’Brien", :waiting)])
  for name in ["Pat O'Brien", "Pat O’Brien"] { expect whose_name(twins, "{name} ")?.id == name }
  expect whose_name(twins, "pat o'brien")?.status == :waiting
}

test "an empty field doesn't name someone who was saved with an invisible name" {
  expect whose_name(on_record([("\u{200b}", :withdrawn)]), "") is none
}
