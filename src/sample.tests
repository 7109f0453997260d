// A small department for the scenes. Its academy starts on May 3, and today is March 1.
import server/scenarios { TestClient }
import ./candidates { add_candidate, record_withdrawal }
import ./checks { set_up_academy }
import ./passes { record_pass }

// Each of the texts is a candidate's id.
pub data Sample {
  chief: TestClient,
  ana: Text,
  ben: Text,
  cy: Text,
  dee: Text,
  eli: Text,
  fay: Text,
  gus: Text,
}

pub fn sample_list() -> Sample {
  chief = set_up_academy()

  // These are ready. Gus's interview lasts to May 17, Ana's fitness test to August 9, and Ben's
  // to the start date itself.
  gus = add_tested(chief, "Gus Patel", fitness: "2027-01-20", interview: "2026-05-18")
  ana = add_tested(chief, "Ana Ruiz", fitness: "2027-02-10")
  ben = add_tested(chief, "Ben Cho", fitness: "2026-11-04")

  // Cy's fitness test ends a day too soon. Dee's interview has ended, and her fitness test lasts
  // to May 19.
  cy = add_tested(chief, "Cy Dunn", fitness: "2026-11-03")
  dee = add_tested(chief, "Dee Okafor", fitness: "2026-11-20", interview: "2026-02-10")

  // Eli has only passed the written exam, and Fay would be ready if she hadn't withdrawn.
  eli = add_candidate(chief, "Eli Marsh")
  record_pass(chief, eli, "Written exam", "2026-06-15")
  fay = add_tested(chief, "Fay Novak", fitness: "2026-11-10")
  record_withdrawal(chief, fay)
  Sample { chief, ana, ben, cy, dee, eli, fay, gus }
}

pub fn add_tested(
  user: TestClient,
  name: Str,
  fitness: Str,
  interview: Str = "2026-10-01",
) -> Text {
  id = add_candidate(user, name)
  record_pass(user, id, "Written exam", "2026-06-15")
  record_pass(user, id, "Fitness test", fitness)
  record_pass(user, id, "Interview", interview)
  id
}
