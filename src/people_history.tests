// Whatever a chief asks for, the history has to account for each difference in the list of people.
// `State.rules` can't see a role or a disabled account, so this is what checks those.
import extra/data_table { Query }
import server/scenarios { TestClient }
import ./history { Line }
import ./main { play }
import ./people { address_of, invited, Person, the_chief }
import ./roles { Role }

// Ann has accepted, and Sam hasn't. The chief's own account can't be changed.
type Who = ann | sam | tom | chief
type Alias = ann | sam | sammy

type Request = invite(Alias, Role) | withdraw | set_role(Role) | set_disabled(Bool)
type Requests = List<(Who, Request)> where it.size <= 10

fn account_of(chief: TestClient, who: Who) -> Person? {
  chief.send(Server.people.list()).first_where(it => it.email == address_of(who.name))
}

fn all_lines(chief: TestClient) -> List<Line> {
  chief.send(Server.history.page(Query { page_size: 100 })).rows
}

fn is_accepted(chief: TestClient, who: Who, request: Request) -> Bool {
  id = account_of(chief, who)?.id else "nobody"
  chief.send(match request {
    :invite(alias, role) => Server.people.invite(alias.name, address_of(who.name), role)
    :withdraw => Server.people.withdraw(id)
    :set_role(role) => Server.people.set_role(id, role)
    :set_disabled(is_disabled) => Server.people.set_disabled(id, is_disabled)
  }) catch refusal {
    // A broken rule or a panic would be another kind.
    expect refusal.kind is :invalid | :forbidden | :not_found
    return false
  }

  true
}

// The lines that would tell a reader how one became the other.
fn differences(before: Person?, after: Person?) -> List<Text> {
  now = after
    else return if before is some(gone) { ["Withdrew {gone.name}'s invitation"] } else { [] }
  was = before else return ["Invited {now.name} as {now.role.name}"]
  var lines = List<Text>()
  if now.name != was.name { lines.push("Changed {was.name}'s name to {now.name}") }
  if now.role != was.role {
    lines.push("Changed {now.name}'s role from {was.role.name} to {now.role.name}")
  }

  if now.is_disabled and not was.is_disabled { lines.push("Disabled {now.name}'s account") }
  if was.is_disabled and not now.is_disabled { lines.push("Enabled {now.name}'s account") }
  lines
}

fn check_history(requests: [(Who, Request)]) {
  play(() => {
    (chief, _) = (the_chief(), invited("ann", :recruiter))
    chief.send(Server.people.invite("sam", address_of("sam"), :observer))
    for (who, request) in requests {
      (before, old_lines) = (account_of(chief, who), all_lines(chief))
      is_invited = is_accepted(chief, who, request) and request is :invite(_, _)
      var expected = differences(before, account_of(chief, who))
      if is_invited and before is not none and request is :invite(alias, _) {
        expected.push("Invited {alias.name} again")
      }

      added = all_lines(chief).filter(line => not old_lines.has(line))
      expect added.map(line => line.text).sorted() == expected.sorted()
      expect added.all(line => line.who == "Chief")
      names = chief.send(Server.people.list()).map(person => person.name)
      expect Set.of(names).size == names.size
    }
  })
}

test "the history has each change to an account, and nothing else" (requests: Requests)
    with scenarios {
  set_time_limit(5m)
  check_history(requests)
}

test "that holds of a second invitation, of repeats and of refusals" with scenarios {
  check_history([
    (:sam, :invite(:sam, :observer)), (:sam, :invite(:sammy, :chief)),
    (:tom, :invite(:sammy, :chief)), (:tom, :invite(:sam, :recruiter)),
    (:ann, :invite(:ann, :chief)), (:ann, :withdraw), (:ann, :set_disabled(false)),
    (:ann, :set_disabled(true)), (:ann, :set_disabled(true)), (:ann, :set_role(:chief)),
    (:ann, :set_role(:chief)), (:sam, :set_disabled(true)), (:sam, :invite(:sammy, :observer)),
    (:sam, :withdraw), (:sam, :withdraw), (:sam, :set_role(:chief)), (:chief, :set_role(:observer)),
    (:chief, :set_disabled(true)),
  ])
}
