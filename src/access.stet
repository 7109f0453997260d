// Who may see and do what. Queries and mutations get their rows from these functions, and don't
// test the user themselves.
import calls
import server/backend { User }
import ./roles { Role }
import ./state { Candidate, State }

// Every account may view the list, since only the chief's invitation makes one.
pub table Right | least_role: Role | refusal: Str {
  look          | :observer        | "Only the department can see this."
  recruit       | :recruiter       | "Only a recruiter or the chief can do that."
  command       | :chief           | "Only the chief can do that."
}

pub fn may(user: User, right: Right) -> Bool { user.role >= right.least_role.rank() }

pub fn permit(user: User, right: Right) {
  if not may(user, right) { fail calls.forbidden(right.refusal) }
}

pub fn candidates(db: State, user: User) -> List<(Text, Candidate)> {
  permit(user, :look)
  db.candidates.all().to_list()
}
