// Putting candidates on the list.
import server/backend { Tx, User }
import ../share/roster { Name }
import ./access
import ./state { Candidate, State }

export query names(user: User, db: State) -> List<Text> {
  access.candidates(db, user).map(((_, candidate)) => Text(candidate.name))
}

// Returns the new candidate's id.
export mutation add(user: User, edit db: State, edit tx: Tx, name: Name) -> Text {
  access.permit(user, :recruit)
  id = tx.new_id()
  db.candidates.insert(id, Candidate { name })
  id
}
