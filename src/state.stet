// What the server saves, and the rules that it follows. Rows are held in memory, and each change is
// synced to a log on disk before the reply is sent.
import server/members
import server/saved_state
import server/store
import ./roles { Role }

// A form shows the message that follows each `where`.
pub type Name = Text
  where not it.is_blank() and it.char_count() <= 100, "Enter a name of up to 100 characters."

pub data Candidate { name: Name }

pub type State {
  pub names: store.Table<Text, Name> = store.Table(),  // The users' names, by user id.
  pub candidates: store.Table<Text, Candidate> = store.Table(),
}

pub State is store.Tables

pub const database = saved_state.Database<State>.new()

// Users sign in with an email address that they've shown is theirs. Their session is in a cookie.
pub const store_options: saved_state.Options = saved_state.Options {
  members: members.Options {
    token_transport: :cookie,
    names: :confirmed_emails,
    // So that a chief who leaves can be removed by the next one.
    top_role: Role.chief.rank(),
  },
}

pub State is saved_state.Stored {
  keeps_members = true
  keeps_jobs = true
  staff_role = Role.chief.rank()  // The lowest rank for an export that takes `Staff`.

  // This runs after every change. If a rule is broken, nothing is saved.
  fn rules(before: State, after: State, edit tx: saved_state.Tx) {
    State { names, candidates } = after
    is_chief = tx.role >= Role.chief.rank()
    is_recruiter = tx.role >= Role.recruiter.rank()

    only_own_name = names.all_changes(before.names, (id, _, _) => id == tx.user_id)
    tx.guard_rule("only the chief can set someone else's name", only_own_name or is_chief)

    same_candidates = candidates.all_changes(before.candidates, (_, _, _) => false)
    kept_observers =
      tx.keeps_rule("an observer changes no candidate", is_recruiter or same_candidates)
    proved require kept_observers
  }
}
