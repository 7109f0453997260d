// Proves that no reply to an observer depends on a saved phone number or email address. Nothing
// calls this code. Add a function here for each new query that reads the State.
import calls { Edit, Seen }
import extra/data_table { Query }
import server/backend { Now, Tx, User }
import server/private_rows { Private }
import ./academy
import ./account
import ./call_backs
import ./candidates { Details }
import ./checks
import ./classes
import ./corrections { Correction }
import ./history
import ./import_preview { Change }
import ./imports
import ./roles { Role }
import ./state { Contact, State }

// Other contact details for one candidate.
pub data Swap { candidate_id: Text, contact: Contact }

type Outcome<T, E> = replied(T) | refused(E)

fn outcome<T: Owned, E: Owned>(db: State, ask: fn(State) -> T fails E) -> Outcome<T, E> {
  :replied(ask(db) catch refusal { return :refused(refusal) })
}

// Whether an observer gets the same reply, or the same refusal, before and after the swap.
fn is_hidden<T: Owned, E: Owned>(
  edit db: State,
  user: User,
  swap: Swap,
  ask: fn(State) -> T fails E,
) -> ProofOnly<Bool> {
  if user.role >= Role.recruiter.rank() { return proof_only(true) }
  before = outcome(db, ask)
  db.contacts.put(swap.candidate_id, Private(state.recruiting_office, swap.contact))
  after = outcome(db, ask)
  proof_only(identical(before, after))
}

pub fn hidden_from_profile(
  edit db: State,
  user: User,
  swap: Swap,
  now: Now,
  id: Text,
) -> ProofOnly<Bool> fails nothing {
  claim result

  is_hidden(edit db, user, swap, saved => candidates.profile(user, saved, now, id))
}

pub fn hidden_from_call_backs(edit db: State, user: User, swap: Swap, now: Now) -> ProofOnly<Bool>
    fails nothing {
  claim result

  is_hidden(edit db, user, swap, saved => call_backs.list(user, saved, now))
}

pub fn hidden_from_roster(edit db: State, user: User, swap: Swap, now: Now) -> ProofOnly<Bool>
    fails nothing {
  claim result

  is_hidden(edit db, user, swap, saved => academy.roster(user, saved, now))
}

pub fn hidden_from_history(edit db: State, user: User, swap: Swap, query: Query) -> ProofOnly<Bool>
    fails nothing {
  claim result

  is_hidden(edit db, user, swap, saved => history.page(user, saved, query))
}

pub fn hidden_from_past_classes(edit db: State, user: User, swap: Swap) -> ProofOnly<Bool>
    fails nothing {
  claim result

  is_hidden(edit db, user, swap, saved => classes.past(user, saved))
}

pub fn hidden_from_checks(edit db: State, user: User, swap: Swap) -> ProofOnly<Bool> fails nothing {
  claim result

  is_hidden(edit db, user, swap, saved => checks.list(user, saved))
}

pub fn hidden_from_account(edit db: State, user: User, swap: Swap) -> ProofOnly<Bool>
    fails nothing {
  claim result

  is_hidden(edit db, user, swap, saved => account.me(user, saved))
}

pub fn hidden_from_import_preview(
  edit db: State,
  user: User,
  swap: Swap,
  now: Now,
  file: List<u8>,
) -> ProofOnly<Bool> fails nothing {
  claim result

  is_hidden(edit db, user, swap, saved => imports.preview(user, saved, now, file))
}

pub fn hidden_from_correction_preview(
  edit db: State,
  user: User,
  swap: Swap,
  now: Now,
  correction: Correction,
) -> ProofOnly<Bool> fails nothing {
  claim result

  is_hidden(edit db, user, swap, saved => corrections.preview(user, saved, now, correction))
}

// Editing and importing are the two mutations that read a contact. A right guess isn't refused
// differently.
pub fn hidden_from_edits(
  edit db: State,
  edit tx: Tx,
  user: User,
  swap: Swap,
  id: Text,
  guess: Edit<Details>,
) -> ProofOnly<Bool> fails nothing {
  claim result

  is_hidden(edit db, user, swap, saved => {
    var draft = copy saved

    // allow(lost-edit): Only the reply is compared.
    candidates.update(user, edit draft, edit tx, id, guess)
  })
}

pub fn hidden_from_imports(
  edit db: State,
  edit tx: Tx,
  user: User,
  swap: Swap,
  file: List<u8>,
  guess: Seen<List<Change>>,
) -> ProofOnly<Bool> fails nothing {
  claim result

  is_hidden(edit db, user, swap, saved => {
    var draft = copy saved

    // allow(lost-edit): Only the reply is compared.
    imports.confirm(user, edit draft, edit tx, file, guess)
  })
}
