// What the server saves, and the rules that it follows. Rows are held in memory, and each change is
// synced to a log on disk before the reply is sent.
import time { Date }
import tzdata
import server/members
import server/private_rows { Private }
import server/saved_state
import server/store
import ../share/readiness { Check, Pass }
import ../share/roster { Academy, Entry, Name, Status }
import ../share/typed_text { name_key }
import ./roles { Role }
import ./rules

// `revision` is the id of the event that last changed them.
pub data Candidate {
  name: Name,
  status: Status = :waiting,
  passes: List<Pass> = [],
  revision: Text = "",

  // An old spreadsheet may still have these. They stay here even if they're given back by hand.
  removed_passes: List<Pass> = [],
  former_names: List<Name> = [],
}

pub fn Candidate.entry(self, id: Str) -> Entry {
  Entry { id, revision: @revision, name: @name, status: @status, passes: @passes }
}

pub data CandidateIndexes { name: store.Index<Text>, status: store.Index<Int> }

pub CandidateIndexes is store.Indexes<Text, Candidate> {
  fn add_keys(edit self, _id: Text, candidate: Candidate) {
    // This spares the proofs about seats from following `name_key`.
    claim every status: Int {
      @status.has(status) == ((old @status).has(status) or status == Int(candidate.status))
    }

    // A rule keeps names apart. A unique key would stop the server if two saved ones were alike.
    @name.add(name_key(candidate.name))
    @status.add(Int(candidate.status))
  }
}

pub data NameIndexes { name: store.Index<Text> }

pub NameIndexes is store.Indexes<Text, Name> {
  fn add_keys(edit self, _id: Text, name: Name) { @name.add(name_key(name)) }
}

pub data Contact { phone: Text, email: Text }

// Every contact has this owner, since all the recruiters share them.
pub const recruiting_office = "recruiting"

pub type Outcome = no_answer | left_message | booked(Date) | canceled

pub data PhoneCall {
  outcome: Outcome,
  at: Moment,
  user_id: Text,
  about_pass: Date?,  // The date of their newest pass of that check, when the call was made.
  kept_booking: Booking? = none,  // An earlier call's, if this one reached nobody.
}

// A retake on `day`. The rest is from the call that booked it.
pub data Booking { day: Date, at: Moment, user_id: Text, about_pass: Date? }

// The booking as this call left it.
pub fn PhoneCall.booking(self) -> Booking? {
  // The rules and claims about bookings all read them by this.
  claim if @outcome is :booked(day) {
    result?.day == day and result?.at == @at
  } else {
    result == @kept_booking
  }

  :booked(day) = @outcome else return @kept_booking
  Booking { day, at: @at, user_id: @user_id, about_pass: @about_pass }
}

// This keeps the checks as they were, which the chief may have changed since.
pub data PastClass { academy: Academy, checks: List<Check>, recruit_ids: List<Text> }

pub data Event { at: Moment, user_id: Text, text: Text }
pub data EventIndexes { id: store.Index<Text> }

pub EventIndexes is store.Indexes<(Text, Text), Event> {
  fn add_keys(edit self, key: (Text, Text), _event: Event) { @id.add(key.1) }
}

pub type State {
  // The users' names, by user id.
  pub names: store.Table<Text, Name, store.InMemory, NameIndexes> = store.Table(),
  pub academy: Academy? = none,
  pub checks: List<Check> = [],
  pub past_classes: store.Table<Text, PastClass> = store.Table(),
  pub candidates: store.Table<Text, Candidate, store.InMemory, CandidateIndexes> = store.Table(),
  pub contacts: store.Table<Text, Private<Contact>> = store.Table(),  // By candidate id.

  // The latest call, by the ids of the candidate and the check.
  pub phone_calls: store.Table<(Text, Text), PhoneCall> = store.Table(),

  // The key is the candidate's id, or "" if it's about no candidate, and then the event's own.
  pub history: store.Table<(Text, Text), Event, store.InMemory, EventIndexes> = store.Table(),
}

// The date at the academy.
pub fn State.today(self, now: Moment) -> Date {
  tzdata.load(@academy?.time_zone else "UTC")?.to_local(now).date else time.date(now)
}

pub fn State.seats_taken(self) -> Int {
  // The rule about seats and the mutations both count by this. The store stops at 2 to the 50th.
  spec counted = @candidates.rows_with(it => it.status, Int(Status.appointed))
  claim result == min(counted.size(), 1 << 50)
  claim every id: Text {
    counted.has(id) == (@candidates.row(id)?.status == :appointed)
  }

  @candidates.count_by(it => it.status, Int(Status.appointed))
}

pub fn State.recruit_ids(self) -> List<Text> {
  claim every id: Text {
    result.has(id) == (@candidates.row(id)?.status == :appointed)
  }

  @candidates.all_with_key(it => it.status, Int(Status.appointed)).keys()
}

// Whether `entry` is a candidate who hasn't been enrolled, just as they're saved.
pub spec fn State.is_listed(self, entry: Entry) -> Bool {
  @candidates.row(entry.id) is some(saved)
    and saved.status != :enrolled
    and entry.name == saved.name
    and entry.status == saved.status
    and entry.passes == saved.passes
    and entry.revision == saved.revision
}

pub State is store.Tables

pub const database = saved_state.Database<State>.new()

// Users sign in with an email address that they've shown is theirs. Their session is in a cookie.
pub const store_options: saved_state.Options = saved_state.Options {
  members: members.Options {
    token_transport: :cookie,
    names: :confirmed_emails,
    // So that a chief who leaves can be removed by the next one.
    top_role: Role.chief.rank(),
  },
}

pub State is saved_state.Stored {
  keeps_members = true
  keeps_jobs = true
  staff_role = Role.chief.rank()  // The lowest rank for an export that takes `Staff`.

  // This runs after every change. If a rule is broken, nothing is saved. Each `proved require` has
  // the prover show that no mutation can break that rule, including any that's added later.
  fn rules(before: State, after: State, edit tx: saved_state.Tx) {
    // A new field won't compile until it's listed here, which is the time to give it a rule.
    State { names, academy, checks, past_classes, candidates, contacts, phone_calls, history: _ } =
      after
    is_chief = tx.role >= Role.chief.rank()
    is_recruiter = tx.role >= Role.recruiter.rank()
    today = after.today(tx.now)

    only_own_name = names.all_changes(before.names, (id, _, _) => id == tx.user_id)
    tx.guard_rule("only the chief can set someone else's name", only_own_name or is_chief)

    kept_names = tx.keeps_rule(
      "no account is given another's name",
      rules.new_account_names_are_unused(before, after),
    )
    proved require kept_names

    tx.guard_rule("no candidate is given another's name", rules.new_names_are_unused(before, after))

    kept_real_names = tx.keeps_rule(
      "no candidate is given a name that has an @, or no letter",
      rules.new_names_could_be_names(before, after),
    )
    proved require kept_real_names

    same_terms = academy == before.academy
      and checks == before.checks
      and past_classes.all_changes(before.past_classes, (_, _, _) => false)
    kept_terms = tx.keeps_rule("only the chief sets the terms", is_chief or same_terms)
    proved require kept_terms

    same_candidates = candidates.all_changes(before.candidates, (_, _, _) => false)
      and contacts.all_changes(before.contacts, (_, _, _) => false)
      and phone_calls.all_changes(before.phone_calls, (_, _, _) => false)
    kept_observers =
      tx.keeps_rule("an observer changes no candidate", is_recruiter or same_candidates)
    proved require kept_observers

    kept_chief = tx.keeps_rule(
      "only the chief appoints someone, or takes that back",
      is_chief or rules.appointments_are_left_alone(before, after),
    )
    proved require kept_chief

    kept_roll = tx.keeps_rule(
      "only the chief changes whose name is on a seat, or on a past class's roll",
      is_chief or rules.recruits_keep_their_names(before, after),
    )
    proved require kept_roll

    kept_ready = tx.keeps_rule(
      "nobody is appointed unless they're ready for a start that's still to come",
      rules.only_the_ready_are_appointed(before, after, today),
    )
    proved require kept_ready

    kept_seats = tx.keeps_rule(
      "a class never has more recruits than seats",
      rules.seats_suffice(before, after),
    )
    proved require kept_seats

    kept_enrollment = tx.keeps_rule(
      "only a recruit who was ready on the day is enrolled, and that's final",
      rules.enrollment_is_earned_and_final(before, after, tx.now, is_chief),
    )
    proved require kept_enrollment

    kept_classes = tx.keeps_rule(
      "a past class is never changed or removed",
      past_classes.all_old_rows(before.past_classes, _ => false),
    )
    proved require kept_classes

    kept_class_terms = tx.keeps_rule(
      "a class is saved as it's enrolled, with its recruits and their terms",
      rules.classes_are_saved_as_enrolled(before, after),
    )
    proved require kept_class_terms

    kept_start = tx.keeps_rule(
      "the start date is never moved into the past",
      rules.start_is_not_backdated(before, after, today),
    )
    proved require kept_start

    kept_passes = tx.keeps_rule(
      "no pass is recorded for a day that hasn't come",
      rules.no_pass_is_postdated(before, after, today),
    )
    proved require kept_passes

    kept_years = tx.keeps_rule(
      "no pass is recorded for a day before 1900",
      rules.no_pass_is_ancient(before, after),
    )
    proved require kept_years

    kept_checks = tx.keeps_rule(
      "no pass is left without its check",
      rules.passed_checks_are_kept(before, after) and rules.new_passes_have_checks(before, after),
    )
    proved require kept_checks

    kept_check_ids =
      tx.keeps_rule("no check is listed twice", rules.no_check_is_repeated(before, after))
    proved require kept_check_ids

    kept_off_list = tx.keeps_rule(
      "no pass or call is recorded for someone who is off the list",
      rules.leavers_are_left_alone(before, after),
    )
    proved require kept_off_list

    kept_bookings = tx.keeps_rule(
      "no retake is booked for a day that has gone by",
      rules.no_booking_is_backdated(before, after, today),
    )
    proved require kept_bookings

    kept_through_calls = tx.keeps_rule(
      "a call that reaches nobody never ends a booking whose day hasn't gone by",
      rules.bookings_outlast_missed_calls(before, after, today),
    )
    proved require kept_through_calls

    kept_record = tx.keeps_rule(
      "every change to a candidate is in the history, and none is deleted",
      rules.changes_are_recorded(before, after),
    )
    proved require kept_record

    kept_losses = tx.keeps_rule(
      "a record remembers every pass and name that it has lost",
      rules.losses_are_remembered(before, after),
    )
    proved require kept_losses

    kept_terms_record = tx.keeps_rule(
      "every change to the terms is in the history",
      same_terms or rules.adds_a_line_about(before, after, ""),
    )
    proved require kept_terms_record

    kept_names_record = tx.keeps_rule(
      "every invitation, withdrawal and renaming of an account is in the history",
      rules.account_names_are_recorded(before, after, tx.user_id),
    )
    proved require kept_names_record

    kept_history = tx.keeps_rule(
      "the history is only added to, in one's own name",
      rules.history_only_grows(before, after, tx.user_id),
    )
    proved require kept_history
  }
}
