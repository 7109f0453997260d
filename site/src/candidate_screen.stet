// One candidate: how to reach them, their passes, and their history.
import calls
import icons { Icon }
import locale
import ../../share/roster { Entry }
import ../../src/account
import ../../src/candidates { Details, Profile }
import ./appointment_buttons { AppointButton, TakeBackButton }
import ./candidate_form { CandidateEditor, WithdrawalForm }
import ./layout { Shell }
import ./marks { ContactLinks, SeatBadge, VerdictBadge }
import ./pass_list { PassList }

view CandidateScreen(id: Text) at "/candidates/{id}" in Shell {
  live me = await Server.account.me()
  live profile = await Server.candidates.profile(id)
  live entry = @profile.entry
  live verdict = @profile.roster.verdict(@entry)

  <title>{@entry.name}</title>
  <header>
    <hgroup>
      <div class="row">
        <h1>{@entry.name}</h1><VerdictBadge verdict={@verdict}/>
        <SeatBadge status={@entry.status}/>
      </div>
      if @profile.details is some(details) { <ContactLinks details={details}/> }
    </hgroup>
    <div class="row">
      if @profile.details is some(details) { <EditButton id={id} details={details}/> }
      if @me.may_recruit { <WithdrawalButton entry={@entry}/> }
      if @me.may_command and @entry.status is :appointed {
        <TakeBackButton entry={@entry}/>
      } else if @me.may_command and @verdict is :ready and not @profile.roster.is_start_past() {
        <AppointButton class="primary" entry={@entry} starts={@profile.roster.academy.starts}/>
      }
    </div>
  </header>
  <PassList
    roster={@profile.roster}
    entry={@entry}
    may_edit={@me.may_recruit and @entry.status.is_on_list()}
  />
  <History profile={@profile}/>
}

view EditButton(id: Text, details: Details) {
  var is_editing = false

  <button class="ghost" on.click={@is_editing = true}><Icon name={icons.pencil}/>"Edit"</button>
  if @is_editing {
    <CandidateEditor id={id} details={details} on.close={@is_editing = false}/>
  }
}

view WithdrawalButton(entry: Entry) {
  live decision = calls.deciding_on(entry.revision)
  var is_asking = false

  if entry.status.is_on_list() {
    <button class="ghost" on.click={@is_asking = true}>
      <Icon name={icons.user_minus}/>"Withdraw"
    </button>
  } else if entry.status is :withdrawn {
    <button on.click={await Server.candidates.reinstate(entry.id, @decision.seen)}>
      "Put back on the list"
    </button>
  }
  if @is_asking {
    <WithdrawalForm
      name={entry.name}
      on.withdraw={
        await Server.candidates.withdraw(entry.id, @decision.seen, value)
        @is_asking = false
      }
      on.close={@is_asking = false}
    />
  }
}

view History(profile: Profile) {
  <section>
    <h2>"History"</h2>
    <ol class="list events">
      for line in profile.history {
        <li>
          <div>{line.text}</div>
          <small class="muted">"{line.who}, {locale.date_time(line.at)}"</small>
        </li>
      }
    </ol>
  </section>
}
