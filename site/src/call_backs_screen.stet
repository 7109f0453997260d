// The recruiters' work list, with a row for each retake.
import fields
import locale
import extra/data_table { column, FilterOption }
import ../../share/retakes { booking_problem }
import ../../share/roster { Roster }
import ../../src/academy
import ../../src/account
import ../../src/call_backs { CallBack }
import ./academy_form { NoAcademy }
import ./call_back_cells as cells
import ./call_form { BegunCall, CallForm }
import ./layout { Shell }
import ./pass_forms { PassForm }

table Progress | label: Str {
  to_call      | "To call"
  rebook       | "Book again"
  tried        | "Tried"
  booked       | "Booked"
  passed_late  | "Passed after the start"
}

// The first fields are what the table searches, sorts and filters by.
data Row { name: Text, check: Text, progress: Progress, call_back: CallBack }

Row is fields.Fields

view CallBacksScreen() at "/call-backs" in Shell {
  live me = await Server.account.me()
  live roster = await Server.academy.roster()
  live listed = await Server.call_backs.list()

  <title>"Call-backs"</title>
  if @roster is some(roster) {
    <CallBacks roster={roster} listed={@listed} may_recruit={@me.may_recruit}/>
  } else {
    <NoAcademy may_command={@me.may_command}/>
  }
}

view CallBacks(roster: Roster, listed: List<CallBack>, may_recruit: Bool) {
  live rows = most_urgent_first(roster, listed)
  live table = data_table.table(@rows, row => id_of(row.call_back), columns(may_recruit))

  // Each form keeps its retake as it was on opening, so it stays even if that's no longer listed.
  var calling: BegunCall? = none
  var recording: CallBack? = none

  <header>
    <hgroup><h1>"Call-backs"</h1><p>{summary(roster, @rows)}</p></hgroup>
  </header>
  <data_table.DataTable
    table={@table}
    label="Call-backs"
    class="call-backs"
    empty="Nobody needs to be called back."
  >
    view cell(row, field) {
      match field {
        "name" => <cells.Who call_back={row.call_back}/>
        "check" => <cells.What roster={roster} call_back={row.call_back}/>
        "when" => <cells.When roster={roster} check={row.call_back.check}/>
        "progress" => <cells.LatestCall roster={roster} call_back={row.call_back}/>
        else => <cells.Actions
          call_back={row.call_back}
          on.log_call={@calling = value}
          on.record_pass={@recording = row.call_back}
        />
      }
    }
  </data_table.DataTable>
  if @calling is some(begun) {
    current = as_listed(listed, begun.call_back)
    <CallForm roster={roster} begun={begun} current={current} on.close={@calling = none}/>
  }
  if @recording is some(opened) {
    shown = as_listed(listed, opened) else opened
    <PassForm
      entry={shown.entry}
      check={shown.check}
      today={roster.today}
      on.close={@recording = none}
    />
  }
}

fn as_listed(listed: [CallBack], opened: CallBack) -> CallBack? {
  id = id_of(opened)
  listed.first_where(it => id_of(it) == id)
}

fn id_of(call_back: CallBack) -> Text { "{call_back.entry.id} {call_back.check.id}" }

fn columns(may_recruit: Bool) -> List<data_table.Column> {
  stages = Progress.all.map(stage => FilterOption { value: stage.name, label: stage.label })
  var shown: List<data_table.Column> = [
    column("name", "Candidate"),
    column("check", "Check", filter: true),
    column("when", "When to retake", has_data: false),
    column("progress", "Progress", options: stages, searchable: false),
  ]
  if may_recruit { shown.push(data_table.actions_column("Actions", width: 210)) }
  shown
}

// Recruits who already have a seat come first, and each person's retakes stay together, for one
// call to cover.
fn most_urgent_first(roster: Roster, listed: [CallBack]) -> List<Row> {
  var rows = listed.map(call_back => Row {
    name: call_back.entry.name,
    check: call_back.check.name,
    progress: progress(roster, call_back),
    call_back,
  })

  locale.sort_by(edit rows, row => row.name)
  rows.sort_by(row => row.call_back.entry.status != :appointed)
  rows
}

fn progress(roster: Roster, call_back: CallBack) -> Progress {
  if call_back.last_call is some(call) and call.outcome is not :canceled {
    booking = call.booking else return :tried
    return if booking_problem(roster, call_back.check, booking.day) is none {
      :booked
    } else {
      :rebook
    }
  }

  if cells.late_pass(roster, call_back) is none { :to_call } else { :passed_late }
}

fn summary(roster: Roster, rows: [Row]) -> Text {
  people = Set.of(rows.map(row => row.call_back.entry.id)).size.with_noun("candidate", "candidates")
  booked = rows.count(row => row.progress is :booked)
  due = locale.date(roster.academy.starts)
  "{rows.size.with_noun("retake", "retakes")} due by {due}, for {people}. {booked} booked so far."
}
