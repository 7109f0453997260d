// A row for each candidate, and a column for each check.
import fields
import extra/data_table { column }
import ../../share/readiness { Pass }
import ../../share/roster { Entry, Roster, Status, Verdict }
import ./marks { SeatBadge, StandingMark, VerdictBadge }

data Row {
  id: Text,
  name: Text,
  status: Status,
  verdict: Verdict,
  days_to_spare: Int?,
  passes: List<Pass>,
}

Row is fields.Fields

pub view ReadinessTable(roster: Roster, entries: List<Entry>) {
  live rows = entries.map(entry => Row {
    id: entry.id,
    name: entry.name,
    status: entry.status,
    verdict: roster.verdict(entry),
    days_to_spare: roster.days_to_spare(entry),
    passes: entry.passes,
  })

  live columns = [
    column("name", "Candidate"),
    column("verdict", "On the day", cell_class: "card-top", searchable: false),
  ]
    + roster.checks.map(check => {
      label = if check.is_required { "{check.name}" } else { "{check.name} (optional)" }
      column(check.id, label, has_data: false)
    })
    + [column("days_to_spare", "Days spare", searchable: false)]
  live table = data_table.table(@rows, row => row.id, @columns, default_sort: "name")

  <data_table.DataTable
    table={@table}
    label="Candidates"
    class="readiness pin-first"
    empty="There's nobody here yet."
  >
    view cell(row, field) {
      if roster.checks.first_where(check => check.id == field) is some(check) {
        <StandingMark
          check={check}
          passes={row.passes}
          starts={roster.academy.starts}
          today={roster.today}
          is_brief={true}
        />
      } else {
        match field {
          "name" => <a class="row-link" href="/candidates/{row.id}">{row.name}</a>
          "verdict" => <span class="badges">
            <VerdictBadge verdict={row.verdict}/><SeatBadge status={row.status}/>
          </span>
          else => "{@table.cell_text(row, field)}"
        }
      }
    }
  </data_table.DataTable>
}
