// Everything that has been done, newest first.
import locale
import extra/data_table { column, Query }
import ../../src/history
import ./layout { Shell }

view HistoryScreen(
  edit search: Text = "",
  edit page: Int = 1,
  edit page_size: Int = 25,
) at "/history" in Shell {
  live query = Query { search: @search, page: @page, page_size: @page_size }
  live found =
    await Server.history.page(Query { search: @search, page: @page, page_size: @page_size })
  live columns = [
    column("text", "What", sortable: false, cell_class: "wrap"),
    column("candidate", "Candidate", sortable: false),
    column("who", "By", sortable: false),
    column("at", "When", sortable: false),
  ]
  live table = data_table.table(
    @found.rows,
    line => line.id,
    @columns,
    @query,
    server_total: @found.total,
    is_loading: @found.query != @query,
    on.query: (@search, @page, @page_size) = (value.search, value.page, value.page_size),
  )

  <title>"History"</title>
  <header>
    <hgroup><h1>"History"</h1><p>"Who did what. Nobody can edit this."</p></hgroup>
    <data_table.Search table={@table}/>
  </header>
  <data_table.Table table={@table} label="History" empty="Nothing has been done yet.">
    view cell(line, field) {
      match field {
        "candidate" if line.candidate_id != "" => <a href="/candidates/{line.candidate_id}">
          {line.candidate}
        </a>
        "text" => <span class="what">{line.text}</span>
        "at" => <span class="muted">{locale.date_time(line.at)}</span>
        else => "{@table.cell_text(line, field)}"
      }
    }
  </data_table.Table>
  <data_table.Footer table={@table}/>
}
