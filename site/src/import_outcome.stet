// An import's preview: its problems first, and then all that it would save or leave out.
import fields
import locale
import extra/data_table { column }
import ../../share/readiness { Pass }
import ../../src/import_preview { Preview }

// A line of any of the tables. `row` is Excel's number for it, which has no commas.
data Line { row: Text, first: Text, second: Text, third: Text = "" }

Line is fields.Fields

// `children` confirms it, and is only drawn if there's something that can be imported.
pub view Outcome(preview: Preview, children: view()) {
  live found = preview.findings
  live people = new_candidates(preview)
  live passes = new_passes(preview)
  live details = filled_details(preview)

  if not @found.problems.is_empty() {
    <Problems preview={preview}/>
  } else if @found.additions.is_empty() {
    <p class="alert" role="status">"This file has nothing new, so there's nothing to import."</p>
  } else {
    <div class="row">
      children()
      <span class="muted" role="status">"Nothing is saved until you confirm."</span>
    </div>
  }
  <dl class="stats import-counts">
    <div><dt>"New candidates"</dt><dd>{@people.size.with_commas()}</dd></div>
    <div><dt>"New passes"</dt><dd>{@passes.size.with_commas()}</dd></div>
    <div><dt>"Passes left out"</dt><dd>{@found.left_out.size.with_commas()}</dd></div>
    <div><dt>"Details to fill in"</dt><dd>{@details.size.with_commas()}</dd></div>
    <div><dt>"Skipped rows"</dt><dd>{@found.skipped.size.with_commas()}</dd></div>
    <div><dt>"Ignored columns"</dt><dd>{preview.ignored_columns.size.with_commas()}</dd></div>
  </dl>
  <p id="ready">
    "For the start on {locale.date(preview.starts)}, "
    <strong>"{preview.ready_now.with_noun("is", "are")} ready now"</strong>
    ", and "
    <strong>"{preview.would_be_ready.with_commas()} would be"</strong>
    "."
  </p>
  if not preview.ignored_columns.is_empty() {
    <p id="ignored">
      "Ignored, and not saved: {locale.list(preview.ignored_columns.map(name => "“{name}”"))}"
    </p>
  }
  <Listing
    id="left-out"
    title="Passes left out"
    note="These were struck out or corrected, so they aren't imported. If one is right after all, record it by hand."
    headings={["Name", "Check", "Passed on"]}
    lines={@found.left_out.map(it => pass_line(preview, it.row, it.name, it.pass))}
  />
  <Listing
    id="other-phones"
    title="Different phones"
    headings={["Name", "Saved, and kept", "In the file"]}
    lines={@found.other_phones.map(it => Line {
      row: "{it.row}",
      first: it.name,
      second: it.saved,
      third: it.in_file,
    })}
  />
  <Listing
    id="people"
    title="New candidates"
    headings={["Name", "Phone", "Email"]}
    lines={@people}
  />
  <Listing
    id="passes"
    title="New passes"
    headings={["Name", "Check", "Passed on"]}
    lines={@passes}
  />
  <Listing
    id="details"
    title="Details to fill in"
    headings={["Name", "Detail", "To be saved"]}
    lines={@details}
  />
  <Listing
    id="skipped"
    title="Skipped rows"
    headings={["Name", "Why"]}
    lines={@found.skipped.map(it => Line {
      row: "{it.row}",
      first: it.name,
      second: if it.status is :enrolled { "Enrolled" } else { "Withdrawn" },
    })}
  />
}

// These are in one list, so that none is hidden on a later page.
view Problems(preview: Preview) {
  live lines = preview.findings.problems.map(it => Line {
    row: "{it.row}",
    first: it.column,
    second: it.reason,
  })

  live columns = [
    row_column(),
    column("first", "Column", sortable: false, width: 130, cell_class: "wrap"),
    column("second", "Reason", sortable: false, cell_class: "wrap"),
  ]
  live table = data_table.table(@lines, line => id_of(line), @columns, is_paged: false)

  <p class="alert danger" role="alert">
    "This file has {@lines.size.with_noun("problem", "problems")}, so nothing can be imported. Correct the rows below in Excel, save the file, and choose it again."
  </p>
  <data_table.Table
    table={@table}
    id="problems"
    label="Problems"
    cards={false}
    style.max-height="70vh"
  />
  <h2>"In the other rows"</h2>
}

view Listing(id: HtmlName, title: Str, note: Str = "", headings: List<Text>, lines: List<Line>) {
  live columns = columns_for(headings)
  live table = data_table.table(lines, line => id_of(line), @columns)
  live is_long = lines.size > (data_table.Query {}).page_size

  if lines.is_empty() { return }
  <section id={id}>
    <header>
      <h2>"{title} ({lines.size.with_commas()})"</h2>
      if @is_long { <data_table.Search table={@table} label="Search {title}"/> }
    </header>
    if note != "" { <p class="muted">{note}</p> }
    <data_table.Table table={@table} label={title}>
      view cell(line, field) {
        // On a phone, the number is a card's title, and has no heading.
        if field == "row" { <span class="narrow-only">"Row\u{a0}"</span> }
        "{@table.cell_text(line, field)}"
      }
    </data_table.Table>
    if @is_long {
      <data_table.Footer table={@table} label="Pages of {title}"/>
    }
  </section>
}

fn id_of(line: Line) -> Text { "{line.row}|{line.first}|{line.second}" }

fn row_column() -> data_table.Column { column("row", "Row", sortable: false, width: 56) }

fn columns_for(headings: [Text]) -> List<data_table.Column> {
  var columns = [row_column()].list()
  for i, heading in headings {
    columns.push(
      column(["first", "second", "third"][i], heading, sortable: false, cell_class: "wrap")
    )
  }

  columns
}

fn new_candidates(preview: Preview) -> List<Line> {
  preview.findings.additions.filter(it => it.change.who is :new(_)).map(it => Line {
    row: "{it.row}",
    first: it.name,
    second: it.change.phone,
    third: it.change.email,
  })
}

fn new_passes(preview: Preview) -> List<Line> {
  preview.findings.additions.flat_map(it => {
    it.change.passes.map(pass => pass_line(preview, it.row, it.name, pass))
  })
}

fn pass_line(preview: Preview, row: Int, name: Str, pass: Pass) -> Line {
  check = preview.checks.first_where(check => check.id == pass.check_id)
    else panic("every pass has its check")
  Line { row: "{row}", first: name, second: check.name, third: locale.date(pass.passed_on) }
}

fn filled_details(preview: Preview) -> List<Line> {
  preview.findings.additions.filter(it => it.change.who is :saved(_)).flat_map(it => {
    [("Phone", it.change.phone), ("Email", it.change.email)]
      .filter(((_, value)) => value != "")
      .map(((detail, value)) => Line {
        row: "{it.row}",
        first: it.name,
        second: detail,
        third: value,
      })
  })
}
