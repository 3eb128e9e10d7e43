// The table of all the labels, with how each turned out.
import fields
import icons { Icon }
import extra/data_table
import ../georeference { Status }
import ../specimens { Specimen }
import ../state
import ./badges { StatusBadge }
import ./paste_labels { open_labels_dialog }

// `result` is the status in words, which is what the table filters by. `cells` is for the search.
data Row {
  id: Int,
  number: Text,
  wording: Text,
  date: Text,
  cells: Text,
  status: Status?,
  result: Text,
  radius: Int?,
}

Row is fields.Fields

fn row_of(specimen: Specimen) -> Row {
  summary = state.summary_of(specimen)
  Row {
    id: specimen.id,
    number: specimen.title(),
    wording: specimen.wording,
    date: specimen.date,
    cells: specimen.cells.join("\n"),
    status: summary?.status,
    result: summary?.status.label else "Waiting",
    radius: summary?.radius,
  }
}

const columns = [
  data_table.column("wording", "Label", cell_class: "wrap", also_shows: [
    "number", "date", "cells",
  ]),
  data_table.column("radius", "Radius"),
  data_table.column("result", "Result", filter: true, hidden: true),
]

// The search and the filter outlast a visit to the other tabs.
var query = data_table.Query {}

pub view LabelList() {
  live rows = state.specimens.map(row_of)
  live table = data_table.table(@rows, row => "{row.id}", columns, @query, on.query: @query = value)
  live placed = @rows.count(row => row.status == :placed)
  live waiting = @rows.count(row => row.status is none)

  <p class="tally">
    <span>
      if @waiting > 0 {
        "Working out {@waiting.with_noun("label", "labels")}…"
      } else {
        "{@placed} of {@rows.size} placed"
      }
    </span>
    <progress aria-label="Placed" value={@placed} max={max(@rows.size, 1)}></progress>
  </p>
  <div class="row list-tools">
    <data_table.Search table={@table}/>
    <data_table.Filter table={@table} field="result"/>
    <button class="primary" aria-label="Add labels" on.click={open_labels_dialog()}>
      <Icon name={icons.plus}/>"Add"
    </button>
  </div>
  <data_table.Table
    table={@table}
    label="Labels"
    empty="There are no labels yet."
    cards={false}
    class="listing labels"
  >
    view cell(row, field) {
      if field == "wording" { <LabelCell row={row}/> } else { <ResultCell row={row}/> }
    }
  </data_table.Table>
  if @table.page_count > 1 { <data_table.Footer table={@table}/> }
}

view LabelCell(row: Row) {
  <button
    class="plain row-link"
    aria-label="Show {row.number}"
    aria-current={state.selected?.id == row.id}
    on.click={
      state.select(row.id)
      Window.scroll_into_view("detail")
    }
  >
    <span class="wording">{row.wording}</span>
    <small>
      if row.date.is_blank() { "{row.number}" } else { "{row.number} · {row.date}" }
    </small>
  </button>
}

view ResultCell(row: Row) {
  if row.radius is some(metres) {
    <span class="result">"{metres.with_commas()} m"</span>
  } else if row.status is some(status) {
    <span class="result"><StatusBadge status={status}/></span>
  } else {
    <span class="result muted">"…"</span>
  }
}
