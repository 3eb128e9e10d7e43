// The menu that downloads the results.
import browser
import icons { Icon }
import widgets/menus
import widgets/toasts
import ../exporting { Record, as_csv, as_geojson, record_of, rows_as_csv }
import ../georeference { examine }
import ../landmark_sheet { write_landmarks }
import ../own_table { Line, with_results }
import ../pacing { for_each_paced }
import ../state

type Format = own_table | csv | geojson

// Works from copies, so that a change made meanwhile can't mix two sets of assumptions in one file.
action export_results(format: Format) {
  skip if running

  (specimens, places, assumed) = (copy state.specimens, copy state.places, copy state.assumed)
  decimals = state.decimals
  rows = if format == :own_table { specimens.map(it => state.row_of(it)) } else { [] }
  var records = List<Record>()
  await for_each_paced(specimens, it => {
    records.push(record_of(it, examine(it, places, assumed, decimals: decimals)))
  })

  lines = List.filled_by(rows.size, i => Line { cells: rows[i], results: records[i].results() })
  match format {
    :own_table => Files.download(File([rows_as_csv(with_results(lines))], "table-with-results.csv"))
    :csv => Files.download(File([as_csv(records)], "localities.csv"))
    :geojson => Files.download(File([as_geojson(records)], "localities.geojson"))
  }

  placed = records.count(record => record.decimal_latitude is not none)
  toasts.show(
    "Exported {records.size.with_noun("label", "labels")}, {placed} with coordinates.",
    kind: :success,
  )
  if format == :csv and records.any(record => record.looks_like_formula()) {
    warn_of_formula("A label")
  } else if lines.any(line => line.looks_like_formula()) {
    warn_of_formula("A cell or a heading")
  }
}

fn warn_of_formula(what: Str) {
  toasts.show(
    "{what} starts like a formula, and is kept as it is. Import the file into a spreadsheet as text.",
    kind: :warning,
    duration: 0s,
  )
}

pub view ExportMenu() {
  <menus.Menu
    aria-label="Export"
    aria-busy={export_results.running}
    disabled={export_results.running}
  >
    view label() {
      <Icon name={icons.download}/> <span class="wide-only">"Export"</span>
    }
    <menus.MenuItem disabled={state.specimens.is_empty()} on.click={export_results(:own_table)}>
      "My table, with results"
    </menus.MenuItem>
    <menus.MenuItem disabled={state.specimens.is_empty()} on.click={export_results(:csv)}>
      "Results as CSV"
    </menus.MenuItem>
    <menus.MenuItem disabled={state.specimens.is_empty()} on.click={export_results(:geojson)}>
      "Results as GeoJSON"
    </menus.MenuItem>
    <menus.MenuItem
      disabled={state.entries.is_empty()}
      on.click={Files.download(File([write_landmarks(state.entries)], "landmarks.csv"))}
    >
      "Landmarks as CSV"
    </menus.MenuItem>
  </menus.Menu>
}
