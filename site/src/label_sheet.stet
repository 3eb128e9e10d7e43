// Reads pasted labels: either a table, or one label on each line.
import csv
import unicode
import ./atlas { PlaceCell }
import ./columns { Columns, Role, wording_headings }
import ./drafts { Draft, without_mark }
import ./headings { is_one_of }
import ./rows { Problem, Row }
import ./separators { has_comma_columns }
import ./sheets { Sheet, has_heading, read_sheet, sheet_of }
import ./specimens { Label }

// This goes above the cells of a CSV file that has one column, and no heading that's known.
const no_heading = "\"(no heading)\""

// Plain lines have no columns. A table has no labels until one of its columns is the wording.
pub data FoundLabels { labels: List<Label> = [], columns: Columns? = none }

// Whether the text is a table without being declared one. It may still be a broken one.
pub fn has_known_heading(text: Str) -> Bool { has_heading(text, wording_headings) }

pub fn read_labels(draft: Draft, is_declared: Bool = false) -> FoundLabels {
  read_source(draft, is_declared).with_roles(none)
}

// Text that has been cut up. That's slow for a catalogue, so it isn't done again for each role.
pub type Source = lines(List<Label>) | table(Sheet)

pub fn read_source(draft: Draft, is_declared: Bool) -> Source {
  if draft.text.starts_with(no_heading)
      and read_sheet(draft, "noheading") is some(lone)
      and lone.headings.size == 1 {
    if is_declared and sheet_of(lone.rows) is some(sheet) { return :table(sheet) }
    return :lines(lone.rows.map(row => Label { wording: row.cells[0] }))
  }

  sheet = read_sheet(draft, wording_headings, is_declared: is_declared)
    else return :lines(one_on_each_line(draft.text))
  :table(sheet)
}

// The roles are guessed, unless the curator has chosen some for these very headings.
pub fn Source.with_roles(self, chosen: Columns?) -> FoundLabels {
  match self {
    :lines(labels) => FoundLabels { labels }
    :table(sheet) => read_table(sheet, chosen)
  }
}

fn read_table(sheet: Sheet, chosen: Columns?) -> FoundLabels {
  columns = if chosen is some(kept) and kept.headings() == sheet.headings {
    kept
  } else {
    Columns.guessed(sheet)
  }

  if columns.find(:wording) is none { return FoundLabels { columns } }
  FoundLabels { labels: sheet.rows.map(row => label_in(row, columns)), columns }
}

// A row may leave off its last cells.
fn label_in(row: Row, columns: Columns) -> Label {
  claim result.cells.size == columns.all.size
    and every i, cell in result.cells { cell == (row.cells.get(i) else "") }

  cells = List.filled_by(columns.all.size, i => Text(row.cells.get(i) else ""))
  Label {
    number: cell_for(:number, cells, columns),
    wording: cell_for(:wording, cells, columns),
    date: cell_for(:date, cells, columns),
    places: places_in(cells, columns),
    cells,
  }
}

fn cell_for(role: Role, cells: [Text], columns: Columns) -> Text {
  cells[columns.find(role) else return ""]
}

fn places_in(cells: [Text], columns: Columns) -> List<PlaceCell> {
  var places = List<PlaceCell>()
  for i, column in columns.all {
    if column.role == :place and not unicode.trim(cells[i]).is_empty() {
      places.push(PlaceCell { heading: column.heading, kind: column.place_kind(), text: cells[i] })
    }
  }

  places
}

// The quotes in a CSV file of one column are the file's, even if its first line has none. It's
// shown with a heading, so that it's read as a table and not as plain lines.
pub fn from_csv_file(text: Str) -> Draft {
  cells = quoted_column(text) else return Draft.of_file(text, is_csv: true)
  is_headed = is_one_of(cells[0], wording_headings)

  // The heading has quotes, since it may have a separator in it.
  heading = if is_headed { "\"{cells[0].replace("\"", "\"\"")}\"" } else { no_heading }
  var writer = csv.Writer.for_programs(',')
  for cell in cells[if is_headed { 1 } else { 0 }..] { writer.write_row([cell]) }
  Draft { text: "{heading}\r\n{writer.take_text()}", quotes: :file, is_csv_file: true }
}

// The cells of a CSV file, if it has quotes and just one column.
fn quoted_column(text: Str) -> List<Text>? {
  if not text.has('"') or has_comma_columns(text, wording_headings) { return none }

  separators: List<csv.Separator> = [',', ';']
  for separator in separators {
    all = csv.rows(text, separator) catch _ { continue }
    if not all.is_empty() and all.all(row => row.size == 1) { return all.map(row => row[0]) }
  }

  none
}

// Commas and quotes are part of the wording here, so nothing is split at them.
fn one_on_each_line(text: Str) -> List<Label> {
  lines = without_mark(text).split_in(ascii_set("\r\n")).filter(line => not line.is_blank())
  if not lines.is_empty() and lines.all(line => line.trim().has('\t')) {
    fail Problem {
      message: "These look like columns. Put headings above them, such as number, locality and date, or say that the first line has them.",
    }
  }

  lines.map(line => Label { wording: line })
}
