// Reads pasted labels: either a table, or one label on each line.
import csv
import unicode
import ./atlas { PlaceCell }
import ./columns { Columns, Role, wording_headings }
import ./headings { is_one_of }
import ./rows { Problem, Row }
import ./separators { has_comma_columns }
import ./sheets { Origin, Sheet, has_heading, read_sheet, sheet_of }
import ./specimens { Label }

// This goes above the cells of a CSV file that has one column, and no heading that's known.
const no_heading = "\"(no heading)\""

// Plain lines have no columns. A table has no labels until one of its columns is the wording.
pub data Pasted { labels: List<Label> = [], columns: Columns? = none }

// Whether the text is a table without being declared one. It may still be a broken one.
pub fn has_known_heading(text: Str) -> Bool { has_heading(text, wording_headings) }

pub fn read_labels(text: Str, is_declared: Bool = false, origin: Origin = :pasted) -> Pasted {
  read_source(text, is_declared, origin).with_roles(none)
}

// Text that has been cut up. That's slow for a catalogue, so it isn't done again for each role.
pub type Source = lines(List<Label>) | table(Sheet)

pub fn read_source(text: Str, is_declared: Bool, origin: Origin) -> Source {
  if text.starts_with(no_heading)
      and read_sheet(text, "noheading", origin: origin) is some(lone)
      and lone.headings.size == 1 {
    if is_declared and sheet_of(lone.rows) is some(sheet) { return :table(sheet) }
    return :lines(lone.rows.map(row => Label { wording: row.cells[0] }))
  }

  sheet = read_sheet(text, wording_headings, is_declared: is_declared, origin: origin)
    else return :lines(one_on_each_line(text))
  :table(sheet)
}

// The roles are guessed, unless the curator has chosen some for these very headings.
pub fn Source.with_roles(self, chosen: Columns?) -> Pasted {
  match self {
    :lines(labels) => Pasted { labels }
    :table(sheet) => read_table(sheet, chosen)
  }
}

fn read_table(sheet: Sheet, chosen: Columns?) -> Pasted {
  columns = if chosen is some(kept) and kept.headings() == sheet.headings {
    kept
  } else {
    Columns.guessed(sheet)
  }

  if columns.find(:wording) is none { return Pasted { columns } }
  Pasted { labels: sheet.rows.map(row => label_in(row, columns)), columns }
}

// A row may leave off its last cells.
fn label_in(row: Row, columns: Columns) -> Label {
  claim result.cells.size == columns.all.size
    and every i, cell in result.cells { cell == (row.cells.get(i) else "") }

  cells = List.filled_by(columns.all.size, i => Text(row.cells.get(i) else ""))
  Label {
    number: cell_for(:number, cells, columns),
    wording: cell_for(:wording, cells, columns),
    date: cell_for(:date, cells, columns),
    places: places_in(cells, columns),
    cells,
  }
}

fn cell_for(role: Role, cells: [Text], columns: Columns) -> Text {
  cells[columns.find(role) else return ""]
}

fn places_in(cells: [Text], columns: Columns) -> List<PlaceCell> {
  var places = List<PlaceCell>()
  for i, column in columns.all {
    if column.role == :place and not unicode.trim(cells[i]).is_empty() {
      places.push(PlaceCell { heading: column.heading, kind: column.place_kind(), text: cells[i] })
    }
  }

  places
}

// The quotes in a CSV file of one column are the file's, but a file of plain lines keeps its own.
// This gives such a file a quoted heading, which is how `read_sheet` tells the two apart.
pub fn from_csv_file(text: Str) -> Text {
  if not text.has('"') or has_comma_columns(text, wording_headings) { return text }

  separators: List<csv.Separator> = [',', ';']
  for separator in separators {
    rows = csv.rows(text, separator) catch _ { continue }
    if rows.is_empty() or rows.any(row => row.size != 1) { continue }

    is_headed = is_one_of(rows[0][0], wording_headings)
    heading = if is_headed { "\"{rows[0][0].replace("\"", "\"\"")}\"" } else { no_heading }
    var writer = csv.Writer.for_programs(',')
    for row in rows[if is_headed { 1 } else { 0 }..] { writer.write_row(row) }
    return "{heading}\r\n{writer.take_text()}"
  }

  text
}

// Commas and quotes are part of the wording here, so nothing is split at them.
fn one_on_each_line(text: Str) -> List<Label> {
  lines =
    text.trim_prefix("\u{feff}").split_in(ascii_set("\r\n")).filter(line => not line.is_blank())
  if not lines.is_empty() and lines.all(line => line.trim().has('\t')) {
    fail Problem {
      message: "These look like columns. Put headings above them, such as number, locality and date, or say that the first line has them.",
    }
  }

  lines.map(line => Label { wording: line })
}
