// Reads pasted labels: either a table, or one label on each line.
import csv
import unicode
import ./atlas { PlaceCell }
import ./columns { Columns, Role, wording_headings }
import ./sheets {
  Origin, Problem, Row, Sheet, has_comma_columns, has_heading, is_one_of, read_sheet, sheet_of,
}
import ./specimens { Label }

// This goes above the cells of a CSV file that has one column, and no heading that's known.
const no_heading = "\"(no heading)\""

// Plain lines have no columns. A table has no labels until one of its columns is the wording.
pub data Pasted { labels: List<Label> = [], columns: Columns? = none }

// Whether the text is a table without being declared one. It may still be a broken one.
pub fn has_known_heading(text: Str) -> Bool { has_heading(text, wording_headings) }

pub fn read_labels(text: Str, is_declared: Bool = false, origin: Origin = :pasted) -> Pasted {
  read_source(text, is_declared, origin).with_roles(none)
}

// Text that has been cut up. That's slow for a catalogue, so it isn't done again for each role.
pub type Source = lines(List<Label>) | table(Sheet)

pub fn read_source(text: Str, is_declared: Bool, origin: Origin) -> Source {
  if text.starts_with(no_heading)
      and read_sheet(text, "noheading", origin: origin) is some(lone)
      and lone.headings.size == 1 {
    if is_declared and sheet_of(lone.rows) is some(sheet) { return :table(sheet) }
    return :lines(lone.rows.map(row => Label { wording: row.cells[0] }))
  }

  sheet = read_sheet(text, wording_headings, is_declared: is_declared, origin: origin)
    else return :lines(one_on_each_line(text))
  :table(sheet)
}

// The roles are guessed, unless the curator has chosen some for these very headings.
pub fn Source.with_roles(self, chosen: Columns?) -> Pasted {
  match self {
    :lines(labels) => Pasted { labels }
    :table(sheet) => read_table(sheet, chosen)
  }
}

fn read_table(sheet: Sheet, chosen: Columns?) -> Pasted {
  columns = if chosen is some(kept) and kept.headings() == sheet.headings {
    kept
  } else {
    Columns.guessed(sheet)
  }

  if columns.find(:wording) is none { return Pasted { columns } }
  Pasted { labels: sheet.rows.map(row => label_in(row, columns)), columns }
}

// A row may leave off its last cells.
fn label_in(row: Row, columns: Columns) -> Label {
  claim result.cells.size == columns.all.size
    and every i, cell in result.cells { cell == (row.cells.get(i) else "") }

  cells = List.filled_by(columns.all.size, i => Text(row.cells.get(i) else ""))
  Label {
    number: cell_for(:number, cells, columns),
    wording: cell_for(:wording, cells, columns),
    date: cell_for(:date, cells, columns),
    places: places_in(cells, columns),
    cells,
  }
}

fn cell_for(role: Role, cells: [Text], columns: Columns) -> Text {
  cells[columns.find(role) else return ""]
}

fn places_in(cells: [Text], columns: Columns) -> List<PlaceCell> {
  var places = List<PlaceCell>()
  for i, column in columns.all {
    if column.role == :place and not unicode.trim(cells[i]).is_empty() {
      places.push(PlaceCell { heading: column.heading, kind: column.place_kind(), text: cells[i] })
    }
  }

  places
}

// The quotes in a CSV file of one column are the file's, but a file of plain lines keeps its own.
// This gives such a file a quoted heading, which is how `read_sheet` tells the two apart.
pub fn from_csv_file(text: Str) -> Text {
  if not text.has('"') or has_comma_columns(text, wording_headings) { return text }

  separators: List<csv.Separator> = [',', ';']
  for separator in separators {
    rows = csv.rows(text, separator) catch _ { continue }
    if rows.is_empty() or rows.any(row => row.size != 1) { continue }

    is_headed = is_one_of(rows[0][0], wording_headings)
    heading = if is_headed { "\"{rows[0][0].replace("\"", "\"\"")}\"" } else { no_heading }
    var writer = csv.Writer.for_programs(',')
    for row in rows[if is_headed { 1 } else { 0 }..] { writer.write_row(row) }
    return "{heading}\r\n{writer.take_text()}"
  }

  text
}

// Commas and quotes are part of the wording here, so nothing is split at them.
fn one_on_each_line(text: Str) -> List<Label> {
  lines =
    text.trim_prefix("\u{feff}").split_in(ascii_set("\r\n")).filter(line => not line.is_blank())
  if not lines.is_empty() and lines.all(line => line.trim().has('\t')) {
    fail Problem {
      message: "These look like columns. Put headings above them, such as number, locality and date, or say that the first line has them.",
    }
  }

  lines.map(line => Label { wording: line })
}

test "plain lines are kept whole, with their spaces, commas and quotes" {
  labels = read_labels("  Ashby,  3 mi N \r\n\r\n\"The Gap\"; 1887\n").labels
  expect labels == [Label { wording: "  Ashby,  3 mi N " }, Label { wording: "\"The Gap\"; 1887" }]
}

test "a table gives numbers and dates too" {
  pasted = read_labels("Year\tcatalogNumber\tverbatimLocality\n1887\tH-1\tAshby, 3 mi N")
  expect pasted.labels == [
    Label {
      number: "H-1",
      wording: "Ashby, 3 mi N",
      date: "1887",
      cells: ["1887", "H-1", "Ashby, 3 mi N"],
    },
  ]
  expect pasted.columns?.headings() == ["Year", "catalogNumber", "verbatimLocality"]
}

fn read_csv_file(content: Str) -> Pasted { read_labels(from_csv_file(content), origin: :csv_file) }

test "any wording comes back exactly from a CSV file of one column" (wording: Text) {
  var writer = csv.Writer.for_programs(',')
  for cell in ["locality", "Ashby, 3 mi N", wording] { writer.write_row([cell]) }
  labels = read_csv_file(writer.take_text()).labels
  expect wording.is_blank() or labels.map(it => it.wording) == ["Ashby, 3 mi N", wording]
}

expect from_csv_file("id,locality\n1,\"a, b\"") == "id,locality\n1,\"a, b\""
expect from_csv_file("id;locality\n\"1\";a") == "id;locality\n\"1\";a"

expect read_labels("H-1\tAshby\nH-2\tNewton") fails Problem { .. }
expect read_labels(" \n").labels == []

test "a heading with a comma in it doesn't shift the columns" {
  expect read_labels("id,\"notes, misc\",locality,date\n1,x,Ashby,1887").labels
    == [Label { number: "1", wording: "Ashby", date: "1887", cells: ["1", "x", "Ashby", "1887"] }]
}

test "a short row gets empty cells, and a row needs no wording" {
  expect read_labels("id,locality,Notes\n1,Ashby\n,,lost,").labels.map(it => it.cells)
    == [["1", "Ashby", ""], ["", "", "lost"]]
}

test "a label's places are its place cells that aren't blank" {
  expect read_labels("stateProvince,County,Town,locality\nMercia, ,Ashby,x").labels[0].places
    == [PlaceCell { heading: "stateProvince", kind: "state or province", text: "Mercia" }]
}

fn headings_of(text: Str) -> List<Text>? {
  read_labels(text, is_declared: true).columns?.headings()
}

test "text with no known heading can be declared a table" {
  text = "Reg{each(",", ";", "\t")}Where\n"
  expect not has_known_heading(text) and headings_of(text) == ["Reg", "Where"]
}

expect headings_of("Reg\tWhere, or near, if known\n1\ta, b") == ["Reg", "Where, or near, if known"]
expect headings_of("\"Reg\nno.\";Where\n1;a, b") == ["Reg\nno.", "Where"]
expect headings_of("Where\nAshby, 3 mi N") == ["Where"]
expect headings_of(",,\n") is none

test "a CSV file of one column keeps its own heading, or has none" {
  (known, unknown) = (from_csv_file(" Label\n\"a, b\""), from_csv_file("Where\n\"a, b\""))
  expect read_labels(known, origin: :csv_file).columns?.headings() == [" Label"]
  expect read_labels(unknown, origin: :csv_file)
    == Pasted { labels: [Label { wording: "Where" }, Label { wording: "a, b" }] }
  expect headings_of(unknown) == ["Where"] and not has_known_heading(unknown)
}

test "no text that's declared a table makes the reader panic" (text: Text) {
  _ = read_labels("{each("", no_heading)}{text}", is_declared: true) catch _ { Pasted {} }
}

test "any cell of a declared table comes back exactly from a CSV file" (cell: Text) {
  var writer = csv.Writer.for_programs(each(',', ';'))
  for row in [["Reg", "Where"], ["1", cell]] { writer.write_row([row[0], row[1]]) }
  :table(sheet) =
    read_source(from_csv_file(writer.take_text()), true, :csv_file) else panic("it's declared")
  expect sheet.headings == ["Reg", "Where"] and sheet.rows.map(row => row.cells) == [["1", cell]]
}

type Scraps = List<u8> where it.size <= 4

fn made_of(scraps: Scraps) -> Text {
  pieces = ["|", ";", "\t", ",", "\"", "\n", " ", "label", "|label|", ";label;", "a|b|c", "a;b;c"]
  scraps.map(pick => pieces[Int(pick) % pieces.size]).join("")
}

test "any heading and cell come back from a CSV file with just one row" (
  scraps: (Scraps, Scraps),
  texts: (Text, Text),
) {
  for (heading, cell) in [(made_of(scraps.0), made_of(scraps.1)), texts] {
    given: List<List<Text>> = [["locality", heading], ["Ashby", cell]]
    for rows in [given, given.map(row => row.reversed())] {
      var writer = csv.Writer.for_programs(',')
      for row in rows { writer.write_row(row) }
      pasted = read_csv_file(writer.take_text())
      expect [pasted.columns?.headings() else []] + pasted.labels.map(it => it.cells) == rows
    }
  }
}
