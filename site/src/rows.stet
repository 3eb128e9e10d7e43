// Cuts text into rows and cells, as CSV or as a spreadsheet copies them.
import csv

// `line` is where the row starts in the text, counting from 1.
pub data Row { line: Int, cells: List<Text> }

// Says what's wrong with some pasted text, in a sentence.
pub data Problem { message: Text }

pub fn is_blank(cells: [Text]) -> Bool { cells.all(cell => cell.is_blank()) }

// The first that isn't blank.
pub fn first_line_of(text: Str) -> Str? {
  var rest = text
  while rest.bytes.find_in(line_ends) is some(end) {
    if not rest[..end].is_blank() { return rest[..end] }
    rest = rest[end + 1..]
  }

  if rest.is_blank() { none } else { rest }
}

// A heading may have a bare quote, even beside one that's in quotes.
pub fn first_row(text: Str, separator: csv.Separator) -> List<Text> {
  strict = first_csv_row(text, separator)
  if not strict.is_empty() { return strict }
  if separator != '\t' { return first_csv_row(repaired(text, separator), separator) }
  copied_rows(text).first_where(row => not is_blank(row.cells))?.cells else []
}

// This is empty if the row isn't strict CSV.
fn first_csv_row(text: Str, separator: csv.Separator) -> List<Text> {
  var reader = csv.reader(text, separator)
  while (reader.next() catch _ { false }) {
    if not is_blank(reader.row) { return reader.row }
  }

  []
}

fn repaired(text: Str, separator: csv.Separator) -> Text {
  csv.repair(text, separator, csv.Leniency { quotes: :allow_bare })
}

pub fn csv_rows(text: Str, separator: csv.Separator) -> List<Row> {
  strict = repaired(text, separator)
  var reader = csv.reader(strict, separator), rows = List<Row>()
  while (reader.next() catch error {
    fail Problem { message: "That table can't be read: {error}." }
  }) {
    rows.push(Row { line: reader.line, cells: reader.row })
  }

  rows
}

pub fn copied_rows(text: Str) -> List<Row> {
  var rows: List<Row> = [Row { line: 1, cells: [] }], rest = text, line = 1
  loop {
    (cell, after) = quoted_cell(rest) else plain_cell(rest)
    rows[rows.size - 1].cells.push(cell)
    line += cell.count("\n")
    if after.is_empty() { return rows }

    rest = after.strip_prefix("\r\n") else after[1..]
    if not after.starts_with("\t") {
      line += 1
      rows.push(Row { line, cells: [] })
    }
  }
}

pub const line_ends = ascii_set("\r\n")
const cell_ends = ascii_set("\t\r\n")

fn plain_cell(text: Str) -> (Text, Str) {
  size = text.bytes.find_in(cell_ends) else text.size
  (text[..size], text[size..])
}

// Quotes round a copied cell are the spreadsheet's only if the cell needed them. Otherwise they're
// the label's own, as in "The Gap".
fn quoted_cell(text: Str) -> (Text, Str)? {
  var rest = try text.strip_prefix("\""), cell = ""
  loop {
    (inside, some(after)) = rest.cut('"') else return none
    cell.add(inside)
    rest = after.strip_prefix("\"") else {
      needs_quotes = cell.has('"') or cell.bytes.find_in(cell_ends) is not none
      ends_here = after.is_empty() or cell_ends.has(after[0])
      return if needs_quotes and ends_here { (cell, after) } else { none }
    }

    cell.push('"')
  }
}
