// Reads a pasted or opened table, without changing a character of any cell.
import csv
import text_search

// `line` is where the row starts in the text, counting from 1.
pub data Row { line: Int, cells: List<Text> }

// `keys` has the headings as they're compared.
pub data Sheet { headings: List<Text>, keys: List<Text>, rows: List<Row> }

// Says what's wrong with some pasted text, in a sentence.
pub data Problem { message: Text }

// Where a text came from, which says what its quotes mean. A .csv file that has been edited in the
// text box counts as another file, since ditto marks may have been added to it.
pub type Origin = pasted | csv_file | other_file

// What's in a dialog's text box.
pub data Draft { text: Text = "", origin: Origin = :pasted }

// Text is still a file's for as long as it has that file's first line.
pub fn Draft.edited(self, text: Str) -> Draft {
  is_file = @origin != :pasted and first_line_of(text) == first_line_of(@text)
  Draft { text, origin: if is_file { :other_file } else { :pasted } }
}

// Returns none unless the first row has one of these headings, which have a bar between them, or
// the curator has declared that the text is a table.
pub fn read_sheet(
  text: Str,
  needed: Str,
  is_declared: Bool = false,
  origin: Origin = :pasted,
) -> Sheet? {
  body = text.trim_prefix("\u{feff}")
  first_line = try first_line_of(body)
  separator: csv.Separator = if origin == :csv_file and has_comma_columns(body, needed) {
    ','
  } else {
    separator_of(body, first_line, needed)
      else if is_declared { likeliest_separator(body, first_line) } else { return none }
  }

  // A spreadsheet that copies cells leaves most quotes bare, unlike one that saves a file.
  is_saved = origin != :pasted and first_line.has('"')
  is_one_column = not first_line.has(separator) and first_row(body, separator).size <= 1
  is_copied = (separator == '\t' or is_one_column) and not is_saved
  rows = if is_copied { copied_rows(body) } else { csv_rows(body, separator) }
  if is_copied or origin != :csv_file {
    refuse_dittos(rows, if is_copied { '\t' } else { separator })
  }

  sheet_of(rows.filter(row => not is_blank(row.cells)))
}

// Whether commas cut the first row into several headings, and one of those is needed.
pub fn has_comma_columns(text: Str, needed: Str) -> Bool {
  headings = first_row(text, ',')
  headings.size > 1 and headings.any(heading => is_one_of(heading, needed))
}

// The headings are cut up just as the other rows are, so that each cell is under its own.
pub fn sheet_of(rows: [Row]) -> Sheet? {
  headings = (try rows.first()).cells
  for row in rows {
    if row.cells.size > headings.size and not is_blank(row.cells[headings.size..]) {
      fail Problem {
        message: "Line {row.line} has more cells than there are headings. Put quotes round a cell that has a separator in it.",
      }
    }
  }

  Sheet { headings, keys: headings.map(heading => heading_key(heading)), rows: rows[1..] }
}

pub fn has_heading(text: Str, needed: Str) -> Bool {
  body = text.trim_prefix("\u{feff}")
  first_line_of(body) is some(line) and separator_of(body, line, needed) is not none
}

fn first_line_of(body: Str) -> Str? {
  body.split_in(line_ends).first_where(line => not line.is_blank())
}

fn is_blank(cells: [Text]) -> Bool { cells.all(cell => cell.is_blank()) }

const any_separator = ascii_set(",;|\t")

// Finds a separator that gives one of the needed headings. The guess may be wrong, since a heading
// can hold a line break or any separator. If two give one, the rows below say which it is.
fn separator_of(body: Str, first_line: Str, needed: Str) -> csv.Separator? {
  guess = csv.guess_separator(first_line)
  separators: List<csv.Separator> = [guess, '\t', ',', ';']
  readings = separators.filter_map(separator => {
    found = first_row(body, separator).filter(cell => is_one_of(cell, needed))
    if found.is_empty() { return none }
    (separator, found.any(cell => cell.bytes.find_in(any_separator) is none))
  })

  // Cut at its bars, "locality,||" has the heading too, but with the real separator left in it.
  clean = readings.filter(it => it.1).map(it => it.0)
  if (best_fitting(body, clean) else readings.first()?.0) is some(best) { return best }

  if first_line.split(guess).list().any(cell => is_one_of(cell, needed)) { guess } else { none }
}

// With no heading to go by, a tab comes first, since copied cells have no quotes round a comma.
fn likeliest_separator(body: Str, first_line: Str) -> csv.Separator {
  if first_row(body, '\t').size > 1 { return '\t' }
  separators: List<csv.Separator> = [csv.guess_separator(first_line), ',', ';']
  best_fitting(body, separators) else panic("there are some to choose from")
}

// This many rows are enough to tell separators apart.
const rows_sampled = 20

// The first of the separators that cuts the most rows up, into no more cells than the first has.
fn best_fitting(body: Str, separators: [csv.Separator]) -> csv.Separator? {
  separators.min_by(separator => {
    var reader = csv.reader(body, separator), sizes = List<Size>()
    while sizes.size < rows_sampled and (reader.next() catch _ { false }) {
      if not is_blank(reader.row) { sizes.push(reader.row.size) }
    }

    -sizes.count(size => 1 < size <= sizes[0])
  })
}

// A heading may have a bare quote, even beside one that's in quotes.
fn first_row(text: Str, separator: csv.Separator) -> List<Text> {
  strict = first_csv_row(text, separator)
  if not strict.is_empty() { return strict }
  if separator != '\t' { return first_csv_row(repaired(text, separator), separator) }
  copied_rows(text).first_where(row => not is_blank(row.cells))?.cells else []
}

// This is empty if the row isn't strict CSV.
fn first_csv_row(text: Str, separator: csv.Separator) -> List<Text> {
  var reader = csv.reader(text, separator)
  while (reader.next() catch _ { false }) {
    if not is_blank(reader.row) { return reader.row }
  }

  []
}

pub fn is_one_of(heading: Str, choices: Str) -> Bool {
  choices.split('|').list().has(heading_key(heading))
}

// Headings are compared by their letters and digits, so "Radius (m)" is "radiusm".
fn heading_key(heading: Str) -> Text {
  text_search.fold(heading).split_in(ascii_set_where(c => c is not 'a'..='z' | '0'..='9')).join("")
}

// The row's cell under the first of these headings that the sheet has. It's empty if there's none.
pub fn Sheet.cell(self, row: Row, choices: Str) -> Text {
  column = @column(choices) else return ""
  row.cells.get(column) else ""
}

pub fn Sheet.column(self, choices: Str) -> Int? {
  for choice in choices.split('|') {
    if @keys.find(choice) is some(column) { return column }
  }

  none
}

// The headings of the columns that are left when one is taken for each of these fields.
pub fn Sheet.unused(self, fields: [Str]) -> List<Text> {
  taken = fields.filter_map(choices => @column(choices))
  left = List.filled_by(@headings.size, i => i).filter(i => not taken.has(i))
  left.map(i => @keys[i]).filter(heading => not heading.is_empty())
}

fn repaired(text: Str, separator: csv.Separator) -> Text {
  csv.repair(text, separator, csv.Leniency { quotes: :allow_bare })
}

fn csv_rows(text: Str, separator: csv.Separator) -> List<Row> {
  strict = repaired(text, separator)
  var reader = csv.reader(strict, separator), rows = List<Row>()
  while (reader.next() catch error {
    fail Problem { message: "That table can't be read: {error}." }
  }) {
    rows.push(Row { line: reader.line, cells: reader.row })
  }

  rows
}

fn copied_rows(text: Str) -> List<Row> {
  var rows: List<Row> = [Row { line: 1, cells: [] }], rest = text, line = 1
  loop {
    (cell, after) = quoted_cell(rest) else plain_cell(rest)
    rows[rows.size - 1].cells.push(cell)
    line += cell.count("\n")
    if after.is_empty() { return rows }

    rest = after.strip_prefix("\r\n") else after[1..]
    if not after.starts_with("\t") {
      line += 1
      rows.push(Row { line, cells: [] })
    }
  }
}

// Two ditto marks look just like quotes round one cell that holds all between them.
fn refuse_dittos(rows: [Row], separator: csv.Separator) {
  width = rows.first_where(row => not is_blank(row.cells))?.cells.size else return
  for row in rows {
    for at in 0..row.cells.size {
      if not could_be_several(row.cells, at, separator, width) { continue }
      line = row.line + row.cells[..at].sum(cell => cell.count("\n"))
      fail Problem {
        message: "Line {line} has a quote mark that could run several rows together. Save the table as CSV, and open that file.",
      }
    }
  }
}

// Whether the quotes that were round this cell could be the own marks of two. `width` is how many
// headings there are.
fn could_be_several(cells: [Text], at: Size, separator: csv.Separator, width: Size) -> Bool {
  cell = cells[at]
  if not cell.has(separator) and not has_line_break(cell) { return false }

  lines = cell.split_in(line_ends).map(line => line.split(separator).list())
  (first, last) = (lines[0], lines[lines.size - 1])
  (opens_alone, closes_alone) = (first[0].is_blank(), last[last.size - 1].is_blank())
  if not cell.has(separator) {
    return opens_alone or (closes_alone and width == 1) or cells.size > width
  }

  // Cells seldom hold a tab, but often a comma, so there a quote has to look like a ditto mark.
  is_suspect = separator == '\t' or opens_alone or closes_alone or cell.starts_with(" ")

  // Two marks on one line would leave it short, unless two others have joined it to the next.
  if lines.size == 1 {
    return is_suspect and (cells.size < width or cells.any(has_line_break))
  }

  // Or else the cell's first and last lines have to make whole rows.
  is_suspect or (at + first.size == width and last.size + cells.size - at - 1 == width)
}

fn has_line_break(cell: Text) -> Bool { cell.bytes.find_in(line_ends) is not none }

const line_ends = ascii_set("\r\n")
const cell_ends = ascii_set("\t\r\n")

fn plain_cell(text: Str) -> (Text, Str) {
  size = text.bytes.find_in(cell_ends) else text.size
  (text[..size], text[size..])
}

// Quotes round a copied cell are the spreadsheet's only if the cell needed them. Otherwise they're
// the label's own, as in "The Gap".
fn quoted_cell(text: Str) -> (Text, Str)? {
  var rest = try text.strip_prefix("\""), cell = ""
  loop {
    (inside, some(after)) = rest.cut('"') else return none
    cell.add(inside)
    rest = after.strip_prefix("\"") else {
      needs_quotes = cell.has('"') or cell.bytes.find_in(cell_ends) is not none
      ends_here = after.is_empty() or cell_ends.has(after[0])
      return if needs_quotes and ends_here { (cell, after) } else { none }
    }

    cell.push('"')
  }
}
