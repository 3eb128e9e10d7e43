// Reads a pasted or opened table, without changing a character of any cell.
import csv
import ./headings { heading_key }
import ./rows { Problem, Row, copied_rows, csv_rows, first_line_of, first_row, is_blank, line_ends }
import ./separators { separator_for }

// `keys` has the headings as they're compared.
pub data Sheet { headings: List<Text>, keys: List<Text>, rows: List<Row> }

// Where a text came from, which says what its quotes mean. A .csv file that has been edited in the
// text box counts as another file, since ditto marks may have been added to it.
pub type Origin = pasted | csv_file | other_file

// What's in a dialog's text box.
pub data Draft { text: Text = "", origin: Origin = :pasted }

// Text is still a file's for as long as it has that file's first line.
pub fn Draft.edited(self, text: Str) -> Draft {
  is_file = @origin != :pasted and first_line_of(text) == first_line_of(@text)
  Draft { text, origin: if is_file { :other_file } else { :pasted } }
}

// Returns none unless the first row has one of these headings, which have a bar between them, or
// the curator has declared that the text is a table.
pub fn read_sheet(
  text: Str,
  needed: Str,
  is_declared: Bool = false,
  origin: Origin = :pasted,
) -> Sheet? {
  body = text.trim_prefix("\u{feff}")
  first_line = try first_line_of(body)
  separator =
    try separator_for(body, needed, is_csv_file: origin == :csv_file, is_declared: is_declared)

  // A spreadsheet that copies cells leaves most quotes bare, unlike one that saves a file.
  is_saved = origin != :pasted and first_line.has('"')
  is_one_column = not first_line.has(separator) and first_row(body, separator).size <= 1
  is_copied = (separator == '\t' or is_one_column) and not is_saved
  all = if is_copied { copied_rows(body) } else { csv_rows(body, separator) }
  if is_copied or origin != :csv_file {
    refuse_dittos(all, if is_copied { '\t' } else { separator })
  }

  sheet_of(all.filter(row => not is_blank(row.cells)))
}

pub fn has_heading(text: Str, needed: Str) -> Bool {
  separator_for(text.trim_prefix("\u{feff}"), needed) is not none
}

// The headings are cut up just as the other rows are, so that each cell is under its own.
pub fn sheet_of(rows: [Row]) -> Sheet? {
  headings = (try rows.first()).cells
  for row in rows {
    if row.cells.size > headings.size and not is_blank(row.cells[headings.size..]) {
      fail Problem {
        message: "Line {row.line} has more cells than there are headings. Put quotes round a cell that has a separator in it.",
      }
    }
  }

  Sheet { headings, keys: headings.map(heading => heading_key(heading)), rows: rows[1..] }
}

// The row's cell under the first of these headings that the sheet has. It's empty if there's none.
pub fn Sheet.cell(self, row: Row, choices: Str) -> Text {
  column = @column(choices) else return ""
  row.cells.get(column) else ""
}

pub fn Sheet.column(self, choices: Str) -> Int? {
  for choice in choices.split('|') {
    if @keys.find(choice) is some(column) { return column }
  }

  none
}

// The headings of the columns that are left when one is taken for each of these fields.
pub fn Sheet.unused(self, fields: [Str]) -> List<Text> {
  taken = fields.filter_map(choices => @column(choices))
  left = List.filled_by(@headings.size, i => i).filter(i => not taken.has(i))
  left.map(i => @keys[i]).filter(heading => not heading.is_empty())
}

// Two ditto marks look just like quotes round one cell that holds all between them.
fn refuse_dittos(rows: [Row], separator: csv.Separator) {
  width = rows.first_where(row => not is_blank(row.cells))?.cells.size else return
  for row in rows {
    for at in 0..row.cells.size {
      if not could_be_several(row.cells, at, separator, width) { continue }
      line = row.line + row.cells[..at].sum(cell => cell.count("\n"))
      fail Problem {
        message: "Line {line} has a quote mark that could run several rows together. Save the table as CSV, and open that file.",
      }
    }
  }
}

// Whether the quotes that were round this cell could be the own marks of two. `width` is how many
// headings there are.
fn could_be_several(cells: [Text], at: Size, separator: csv.Separator, width: Size) -> Bool {
  cell = cells[at]
  if not cell.has(separator) and not has_line_break(cell) { return false }

  lines = cell.split_in(line_ends).map(line => line.split(separator).list())
  (first, last) = (lines[0], lines[lines.size - 1])
  (opens_alone, closes_alone) = (first[0].is_blank(), last[last.size - 1].is_blank())
  if not cell.has(separator) {
    return opens_alone or (closes_alone and width == 1) or cells.size > width
  }

  // Cells seldom hold a tab, but often a comma, so there a quote has to look like a ditto mark.
  is_suspect = separator == '\t' or opens_alone or closes_alone or cell.starts_with(" ")

  // Two marks on one line would leave it short, unless two others have joined it to the next.
  if lines.size == 1 {
    return is_suspect and (cells.size < width or cells.any(has_line_break))
  }

  // Or else the cell's first and last lines have to make whole rows.
  is_suspect or (at + first.size == width and last.size + cells.size - at - 1 == width)
}

fn has_line_break(cell: Text) -> Bool { cell.bytes.find_in(line_ends) is not none }
