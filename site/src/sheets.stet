// Reads a pasted or opened table, without changing a character of any cell.
import csv
import ./drafts { Draft, without_mark }
import ./headings { heading_key }
import ./rows { Problem, Row, copied_rows, csv_rows, first_line_of, first_row, is_blank, line_ends }
import ./separators { separator_for }

// `keys` has the headings as they're compared.
pub data Sheet { headings: List<Text>, keys: List<Text>, rows: List<Row> }

// Returns none unless the first row has one of these headings, which have a bar between them, or
// the curator has declared that the text is a table.
pub fn read_sheet(draft: Draft, needed: Str, is_declared: Bool = false) -> Sheet? {
  body = without_mark(draft.text)
  separator =
    try separator_for(body, needed, is_csv_file: draft.is_csv_file, is_declared: is_declared)

  // Text with any other separator is CSV, so its quotes are never a cell's own.
  is_copied = draft.quotes == :cell and (separator == '\t' or is_one_column(body, separator))
  all = if is_copied { copied_rows(body) } else { csv_rows(body, separator) }
  if is_copied or not draft.is_csv_file {
    refuse_dittos(all, if is_copied { '\t' } else { separator })
  }

  sheet_of(all.filter(row => not is_blank(row.cells)))
}

fn is_one_column(body: Str, separator: csv.Separator) -> Bool {
  first_line_of(body)?.has(separator) == false and first_row(body, separator).size <= 1
}

pub fn has_heading(text: Str, needed: Str) -> Bool {
  separator_for(without_mark(text), needed) is not none
}

// The headings are cut up just as the other rows are, so that each cell is under its own.
pub fn sheet_of(rows: [Row]) -> Sheet? {
  headings = (try rows.first()).cells
  for row in rows {
    if row.cells.size > headings.size and not is_blank(row.cells[headings.size..]) {
      fail Problem {
        message: "Line {row.line} has more cells than there are headings. Put quotes round a cell that has a separator in it.",
      }
    }
  }

  Sheet { headings, keys: headings.map(heading => heading_key(heading)), rows: rows[1..] }
}

// The row's cell under the first of these headings that the sheet has. It's empty if there's none.
pub fn Sheet.cell(self, row: Row, choices: Str) -> Text {
  column = @column(choices) else return ""
  row.cells.get(column) else ""
}

pub fn Sheet.column(self, choices: Str) -> Int? {
  for choice in choices.split('|') {
    if @keys.find(choice) is some(column) { return column }
  }

  none
}

// The headings of the columns that are left when one is taken for each of these fields.
pub fn Sheet.unused(self, fields: [Str]) -> List<Text> {
  taken = fields.filter_map(choices => @column(choices))
  left = List.filled_by(@headings.size, i => i).filter(i => not taken.has(i))
  left.map(i => @keys[i]).filter(heading => not heading.is_empty())
}

// Two ditto marks look just like quotes round one cell that holds all between them.
fn refuse_dittos(rows: [Row], separator: csv.Separator) {
  width = rows.first_where(row => not is_blank(row.cells))?.cells.size else return
  for row in rows {
    for at in 0..row.cells.size {
      if not could_be_several(row.cells, at, separator, width) { continue }
      line = row.line + row.cells[..at].sum(cell => cell.count("\n"))
      fail Problem {
        message: "Line {line} has a quote mark that could run several rows together. Save the table as CSV, and open that file.",
      }
    }
  }
}

// Whether the quotes that were round this cell could be the own marks of two. `width` is how many
// headings there are.
fn could_be_several(cells: [Text], at: Size, separator: csv.Separator, width: Size) -> Bool {
  cell = cells[at]
  if not cell.has(separator) and not has_line_break(cell) { return false }

  lines = cell.split_in(line_ends).map(line => line.split(separator).list())
  (first, last) = (lines[0], lines[lines.size - 1])
  (opens_alone, closes_alone) = (first[0].is_blank(), last[last.size - 1].is_blank())
  if not cell.has(separator) {
    return opens_alone or (closes_alone and width == 1) or cells.size > width
  }

  // Cells seldom hold a tab, but often a comma, so there a quote has to look like a ditto mark.
  is_suspect = separator == '\t' or opens_alone or closes_alone or cell.starts_with(" ")

  // Two marks on one line would leave it short, unless two others have joined it to the next.
  if lines.size == 1 {
    return is_suspect and (cells.size < width or cells.any(has_line_break))
  }

  // Or else the cell's first and last lines have to make whole rows.
  is_suspect or (at + first.size == width and last.size + cells.size - at - 1 == width)
}

fn has_line_break(cell: Text) -> Bool { cell.bytes.find_in(line_ends) is not none }
