// Chooses what stands between the cells of a table.
import csv
import ./headings { is_one_of }
import ./rows { first_line_of, first_row, is_blank }

// The first of these rules that fits gives the separator. If none does, the text isn't a table.
pub fn separator_for(
  body: Str,
  needed: Str,
  is_csv_file: Bool = false,
  is_declared: Bool = false,
) -> csv.Separator? {
  first_line = try first_line_of(body)
  if is_csv_file and has_comma_columns(body, needed) { return ',' }

  // The guess may be wrong, since a heading can hold a line break or any separator.
  guess = csv.guess_separator(first_line)
  if giving_heading(body, [guess, '\t', ',', ';'], needed) is some(found) { return found }

  // A stray quote may keep the first row from being read, though its line has the heading.
  if first_line.split(guess).list().any(cell => is_one_of(cell, needed)) { return guess }
  if not is_declared { return none }

  // With no heading to go by, a tab comes first, since copied cells have no quotes round a comma.
  if first_row(body, '\t').size > 1 { return '\t' }
  best_fitting(body, [guess, ',', ';'])
}

// Whether commas cut the first row into several headings, and one of those is needed.
pub fn has_comma_columns(text: Str, needed: Str) -> Bool {
  headings = first_row(text, ',')
  headings.size > 1 and headings.any(heading => is_one_of(heading, needed))
}

const any_separator = ascii_set(",;|\t")

// Finds a separator that gives one of the needed headings. If two do, the rows below say which.
fn giving_heading(body: Str, separators: [csv.Separator], needed: Str) -> csv.Separator? {
  readings = separators.filter_map(separator => {
    found = first_row(body, separator).filter(cell => is_one_of(cell, needed))
    if found.is_empty() { return none }
    (separator, found.any(cell => cell.bytes.find_in(any_separator) is none))
  })

  // Cut at its bars, "locality,||" has the heading too, but with the real separator left in it.
  clean = readings.filter(it => it.1).map(it => it.0)
  best_fitting(body, clean) else readings.first()?.0
}

// This many rows are enough to tell separators apart.
const rows_sampled = 20

// The first of the separators that cuts the most rows up, into no more cells than the first has.
fn best_fitting(body: Str, separators: [csv.Separator]) -> csv.Separator? {
  separators.min_by(separator => {
    var reader = csv.reader(body, separator), sizes = List<Size>()
    while sizes.size < rows_sampled and (reader.next() catch _ { false }) {
      if not is_blank(reader.row) { sizes.push(reader.row.size) }
    }

    -sizes.count(size => 1 < size <= sizes[0])
  })
}
