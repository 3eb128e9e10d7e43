// Gives the curator's table back: every heading and cell as it came, and then the results.
import ./columns { Cell }
import ./exporting { result_headings, starts_like_formula }

// One label's row as it was added, and its results.
pub data Line { cells: List<Cell>, results: List<Text> }

// The results are left out, since a spreadsheet takes -2.9 for the number that it is.
pub fn Line.looks_like_formula(self) -> Bool {
  @cells.any(it => starts_like_formula(it.text) or starts_like_formula(it.column.heading))
}

// Columns of different tables are one if they have the same key. `repeat` counts the earlier
// columns of its own table that have its heading.
data Key { heading: Text, repeat: Size }

// The first row has the headings, and then there's one for each line.
pub fn with_results(lines: [Line]) -> List<List<Text>> {
  keyed = lines.map(line => keys_of(line.cells))
  all = Set.of(keyed.flat_map(keys => keys)).keys()
  headings = all.map(key => key.heading)
  rows = List.filled_by(lines.size, i => spread(lines[i].cells, keyed[i], all) + lines[i].results)
  [headings + free_headings(headings)] + rows
}

fn keys_of(cells: [Cell]) -> List<Key> {
  List.filled_by(cells.size, i => Key {
    heading: cells[i].column.heading,
    repeat: cells[..i].count(it => it.column.heading == cells[i].column.heading),
  })
}

// Puts a row's cells under all of the columns, and leaves those that it doesn't have empty.
fn spread(cells: [Cell], keys: [Key], all: [Key]) -> List<Text> {
  all.map(key => if keys.find(key) is some(at) { cells[at].text } else { "" })
}

// The results all get the same ending, so that a new radius can't pass for that of old coordinates.
fn free_headings(taken: [Text]) -> List<Text> {
  names = taken.map(heading => folded(heading))
  var headings = copy result_headings, number = 1
  while headings.any(heading => names.has(folded(heading))) {
    number += 1
    headings = result_headings.map(heading => "{heading}_{number}")
  }

  headings
}

// Other programs often ignore a heading's capitals, and the spaces round it.
fn folded(heading: Str) -> Text { heading.trim().lower_ascii() }
