// Gives the curator's table back: every heading and cell as it came, and then the results.
import ./columns { Cell }
import ./exporting { result_headings, starts_like_formula }

// One label's row as it was added, and its results.
pub data Line { cells: List<Cell>, results: List<Text> }

// The results are left out, since a spreadsheet takes -2.9 for the number that it is.
pub fn Line.looks_like_formula(self) -> Bool {
  @cells.any(it => starts_like_formula(it.text) or starts_like_formula(it.column.heading))
}

// Columns of different tables are one if they have the same key. `repeat` counts the earlier
// columns of its own table that have its heading.
data Key { heading: Text, repeat: Int }

// The first row has the headings, and then there's one for each line.
pub fn with_results(lines: [Line]) -> List<List<Text>> {
  spec width = result[0].size - 7
  claim result.size == lines.size + 1

  // A line's results come after all of the curator's columns, under headings that aren't taken.
  claim width >= 0 and every r, line in lines { result[r + 1][width..] == line.results }
  claim every name in result[0][width..] {
    every heading in result[0][..width] { folded(name) != folded(heading) }
  }

  // Each cell is in its own row, under its own heading.
  claim every r, line in lines {
    every cell in line.cells {
      any at in 0..width {
        result[0][at] == cell.column.heading and result[r + 1][at] == cell.text
      }
    }
  }

  keyed = lines.map(line => by_key(line.cells))
  all = Set.of(keyed.flat_map(cells => cells.keys())).keys()
  prove every cells in keyed {
    every key, _ in cells { all.has(key) }
  }

  headings = all.map(key => key.heading)
  rows = List.filled_by(lines.size, i => spread(keyed[i], all) + lines[i].results)
  prove every r, line in lines {
    every cell in line.cells {
      any at in 0..all.size {
        headings[at] == cell.column.heading and rows[r][at] == cell.text
      }
    }
  }

  [headings + free_headings(headings)] + rows
}

fn by_key(cells: [Cell]) -> Map<Key, Text> {
  // No cell takes the place of another, even under the same heading.
  claim result.keys().map(key => key.heading) == cells.map(cell => cell.column.heading)
  claim result.values() == cells.map(cell => cell.text)

  claim every cell in cells {
    any key, text in result { key.heading == cell.column.heading and text == cell.text }
  }

  var keyed = Map<Key, Text>(), seen = Map<Text, Int>()
  for cell in cells {
    invariant every key, _ in keyed { key.repeat < (seen.get(key.heading) else 0) }

    repeat = seen.get(cell.column.heading) else 0
    keyed[Key { heading: cell.column.heading, repeat }] = cell.text
    seen[cell.column.heading] = repeat + 1
  }

  keyed
}

// Puts a row's cells under all of the columns, and leaves those that it doesn't have empty.
fn spread(cells: Map<Key, Text>, all: [Key]) -> List<Text> {
  all.map(key => cells.get(key) else "")
}

// The results all get the same ending, so that a new radius can't pass for that of old coordinates.
fn free_headings(taken: [Text]) -> List<Text> {
  claim result.size == 7 and every name in result {
    every heading in taken { folded(name) != folded(heading) }
  }

  names = taken.map(heading => folded(heading))
  var headings = copy result_headings, number = 1
  while headings.any(heading => names.has(folded(heading))) {
    number += 1
    headings = result_headings.map(heading => "{heading}_{number}")
  }

  headings
}

// Other programs often ignore a heading's capitals, and the spaces round it.
fn folded(heading: Str) -> Text { heading.trim().lower_ascii() }
