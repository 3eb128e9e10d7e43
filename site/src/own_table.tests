import csv
import ./collection { Collection }
import ./columns { Column }
import ./exporting { rows_as_csv }
import ./label_sheet { from_csv_file, read_labels }

const no_results: List<Text> = List.filled(7, "")

fn line(headings: Str, cells: Str) -> Line {
  (names, texts) = (headings.split(',').list(), cells.split(',').list())
  Line {
    cells: List.filled_by(names.size, i => Cell {
      column: Column { heading: names[i] },
      text: texts[i],
    }),
    results: no_results,
  }
}

fn own_part(lines: [Line]) -> List<Text> {
  with_results(lines).map(row => row[..row.size - 7].join(","))
}

test "columns are one if their headings are identical, and repeated ones pair off in order" {
  lines = [line("Notes,id,Notes", "a,1,b"), line("notes,Notes,,Notes,Notes, id", "c,d,e,f,g,2")]
  expect own_part(lines) == ["Notes,id,Notes,notes,,Notes, id", "a,1,b,,,,", "d,,f,c,e,g,2"]
}

test "the results get the first ending that's free for all seven" {
  (headings, ending) = each(
    ("locality,latitude", ""),
    ("locality,status_2", ""),
    ("locality,STATUS", "_2"),
    ("locality, decimalLatitude", "_2"),
    ("geodeticdatum,Status_2,decimalLongitude_3,status_5", "_4"),
  )
  first_row = with_results([line(headings, ",,,")])[0]
  expect first_row[first_row.size - 7..] == result_headings.map(it => it + ending)
}

// These are few, so that tables share them and repeat them.
table Heading | text: Str {
  notes       | "Notes"
  small_notes | "notes"
  blank       | ""
  status      | "Status"
  second      | "status_2"
}

fn under(heading: Str, headings: [Text], cells: [Text]) -> List<Text> {
  List.filled_by(headings.size, i => i).filter(i => headings[i] == heading).map(i => cells[i])
}

test "under each heading, a row has its own cells in order, and then empty ones" (
  rows: List<List<(Heading, Text)>>,
) {
  lines = List.filled_by(rows.size, i => Line {
    cells: rows[i].map(it => Cell { column: Column { heading: it.0.text }, text: it.1 }),
    results: List.filled(7, "{i}"),
  })

  written = with_results(lines)
  expect written.size == rows.size + 1
  for heading in Heading.all {
    own = rows.map(row => row.filter(it => it.0 == heading).map(it => it.1))
    most = own.map(cells => cells.size).max() else 0
    for i, row in written[1..] {
      width = row.size - 7
      expect under(heading.text, written[0][..width], row)
        == own[i] + List.filled(most - own[i].size, "")
      expect row.size == written[0].size and row[width..] == lines[i].results
    }
  }
}

// The plain row shows which the separator is, even if the other two could be cut at another.
test "any heading and cell go from a file to the export without changing" (
  heading: Text,
  cell: Text,
) {
  given: List<List<Text>> = [["locality", heading], ["Ashby", cell], ["Newton", "x"]]
  pasted = read_labels(from_csv_file(rows_as_csv(given)))
  var collection = Collection()
  collection.add_labels(pasted.labels, columns: pasted.columns?.all)
  lines = collection.specimens.map(it => Line { cells: collection.row_of(it), results: no_results })
  expect csv.rows(rows_as_csv(with_results(lines)), ',').map(row => row[..2].list()) == given
}
