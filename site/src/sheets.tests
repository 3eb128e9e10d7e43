import ./helpers { one_of }
import ./separators { has_comma_columns }

fn cells_in(draft: Draft) -> List<List<Text>> {
  sheet = read_sheet(draft, "name|locality") else panic("it has a heading")
  sheet.rows.map(row => row.cells)
}

fn cells(text: Str) -> List<List<Text>> { cells_in(Draft.pasted(text)) }

expect read_sheet(Draft.pasted("3 mi N of the mill, Ashby\nnear Newton"), "locality") is none
expect read_sheet(Draft.pasted(""), "locality") is none

test "cells are found by their headings, in any order or spelling" {
  sheet = read_sheet(Draft.pasted("\u{feff}Radius (m);NAME\r\n\r\n5;Ashby\r\n"), "name")
    else panic("it has one")
  expect sheet.rows == [Row { line: 3, cells: ["5", "Ashby"] }]
  expect sheet.cell(sheet.rows[0], "radius|radiusm") == "5"
  expect sheet.cell(sheet.rows[0], "kind") == ""
}

expect cells("id,locality\n1,\" a, \"\"b\"\" \"\n2,the \"Gap\"")
  == [["1", " a, \"b\" "], ["2", "the \"Gap\""]]

expect cells("locality\nAshby, 3 mi N") == [["Ashby, 3 mi N"]]

test "quotes round a heading only speak for the cells of a file" {
  text = "\"id\"\t\"locality\"\n\"1\"\t\"Ashby\""
  expect cells_in(Draft.of_file(text, is_csv: each(true, false))) == [["1", "Ashby"]]
  expect cells(text) == [["\"1\"", "\"Ashby\""]]
}

test "a pasted cell may have commas and line breaks, unless its lines make whole rows" {
  for cell in ["Ashby,\n3 mi N", "Ashby\nin woods, damp", "Ashby, by the\nchurch"] {
    expect cells("id,locality,date\n1,\"{cell}\",1887\n2,x") == [["1", cell, "1887"], ["2", "x"]]
  }

  expect cells("id,locality,date\n1,\"Ashby, 3 mi N\"") == [["1", "Ashby, 3 mi N"]]
  expect cells("id,locality,date\n1,\"The Gap,1887\n2,wall 5\",1888") fails Problem { .. }
}

test "a file with semicolons isn't one column for having a blank heading" {
  expect cells_in(Draft.of_file(";locality\n1;Ashby, 3 mi N", is_csv: true))
    == [["1", "Ashby, 3 mi N"]]
}

test "copied cells keep their own quotes, and lose a spreadsheet's" {
  text =
    "id\tlocality\n1\t\"The Gap\"\n2\t\"The Gap\", 2 mi N\n3\t\"two\nlines\"\n4\t\"a \"\"b\"\"\""
  expect cells(text).map(row => row[1])
    == ["\"The Gap\"", "\"The Gap\", 2 mi N", "two\nlines", "a \"b\""]
}

test "a label that a comma has cut in two is refused, and not shortened" {
  expect cells("id,locality\n1,Ashby, 3 mi N") fails Problem { .. }
  expect cells("id,locality\n1,\"Ashby") fails Problem { .. }
}

test "any cell comes back exactly from a CSV file" (cell: Text) {
  var writer = csv.Writer.for_programs(',')
  writer.write_row(["id", "locality"])
  writer.write_row(["1", cell])
  expect cells_in(Draft.of_file(writer.take_text(), is_csv: true)) == [["1", cell]]
}

test "no text makes the reader panic" (text: Text) {
  _ = read_sheet(Draft.pasted("name\tkind\n{text}"), "name") catch _ { none }
  _ = read_sheet(Draft.pasted("{text}\nname,kind\n{text}"), "name") catch _ { none }
}

test "a cell stays under its own heading, whatever the other headings have in them" (
  heading: Text,
) {
  separator: csv.Separator = each(',', ';', '\t')
  odd = each("", ",", ";", "\t", "\n", "\"")
  var writer = csv.Writer.for_programs(separator)
  writer.write_row(["id", "x{odd}{heading}", "locality", "date"])
  writer.write_row(["1", "2", "Ashby", "1887"])
  text = writer.take_text()

  // A heading like "x,locality," rightly has a .csv file cut at those commas.
  if separator != ',' and has_comma_columns(text, "locality") { return }
  sheet =
    read_sheet(Draft.of_file(text, is_csv: true), "locality") else panic("it has that heading")
  expect sheet.rows.map(row => sheet.cell(row, "locality")) == ["Ashby"]
}

test "a heading in quotes is found after a blank one" {
  text = " \n\t\"locality\"\n1\tAshby"
  expect read_sheet(Draft.of_file(text, is_csv: false), "locality")?.headings == ["", "locality"]
  expect read_sheet(Draft.pasted(text), "locality")?.headings == ["", "\"locality\""]
}

expect read_sheet(Draft.pasted("locality,||\nAshby,"), "locality")?.headings == ["locality", "||"]

expect read_sheet(Draft.pasted("locality,|label|\nAshby,"), "locality|label")?.headings
  == ["locality", "|label|"]

expect read_sheet(
  Draft.of_file("locality,|label|\nAshby,\"\t\n\t\n\t\n\"\nNewton,x", is_csv: true),
  "locality|label",
)?.rows.size == 2

test "ditto marks don't run two specimens together" {
  expect cells("id\tlocality\tdate\n1\tAshby\t1886\n2\t\"\t1887\n3\t\"\t1888") fails Problem { .. }
  expect cells("locality\nAshby\n\"\n\"") fails Problem { .. }
}

test "ditto marks are refused even if the row that they'd make has no cell too many" {
  rows = each("1\tAshby\t\" 2 mi N\n\"\t\"\t\"", "\"\t\"\t\" 2 mi N\n\"\t\"\t\"")
  expect cells("id\tdate\tlocality\n{rows}") fails Problem { .. }
}

type Picks = List<u8> where 1 <= it.size <= 5

// A spreadsheet copies these as they are, since they have no line break.
const bare_cells = ["Ashby", "\"", "\"The Gap", "the Gap\"", "\" 2 mi N", "\"The Gap\"", "6\" deep"]

test "rows that are copied with their own quotes come back exactly, or are refused" (
  picks: Picks,
  has_dates: Bool,
) {
  rows = List.filled_by(picks.size, i => {
    row: List<Text> = ["{i}", one_of(bare_cells, picks[i]), "1887"]
    row[..if has_dates { 3 } else { 2 }].list()
  })

  heading = if has_dates { "id\tlocality\tdate" } else { "id\tlocality" }
  found = cells("{heading}\n{rows.map(row => row.join("\t")).join("\n")}") catch _ {
    expect rows.count(row => row[1].count("\"") == 1) >= 2
    return
  }

  expect found == rows
}

// Each is as it's pasted, and then as it's meant.
type Written = (Text, Text)

fn bare(cell: Str) -> Written { (cell, cell) }

fn wrapped(cell: Str) -> Written { ("\"{cell.replace("\"", "\"\"")}\"", cell) }

// Between commas, quotes round a whole cell are CSV's.
fn cells_for(separator: Str) -> List<Written> {
  common = ["Ashby", "\"", "\" 2 mi N", "the Gap\"", "6\" deep"].map(bare).list()
    + ["two\nlines", "a \"b\""].map(wrapped).list()
  common
    + if separator == "\t" {
      [bare("\"The Gap"), bare("\"The Gap\"")]
    } else {
      [wrapped("a{separator} b")]
    }
}

fn headings_for(separator: Str) -> List<Written> {
  [bare("Date"), bare("Height (\")"), wrapped("Date\ncollected"), wrapped("Height (\")")]
    + [if separator == "\t" { bare("\"Date\"") } else { wrapped("Date{separator} if any") }]
}

type RowPicks = List<(u8, u8, u8)> where 1 <= it.size <= 4

test "each pasted row comes back with its own cells, or the table is refused" (
  above: (u8, u8),
  picks: RowPicks,
) {
  for separator in ["\t", ",", ";"] {
    (headings, choices) = (headings_for(separator), cells_for(separator))
    var grid: List<List<Written>> = [
      [one_of(headings, above.0), one_of(headings, above.1), bare("locality")],
    ]
    for (a, b, c) in picks {
      grid.push([a, b, c].map(pick => one_of(choices, pick)).list())
    }

    text = grid.map(row => row.map(it => it.0).join(separator)).join("\n")
    found = read_sheet(Draft.pasted(text), "locality") catch _ {
      // Only a quote that opens a cell, and doesn't close it, is a reason to refuse.
      is_open = grid.any(row => row.any(it => it.0.starts_with("\"") and it.0.count("\"") == 1))
      expect (text, is_open) == (text, true)
      continue
    }

    expect (text, found.map(sheet => [sheet.headings] + sheet.rows.map(row => row.cells)))
      == (text, some(grid.map(row => row.map(it => it.1))))
  }
}

test "a pasted column keeps its cells under any heading, or is refused for its ditto marks" {
  for heading in [bare("Label"), bare("\"Label\""), bare("Label (\")"), wrapped("Label\n(*)")] {
    sheet = read_sheet(Draft.pasted("{heading.0}\n\"The Gap\"\nAshby, 3 mi N"), "label")
    expect sheet?.headings == [heading.1]
    expect sheet?.rows.map(row => row.cells) == [["\"The Gap\""], ["Ashby, 3 mi N"]]
    for dittos in ["\"\n\"", "\"\nNewton\n\"", "\" 2 mi N\n\""] {
      expect read_sheet(Draft.pasted("{heading.0}\nAshby\n{dittos}"), "label") fails Problem { .. }
    }
  }
}
