import ./helpers { one_of }

test "plain lines are kept whole, with their spaces, commas and quotes" {
  labels = read_labels(Draft.pasted("  Ashby,  3 mi N \r\n\r\n\"The Gap\"; 1887\n")).labels
  expect labels == [Label { wording: "  Ashby,  3 mi N " }, Label { wording: "\"The Gap\"; 1887" }]
}

test "a table gives numbers and dates too" {
  pasted =
    read_labels(Draft.pasted("Year\tcatalogNumber\tverbatimLocality\n1887\tH-1\tAshby, 3 mi N"))
  expect pasted.labels == [
    Label {
      number: "H-1",
      wording: "Ashby, 3 mi N",
      date: "1887",
      cells: ["1887", "H-1", "Ashby, 3 mi N"],
    },
  ]
  expect pasted.columns?.headings() == ["Year", "catalogNumber", "verbatimLocality"]
}

fn read_csv_file(content: Str) -> FoundLabels { read_labels(from_csv_file(content)) }

test "any wording comes back exactly from a CSV file of one column" (wording: Text) {
  var writer = csv.Writer.for_programs(',')
  for cell in ["locality", "Ashby, 3 mi N", wording] { writer.write_row([cell]) }
  labels = read_csv_file(writer.take_text()).labels
  expect wording.is_blank() or labels.map(it => it.wording) == ["Ashby, 3 mi N", wording]
}

expect from_csv_file("id,locality\n1,\"a, b\"").text == "id,locality\n1,\"a, b\""
expect from_csv_file("id;locality\n\"1\";a").text == "id;locality\n\"1\";a"

expect read_labels(Draft.pasted("H-1\tAshby\nH-2\tNewton")) fails Problem { .. }
expect read_labels(Draft.pasted(" \n")).labels == []

test "a heading with a comma in it doesn't shift the columns" {
  expect read_labels(Draft.pasted("id,\"notes, misc\",locality,date\n1,x,Ashby,1887")).labels
    == [Label { number: "1", wording: "Ashby", date: "1887", cells: ["1", "x", "Ashby", "1887"] }]
}

test "a short row gets empty cells, and a row needs no wording" {
  expect read_labels(Draft.pasted("id,locality,Notes\n1,Ashby\n,,lost,")).labels.map(it => it.cells)
    == [["1", "Ashby", ""], ["", "", "lost"]]
}

test "a label's places are its place cells that aren't blank" {
  expect read_labels(
    Draft.pasted("stateProvince,County,Town,locality\nMercia, ,Ashby,x")
  ).labels[0].places
    == [PlaceCell { heading: "stateProvince", kind: "state or province", text: "Mercia" }]
}

fn headings_of(text: Str) -> List<Text>? {
  read_labels(Draft.pasted(text), is_declared: true).columns?.headings()
}

test "text with no known heading can be declared a table" {
  text = "Reg{each(",", ";", "\t")}Where\n"
  expect not has_known_heading(text) and headings_of(text) == ["Reg", "Where"]
}

expect headings_of("Reg\tWhere, or near, if known\n1\ta, b") == ["Reg", "Where, or near, if known"]
expect headings_of("\"Reg\nno.\";Where\n1;a, b") == ["Reg\nno.", "Where"]
expect headings_of("Where\nAshby, 3 mi N") == ["Where"]
expect headings_of(",,\n") is none

test "a CSV file of one column keeps its own heading, or has none" {
  (known, unknown) = (from_csv_file(" Label\n\"a, b\""), from_csv_file("Where\n\"a, b\""))
  expect read_labels(known).columns?.headings() == [" Label"]
  expect read_labels(unknown)
    == FoundLabels { labels: [Label { wording: "Where" }, Label { wording: "a, b" }] }
  expect headings_of(unknown.text) == ["Where"] and not has_known_heading(unknown.text)
}

test "no text that's declared a table makes the reader panic" (text: Text) {
  _ = read_labels(Draft.pasted("{each("", no_heading)}{text}"), is_declared: true) catch _ {
    FoundLabels {}
  }
}

test "any cell of a declared table comes back exactly from a CSV file" (cell: Text) {
  var writer = csv.Writer.for_programs(each(',', ';'))
  for row in [["Reg", "Where"], ["1", cell]] { writer.write_row([row[0], row[1]]) }
  :table(sheet) = read_source(from_csv_file(writer.take_text()), true) else panic("it's declared")
  expect sheet.headings == ["Reg", "Where"] and sheet.rows.map(row => row.cells) == [["1", cell]]
}

type Scraps = List<u8> where it.size <= 4

fn made_of(scraps: Scraps) -> Text {
  pieces = ["|", ";", "\t", ",", "\"", "\n", " ", "label", "|label|", ";label;", "a|b|c", "a;b;c"]
  scraps.map(pick => one_of(pieces, pick)).join("")
}

test "any heading and cell come back from a CSV file with just one row" (
  scraps: (Scraps, Scraps),
  texts: (Text, Text),
) {
  for (heading, cell) in [(made_of(scraps.0), made_of(scraps.1)), texts] {
    given: List<List<Text>> = [["locality", heading], ["Ashby", cell]]
    for rows in [given, given.map(row => row.reversed())] {
      var writer = csv.Writer.for_programs(',')
      for row in rows { writer.write_row(row) }
      pasted = read_csv_file(writer.take_text())
      expect [pasted.columns?.headings() else []] + pasted.labels.map(it => it.cells) == rows
    }
  }
}
