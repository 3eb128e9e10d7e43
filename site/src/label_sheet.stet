// Reads pasted labels: either a table with a locality column, or one label on each line.
import csv
import ./sheets { Problem, is_one_of, read_sheet }
import ./specimens { Label }

const wording_headings = "verbatimlocality|locality|description|label|wording"
const number_headings = "catalognumber|cataloguenumber|catalog|catalogue|number|no|id|specimen"
const date_headings = "verbatimeventdate|eventdate|date|datecollected|collected|year"

// `unused` has the headings of any columns that weren't read.
pub data Pasted { labels: List<Label>, is_table: Bool, unused: List<Text> = [] }

pub fn read_labels(text: Str) -> Pasted {
  sheet = read_sheet(text, wording_headings)
    else return Pasted { labels: one_on_each_line(text), is_table: false }
  labels = sheet.rows.map(row => Label {
    number: sheet.cell(row, number_headings),
    wording: sheet.cell(row, wording_headings),
    date: sheet.cell(row, date_headings),
  })

  unused = sheet.unused([number_headings, wording_headings, date_headings])
  Pasted { labels, is_table: true, unused }
}

// The quotes in a CSV file of one column are the file's, but the same text pasted would keep them.
// This gives such a file a quoted heading, which is how `read_labels` tells the two apart.
pub fn from_csv_file(text: Str) -> Text {
  if not text.has('"') { return text }

  separators: List<csv.Separator> = [',', ';']
  for separator in separators {
    rows = csv.rows(text, separator) catch _ { continue }
    if rows.is_empty() or rows.any(row => row.size != 1) { continue }

    has_heading = is_one_of(rows[0][0], wording_headings)
    var writer = csv.Writer.for_programs(',')
    for row in rows[if has_heading { 1 } else { 0 }..] { writer.write_row(row) }
    return "\"locality\"\r\n{writer.take_text()}"
  }

  text
}

// Commas and quotes are part of the wording here, so nothing is split at them.
fn one_on_each_line(text: Str) -> List<Label> {
  lines =
    text.trim_prefix("\u{feff}").split_in(ascii_set("\r\n")).filter(line => not line.is_blank())
  if not lines.is_empty() and lines.all(line => line.trim().has('\t')) {
    fail Problem {
      message: "These look like columns. Put headings above them, such as number, locality and date.",
    }
  }

  lines.map(line => Label { wording: line })
}

test "plain lines are kept whole, with their spaces, commas and quotes" {
  labels = read_labels("  Ashby,  3 mi N \r\n\r\n\"The Gap\"; 1887\n").labels
  expect labels == [Label { wording: "  Ashby,  3 mi N " }, Label { wording: "\"The Gap\"; 1887" }]
}

test "a table gives numbers and dates too" {
  pasted = read_labels("Year\tcatalogNumber\tverbatimLocality\n1887\tH-1\tAshby, 3 mi N")
  expect pasted == Pasted {
    labels: [Label { number: "H-1", wording: "Ashby, 3 mi N", date: "1887" }],
    is_table: true,
  }
}

test "any wording comes back exactly from a CSV file of one column" (wording: Text) {
  var writer = csv.Writer.for_programs(',')
  for cell in ["locality", "Ashby, 3 mi N", wording] { writer.write_row([cell]) }
  labels = read_labels(from_csv_file(writer.take_text())).labels
  expect wording.is_blank() or labels.map(it => it.wording) == ["Ashby, 3 mi N", wording]
}

expect from_csv_file("id,locality\n1,\"a, b\"") == "id,locality\n1,\"a, b\""
expect from_csv_file("id;locality\n\"1\";a") == "id;locality\n\"1\";a"

expect read_labels("H-1\tAshby\nH-2\tNewton") fails Problem { .. }
expect read_labels(" \n").labels == []

test "a heading with a comma in it doesn't shift the columns" {
  expect read_labels("id,\"notes, misc\",locality,date\n1,x,Ashby,1887").labels
    == [Label { number: "1", wording: "Ashby", date: "1887" }]
}
