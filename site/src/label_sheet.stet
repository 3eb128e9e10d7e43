// Reads pasted labels: either a table with a locality column, or one label on each line.
import ./sheets { Problem, read_sheet }
import ./specimens { Label }

const wording_headings = "verbatimlocality|locality|description|label|wording"
const number_headings = "catalognumber|cataloguenumber|catalog|catalogue|number|no|id|specimen"
const date_headings = "verbatimeventdate|eventdate|date|datecollected|collected|year"

pub data Pasted { labels: List<Label>, is_table: Bool }

pub fn read_labels(text: Str) -> Pasted {
  sheet = read_sheet(text, wording_headings)
    else return Pasted { labels: one_on_each_line(text), is_table: false }
  labels = sheet.rows.map(row => Label {
    number: sheet.cell(row, number_headings),
    wording: sheet.cell(row, wording_headings),
    date: sheet.cell(row, date_headings),
  })

  Pasted { labels, is_table: true }
}

// Commas and quotes are part of the wording here, so nothing is split at them.
fn one_on_each_line(text: Str) -> List<Label> {
  lines =
    text.trim_prefix("\u{feff}").split_in(ascii_set("\r\n")).filter(line => not line.is_blank())
  if not lines.is_empty() and lines.all(line => line.trim().has('\t')) {
    fail Problem {
      message: "These look like columns. Put headings above them, such as number, locality and date.",
    }
  }

  lines.map(line => Label { wording: line })
}

test "plain lines are kept whole, with their spaces, commas and quotes" {
  labels = read_labels("  Ashby,  3 mi N \r\n\r\n\"The Gap\"; 1887\n").labels
  expect labels == [Label { wording: "  Ashby,  3 mi N " }, Label { wording: "\"The Gap\"; 1887" }]
}

test "a table gives numbers and dates too" {
  pasted = read_labels("Year\tcatalogNumber\tverbatimLocality\n1887\tH-1\tAshby, 3 mi N")
  expect pasted == Pasted {
    labels: [Label { number: "H-1", wording: "Ashby, 3 mi N", date: "1887" }],
    is_table: true,
  }
}

expect read_labels("H-1\tAshby\nH-2\tNewton") fails Problem { .. }
expect read_labels(" \n").labels == []

test "a heading with a comma in it doesn't shift the columns" {
  expect read_labels("id,\"notes, misc\",locality,date\n1,x,Ashby,1887").labels
    == [Label { number: "1", wording: "Ashby", date: "1887" }]
}
