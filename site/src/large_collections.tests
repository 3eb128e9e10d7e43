// Tries a collection of a real size: 1,000 labels and 1,000 landmarks, whose answers are known.
import csv
import test_tabs { css, open_tab, wait }
import ./exporting { rows_as_csv }
import ./geometry/globe { Position }
import ./geometry/vector { Vector }
import ./helpers { landmark_row }
import ./page_helpers { own_table, paste_landmarks, replace_labels }

// Each parish has four landmarks and four labels. They're over 20 km apart.
const parishes = 250

// Where a collector stood, and the most that the label's radius should be, in metres.
data Answer { spot: Position, widest: F64 }

// There's no answer if nothing says which landmark the label means.
data Find { number: Text, wording: Text, date: Text, answer: Answer? }

fn village_name(parish: Int) -> Text {
  starts = "Ash Brad Cal Dun Elm Fair Glen Hol Ing Kirk".words().list()
  middles = "a en ing er o".words().list()
  ends = "by ton ham wick ley".words().list()
  "{starts[parish % 10]}{middles[parish / 10 % 5]}{ends[parish / 50]}"
}

// The position that's so many metres east and north of a parish's village.
fn position_in(parish: Int, east: F64, north: F64) -> Position {
  village = Position { latitude: 50.0 + 0.2 * F64(parish / 25), longitude: 0.4 * F64(parish % 25) }
  village.moved_by(Vector { x: east, y: north })
}

// Every parish has a Newton, and a mill that had its name for just one year.
fn landmark_table() -> Text {
  var table = "name,from,to,latitude,longitude,radius"
  for parish in 0..parishes {
    (name, year) = (village_name(parish), 1700 + parish)
    for (cells, east, north, radius) in [
      ("{name},,", 0.0, 0.0, 400),
      ("{name} Hill,,", 0.0, 6000.0, 700),
      ("{name} Mill,{year},{year}", -3000.0, 0.0, 50),
      ("Newton,,", 4000.0, 0.0, 300),
    ] {
      table.add(landmark_row(cells, position_in(parish, east, north), radius, decimals: 6))
    }
  }

  table
}

fn answer_in(parish: Int, east: F64, north: F64, widest: F64) -> Answer {
  Answer { spot: position_in(parish, east, north), widest }
}

// Each spot is near the edge of what its label allows.
fn all_finds() -> List<Find> {
  var finds = List<Find>()
  for parish in 0..parishes {
    name = village_name(parish)
    labels: List<(Text, Text, Answer?)> = [
      ("3 km S of {name}", "", answer_in(parish, 3100.0, -2700.0, 3150.0)),
      ("between {name} and {name} Hill", "", answer_in(parish, 0.0, 6690.0, 3570.0)),
      ("near the mill", "{1700 + parish}", answer_in(parish, -4540.0, 0.0, 1551.0)),
      // A label about Newton has 250 choices to try, so there are only ten of those.
      match parish % 50 {
        0 => ("near Newton", "", none)
        1 => ("near Newton, 4 km E of {name}", "", answer_in(parish, 4000.0, 1790.0, 1801.0))
        else => ("{name}, 3 km S of {name}", "", answer_in(parish, -3100.0, -2700.0, 3150.0))
      },
    ]
    for (wording, date, answer) in labels {
      finds.push(Find { number: "C-{finds.size + 1}", wording, date, answer })
    }
  }

  finds
}

fn number_in(cell: Str) -> F64 { cell.to_float() else panic("{cell} isn't a number") }

fn expect_exported(find: Find, cells: [Text]) {
  expect cells[..3] == [find.number, find.wording, find.date]
  if find.answer is some(answer) {
    center = Position { latitude: number_in(cells[3]), longitude: number_in(cells[4]) }
    expect cells[7] == "Placed"
    expect center.offset_to(answer.spot).length() <= number_in(cells[6]) <= answer.widest
  } else {
    expect cells[3..8] == ["", "", "", "", "Ambiguous"]
    expect cells[8].contains("The label fits 250 choices of landmark")
  }
}

test "1,000 labels against 1,000 landmarks are saved, worked out and exported" with test_tabs {
  set_time_limit(300s)
  finds = all_finds()
  tab = open_tab("/")
  paste_landmarks(tab, landmark_table())
  tab.click("Add 1,000 landmarks")

  tab.click("Labels")
  tab.click("Add labels")
  rows = finds.map(find => "{find.number}\t{find.wording}\t{find.date}")
  tab.paste("Paste them here", "number\tlocality\tdate\n{rows.join("\n")}")
  tab.click("Replace the 13 labels already here")
  tab.click("Add 1,000 labels")

  // A reload cuts the work short, and it starts again from what was saved.
  expect tab.has_text(css(".tally"), "Working out")
  tab.reload()
  wait(1s)
  expect tab.is_visible("995 of 1000 placed")

  tab.click("Export")
  tab.click("Results as CSV")
  wait(1s)
  exported = csv.rows(tab.downloads()[0].text(), ',')[1..]
  expect exported.size == 1000
  for i, find in finds { expect_exported(find, exported[i]) }
}

fn catalogue_row(index: Int) -> List<Text> {
  known: List<Text> = [
    "{index}",
    ["near Newton", "", "near Ashcombe", "near Cold Ford, upstream"][index % 4],
    "1887",
    "Shire {index % 100}",
    "Wyke",
  ]
  known
    + List.filled_by(25, column => " “{index}/{column}”, which has \"quotes\"\nand a second line")
}

test "1,000 rows of 30 columns outlast Undo and a reload, and come back exactly" with test_tabs {
  set_time_limit(300s)
  known: List<Text> = ["Cat. No.", "Locality", "Collection date", "County", "Parish"]
  headings = known + List.filled_by(25, column => "A long heading, for remark {column / 2}")
  given = [headings] + List.filled_by(1000, catalogue_row)
  tab = open_tab("/")
  replace_labels(tab, rows_as_csv(given))
  tab.click("Remove this label")
  tab.click("Undo")

  // A browser keeps about five million characters for a site.
  expect (tab.stored(:local, "collection") else "").char_count() < 2_000_000
  tab.reload()
  wait(1s)
  expect tab.is_visible("500 of 1000 placed") and tab.is_visible("100 places match no landmark")
  tab.type("Search", "“997/24”")
  expect tab.texts(css(".labels small")) == ["997 · 1887"]

  exported = own_table(tab)
  expect exported.map(row => row[..30].list()) == given
  for i, row in exported[1..] { expect row[33] == ["1757", "3007", "", ""][i % 4] }
}
