// Reads and writes a table of landmarks.
import csv
import ./drafts { Draft }
import ./landmarks { Entry }
import ./rows { Problem, Row }
import ./sheets { Sheet, read_sheet }

const name_headings = "name|landmark|place|placename"
const latitude_headings = "latitude|lat|decimallatitude"
const longitude_headings = "longitude|lon|long|lng|decimallongitude"
const first_year_headings = "from|firstyear|fromyear|yearfrom|namedfrom|since|start|startyear"
const last_year_headings = "to|lastyear|toyear|yearto|nameduntil|until|end|endyear"

// A radius may have its unit in the heading.
const radius_headings: List<(Text, Text)> = [
  ("radius|radiusm|radiusmetres|radiusmeters|size|sizem|extent|extentm", ""),
  ("radiuskm|sizekm|extentkm", " km"),
  ("radiusmi|radiusmiles|sizemi|sizemiles|extentmi", " mi"),
]

const other_name_headings = "othernames|aliases|alias|alsoknownas|alsocalled|variants"
const kind_headings = "kind|type|featuretype"

// `unused` has the headings of any columns that weren't read.
pub data FoundLandmarks { entries: List<Entry>, unused: List<Text> }

// One bad row refuses the whole table, since a missing landmark could make a shared name look
// unique.
pub fn read_landmarks(draft: Draft) -> FoundLandmarks {
  sheet = read_sheet(draft, name_headings) else fail Problem {
    message: "Start with a row of headings: name, latitude, longitude, radius, from, to.",
  }

  var entries = List<Entry>()
  for row in sheet.rows {
    entry = entry_in(sheet, row)
    _ = entry.landmark() catch fault {
      fail Problem { message: "Line {row.line}: {fault.message}" }
    }

    entries.push(entry)
  }

  radius = radius_column(sheet).0
  fields: [Str] = [
    name_headings, other_name_headings, kind_headings, latitude_headings, longitude_headings,
    radius, first_year_headings, last_year_headings,
  ]
  FoundLandmarks { entries, unused: sheet.unused(fields) }
}

fn entry_in(sheet: Sheet, row: Row) -> Entry {
  (headings, unit) = radius_column(sheet)
  Entry {
    name: sheet.cell(row, name_headings),
    other_names: sheet.cell(row, other_name_headings),
    kind: sheet.cell(row, kind_headings),
    latitude: sheet.cell(row, latitude_headings),
    longitude: sheet.cell(row, longitude_headings),
    radius: sheet.cell(row, headings) + unit,
    first_year: sheet.cell(row, first_year_headings),
    last_year: sheet.cell(row, last_year_headings),
  }
}

// The headings that the sheet's radius is under, and their unit.
fn radius_column(sheet: Sheet) -> (Text, Text) {
  radius_headings.first_where(it => sheet.column(it.0) is not none) else radius_headings[0]
}

pub fn write_landmarks(entries: [Entry]) -> Text {
  var writer = csv.Writer.for_programs(',')
  writer.write_row(["name", "other names", "kind", "latitude", "longitude", "radius", "from", "to"])
  for it in entries {
    writer.write_row([
      it.name,
      it.other_names,
      it.kind,
      it.latitude,
      it.longitude,
      it.radius,
      it.first_year,
      it.last_year,
    ])
  }

  writer.take_text()
}
