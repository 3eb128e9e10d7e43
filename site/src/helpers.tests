// What the tests of the rules share. Those of the page share page_helpers.tests.
import ./assumptions { Assumptions }
import ./atlas { PlaceCell }
import ./collection { landmarks_in }
import ./drafts { Draft }
import ./exporting { Record, record_of }
import ./gazetteer { Gazetteer }
import ./geometry/globe { Decimals, Position, most_decimals }
import ./georeference { Finding, Georeference, Status, examine }
import ./landmark_sheet { read_landmarks }
import ./sample { sample }
import ./specimens { Label, Specimen }

// On the equator a hundredth of a degree is 1,113.2 m east, or 1,105.7 m north.
pub const equator_table = """
  name,other names,kind,latitude,longitude,radius,from,to
  Ashby,,village,0.000000,0.000000,500,,
  Newton,,village,0.000000,0.100000,300,,
  Newton,,village,0.500000,0.500000,300,,
  Ashby Mill,Tuck's Mill,,0.002000,0.000000,50,1800,1890
  Far Mill,,,0.500000,0.000000,50,1880,
  Mill Pond,,,0.010000,0.010000,100,,
  North Adams,,town,0.200000,0.000000,400,,
  Adams,,town,0.100000,0.000000,400,,
  Three Mile Cross,,,0.000000,-0.050000,20,,
  St. Mary's (ruin),,church,-0.030000,0.000000,20,,1850
  Wessex,,county,0.000000,0.000000,4000,,
  """

pub fn gazetteer_of(table: Str) -> Gazetteer {
  Gazetteer(read_landmarks(Draft.pasted(table)).entries.map(entry => entry.landmark()))
}

pub const equator = gazetteer_of(equator_table)

// The sample's landmarks. Tucker's Mill had its name from 1790 to 1902, and Harrow Mill from 1868.
pub const valley = valley_with([])

pub fn valley_with(rows: [Str]) -> Gazetteer {
  table = "name,other names,kind,latitude,longitude,radius,from,to\n{rows.join("\n")}"
  Gazetteer(landmarks_in(sample.landmarks + read_landmarks(Draft.pasted(table)).entries))
}

// A line of a table of landmarks. `cells` are those that come before its position.
pub fn landmark_row(cells: Str, position: Position, radius: Int, decimals: Int = 9) -> Text {
  "\n{cells},{position.latitude.to_fixed(decimals)},{position.longitude.to_fixed(decimals)},{radius}"
}

// Lets a generated byte choose.
pub fn one_of<T: Copy>(choices: [T], pick: u8) -> T { choices[Int(pick) % choices.size] }

// No allowance is made for a distance or a position but the last digit of the distance.
pub const as_written = Assumptions {
  misjudged_percent: 0,
  round_numbers_are_rough: false,
  counts_rounding: false,
}

pub fn cell(kind: Str, text: Str) -> PlaceCell { PlaceCell { heading: kind, kind, text } }

pub fn specimen_of(
  wording: Str,
  date: Str = "",
  evidence: Str = "",
  places: List<PlaceCell> = [],
) -> Specimen {
  var specimen = Specimen(1, Label { wording, date, places })
  specimen.evidence = evidence
  specimen
}

// Unless a test says otherwise, a label is in the sample valley, with the Usual assumptions.
pub fn finding_for(
  wording: Str,
  table: Gazetteer = valley,
  assumed: Assumptions = Assumptions {},
  date: Str = "",
  evidence: Str = "",
  places: List<PlaceCell> = [],
  decimals: Decimals = most_decimals,
) -> Finding {
  specimen = specimen_of(wording, date: date, evidence: evidence, places: places)
  examine(specimen, table, assumed, decimals: decimals)
}

pub fn outcome_of(finding: Finding) -> (Status, Georeference?) {
  (finding.status(), finding.georeference())
}

pub fn placed(finding: Finding) -> Georeference {
  finding.georeference() else panic("it should be placed, but is {finding.status().label}")
}

// What's exported for a label.
pub fn record_for(wording: Str, table: Gazetteer = valley, evidence: Str = "") -> Record {
  finding = finding_for(wording, table, evidence: evidence)
  record_of(specimen_of(wording, evidence: evidence), finding)
}

pub fn circle_of(record: Record) -> (F64?, F64?, Int?) {
  (record.decimal_latitude, record.decimal_longitude, record.coordinate_uncertainty_in_meters)
}

// Puts words in place of a pattern's @ and #.
pub fn filled(pattern: Str, name: Str, rest: Str) -> Text {
  pattern.replace("@", name).replace("#", rest)
}

// Each kind of clause, with @ for its landmark and # for a distance.
pub const reckonings = [
  "# N of @", "# from @", "within # of @", "# S and 2 mi W of @", "# from @ toward Other",
  "# from Other toward @", "west of @", "just SE of @", "near @", "north end of @",
  "between @ and Other", "between Other and @", "midway between @ and Other", "@, # NE",
]
