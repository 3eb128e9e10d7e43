import ./assumptions { Assumptions }
import ./drafts { Draft }
import ./georeference { examine }
import ./helpers { equator }
import ./label_sheet { read_labels }
import ./specimens { Label }

fn record_of_label(label: Label) -> Record {
  specimen = Specimen(1, label)
  record_of(specimen, examine(specimen, equator, Assumptions {}))
}

fn two_records() -> List<Record> {
  [
    record_of_label(Label { number: "H-1", wording: "St Mary's", date: "1840" }),
    record_of_label(Label { number: "H-2", wording: "near the mill" }),
  ]
}

test "the CSV file has a circle and its reasoning, or else blanks and the reason" {
  rows = csv.rows(as_csv(two_records()), ',')
  expect rows[0] == [
    "catalogNumber", "verbatimLocality", "verbatimEventDate", "decimalLatitude", "decimalLongitude",
    "geodeticDatum", "coordinateUncertaintyInMeters", "status", "georeferenceRemarks",
    "georeferenceProtocol",
  ]
  expect rows[1][..8] == ["H-1", "St Mary's", "1840", "-0.03", "0", "WGS84", "21", "Placed"]
  expect rows[1][8].contains("It's St. Mary's (ruin), which reaches 20 m")
  expect rows[1][9].contains(`"compass_degrees":45`)
  expect rows[2][..8] == ["H-2", "near the mill", "", "", "", "", "", "Ambiguous"]
  expect rows[2][8].contains("It could be Ashby Mill or Far Mill.")
}

test "the reasoning in a record says that a clause's own landmark doesn't narrow the area" {
  wording = each("Ashby, 1 mi N of the village", "Newton, 1 mi N of Newton")
  remarks = record_of_label(Label { wording }).georeference_remarks
  expect remarks.contains("so it doesn't narrow the area")
    and not remarks.contains("anywhere in it")
}

test "GeoJSON has the longitude first, and no geometry for what's unresolved" {
  text = as_geojson(two_records())
  expect text.starts_with(`{"type":"FeatureCollection","features":[{"type":"Feature",`)
  expect text.contains(`"geometry":{"type":"Point","coordinates":[0,-0.03]}`)
  expect text.contains(`"geometry":null,"properties":{"catalogNumber":"H-2"`)
}

fn expect_kept(label: Label) {
  records = [record_of_label(label)]
  expect read_labels(Draft.of_file(as_csv(records), is_csv: true)).labels
      .map(it => (it.number, it.wording, it.date))
    == [(label.number, label.wording, label.date)]
  expect json.decode<FeatureCollection>(
    as_geojson(records)
  ).features[0].properties.verbatim_locality == label.wording
}

test "any label comes back exactly from either file" (label: Label) { expect_kept(label) }

test "an awkward label comes back exactly too" {
  wording = each("=1+1", "  Ashby,\r\n\"3 mi\"\tN ", "'tis near Ashby", "Bronte\u{308}", "a\rb", "")
  expect_kept(Label { number: "007", wording })
}

expect record_of_label(Label { wording: "=1+1" }).looks_like_formula()
expect not record_of_label(Label { wording: "Ashby" }).looks_like_formula()

type Millionths = Int where -90_000_000 <= it <= 90_000_000

test "a record's results are the last seven cells of the CSV file" (drawn: Millionths) {
  degrees = F64(each(drawn, 1, -1, 52_000_000)) / 1_000_000.0
  record = each(two_records()[1], Record {
    ..two_records()[0],
    decimal_latitude: degrees,
    decimal_longitude: degrees * 2.0,
  })

  expect csv.rows(as_csv([record]), ',').map(row => row[3..].list())
    == [result_headings, record.results()]
}
