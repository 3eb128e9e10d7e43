// Writes the results out, with the field names of Darwin Core, which collection databases share.
import csv
import json { Json }
import ./geometry/globe { Position }
import ./georeference { Finding, Georeference, holds_all_of, stands_for }
import ./reasoning { reasoning }
import ./specimens { Specimen }

// The four fields of the circle are none for a specimen that's unresolved.
pub data Record {
  catalog_number: Text,
  verbatim_locality: Text,
  verbatim_event_date: Text,
  decimal_latitude: F64?,
  decimal_longitude: F64?,
  geodetic_datum: Text?,
  coordinate_uncertainty_in_meters: Int?,
  status: Text,
  georeference_remarks: Text,
  georeference_protocol: Text,
}

Record is Json {
  casing = :camel
  writes_null = true
}

Record is csv.Csv { casing = :camel }

pub fn record_of(specimen: Specimen, finding: Finding) -> Record {
  claim result.verbatim_locality == specimen.wording and result.verbatim_event_date == specimen.date
  claim result.catalog_number == specimen.number and result.status == finding.status().label

  // No guess leaves the page, and no center leaves without its radius.
  spec is_placed = finding.verdict is some(:placed(_, _))
  claim (result.decimal_latitude is not none) == is_placed
  claim (result.decimal_longitude is not none) == is_placed
  claim (result.coordinate_uncertainty_in_meters is not none) == is_placed
  claim (result.geodetic_datum == "WGS84") == is_placed

  // They're the verdict's own, each in its own field.
  claim if finding.verdict is some(:placed(choice, circle)) {
    result.circle() is some(written)
      and stands_for(written, circle, finding.question.layout_for(choice).origin, finding.decimals)
      and (finding.decimals == 6
        or holds_all_of(written, circle, finding.question.layout_for(choice).origin))
  }

  found = finding.georeference()
  steps = reasoning(specimen, finding).map(step => "{step.title}: {step.sentences.join(" ")}")
  Record {
    catalog_number: specimen.number,
    verbatim_locality: specimen.wording,
    verbatim_event_date: specimen.date,
    decimal_latitude: found?.center.latitude,
    decimal_longitude: found?.center.longitude,
    geodetic_datum: if found is none { none } else { "WGS84" },
    coordinate_uncertainty_in_meters: found?.radius,
    status: finding.status().label,
    georeference_remarks: steps.join(" | "),
    georeference_protocol: "Point-radius, assuming {json.encode(finding.question.assumed)}",
  }
}

spec fn Record.circle(self) -> Georeference? {
  center = Position { latitude: try @decimal_latitude, longitude: try @decimal_longitude }
  Georeference { center, radius: try @coordinate_uncertainty_in_meters }
}

// A writer for people would put a mark before a label that looks like a formula, and so change it.
pub fn as_csv(records: [Record]) -> Text {
  var writer = csv.Writer.for_programs(',')
  writer.write_header<Record>()
  for record in records {
    writer.write_record(record) catch error { panic("every field is plain: {error}") }
  }

  // The mark at the start tells a spreadsheet that the file is UTF-8.
  "\u{feff}{writer.take_text()}"
}

// The fields that aren't the label's own, as the CSV file has them.
pub const result_headings: List<Text> = [
  "decimalLatitude", "decimalLongitude", "geodeticDatum", "coordinateUncertaintyInMeters", "status",
  "georeferenceRemarks", "georeferenceProtocol",
]

pub fn Record.results(self) -> List<Text> {
  [
    @decimal_latitude.map(it => "{it}") else "",
    @decimal_longitude.map(it => "{it}") else "",
    @geodetic_datum else "",
    @coordinate_uncertainty_in_meters.map(it => "{it}") else "",
    @status,
    @georeference_remarks,
    @georeference_protocol,
  ]
}

pub fn rows_as_csv(rows: [List<Text>]) -> Text {
  var writer = csv.Writer.for_programs(',')
  for row in rows { writer.write_row(row) }
  "\u{feff}{writer.take_text()}"
}

// Whether a spreadsheet that opened the CSV file might take one of this record's cells for a
// formula.
pub fn Record.looks_like_formula(self) -> Bool {
  [@catalog_number, @verbatim_locality, @verbatim_event_date].any(cell => starts_like_formula(cell))
}

pub fn starts_like_formula(cell: Str) -> Bool {
  cell.trim_start().get(0) is some('=' | '+' | '-' | '@')
}

data Geometry is Json { type: Text, coordinates: List<F64> }
data Feature { type: Text, geometry: Geometry?, properties: Record }
Feature is Json { writes_null = true }
data FeatureCollection is Json { type: Text, features: List<Feature> }

pub fn as_geojson(records: [Record]) -> Text {
  features = records.map(record => Feature {
    type: "Feature",
    geometry: point_of(record),
    properties: record,
  })

  json.encode(FeatureCollection { type: "FeatureCollection", features })
}

// GeoJSON puts the longitude first.
fn point_of(record: Record) -> Geometry? {
  claim match (record.decimal_latitude, record.decimal_longitude) {
    (some(latitude), some(longitude)) => result?.coordinates is some([east, north])
      and identical(east, longitude)
      and identical(north, latitude)
    else => result is none
  }

  Geometry {
    type: "Point",
    coordinates: [try record.decimal_longitude, try record.decimal_latitude],
  }
}
