// Tries landmarks that only have a word for a kind in their names, as Castle Combe does.
import ./helpers { finding_for, record_for, valley_with }

const misleading_rows = [
  "Castle Combe,,village,51.4930,-2.2290,400 m,,",
  "Church Stretton,,town,52.5380,-2.8080,900 m,,",
  "Old Bridge,,,52.2500,-2.9000,30 m,,",
]

const misleading = valley_with(misleading_rows)

test "a landmark of another kind is never the answer for a word in its name" {
  record = record_for(each("Near the castle", "the church, near Church Stretton"), misleading)
  expect record.status == "Nothing fits" and record.coordinate_uncertainty_in_meters is none
  expect record.decimal_latitude is none and record.decimal_longitude is none
}

test "a landmark of another kind is still a rival, and one with no kind may be the answer" {
  expect record_for("Near the church", misleading).status == "Ambiguous"
  expect record_for("near the bridge", misleading).coordinate_uncertainty_in_meters == 1537
}

test "a landmark whose name is a kind is still placed by its name" {
  rows = ["Castle,,village,51.4930,-2.2290,400 m,,"]
  expect record_for(each("Castle", "near Castle", "1 mi N of Castle"), valley_with(rows)).status
    == "Placed"
  expect record_for("1 mi N of the castle", valley_with(rows)).status == "Nothing fits"
}

test "a name doesn't say which landmark a kind means if it's of another kind, or is shared" {
  rows = misleading_rows[..] + ["St Laurence's,,church,52.5385,-2.8085,30 m,,"]
  expect record_for("Church Stretton, 1 mile north of the church", valley_with(rows)).status
    == "Ambiguous"

  // This may be the village of Newton, or the hamlet that's 8 miles west of Fernley.
  expect finding_for("Newton, 8 miles west of the village").status() == :ambiguous
}
