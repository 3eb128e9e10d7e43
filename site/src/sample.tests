import ./assumptions { Assumptions }
import ./georeference { Status, examine }
import ./helpers { finding_for, record_for, valley, valley_with }

test "the sample shows each way that a label can turn out" {
  expect sample.specimens.map(it => examine(it, valley, sample.assumed).status()) == [
    :placed, :placed, :ambiguous, :placed, :placed, :unread, :placed, :placed, :placed, :ambiguous,
    :no_fit, :placed, :unread,
  ]
}

test "naming the landmark that a clause is reckoned from leaves the clause's circle" {
  (wording, plain, radius) = each(
    ("Ashcombe, 1 mile north of the village", "1 mile north of Ashcombe", 2488),
    ("Ashcombe: 1 mile north of Ashcombe", "1 mile north of Ashcombe", 2488),
    ("1 mile north of the village, Ashcombe", "1 mile north of Ashcombe", 2488),
    ("Ashcombe, 3 miles north of the village", "3 miles north of Ashcombe", 5000),
    ("Blackmere, half a mile east of the lake", "half a mile east of Blackmere", 1297),
    ("Ashcombe, between Ashcombe and Fernley", "between Ashcombe and Fernley", 4559),
    ("Victoria Spa, 1 mile north of Fernley", "1 mile north of Fernley", 2338),
    ("Ashcombe, near the village", "near Ashcombe", 2107),
    ("Wyke: Newton, 1 mile north of the hamlet", "Wyke: 1 mile north of Newton", 2138),
    (
      "Ashcombe, 1 mile north of the village and 1 mile west of Blackmere",
      "1 mile north of Ashcombe and 1 mile west of Blackmere",
      1771,
    ),
  )
  found = finding_for(wording).georeference()
  expect found?.radius == radius and found == finding_for(plain).georeference()
}

test "a name says which village is meant in each clause that could be reckoned from it" {
  (wording, plain) = each(
    (
      "Ashcombe, north of the village, 2 miles from the village",
      "north of Ashcombe, 2 miles from Ashcombe",
    ),
    (
      "Ashcombe, east of Ashcombe, 2 miles from the village",
      "east of Ashcombe, 2 miles from Ashcombe",
    ),
    (
      "Ashcombe, 3 miles north of the village; Fernley, 2 miles west of the village",
      "3 miles north of Ashcombe; 2 miles west of Fernley",
    ),
  )
  found = finding_for(wording).georeference()
  expect found is not none and found == finding_for(plain).georeference()
}

test "a kind only names a clause's landmark if no other of that kind is where the clause says" {
  (wording, plain) = each(
    ("the village, 1 mile north of Ashcombe", "1 mile north of Ashcombe"),
    ("the village, 4 miles east of Ashcombe", "Newton, 4 miles east of Ashcombe"),
    ("Ashcombe, in the village, 4 miles east of Ashcombe", "4 miles east of Ashcombe"),
    ("at the mill, 7 miles NE of Tucker's Mill", "Harrow Mill, 7 miles NE of Tucker's Mill"),
    ("the mill, 7 miles NE of Tucker's Mill, 1850", "7 miles NE of Tucker's Mill"),
  )
  found = finding_for(wording).georeference()
  expect found is not none and found == finding_for(plain).georeference()
}

test "a name that nothing settles is exported with no circle" {
  wording = each(
    "Newton, 1 mile north of Newton",
    "1 mile north of the village",
    "the village, within 4 miles of Ashcombe",
    "Fernley, between the village and Fernley",
  )
  record = record_for(wording)
  expect record.status == "Ambiguous" and record.coordinate_uncertainty_in_meters is none
  expect record.decimal_latitude is none and record.decimal_longitude is none
}

test "a name still holds the place if it can't be saying which landmark is meant, or whose" {
  (wording, radius) = each(
    ("Ashcombe, in the village", 607),
    ("Cold Ford, 4 miles west of the village", 37),
    ("Ashcombe, 5 miles SW of Fernley", 607),
    ("the village, 4 miles east of Ashcombe", 407),
    ("Blackmere, 1 mile east of Ashcombe", 320),
  )
  expect finding_for(wording).georeference()?.radius == radius
}

// The hamlet is in Wyke, and a spot a thousand miles from it isn't.
test "a parish that holds the landmark isn't taken for the place, however far the clause reaches" {
  (wording, status) = each(
    ("Wyke: 1000 miles east of the hamlet", Status.too_vague),
    ("1000 miles east of the hamlet, near Wyke", Status.too_vague),
    ("Wyke: Newton, 1000 miles east of the hamlet", Status.too_vague),
  )
  expect finding_for(wording).status() == status
  expect (finding_for(wording.replace("1000", "500")).georeference()?.radius else 0) > 500_000
}

test "a clause that's too wide to use can't rule out the other Newton" {
  expect finding_for("Wyke: Newton, 1000 miles east of the hamlet").remaining(1) == [0, 1]
}

// Newton is in Wyke, and with these assumptions "near" reaches a little farther than Wyke does.
test "a parish doesn't take the place of “near” a hamlet in it" {
  found = finding_for("Wyke: near Newton", valley, Assumptions { near_metres: 3000 }).georeference()
  expect found?.radius == 3257 and found?.center.latitude == 52.3575
}

const misleading_rows = [
  "Castle Combe,,village,51.4930,-2.2290,400 m,,",
  "Church Stretton,,town,52.5380,-2.8080,900 m,,",
  "Old Bridge,,,52.2500,-2.9000,30 m,,",
]

test "a landmark of another kind is never the answer for a word in its name" {
  record = record_for(
    each("Near the castle", "the church, near Church Stretton"),
    valley_with(misleading_rows),
  )
  expect record.status == "Nothing fits" and record.coordinate_uncertainty_in_meters is none
  expect record.decimal_latitude is none and record.decimal_longitude is none
}

test "a landmark of another kind is still a rival, and one with no kind may be the answer" {
  expect record_for("Near the church", valley_with(misleading_rows)).status == "Ambiguous"
  expect record_for(
    "near the bridge",
    valley_with(misleading_rows),
  ).coordinate_uncertainty_in_meters == 1537
}

test "a landmark whose name is a kind is still placed by its name" {
  rows = ["Castle,,village,51.4930,-2.2290,400 m,,"]
  expect record_for(each("Castle", "near Castle", "1 mi N of Castle"), valley_with(rows)).status
    == "Placed"
  expect record_for("1 mi N of the castle", valley_with(rows)).status == "Nothing fits"
}

// Ashcombe is itself 4 miles west of the village of Newton, and Fernley 5 miles NE of Ashcombe.
test "beside a village's name, “the village” is that one, though another would fit" {
  (wording, plain, radius) = each(
    ("Ashcombe, 4 miles west of the village", "4 miles west of Ashcombe", 6258),
    ("Fernley, 5 miles NE of the village", "5 miles NE of Fernley", 4214),
  )
  found = finding_for(wording).georeference()
  expect found?.radius == radius and found == finding_for(plain).georeference()
}

test "each kind in a clause means the named landmark of that kind" {
  (wording, plain) = each(
    ("Ashcombe, Blackmere, between the village and the lake", "between Ashcombe and Blackmere"),
    ("Harrow Mill, Fernley, between the mill and the village", "between Harrow Mill and Fernley"),
    ("Ashcombe, Fernley, between the village and Fernley", "between Ashcombe and Fernley"),
  )
  found = finding_for(wording).georeference()
  expect found is not none and found == finding_for(plain).georeference()
}

test "a name doesn't say which landmark a kind means if it's of another kind, or is shared" {
  rows = misleading_rows[..] + ["St Laurence's,,church,52.5385,-2.8085,30 m,,"]
  expect record_for("Church Stretton, 1 mile north of the church", valley_with(rows)).status
    == "Ambiguous"

  // This may be the village of Newton, or the hamlet that's 8 miles west of Fernley.
  expect finding_for("Newton, 8 miles west of the village").status() == :ambiguous
}

test "a clause that reaches over 2,000 km makes a label too vague, unless it's only a name" {
  expect finding_for("Wyke: 1500 miles east of Ashcombe").status() == :too_vague
  expect finding_for("Ashcombe, 1000 miles east of Fernley").status() == :too_vague

  rows = ["Canada,,country,60.0000,-96.0000,2800 km,,", "Banff,,town,51.1784,-115.5708,1500 m,,"]
  expect record_for("Canada, Banff", valley_with(rows)).coordinate_uncertainty_in_meters == 1507
  expect record_for("Canada", valley_with(rows)).status == "Too vague"
}

test "a name that may only say whose mill it is leaves the clause's circle" {
  (wording, plain, radius) = each(
    ("Ashcombe, 3 miles north of the mill", "3 miles north of Tucker's Mill", 4459),
    ("Ashcombe, 1 mile north of the station", "1 mile north of the station", 1968),
    ("Ashcombe, near the station", "near the station", 1587),
  )
  found = finding_for(wording).georeference()
  expect found?.radius == radius and found == finding_for(plain).georeference()
}

test "such a name only rules out a mill that isn't near it, if the clause misses it too" {
  rows = ["Upper Mill,,mill,52.3090,-2.9000,50 m,,"]
  north = record_for("Ashcombe, 3 miles north of the mill", valley_with(rows))
  expect north.status == "Ambiguous"
  expect north.georeference_remarks.contains("It could be Tucker's Mill or Upper Mill.")

  east = record_for("Ashcombe, 1 mile east of the mill", valley_with(rows))
  plain = record_for("1 mile east of Upper Mill", valley_with(rows))
  expect east.coordinate_uncertainty_in_meters == 1937
  expect east.decimal_latitude == plain.decimal_latitude
  expect east.decimal_longitude == plain.decimal_longitude

  expect finding_for("Ashcombe, 2 miles south of the church").status() == :no_fit
}
