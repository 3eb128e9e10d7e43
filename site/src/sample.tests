import ./assumptions { Assumptions }
import ./georeference { Status, examine }
import ./helpers { circle_of, finding_for, record_for, valley, valley_with }
import ./reading/parse_helpers { unread_in }

test "the sample shows each way that a label can turn out" {
  expect sample.specimens.map(it => examine(it, valley, sample.assumed).status()) == [
    :placed, :placed, :ambiguous, :placed, :placed, :unread, :placed, :placed, :placed, :ambiguous,
    :no_fit, :placed, :unread,
  ]
}

test "naming the landmark that a clause is reckoned from leaves the clause's circle" {
  (wording, plain, radius) = each(
    ("Ashcombe, 1 mile north of the village", "1 mile north of Ashcombe", 2488),
    ("Ashcombe: 1 mile north of Ashcombe", "1 mile north of Ashcombe", 2488),
    ("1 mile north of the village, Ashcombe", "1 mile north of Ashcombe", 2488),
    ("Ashcombe, 3 miles north of the village", "3 miles north of Ashcombe", 5000),
    ("Blackmere, half a mile east of the lake", "half a mile east of Blackmere", 1297),
    ("Ashcombe, between Ashcombe and Fernley", "between Ashcombe and Fernley", 4559),
    ("Victoria Spa, 1 mile north of Fernley", "1 mile north of Fernley", 2338),
    ("Ashcombe, near the village", "near Ashcombe", 2107),
    ("Wyke: Newton, 1 mile north of the hamlet", "Wyke: 1 mile north of Newton", 2138),
    (
      "Ashcombe, 1 mile north of the village and 1 mile west of Blackmere",
      "1 mile north of Ashcombe and 1 mile west of Blackmere",
      1771,
    ),
  )
  found = finding_for(wording).georeference()
  expect found?.radius == radius and found == finding_for(plain).georeference()
}

test "a name says which village is meant in each clause that could be reckoned from it" {
  (wording, plain) = each(
    (
      "Ashcombe, north of the village, 2 miles from the village",
      "north of Ashcombe, 2 miles from Ashcombe",
    ),
    (
      "Ashcombe, east of Ashcombe, 2 miles from the village",
      "east of Ashcombe, 2 miles from Ashcombe",
    ),
    (
      "Ashcombe, 3 miles north of the village; Fernley, 2 miles west of the village",
      "3 miles north of Ashcombe; 2 miles west of Fernley",
    ),
  )
  found = finding_for(wording).georeference()
  expect found is not none and found == finding_for(plain).georeference()
}

test "a kind only names a clause's landmark if no other of that kind is where the clause says" {
  (wording, plain) = each(
    ("the village, 1 mile north of Ashcombe", "1 mile north of Ashcombe"),
    ("the village, 4 miles east of Ashcombe", "Newton, 4 miles east of Ashcombe"),
    ("Ashcombe, in the village, 4 miles east of Ashcombe", "4 miles east of Ashcombe"),
    ("at the mill, 7 miles NE of Tucker's Mill", "Harrow Mill, 7 miles NE of Tucker's Mill"),
    ("the mill, 7 miles NE of Tucker's Mill, 1850", "7 miles NE of Tucker's Mill"),
  )
  found = finding_for(wording).georeference()
  expect found is not none and found == finding_for(plain).georeference()
}

test "a name that nothing settles is exported with no circle" {
  wording = each(
    "Newton, 1 mile north of Newton",
    "1 mile north of the village",
    "the village, within 4 miles of Ashcombe",
    "Fernley, between the village and Fernley",
  )
  record = record_for(wording)
  expect record.status == "Ambiguous" and record.coordinate_uncertainty_in_meters is none
  expect record.decimal_latitude is none and record.decimal_longitude is none
}

test "a name still holds the place if it can't be saying which landmark is meant, or whose" {
  (wording, radius) = each(
    ("Ashcombe, in the village", 607),
    ("Cold Ford, 4 miles west of the village", 37),
    ("Ashcombe, 5 miles SW of Fernley", 607),
    ("the village, 4 miles east of Ashcombe", 407),
    ("Blackmere, 1 mile east of Ashcombe", 320),
  )
  expect finding_for(wording).georeference()?.radius == radius
}

// The hamlet is in Wyke, and a spot a thousand miles from it isn't.
test "a parish that holds the landmark isn't taken for the place, however far the clause reaches" {
  (wording, status) = each(
    ("Wyke: 1000 miles east of the hamlet", Status.too_vague),
    ("1000 miles east of the hamlet, near Wyke", Status.too_vague),
    ("Wyke: Newton, 1000 miles east of the hamlet", Status.too_vague),
  )
  expect finding_for(wording).status() == status
  expect (finding_for(wording.replace("1000", "500")).georeference()?.radius else 0) > 500_000
}

test "a clause that's too wide to use can't rule out the other Newton" {
  expect finding_for("Wyke: Newton, 1000 miles east of the hamlet").remaining(1) == [0, 1]
}

test "a distance that starts with a point isn't read as ten times as far" {
  expect finding_for("Ashcombe", evidence: ".5 mi N").georeference()?.radius == 1548
  wording = each("Ashcombe, .5 mi N", "Ashcombe,.5 mi N", "[.5 mi N of Ashcombe]")
  expect finding_for(wording).georeference()?.radius == 1548
}

test "a place that's written in capitals isn't taken for a collector's name" {
  wording = each(
    "ASHCOMBE, COLL. TWO MILES NORTH",
    "Ashcombe, Coll. Two Miles North",
    "ASHCOMBE. COLL. UPSTREAM",
    "Wyke, coll. Near Ashcombe",
  )
  expect finding_for(wording).status() == :unread
}

// Newton is in Wyke, and with these assumptions "near" reaches a little farther than Wyke does.
test "a parish doesn't take the place of “near” a hamlet in it" {
  found = finding_for("Wyke: near Newton", valley, Assumptions { near_metres: 3000 }).georeference()
  expect found?.radius == 3257 and found?.center.latitude == 52.3575
}

test "a landmark isn't taken for a collector, though a collector may share a word with one" {
  expect finding_for("Ashcombe, coll. Gallows Wood").status() == :unread
  expect finding_for("Ashcombe, leg. Raven Hill").status() == :unread
  for collector in ["coll. E. Newton", "Coll. E. Marsh", "coll. Wood"] {
    expect finding_for("Ashcombe, {collector}").georeference()?.radius == 607
  }
}

test "a way that leads off isn't taken for the way that another distance was measured" {
  expect unread_in("Ashcombe, up the river, within 10 miles of Fernley") == ["up the river"]
  expect unread_in("Wyke, up the river, 1 mile from Newton") == ["up the river"]
  for wording in ["1 mile from Ashcombe, up the river", "up the river, 1 mile from Ashcombe"] {
    expect finding_for(wording).georeference()?.radius == 3263
  }
}

const misleading_rows = [
  "Castle Combe,,village,51.4930,-2.2290,400 m,,",
  "Church Stretton,,town,52.5380,-2.8080,900 m,,",
  "Old Bridge,,,52.2500,-2.9000,30 m,,",
]

test "a landmark of another kind is never the answer for a word in its name" {
  record = record_for(
    each("Near the castle", "the church, near Church Stretton"),
    valley_with(misleading_rows),
  )
  expect record.status == "Nothing fits" and record.coordinate_uncertainty_in_meters is none
  expect record.decimal_latitude is none and record.decimal_longitude is none
}

test "a landmark of another kind is still a rival, and one with no kind may be the answer" {
  expect record_for("Near the church", valley_with(misleading_rows)).status == "Ambiguous"
  expect record_for(
    "near the bridge",
    valley_with(misleading_rows),
  ).coordinate_uncertainty_in_meters == 1537
}

test "a landmark whose name is a kind is still placed by its name" {
  rows = ["Castle,,village,51.4930,-2.2290,400 m,,"]
  expect record_for(each("Castle", "near Castle", "1 mi N of Castle"), valley_with(rows)).status
    == "Placed"
  expect record_for("1 mi N of the castle", valley_with(rows)).status == "Nothing fits"
}

// Ashcombe is itself 4 miles west of the village of Newton, and Fernley 5 miles NE of Ashcombe.
test "beside a village's name, “the village” is that one, though another would fit" {
  (wording, plain, radius) = each(
    ("Ashcombe, 4 miles west of the village", "4 miles west of Ashcombe", 6258),
    ("Fernley, 5 miles NE of the village", "5 miles NE of Fernley", 4214),
  )
  found = finding_for(wording).georeference()
  expect found?.radius == radius and found == finding_for(plain).georeference()
}

test "each kind in a clause means the named landmark of that kind" {
  (wording, plain) = each(
    ("Ashcombe, Blackmere, between the village and the lake", "between Ashcombe and Blackmere"),
    ("Harrow Mill, Fernley, between the mill and the village", "between Harrow Mill and Fernley"),
    ("Ashcombe, Fernley, between the village and Fernley", "between Ashcombe and Fernley"),
  )
  found = finding_for(wording).georeference()
  expect found is not none and found == finding_for(plain).georeference()
}

test "a name doesn't say which landmark a kind means if it's of another kind, or is shared" {
  rows = misleading_rows[..] + ["St Laurence's,,church,52.5385,-2.8085,30 m,,"]
  expect record_for("Church Stretton, 1 mile north of the church", valley_with(rows)).status
    == "Ambiguous"

  // This may be the village of Newton, or the hamlet that's 8 miles west of Fernley.
  expect finding_for("Newton, 8 miles west of the village").status() == :ambiguous
}

test "a clause that reaches over 2,000 km makes a label too vague, unless it's only a name" {
  expect finding_for("Wyke: 1500 miles east of Ashcombe").status() == :too_vague
  expect finding_for("Ashcombe, 1000 miles east of Fernley").status() == :too_vague

  rows = ["Canada,,country,60.0000,-96.0000,2800 km,,", "Banff,,town,51.1784,-115.5708,1500 m,,"]
  expect record_for("Canada, Banff", valley_with(rows)).coordinate_uncertainty_in_meters == 1507
  expect record_for("Canada", valley_with(rows)).status == "Too vague"
}

test "a name that may only say whose mill it is leaves the clause's circle" {
  (wording, plain, radius) = each(
    ("Ashcombe, 3 miles north of the mill", "3 miles north of Tucker's Mill", 4459),
    ("Ashcombe, 1 mile north of the station", "1 mile north of the station", 1968),
    ("Ashcombe, near the station", "near the station", 1587),
  )
  found = finding_for(wording).georeference()
  expect found?.radius == radius and found == finding_for(plain).georeference()
}

test "such a name only rules out a mill that isn't near it, if the clause misses it too" {
  rows = ["Upper Mill,,mill,52.3090,-2.9000,50 m,,"]
  north = record_for("Ashcombe, 3 miles north of the mill", valley_with(rows))
  expect north.status == "Ambiguous"
  expect north.georeference_remarks.contains("It could be Tucker's Mill or Upper Mill.")

  east = record_for("Ashcombe, 1 mile east of the mill", valley_with(rows))
  plain = record_for("1 mile east of Upper Mill", valley_with(rows))
  expect east.coordinate_uncertainty_in_meters == 1937
  expect east.decimal_latitude == plain.decimal_latitude
  expect east.decimal_longitude == plain.decimal_longitude

  expect finding_for("Ashcombe, 2 miles south of the church").status() == :no_fit
}

const marl_county = ["Marl County,,county,52.3000,-2.9000,20 km,,"]

test "an offset between a landmark and its county is measured from the landmark" {
  wording = each(
    "Cold Ford, 3 mi. N. Marl Co.",
    "Cold Ford, 3 mi N Marl Co.",
    "Marl Co., 3 mi. N. Cold Ford",
  )
  expect circle_of(record_for(wording, valley_with(marl_county))) == (52.319582, -2.982097, 4428)
  expect circle_of(record_for("Newton, 1 mi. S. Wyke Parish.")) == (52.340623, -3.026099, 2138)
}

test "an offset between two such places is unread, and one between two landmarks is the second's" {
  expect record_for("Wyke Parish, 3 mi N Marl Co.", valley_with(marl_county)).status
    == "Unread words"
  expect finding_for("Gallows Wood, 4 mi N Ashcombe").georeference()?.radius == 507
}

test "a label's own offset isn't joined to evidence, or to one after a semicolon or a bracket" {
  (wording, evidence) = each(
    ("Newton, 1 mi. S.", "4 miles E of Ashcombe"),
    ("Newton, 1 mi S; 4 miles E of Ashcombe", ""),
    ("Newton, 1 mi. S. (4 miles E. of Ashcombe)", ""),
  )
  expect circle_of(record_for(wording, evidence: evidence)) == (52.272276, -2.808395, 1991)
}

test "two legs are still joined across a comma, or with no name before them" {
  wording = each("Ashcombe, 3 mi N, 2 mi E", "3 mi N; 2 mi E of Ashcombe")
  expect finding_for(wording).georeference()?.radius == 2336
}

test "evidence still chooses a landmark, narrows the area and gives a date" {
  (wording, evidence, plain) = each(
    ("Near the mill", "1850", "Near Tucker's Mill"),
    ("Newton", "in Wyke", "Wyke: Newton"),
    ("Wyke: Newton", "1 mi S", "Wyke: 1 mi S of Newton"),
    ("3 mi from Ashcombe", "north of Ashcombe", "3 mi from Ashcombe; north of Ashcombe"),
    ("near Wyke", "Newton, 1 mi S", "near Wyke; 1 mi S of Newton"),
  )
  found = circle_of(record_for(wording, evidence: evidence))
  expect found.2 is not none and found == circle_of(record_for(plain))
}

test "evidence that only makes sense as more of the label's words is unread" {
  (wording, evidence) = each(
    ("3 mi N of Ashcombe", "by road"),
    ("3 mi N of Ashcombe", "by air"),
    ("3 mi from Ashcombe", "toward Fernley"),
    ("Ashcombe, 3 mi N", "2 mi E"),
    ("Cold Ford", "up the river, within 10 miles of Fernley"),
  )
  expect record_for(wording, evidence: evidence).status == "Unread words"
}

const among_counties = valley_with(
  marl_county[..] + [
    "Mercia,,state,52.4000,-2.7000,150 km,,",
    "Hope,,parish,52.3100,-2.8500,6 km,,",
    "Hope,,village,52.3100,-2.8500,300 m,,",
  ]
)

test "a county before two legs doesn't take the first of them" {
  wording = each(
    "3 mi N; 2 mi E of Ashcombe",
    "Marl Co.: 3 mi N; 2 mi E of Ashcombe",
    "Marl Co., 3 mi. N.; 2 mi. E. Ashcombe",
    "Marl Co. (3 mi N; 2 mi E of Ashcombe)",
    "Marl Co.: 3 mi N (2 mi E of Ashcombe)",
  )
  expect circle_of(record_for(wording, among_counties)) == (52.344101, -2.851592, 2336)
}

test "nor does a state or a parish, whether the label or the table calls it one" {
  (wording, latitude, longitude, radius) = each(
    ("Mercia: 6 mi N; 1 mi W Ashcombe", 52.387496, -2.924817, 2658),
    ("Mercia, 6 mi N; 1 mi W Ashcombe", 52.387496, -2.924817, 2658),
    ("Mercia: Marl Co.: 5 mi S; 1 mi E of Cold Ford", 52.207159, -2.957380, 1937),
    ("Mercia, Marl Co., 5 mi S; 1 mi E of Cold Ford", 52.207159, -2.957380, 1937),
    ("Wyke Parish: 1 mi S; 1 mi E of Newton", 52.342311, -3.001304, 1627),
    ("Wyke, 1 mi S; 1 mi E of Newton", 52.342311, -3.001304, 1627),
  )
  expect circle_of(record_for(wording, among_counties)) == (latitude, longitude, radius)
}

test "two legs after a name that's both a parish and a village are unread, but not with a comma" {
  expect record_for("Hope, 1 mi S; 2 mi E of Ashcombe", among_counties).status == "Unread words"
  expect circle_of(record_for("Hope, 1 mi S, 2 mi E of Ashcombe", among_counties))
    == (52.284803, -2.851652, 2101)
}

test "after any other name, a semicolon still parts two offsets" {
  for heading in ["", "Marl Co.: "] {
    expect circle_of(record_for("{heading}Newton, 1 mi S; 4 miles E of Ashcombe", among_counties))
      == (52.272276, -2.808395, 1991)
  }

  for wording in ["Newton, Marl Co., 1 mi S; 4 miles E of Ashcombe", "Ashcombe, 3 mi N; 2 mi E"] {
    expect record_for(wording, among_counties).status == "Unread words"
  }
}

test "a county doesn't take the first leg after another name either" {
  opening = each("Newton: Marl Co.,", "Ashcombe: Mercia:", "west of Fernley, Marl Co.,")
  expect record_for("{opening} 3 mi N; 2 mi E of Ashcombe", among_counties).status == "Unread words"
}

test "a state doesn't take two legs from a parish that they name with no “of”" {
  mark = each(",", ";")
  expect record_for("Mercia: 6 mi N{mark} 1 mi W Wyke Parish", among_counties).status
    == "Unread words"

  // Here the county only says where the parish is.
  expect circle_of(record_for("Wyke, 1 mi S{mark} 2 mi E Marl Co.", among_counties))
    == (52.331508, -2.986499, 4521)
}

test "evidence is never the second leg of an offset from a county" {
  (wording, evidence) = ("Marl Co.: 3 mi N", "2 mi E of Ashcombe")
  expect finding_for(wording, among_counties, evidence: evidence).question.parsed.clauses.size == 2
  expect circle_of(record_for(wording, among_counties, evidence: evidence))
    == (52.299992, -2.854131, 3743)
}

test "a word like “vicinity” is reckoned from the one name before it" {
  (wording, evidence) = each(
    ("Ashcombe and vicinity", ""),
    ("Ashcombe: environs", ""),
    ("Ashcombe district", ""),
    ("Ashcombe", "vicinity"),
  )
  expect circle_of(record_for(wording, evidence: evidence)) == (52.3, -2.9, 2107)
  expect finding_for("Ashcombe, Fernley, vicinity").status() == :unread
}

test "a date in evidence is joined to the label's, and unsettles it if they disagree" {
  tuckers = circle_of(record_for("Near Tucker's Mill"))
  expect tuckers.2 == 1567
  expect circle_of(record_for("Near the mill, 1854", evidence: each("1860", "May 54"))) == tuckers
  expect record_for("Near the mill, 1854", evidence: each("1905", "May 87")).status == "Ambiguous"
}

test "a road on the label lets the evidence's distances wind, unless they're by air" {
  (label, legs) = ("Within 20 miles of Fernley", "3 mi N, 2 mi E of Ashcombe")
  expect circle_of(record_for("{label} by road", evidence: legs)) == (52.337596, -2.857974, 3170)
  expect circle_of(record_for(label, evidence: legs)) == (52.344101, -2.851592, 2336)
  expect circle_of(record_for("{label} by road", evidence: "{legs} by air"))
    == (52.344101, -2.851592, 2336)
}
