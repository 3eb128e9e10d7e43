// Tries names that say which landmark a clause is reckoned from, where it is, or whose.
import ./assumptions { Assumptions, Preset }
import ./geometry/globe { Position }
import ./geometry/vector { Vector }
import ./georeference { Status }
import ./helpers {
  as_written, filled, finding_for, gazetteer_of, landmark_row, one_of, outcome_of, placed,
  reckonings, record_for, valley, valley_with,
}

test "naming the landmark that a clause is reckoned from leaves the clause's circle" {
  (wording, plain, radius) = each(
    ("Ashcombe, 1 mile north of the village", "1 mile north of Ashcombe", 2488),
    ("Ashcombe: 1 mile north of Ashcombe", "1 mile north of Ashcombe", 2488),
    ("1 mile north of the village, Ashcombe", "1 mile north of Ashcombe", 2488),
    ("Ashcombe, 3 miles north of the village", "3 miles north of Ashcombe", 5000),
    ("Blackmere, half a mile east of the lake", "half a mile east of Blackmere", 1297),
    ("Ashcombe, between Ashcombe and Fernley", "between Ashcombe and Fernley", 4559),
    ("Victoria Spa, 1 mile north of Fernley", "1 mile north of Fernley", 2338),
    ("Ashcombe, near the village", "near Ashcombe", 2107),
    ("Wyke: Newton, 1 mile north of the hamlet", "Wyke: 1 mile north of Newton", 2138),
    (
      "Ashcombe, 1 mile north of the village and 1 mile west of Blackmere",
      "1 mile north of Ashcombe and 1 mile west of Blackmere",
      1771,
    ),
  )
  found = finding_for(wording).georeference()
  expect found?.radius == radius and found == finding_for(plain).georeference()
}

test "a name says which village is meant in each clause that could be reckoned from it" {
  (wording, plain) = each(
    (
      "Ashcombe, north of the village, 2 miles from the village",
      "north of Ashcombe, 2 miles from Ashcombe",
    ),
    (
      "Ashcombe, east of Ashcombe, 2 miles from the village",
      "east of Ashcombe, 2 miles from Ashcombe",
    ),
    (
      "Ashcombe, 3 miles north of the village; Fernley, 2 miles west of the village",
      "3 miles north of Ashcombe; 2 miles west of Fernley",
    ),
  )
  found = finding_for(wording).georeference()
  expect found is not none and found == finding_for(plain).georeference()
}

test "a kind only names a clause's landmark if no other of that kind is where the clause says" {
  (wording, plain) = each(
    ("the village, 1 mile north of Ashcombe", "1 mile north of Ashcombe"),
    ("the village, 4 miles east of Ashcombe", "Newton, 4 miles east of Ashcombe"),
    ("Ashcombe, in the village, 4 miles east of Ashcombe", "4 miles east of Ashcombe"),
    ("at the mill, 7 miles NE of Tucker's Mill", "Harrow Mill, 7 miles NE of Tucker's Mill"),
    ("the mill, 7 miles NE of Tucker's Mill, 1850", "7 miles NE of Tucker's Mill"),
  )
  found = finding_for(wording).georeference()
  expect found is not none and found == finding_for(plain).georeference()
}

test "a name that nothing settles is exported with no circle" {
  wording = each(
    "Newton, 1 mile north of Newton",
    "1 mile north of the village",
    "the village, within 4 miles of Ashcombe",
    "Fernley, between the village and Fernley",
  )
  record = record_for(wording)
  expect record.status == "Ambiguous" and record.coordinate_uncertainty_in_meters is none
  expect record.decimal_latitude is none and record.decimal_longitude is none
}

test "a name still holds the place if it can't be saying which landmark is meant, or whose" {
  (wording, radius) = each(
    ("Ashcombe, in the village", 607),
    ("Cold Ford, 4 miles west of the village", 37),
    ("Ashcombe, 5 miles SW of Fernley", 607),
    ("the village, 4 miles east of Ashcombe", 407),
    ("Blackmere, 1 mile east of Ashcombe", 320),
  )
  expect finding_for(wording).georeference()?.radius == radius
}

// Ashcombe is itself 4 miles west of the village of Newton, and Fernley 5 miles NE of Ashcombe.
test "beside a village's name, “the village” is that one, though another would fit" {
  (wording, plain, radius) = each(
    ("Ashcombe, 4 miles west of the village", "4 miles west of Ashcombe", 6258),
    ("Fernley, 5 miles NE of the village", "5 miles NE of Fernley", 4214),
  )
  found = finding_for(wording).georeference()
  expect found?.radius == radius and found == finding_for(plain).georeference()
}

test "each kind in a clause means the named landmark of that kind" {
  (wording, plain) = each(
    ("Ashcombe, Blackmere, between the village and the lake", "between Ashcombe and Blackmere"),
    ("Harrow Mill, Fernley, between the mill and the village", "between Harrow Mill and Fernley"),
    ("Ashcombe, Fernley, between the village and Fernley", "between Ashcombe and Fernley"),
  )
  found = finding_for(wording).georeference()
  expect found is not none and found == finding_for(plain).georeference()
}

type Metres = Int where 1 <= it <= 9000
type Miles = Int where 1 <= it <= 12

// The ways to put a name beside a clause, with @ for the name and # for the clause.
const namings = ["@, #", "@: #", "at @, #", "in @ #", "#, @", "#; in @", "# at @", "@: #, in @"]

// The second village is there for the name to rule out.
test "naming the landmark that a clause is reckoned from never changes the clause's circle" (
  picks: (u8, u8, u8),
  size: Metres,
  miles: Miles,
  preset: Preset,
) {
  assumed = preset.assumptions()
  table = gazetteer_of(
    "name,other names,kind,lat,lon,size\nHome,Eden,village,50.0000,0.0000,{size}"
      + "\nOther,,town,50.0000,0.6000,300\nYonder,,village,50.0000,5.0000,300"
  )
  for reckoning in reckonings {
    clause = filled(reckoning, one_of(["Home", "Eden", "the village"], picks.0), "{miles} mi")
    naming = if reckoning.starts_with("@") { "@: #" } else { one_of(namings, picks.1) }
    named = filled(naming, one_of(["Home", "Eden"], picks.2), clause)
    expected = outcome_of(finding_for(filled(reckoning, "Home", "{miles} mi"), table, assumed))
    expect expected.0 == :placed
      and (named, outcome_of(finding_for(named, table, assumed))) == (named, expected)
  }
}

test "saying a name twice never settles which landmark it means" (
  pick: u8,
  sizes: (Metres, Metres),
  miles: Miles,
  preset: Preset,
) {
  assumed = preset.assumptions()
  table = gazetteer_of(
    "name,lat,lon,size\nTwin,50.0000,0.0000,{sizes.0}\nTwin,51.0000,1.0000,{sizes.1}"
      + "\nOther,50.0000,0.6000,300"
  )
  for reckoning in reckonings {
    naming = if reckoning.starts_with("@") { "@: #" } else { one_of(namings, pick) }
    named = filled(naming, "Twin", filled(reckoning, "Twin", "{miles} mi"))
    expect (named, outcome_of(finding_for(named, table, assumed))) == (named, (:ambiguous, none))
  }
}

// The position that's so far from 50° N, 0° E.
fn from_home(heading: Int, metres: Int) -> Position {
  Position { latitude: 50.0, longitude: 0.0 }.moved_by(Vector.toward(F64(heading), F64(metres)))
}

// The other villages are in a ring, so that Home lies where each clause says from one of them.
test "a kind means the landmark that's named beside it, whatever others lie round it" (
  pick: u8,
  sizes: (Metres, Metres),
  miles: Miles,
  preset: Preset,
) {
  assumed = preset.assumptions()
  ring =
    List.filled_by(4, i => landmark_row("Yonder,village", from_home(90 * i, miles * 1609), sizes.1))
  table = gazetteer_of(
    "name,kind,lat,lon,size\nOther,town,50.0000,0.6000,300"
      + landmark_row("Home,village", from_home(0, 0), sizes.0)
      + ring.join("")
  )
  for reckoning in reckonings {
    naming = if reckoning.starts_with("@") { "@: #" } else { one_of(namings, pick) }
    named = filled(naming, "Home", filled(reckoning, "the village", "{miles} mi"))
    expected = outcome_of(finding_for(filled(reckoning, "Home", "{miles} mi"), table, assumed))
    expect expected.0 == :placed
      and (named, outcome_of(finding_for(named, table, assumed))) == (named, expected)
  }
}

// Newton is in Wyke, and with these assumptions "near" reaches a little farther than Wyke does.
test "a parish doesn't take the place of “near” a hamlet in it" {
  found = finding_for("Wyke: near Newton", valley, Assumptions { near_metres: 3000 }).georeference()
  expect found?.radius == 3257 and found?.center.latitude == 52.3575
}

// The church is in the middle of the village, but two decimals leave 650 m in doubt.
test "a village still gives way to its church when the church's coordinates are rounded" {
  table = gazetteer_of(
    "name,kind,lat,lon,size\nAshby,,52.3000,-2.9000,600\nSt Mary,church,52.30,-2.90,20"
  )
  expect outcome_of(finding_for("Ashby, 1 mile north of the church", table))
    == outcome_of(finding_for("1 mile north of the church", table))
}

type ListedDecimals = Int where 1 <= it <= 5

test "a place round a clause's landmark never changes its circle, however rounded either is" (
  pick: u8,
  sizes: (Metres, Metres),
  decimals: (ListedDecimals, ListedDecimals),
  miles: Miles,
  preset: Preset,
) {
  assumed = preset.assumptions()
  (home, shire) = ("0".repeat(decimals.0), "0".repeat(decimals.1))
  table = gazetteer_of(
    "name,lat,lon,size\nHome,50.{home},0.{home},{sizes.0}\nOther,50.0000,0.6000,300"
      + "\nShire,50.{shire},0.{shire},{sizes.0 + sizes.1}"
  )
  for reckoning in reckonings {
    clause = filled(reckoning, "Home", "{miles} mi")
    naming = if reckoning.starts_with("@") { "@: #" } else { one_of(namings, pick) }
    named = filled(naming, "Shire", clause)
    expect (named, outcome_of(finding_for(named, table, assumed)))
      == (named, outcome_of(finding_for(clause, table, assumed)))
  }
}

test "a name that may only say whose mill it is leaves the clause's circle" {
  (wording, plain, radius) = each(
    ("Ashcombe, 3 miles north of the mill", "3 miles north of Tucker's Mill", 4459),
    ("Ashcombe, 1 mile north of the station", "1 mile north of the station", 1968),
    ("Ashcombe, near the station", "near the station", 1587),
  )
  found = finding_for(wording).georeference()
  expect found?.radius == radius and found == finding_for(plain).georeference()
}

test "such a name only rules out a mill that isn't near it, if the clause misses it too" {
  rows = ["Upper Mill,,mill,52.3090,-2.9000,50 m,,"]
  north = record_for("Ashcombe, 3 miles north of the mill", valley_with(rows))
  expect north.status == "Ambiguous"
  expect north.georeference_remarks.contains("It could be Tucker's Mill or Upper Mill.")

  east = record_for("Ashcombe, 1 mile east of the mill", valley_with(rows))
  plain = record_for("1 mile east of Upper Mill", valley_with(rows))
  expect east.coordinate_uncertainty_in_meters == 1937
  expect east.decimal_latitude == plain.decimal_latitude
  expect east.decimal_longitude == plain.decimal_longitude

  expect finding_for("Ashcombe, 2 miles south of the church").status() == :no_fit
}

type Degrees = Int where 0 <= it < 360
type Share = Int where 0 <= it <= 99

// The mill is anywhere from Home's middle to the limit of "near". A far one is called The Mill, so
// the words are a name as well as a kind.
test "a larger place beside the mill never changes the clause's circle" (
  pick: u8,
  sizes: (Metres, Metres),
  way: (Degrees, Share),
  miles: Miles,
  preset: Preset,
) {
  set_time_limit(120s)
  assumed = preset.assumptions()
  limit = 2 * sizes.0 + sizes.1 + assumed.near_metres
  table = gazetteer_of(
    "name,kind,lat,lon,size\nOther,town,50.0000,0.9000,300\nThe Mill,,50.0000,5.0000,1"
      + landmark_row("Home,village", from_home(0, 0), sizes.0 + sizes.1)
      + landmark_row("Tucks,mill", from_home(way.0, limit * (99 - way.1) / 100), sizes.0)
  )
  for reckoning in reckonings {
    naming = if reckoning.starts_with("@") { "@: #" } else { one_of(namings, pick) }
    named = filled(naming, "Home", filled(reckoning, "the mill", "{miles} mi"))
    expected = outcome_of(finding_for(filled(reckoning, "Tucks", "{miles} mi"), table, assumed))
    expect expected.0 == :placed
      and (named, outcome_of(finding_for(named, table, assumed))) == (named, expected)
  }
}

// In quarters of a kilometre from Home.
type Gap = Int where 0 <= it <= 32
type Gaps = List<Gap> where 1 <= it.size <= 4

// The two radii come to 620 m. So a mill is near up to 2,120 m away, and its ring of 4.5 to 5.5 km
// meets Home if it's 3,880 to 6,120 m away.
test "a larger place leaves just the mills that are near it, or whose clause meets it" (
  gaps: Gaps,
) {
  rows = List.filled_by(
    gaps.size,
    i => landmark_row("Tucks,mill", from_home(90 * i, 250 * gaps[i] + 1), 20),
  )
  table = gazetteer_of(
    "name,kind,lat,lon,size" + landmark_row("Home,village", from_home(0, 0), 600) + rows.join("")
  )
  left = gaps.count(gap => gap <= 8 or 16 <= gap <= 24)

  finding = finding_for("Home, 5 km from the mill", table, as_written)
  expect finding.status() == [Status.no_fit, :placed, :ambiguous][min(left, 2)]
  if finding.georeference() is some(found) { expect 5520 <= found.radius <= 5522 }
}

test "a place only gives way to a mill outside it if it's larger, and the mill isn't named" {
  (wording, radius, is_held) = each(
    ("Home, 5 km from the mill", 599, false),
    ("Home, 5 km from the mill", 600, true),
    ("Home, 5 km from Tucks", 599, true),
    ("north end of Home, 5 km from the mill", 599, true),
    ("in the village, 5 km from the mill", 599, true),
  )
  table = gazetteer_of(
    "name,kind,lat,lon,size"
      + landmark_row("Home,village", from_home(0, 0), 600)
      + landmark_row("Tucks,mill", from_home(0, 5000), radius)
  )
  expect (placed(finding_for(wording, table, as_written)).radius == 601) == is_held
}
