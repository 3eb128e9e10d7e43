import ./assumptions { Preset }
import ./helpers {
  as_written, equator, filled, finding_for, gazetteer_of, landmark_row, one_of, outcome_of, placed,
}

test "a landmark alone gives its own position and size" {
  expect placed(finding_for("Ashby Mill", equator, as_written))
    == Georeference { center: Position { latitude: 0.002, longitude: 0.0 }, radius: 51 }
}

// Each answer was worked out by hand: metres east and north of Ashby, and the smallest radius.
test "the circle is hardly larger than it has to be" {
  (wording, east, north, radius) = each(
    // The far corners are 3,500 m out at 45°, so the circle is on the line between them.
    ("3 km N of Ashby", 0.0, 2474.9, 2474.9 + 500.0),
    ("3 km from Ashby", 0.0, 0.0, 4000.0),
    ("3 km S and 2 km W of Ashby", -2000.0, -3000.0, 707.1 + 500.0),
    // From the far side of Ashby to the far side of Adams, which is 11,057.4 m north.
    ("between Ashby and Adams", 0.0, 5478.7, 5978.7),
  )
  found = placed(finding_for(wording, equator, as_written))
  center = Position { latitude: 0.0, longitude: 0.0 }.offset_to(found.center)
  expect radius <= F64(found.radius) <= radius * 1.002 + 3.0
  expect center.distance_to(Vector { x: east, y: north }) < radius / 100.0
}

test "each way of failing has its status, and no coordinates" {
  (wording, status) = each(
    ("near the mill", Status.ambiguous),
    ("near Ashby, upstream", Status.unread),
    ("near Ashby, near Adams", Status.no_fit),
    ("in damp woods, 1887", Status.too_vague),
    ("", Status.too_vague),
    ("999,999,999 leagues N of Ashby", Status.too_vague),
  )
  expect finding_for(wording, equator, as_written).status() == status
    and finding_for(wording, equator, as_written).georeference() is none
}

test "a namesake on the far side of the Earth is ruled out" {
  table = gazetteer_of(
    "name,lat,lon,size\nPerth,56.4,-3.4,3000\nPerth,-56.4,176.6,1900 km\nScone,56.42,-3.4,500"
  )
  expect placed(finding_for("near Scone, Perth", table, as_written)).center.latitude == 56.42
}

type Latitude = Int where -89 <= it <= 89
type Degrees = Int where 0 <= it < 360
type Kilometres = Int where 1 <= it <= 600
type Point = Int where 0 <= it < 16
type Side = Int where -1 <= it <= 1

const compass = "N NNE NE ENE E ESE SE SSE S SSW SW WSW W WNW NW NNW".words().list()

// A collector walks over the globe to the very limit of what a label allows. A second landmark is
// then put so that it only just reaches the spot, and the sheet of either may be the one that's
// used.
test "wherever a collector could have stood is inside the circle" (
  latitude: Latitude,
  size: Kilometres,
  walk: (Degrees, Kilometres, Point, Side, Side),
  second: (Degrees, Kilometres)?,
) {
  (start_heading, length, point, off_course, off_length) = walk
  home = Position { latitude: F64(latitude), longitude: 179.0 }
  start = home.moved_by(Vector.toward(F64(start_heading), F64(size) * 50.0))
  spread = if point % 4 == 0 { 45.0 } else if point % 2 == 0 { 22.5 } else { 11.25 }
  heading = F64(point) * 22.5 + F64(off_course) * spread
  spot = start.moved_by(Vector.toward(heading, F64(length) * 1000.0 + F64(off_length) * 500.0))

  var table = "name,lat,lon,size\nHome,{latitude},179,{size * 50}"
  var wording = "{length} km {compass[point]} of Home"
  if second is some((bearing, gap)) {
    other = spot.moved_by(Vector.toward(F64(bearing), F64(gap) * 1000.0 + 600.0))
    table.add(landmark_row("Other", other, 100))
    wording.add(", {gap} km from Other")
  }

  finding = finding_for(wording, gazetteer_of(table), as_written)

  // Only near a pole, where a compass means little, may the label be too vague.
  expect finding.status() == :placed or (finding.status() == :too_vague and latitude.abs() > 75)
  found = finding.georeference() else return
  expect found.center.offset_to(spot).length() <= F64(found.radius)
}

// Here the second landmark's clause is the one that's far from the sheet's origin.
test "a heading from a distant landmark still reaches the spot" (
  latitude: Latitude,
  length: Kilometres,
  point: Point,
  off_course: Side,
  off_length: Side,
  bearing: Degrees,
) {
  home = Position { latitude: F64(latitude) * 0.75, longitude: 0.0 }
  spread = if point % 4 == 0 { 45.0 } else if point % 2 == 0 { 22.5 } else { 11.25 }
  heading = F64(point) * 22.5 + F64(off_course) * spread
  spot = home.moved_by(Vector.toward(heading, F64(length) * 2000.0 + F64(off_length) * 500.0))
  hut = spot.moved_by(Vector.toward(F64(bearing), 1510.0))
  table = "name,lat,lon,size\nHome,{home.latitude},0,1" + landmark_row("Hut", hut, 10)

  // Far from the equator, the drift of a compass can take the clause over 2,000 km.
  (clause, gazetteer) = ("{length * 2} km {compass[point]} of Home", gazetteer_of(table))
  if finding_for(clause, gazetteer, as_written).status() == :too_vague {
    expect home.latitude.abs() > 60.0 and length > 500
    expect finding_for("near Hut, {clause}", gazetteer, as_written).status() == :too_vague
    return
  }

  found = placed(finding_for("near Hut, {clause}", gazetteer, as_written))
  expect found.center.offset_to(spot).length() <= F64(found.radius)
}

type Metres = Int where 1 <= it <= 9000
type Miles = Int where 1 <= it <= 12

// Each kind of clause, with @ for its landmark and # for a distance.
const reckonings = [
  "# N of @", "# from @", "within # of @", "# S and 2 mi W of @", "# from @ toward Other",
  "# from Other toward @", "west of @", "just SE of @", "near @", "north end of @",
  "between @ and Other", "between Other and @", "midway between @ and Other", "@, # NE",
]

// The ways to put a name beside a clause, with @ for the name and # for the clause.
const namings = ["@, #", "@: #", "at @, #", "in @ #", "#, @", "#; in @", "# at @", "@: #, in @"]

// The second village is there for the name to rule out.
test "naming the landmark that a clause is reckoned from never changes the clause's circle" (
  picks: (u8, u8, u8),
  size: Metres,
  miles: Miles,
  preset: Preset,
) {
  assumed = preset.assumptions()
  table = gazetteer_of(
    "name,other names,kind,lat,lon,size\nHome,Eden,village,50.0000,0.0000,{size}"
      + "\nOther,,town,50.0000,0.6000,300\nYonder,,village,50.0000,5.0000,300"
  )
  for reckoning in reckonings {
    clause = filled(reckoning, one_of(["Home", "Eden", "the village"], picks.0), "{miles} mi")
    naming = if reckoning.starts_with("@") { "@: #" } else { one_of(namings, picks.1) }
    named = filled(naming, one_of(["Home", "Eden"], picks.2), clause)
    expected = outcome_of(finding_for(filled(reckoning, "Home", "{miles} mi"), table, assumed))
    expect expected.0 == :placed
      and (named, outcome_of(finding_for(named, table, assumed))) == (named, expected)
  }
}

test "saying a name twice never settles which landmark it means" (
  pick: u8,
  sizes: (Metres, Metres),
  miles: Miles,
  preset: Preset,
) {
  assumed = preset.assumptions()
  table = gazetteer_of(
    "name,lat,lon,size\nTwin,50.0000,0.0000,{sizes.0}\nTwin,51.0000,1.0000,{sizes.1}"
      + "\nOther,50.0000,0.6000,300"
  )
  for reckoning in reckonings {
    naming = if reckoning.starts_with("@") { "@: #" } else { one_of(namings, pick) }
    named = filled(naming, "Twin", filled(reckoning, "Twin", "{miles} mi"))
    expect (named, outcome_of(finding_for(named, table, assumed))) == (named, (:ambiguous, none))
  }
}

// The church is in the middle of the village, but two decimals leave 650 m in doubt.
test "a village still gives way to its church when the church's coordinates are rounded" {
  table = gazetteer_of(
    "name,kind,lat,lon,size\nAshby,,52.3000,-2.9000,600\nSt Mary,church,52.30,-2.90,20"
  )
  expect outcome_of(finding_for("Ashby, 1 mile north of the church", table))
    == outcome_of(finding_for("1 mile north of the church", table))
}

type ListedDecimals = Int where 1 <= it <= 5

test "a place round a clause's landmark never changes its circle, however rounded either is" (
  pick: u8,
  sizes: (Metres, Metres),
  decimals: (ListedDecimals, ListedDecimals),
  miles: Miles,
  preset: Preset,
) {
  assumed = preset.assumptions()
  (home, shire) = ("0".repeat(decimals.0), "0".repeat(decimals.1))
  table = gazetteer_of(
    "name,lat,lon,size\nHome,50.{home},0.{home},{sizes.0}\nOther,50.0000,0.6000,300"
      + "\nShire,50.{shire},0.{shire},{sizes.0 + sizes.1}"
  )
  for reckoning in reckonings {
    clause = filled(reckoning, "Home", "{miles} mi")
    naming = if reckoning.starts_with("@") { "@: #" } else { one_of(namings, pick) }
    named = filled(naming, "Shire", clause)
    expect (named, outcome_of(finding_for(named, table, assumed)))
      == (named, outcome_of(finding_for(clause, table, assumed)))
  }
}

// The position that's so far from 50° N, 0° E.
fn from_home(heading: Int, metres: Int) -> Position {
  Position { latitude: 50.0, longitude: 0.0 }.moved_by(Vector.toward(F64(heading), F64(metres)))
}

// The other villages are in a ring, so that Home lies where each clause says from one of them.
test "a kind means the landmark that's named beside it, whatever others lie round it" (
  pick: u8,
  sizes: (Metres, Metres),
  miles: Miles,
  preset: Preset,
) {
  assumed = preset.assumptions()
  ring =
    List.filled_by(4, i => landmark_row("Yonder,village", from_home(90 * i, miles * 1609), sizes.1))
  table = gazetteer_of(
    "name,kind,lat,lon,size\nOther,town,50.0000,0.6000,300"
      + landmark_row("Home,village", from_home(0, 0), sizes.0)
      + ring.join("")
  )
  for reckoning in reckonings {
    naming = if reckoning.starts_with("@") { "@: #" } else { one_of(namings, pick) }
    named = filled(naming, "Home", filled(reckoning, "the village", "{miles} mi"))
    expected = outcome_of(finding_for(filled(reckoning, "Home", "{miles} mi"), table, assumed))
    expect expected.0 == :placed
      and (named, outcome_of(finding_for(named, table, assumed))) == (named, expected)
  }
}

// Each clause reaches over 2,000 km from Vast, and those with a distance do from Home or a Twin.
test "any clause that's too wide makes a label too vague, whatever stands beside it" (
  picks: (u8, u8),
  miles: Miles,
  preset: Preset,
) {
  assumed = preset.assumptions()
  table = gazetteer_of(
    "name,lat,lon,size\nHome,50.0000,0.0000,300\nOther,50.0000,0.6000,300\nVast,50,10,4100 km"
      + "\nTwin,50.1000,0.0000,300\nTwin,50.2000,0.0000,300"
  )
  beside = one_of(["Other", "near Other", "2 mi N of Other", "Twin", "Home, Other"], picks.0)
  for reckoning in reckonings {
    from = if reckoning.contains("#") { one_of(["Vast", "Home", "Twin"], picks.1) } else { "Vast" }
    clause = filled(reckoning, from, "{1300 + miles} mi")
    for wording in ["{beside}: {clause}", "{clause}; {beside}"] {
      expect (wording, outcome_of(finding_for(wording, table, assumed)))
        == (wording, (:too_vague, none))
    }
  }

  for name in ["Vast", "at Vast", "in Vast"] {
    expect outcome_of(finding_for("{name}, {beside}", table, assumed))
      == outcome_of(finding_for(beside, table, assumed))
  }
}

type Share = Int where 0 <= it <= 99

// The mill is anywhere from Home's middle to the limit of "near". A far one is called The Mill, so
// the words are a name as well as a kind.
test "a larger place beside the mill never changes the clause's circle" (
  pick: u8,
  sizes: (Metres, Metres),
  way: (Degrees, Share),
  miles: Miles,
  preset: Preset,
) {
  set_time_limit(120s)
  assumed = preset.assumptions()
  limit = 2 * sizes.0 + sizes.1 + assumed.near_metres
  table = gazetteer_of(
    "name,kind,lat,lon,size\nOther,town,50.0000,0.9000,300\nThe Mill,,50.0000,5.0000,1"
      + landmark_row("Home,village", from_home(0, 0), sizes.0 + sizes.1)
      + landmark_row("Tucks,mill", from_home(way.0, limit * (99 - way.1) / 100), sizes.0)
  )
  for reckoning in reckonings {
    naming = if reckoning.starts_with("@") { "@: #" } else { one_of(namings, pick) }
    named = filled(naming, "Home", filled(reckoning, "the mill", "{miles} mi"))
    expected = outcome_of(finding_for(filled(reckoning, "Tucks", "{miles} mi"), table, assumed))
    expect expected.0 == :placed
      and (named, outcome_of(finding_for(named, table, assumed))) == (named, expected)
  }
}

// In quarters of a kilometre from Home.
type Gap = Int where 0 <= it <= 32
type Gaps = List<Gap> where 1 <= it.size <= 4

// The two radii come to 620 m. So a mill is near up to 2,120 m away, and its ring of 4.5 to 5.5 km
// meets Home if it's 3,880 to 6,120 m away.
test "a larger place leaves just the mills that are near it, or whose clause meets it" (
  gaps: Gaps,
) {
  rows = List.filled_by(
    gaps.size,
    i => landmark_row("Tucks,mill", from_home(90 * i, 250 * gaps[i] + 1), 20),
  )
  table = gazetteer_of(
    "name,kind,lat,lon,size" + landmark_row("Home,village", from_home(0, 0), 600) + rows.join("")
  )
  left = gaps.count(gap => gap <= 8 or 16 <= gap <= 24)

  finding = finding_for("Home, 5 km from the mill", table, as_written)
  expect finding.status() == [Status.no_fit, :placed, :ambiguous][min(left, 2)]
  if finding.georeference() is some(found) { expect 5520 <= found.radius <= 5522 }
}

test "a place only gives way to a mill outside it if it's larger, and the mill isn't named" {
  (wording, radius, is_held) = each(
    ("Home, 5 km from the mill", 599, false),
    ("Home, 5 km from the mill", 600, true),
    ("Home, 5 km from Tucks", 599, true),
    ("north end of Home, 5 km from the mill", 599, true),
    ("in the village, 5 km from the mill", 599, true),
  )
  table = gazetteer_of(
    "name,kind,lat,lon,size"
      + landmark_row("Home,village", from_home(0, 0), 600)
      + landmark_row("Tucks,mill", from_home(0, 5000), radius)
  )
  expect (placed(finding_for(wording, table, as_written)).radius == 601) == is_held
}
