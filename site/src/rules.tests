// Tries, against plain models, that a circle encloses the whole area and that a shared name is only
// settled when it should be. Each test goes from a pasted table to a circle on the globe. The
// models work from the assumptions' own words, and share only the globe's formulas with the code.
import ./assumptions { Assumptions }
import ./atlas { PlaceCell }
import ./geometry/globe { Decimals, Position }
import ./geometry/steps { point_at }
import ./geometry/vector { Vector }
import ./georeference { Status }
import ./helpers { cell, finding_for, gazetteer_of, landmark_row, placed }

type Latitude = Int where -70 <= it <= 70
type Degrees = Int where 0 <= it < 360
type Metres = Int where 1 <= it <= 5000
type Side = Int where -1 <= it <= 1
type Millionths = Int where 0 <= it < 1_000_000

// None of these is a round number, so each stands for half a mile less or more.
type Miles = Int where 1 <= it <= 9

fn walked(from: Position, heading: F64, metres: F64) -> Position {
  from.moved_by(Vector.toward(heading, metres))
}

fn along(from: Position, to: Position, part: F64) -> Position {
  from.moved_by(from.offset_to(to).times(part))
}

// The area has to hold the spot as well as the circle, or a second clause could cut it off.
fn expect_held(wording: Str, table: Str, assumed: Assumptions, spot: Position) {
  finding = finding_for(wording, gazetteer_of(table), assumed)
  found = finding.georeference() else panic("{wording} should be placed")
  layout = finding.question.layout_for(finding.chosen() else panic("it's placed"))
  is_in_area = layout.area?.allows(point_at(layout.origin.offset_to(spot))) == true
  is_in_circle = found.center.offset_to(spot).length() <= F64(found.radius)
  expect (wording, is_in_area, is_in_circle) == (wording, true, true)
}

// How a collector strayed: to which edge of each landmark, and to which end of each allowance.
data Liberties { edges: (Degrees, Degrees), heading: Degrees, off_course: Side, is_long: Bool }

fn miles_walked(miles: Miles, is_long: Bool, misjudged: Int, winding: Int) -> F64 {
  if is_long {
    return (F64(miles) + 0.5) * 1609.344 * F64(100 + misjudged) / 100.0
  }

  (F64(miles) - 0.5) * 1609.344 * F64(max(100 - misjudged, 0) * (100 - winding)) / 10_000.0
}

// A label of each kind, with a spot at the very limit of what it allows. `start` and `end` are on
// the edges of Home and Other.
fn limit_cases(
  start: Position,
  end: Position,
  gap: F64,
  miles: Miles,
  took: Liberties,
  assumed: Assumptions,
) -> List<(Text, Position)> {
  (misjudged, rough) = (assumed.misjudged_percent, assumed.rough_percent)
  winding = if assumed.may_be_by_road { assumed.winding_percent } else { 0 }
  length = miles_walked(miles, took.is_long, misjudged, winding)
  turn = F64(took.off_course * assumed.compass_degrees)
  (anywhere, near) = (F64(took.heading), F64(assumed.near_metres))
  middle = walked(along(start, end, 0.5), anywhere, gap * F64(assumed.stray_percent) / 100.0)
  [
    ("Home", start),
    ("near Home", walked(start, anywhere, near)),
    ("just SW of Home", walked(start, 225.0 + turn / 2.0, near)),
    ("east of Home", walked(start, 90.0 + turn, F64(assumed.heading_kilometres) * 1000.0)),
    ("within {miles} mi of Home", walked(start, anywhere, length)),
    ("{miles} mi from Home", walked(start, anywhere, length)),
    ("{miles} mi S of Home", walked(start, 180.0 + turn, length)),
    ("{miles} mi WNW of Home", walked(start, 292.5 + turn / 4.0, length)),
    (
      "about {miles} mi N of Home",
      walked(start, turn, miles_walked(miles, took.is_long, misjudged + rough, winding)),
    ),
    (
      "{miles} mi N of Home by road",
      walked(start, turn, miles_walked(miles, took.is_long, misjudged, assumed.winding_percent)),
    ),
    (
      "{miles} mi N and 2 mi E of Home",
      walked(
        walked(start, 0.0, length),
        90.0,
        miles_walked(2, took.off_course > 0, misjudged, winding),
      ),
    ),
    (
      "{miles} mi from Home toward Other",
      walked(start, start.offset_to(end).heading() + turn, length),
    ),
    ("midway between Home and Other", middle),
    ("between Home and Other", along(middle, end, F64(took.off_course + 1) / 2.0)),
  ]
}

// A table of Home and Other, which is some way from it, and the limit cases between them.
fn outing(
  home: Position,
  sizes: (Metres, Metres),
  way: (Degrees, Metres),
  miles: Miles,
  took: Liberties,
  assumed: Assumptions,
) -> (Text, List<(Text, Position)>) {
  gap = F64(way.1) * 10.0
  other = walked(home, F64(way.0), gap)
  rows = landmark_row("Home,", home, sizes.0) + landmark_row("Other,", other, sizes.1)
  start = walked(home, F64(took.edges.0), F64(sizes.0))
  end = walked(other, F64(took.edges.1), F64(sizes.1))
  ("name,kind,lat,lon,size{rows}", limit_cases(start, end, gap, miles, took, assumed))
}

test "each kind of clause holds a collector who took every liberty that the assumptions allow" (
  latitude: Latitude,
  sizes: (Metres, Metres),
  way: (Degrees, Metres),
  miles: Miles,
  took: Liberties,
  assumed: Assumptions,
) {
  home = Position { latitude: F64(latitude), longitude: 179.9 }
  (table, cases) = outing(home, sizes, way, miles, took, assumed)
  for (wording, spot) in cases { expect_held(wording, table, assumed, spot) }
}

// Home is anywhere in its degree, so that its center moves in any direction when it's rounded.
test "a rounded center's circle still holds that collector" (
  latitude: Latitude,
  within: (Millionths, Millionths),
  sizes: (Metres, Metres),
  way: (Degrees, Metres),
  miles: Miles,
  took: Liberties,
  assumed: Assumptions,
  decimals: Decimals,
) {
  home = Position {
    latitude: F64(latitude) + F64(within.0) / 1e6,
    longitude: 179.0 + F64(within.1) / 1e6,
  }

  (table, cases) = outing(home, sizes, way, miles, took, assumed)
  for (wording, spot) in cases {
    found = placed(finding_for(wording, gazetteer_of(table), assumed, decimals: decimals))
    expect (wording, found.center.offset_to(spot).length() <= F64(found.radius)) == (wording, true)
  }
}

// Whether a file would have the nearest number with that many decimals, and no minus before a zero.
fn is_written_nearest(degrees: F64, true_degrees: F64, decimals: Decimals) -> Bool {
  written = "{degrees}"
  miss = ((degrees - true_degrees + 180.0).floor_mod(360.0) - 180.0).abs()
  (written.cut('.').1 else "").size <= decimals
    and written != "-0"
    and miss <= 0.5 / F64(10.pow(decimals)) + 1e-9
}

fn expect_rounded(home: Position, size: Metres, decimals: Decimals) {
  table = "name,lat,lon,size{landmark_row("Home", home, size)}"
  assumed = Assumptions { counts_rounding: false }
  found = placed(finding_for("Home", gazetteer_of(table), assumed, decimals: decimals))
  expect is_written_nearest(found.center.latitude, home.latitude, decimals)
  expect is_written_nearest(found.center.longitude, home.longitude, decimals)

  // The circle reaches Home's far edge, and hardly passes it.
  far_edge = found.center.offset_to(home).length() + F64(size)
  expect far_edge <= F64(found.radius) <= far_edge + 2.0
}

test "a center is rounded to the nearest, and its radius grows by as far as it moved" (
  latitude: Latitude,
  longitude: Degrees,
  within: (Millionths, Millionths),
  size: Metres,
) {
  home = Position {
    latitude: F64(latitude) + F64(within.0) / 1e6,
    longitude: F64(longitude - 180) + F64(within.1) / 1e6,
  }

  for decimals in 2..=6 { expect_rounded(home, size, decimals) }
}

// 52.3149996 would go up if it were given six decimals first.
test "so it is at a half, beside zero, at a pole and on the date line" {
  latitude = each(52.3149996, 52.315, -0.0000004, -0.004, 0.005, 89.996, -89.999)
  longitude = each(-0.0000004, -0.004, 0.005, 179.996, -179.996, 180.0)
  for decimals in 2..=6 {
    expect_rounded(Position { latitude, longitude }, 1, decimals)
  }
}

test "a bare m is held both as metres and as miles" {
  home = Position { latitude: 40.0, longitude: 0.0 }
  (unit, other_unit) = (each(1.0, 1609.344), each(1.0, 1609.344))
  north = walked(home, 0.0, 7.0 * unit)
  (wording, spot) = each(
    ("7 m N of Home", north),
    ("7 m from Home", north),
    ("within 7 m of Home", north),
    ("7 m N and 9 m E of Home", walked(north, 90.0, 9.0 * other_unit)),
  )
  expect_held(wording, "name,lat,lon,size{landmark_row("Home", home, 1)}", Assumptions {}, spot)
}

// Nobody misjudges a distance, rounds it to a ten or strays from the way between two landmarks.
const without_slack = Assumptions {
  misjudged_percent: 0,
  round_numbers_are_rough: false,
  stray_percent: 0,
}

type Leg = Int where 1 <= it <= 300

// Far from the equator, a walk east curves away from a straight line on the sheet.
test "two long legs are held, whichever was walked first" (
  latitude: Latitude,
  north: Leg,
  east: Leg,
) {
  home = Position { latitude: F64(latitude), longitude: 0.0 }
  (up, across) = (F64(north) * 1000.0 + 500.0, F64(east) * 1000.0 - 500.0)
  for spot in [
    walked(walked(home, 0.0, up), 90.0, across),
    walked(walked(home, 90.0, across), 0.0, up),
  ] {
    expect_held(
      "{north} km N and {east} km E of Home",
      "name,lat,lon,size{landmark_row("Home", home, 1)}",
      without_slack,
      spot,
    )
  }
}

// The sheet is Home's, or else the hut's, so either way it warps one end.
test "the far edge of a large and distant landmark is held" (
  latitude: Latitude,
  way: (Degrees, Leg),
  edge: Degrees,
  has_hut: Bool,
) {
  home = Position { latitude: F64(latitude), longitude: 0.0 }
  other = walked(home, F64(way.0), 300_000.0 + F64(way.1) * 5000.0)
  spot = walked(other, F64(edge), 100_000.0)
  table = "name,lat,lon,size{landmark_row("Home", home, 1)}{landmark_row("Other", other, 100_000)}{landmark_row("Hut", spot, 1)}"
  expect_held(
    if has_hut { "Hut, between Home and Other" } else { "between Home and Other" },
    table,
    without_slack,
    spot,
  )
}

// The ways that a row can answer to "the mill", and one way that it doesn't. It's a guess if the
// row gives another kind, unless "the mill" is the whole of its name.
table Naming        | cells: Str                | is_guess: Bool {
  by_name           | "Old Mill,,"              | false
  by_first_word     | "Mill of Tuck,,"          | false
  by_bracketed_name | "Old Mill (ruin),,"       | false
  by_other_name     | "Tucks,Tuck's; New Mill," | false
  by_kind           | "Tucks,,mill"             | false
  by_part_of_kind   | "Tucks,,corn mill"        | false
  by_compound       | "Tucks Windmill,,"        | false
  by_middle_word    | "Old Mills No. 2,,"       | false
  by_name_and_kind  | "Old Mill,,sawmills"      | false
  by_whole_name     | "The Mill,,inn"           | false
  as_an_inn         | "The Old Mill,,inn"       | true
  as_a_farm         | "Tucks,New Mills,farm"    | true
  as_a_village      | "Mill,,village"           | true
  as_a_pond         | "Old Mill,,mill pond"     | true
  not_at_all        | "Mill Pond,,"             | false
}

type Decade = Int where 180 <= it <= 184
type Kilometres = Int where 0 <= it <= 12

// A row of the table, which is some way from Home. There are few sites, so that rows share them.
data Mill { naming: Naming, kilometres: Kilometres, is_west: Bool, first: Decade, decades: Side }

fn Mill.years(self) -> (Int, Int) { (@first * 10, (@first + @decades + 1) * 10) }

fn Mill.position(self) -> Position {
  walked(
    Position { latitude: 40.0, longitude: 0.0 },
    if @is_west { 270.0 } else { 10.0 },
    F64(@kilometres + 1) * 1000.0,
  )
}

type Mills = List<Mill> where it.size <= 5

// "6 km from Home" reaches from 5.3 to 6.7 km, and "near" 1.1 km from a mill's middle. So a mill
// fits if it's 5, 6 or 7 km away, and misses by 200 m if it's 4 or 8.
test "a shared name is settled just when the date and the other clause leave one landmark" (
  mills: Mills,
  year: (Decade, Side)?,
  has_clause: Bool,
  lingers: Bool,
) {
  var table = "name,other names,kind,lat,lon,size,from,to\nHome,,,40.000000,0.000000,200,,"
    + "\nLost Mill,,,41.000000,0.000000,100,1600,1600"
  for mill in mills {
    table.add(
      "{landmark_row(mill.naming.cells, mill.position(), 100)},{mill.years().0},{mill.years().1}"
    )
  }

  collected = year.map(((decade, off)) => decade * 10 + off)
  lingering = if lingers { 10 } else { 0 }
  left = mills.filter(mill => {
    is_in_date = collected.map(it => mill.years().0 <= it <= mill.years().1 + lingering) else true
    mill.naming != :not_at_all and is_in_date and (not has_clause or 5 <= mill.kilometres + 1 <= 7)
  })

  finding = finding_for(
    if has_clause { "near the mill, 6 km from Home" } else { "near the mill" },
    gazetteer_of(table),
    Assumptions { near_metres: 1000, misjudged_percent: 0, lingering_years: lingering },
    date: collected.map(it => "{it}") else "after 1700",
  )
  sites = Set.of(left.map(mill => (mill.kilometres, mill.is_west))).size
  if_alone: Status = if left.all(mill => mill.naming.is_guess) { :no_fit } else { :placed }
  expect finding.status() == [Status.no_fit, if_alone, :ambiguous][min(sites, 2)]
  if finding.georeference() is some(found) {
    expect found.center.offset_to(left[0].position()).length() <= 1100.0 and found.radius <= 1102
  }
}

test "a place is only the mill in the years when it isn't a guess" {
  (early, late) = (each(Naming.all), each(Naming.all))
  spot = Position { latitude: 40.0, longitude: 0.0 }
  table = "name,other names,kind,lat,lon,size,from,to\nLost Mill,,,41,0,100,1600,1600"
    + "{landmark_row(early.cells, spot, 100)},1800,1850{landmark_row(late.cells, spot, 100)},1851,1900"
  for (date, namings) in [
    ("1820", [early, early]),
    ("1880", [late, late]),
    ("1820-1880", [early, late]),
  ] {
    finding = finding_for("near the mill", gazetteer_of(table), without_slack, date: date)
    is_placed = finding.status() == :placed
    expect (date, is_placed) == (date, namings.any(it => it != :not_at_all and not it.is_guess))
  }
}

// From 1 m to 16,000 km.
type Scale = Int where 0 <= it <= 24

// The county's edge goes through the spot, so the two may have no other point in common.
test "a county that only reaches the collector's spot leaves the label its own circle" (
  latitude: Latitude,
  sizes: (Metres, Metres),
  way: (Degrees, Metres),
  miles: Miles,
  took: Liberties,
  assumed: Assumptions,
  county: (Degrees, Scale),
) {
  home = Position { latitude: F64(latitude), longitude: 179.9 }
  (table, cases) = outing(home, sizes, way, miles, took, assumed)
  radius = 1 << county.1
  marl: List<PlaceCell> = [cell("county", "Marl")]

  for (wording, spot) in cases {
    with_county =
      table + landmark_row("Marl,county", walked(spot, F64(county.0), F64(radius)), radius)
    found = finding_for(wording, gazetteer_of(with_county), assumed, places: marl).georeference()
    alone = finding_for(wording, gazetteer_of(table), assumed).georeference()
    expect (wording, found) == (wording, alone)
  }
}

// The sheet is far from true out here. The area is a patch, so it only meets the country at a
// corner.
test "a vast country that reaches the end of two long legs rules nothing out" (
  latitude: Latitude,
  legs: (Leg, Leg),
  country: (Degrees, Leg),
) {
  home = Position { latitude: F64(latitude) / 2.0, longitude: 0.0 }
  spot = walked(walked(home, 0.0, F64(legs.0) * 3000.0), 90.0, F64(legs.1) * 3000.0)
  radius = country.1 * 60_000
  table = "name,kind,lat,lon,size{landmark_row("Home,", home, 1)}"
    + landmark_row("Vast,country", walked(spot, F64(country.0), F64(radius)), radius)
  wording = "{legs.0 * 3} km N and {legs.1 * 3} km E of Home"
  finding =
    finding_for(wording, gazetteer_of(table), without_slack, places: [cell("country", "Vast")])
  expect finding.status() == :placed
}

// A row of the table, on the equator. All lengths are in kilometres, and each radius has 200 m
// more, so that no two edges just meet.
data Round { east: Kilometres, radius: Side }

fn Round.metres(self) -> Int { (@radius + 1) * 1000 + 200 }

fn Round.row(self, name_and_kind: Str) -> Text {
  position = walked(Position { latitude: 0.0, longitude: 0.0 }, 90.0, F64(@east) * 1000.0)
  landmark_row(name_and_kind, position, @metres())
}

fn Round.gap_to(self, other: Round) -> Int { (@east - other.east).abs() * 1000 }

fn Round.meets(self, other: Round) -> Bool { @gap_to(other) <= @metres() + other.metres() }

type Rounds = List<Round> where it.size <= 3

data Shires { counties: Rounds, parishes: Rounds }

fn Shires.table(self) -> Text {
  rows =
    @counties.map(it => it.row("Marl County,county")) + @parishes.map(it => it.row("Wyke,parish"))
  "name,kind,lat,lon,size{rows.join("")}\nMarl,village,0,0,1\nWyke,,0,0,1"
}

const both_cells: List<PlaceCell> = [cell("County", "Marl"), cell("Parish", "Wyke")]

// "6 km from Newton" is a ring, which reaches from 5.5 km to 6.5 km beyond each part of Newton.
test "a shared name is settled just when the place columns leave one landmark" (
  newtons: Rounds,
  shires: Shires,
) {
  if newtons.is_empty() { return }
  left = Set.of(newtons).keys().filter(newton => {
    [shires.counties, shires.parishes].all(
      places => places.is_empty() or places.any(place => {
        is_in_ring = (newton.gap_to(place) - 6000).abs() <= 500 + newton.metres() + place.metres()
        is_in_ring or (newton.radius < place.radius and newton.meets(place))
      })
    )
  })

  table = shires.table() + newtons.map(it => it.row("Newton,village")).join("")
  finding = finding_for("6 km from Newton", gazetteer_of(table), without_slack, places: both_cells)
  expect finding.status() == [Status.no_fit, :placed, :ambiguous][min(left.size, 2)]
  if left is [only] {
    alone = "name,kind,lat,lon,size{only.row("Newton,village")}"
    expect finding.georeference()
      == finding_for("6 km from Newton", gazetteer_of(alone), without_slack).georeference()
  }
}

test "a row with no locality has the matches of its smallest place, less those that miss the others" (
  shires: Shires,
) {
  (counties, parishes) = (Set.of(shires.counties).keys(), Set.of(shires.parishes).keys())
  (least_county, least_parish) =
    (counties.map(it => it.radius).min() else 2, parishes.map(it => it.radius).min() else 2)
  (own, others) = if least_county <= least_parish {
    (counties, parishes)
  } else {
    (parishes, counties)
  }

  left = own.filter(place => others.is_empty() or others.any(it => it.meets(place)))

  finding = finding_for("", gazetteer_of(shires.table()), without_slack, places: both_cells)
  if_none: Status = if own.is_empty() { :too_vague } else { :no_fit }
  expect finding.status() == [if_none, :placed, :ambiguous][min(left.size, 2)]
  if left is [only] {
    alone = "name,kind,lat,lon,size{only.row("Home,")}"
    expect finding.georeference()
      == finding_for("Home", gazetteer_of(alone), without_slack).georeference()
  }
}

test "a row with only a place that's too wide is too vague, as its name would be" {
  table = "name,kind,lat,lon,size\nCanada,country,60,-96,2700 km"
  finding = finding_for("", gazetteer_of(table), without_slack, places: [cell("country", "Canada")])
  expect finding.status() == :too_vague
}
