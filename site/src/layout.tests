import ./geometry/steps { point_at }
import ./helpers { equator, gazetteer_of, landmark_row }
import ./reading/parse { parse }

// Nobody misjudges a distance, and a landmark is just where it's listed.
const well_surveyed = Assumptions { misjudged_percent: 0, counts_rounding: false }

// Lays a label out with the first landmark of each name.
fn layout_of(wording: Str) -> Layout {
  parsed = parse(wording, [], equator)
  sites = parsed.clauses.map(clause => clause.names.map(name => name.candidates[0].site))
  lay_out(parsed, sites, well_surveyed)
}

// Whether a label allows the point that's so many metres east and north of Ashby, of radius 500 m.
fn allows(wording: Str, x: F64, y: F64) -> Bool {
  layout = layout_of(wording)
  position = Position { latitude: 0.0, longitude: 0.0 }.moved_by(Vector { x, y })
  layout.area is some(area) and area.allows(point_at(layout.origin.offset_to(position)))
}

test "each kind of clause reaches as far as it should, and no farther" {
  (wording, inside, outside) = each(
    ("Ashby", (0.0, 500.0), (0.0, 502.0)),
    ("near Ashby", (2000.0, 0.0), (2002.0, 0.0)),
    ("within 3 km of Ashby", (0.0, -4000.0), (0.0, -4002.0)),
    ("3 km from Ashby", (-2000.0, 0.0), (-1998.0, 0.0)),
    ("3 km N of Ashby", (0.0, 4000.0), (0.0, 4002.0)),
    ("3 km SW of Ashby", (-1415.0, -1415.0), (-3000.0, -500.0)),
    ("east of Ashby", (8500.0, 0.0), (8502.0, 0.0)),
    ("just W of Ashby", (-2000.0, 0.0), (502.0, 0.0)),
    ("3 km N and 1 km W of Ashby", (-1500.0, 4000.0), (2.0, 3000.0)),
    ("3 km from Ashby toward Newton", (4000.0, 0.0), (0.0, 3000.0)),
    // Newton is 11,132 m east and of radius 300 m, so the middle reaches 400 m + 2,226 m aside.
    ("between Ashby and Newton", (5566.0, 2626.0), (5566.0, 2636.0)),
    ("between Ashby and Newton", (11_431.0, 0.0), (11_434.0, 0.0)),
    ("midway between Ashby and Newton", (2940.0, 0.0), (2938.0, 0.0)),
  )
  expect allows(wording, inside.0, inside.1) and not allows(wording, outside.0, outside.1)
}

// Ashby's own edge is 500 m west, and Newton's is 11,432 m east.
test "a margin widens both ends of the way between two landmarks" {
  clause = parse("between Ashby and Newton", [], equator).clauses[0]
  sites = clause.names.map(name => name.candidates[0].site)
  zone = zone_of(shape_of(clause, sites, well_surveyed, margin: 100.0))
  (inside, outside) = each((-599.0, -602.0), (11_531.0, 11_534.0))
  expect zone.allows(point_at(Vector { x: inside }))
    and not zone.allows(point_at(Vector { x: outside }))
}

test "two clauses allow only what they share" {
  wording = "6 km E of Ashby, 5 km W of Newton"
  expect allows(wording, 6000.0, 0.0)
  expect allows("6 km E of Ashby", 5100.0, 0.0) and not allows(wording, 5100.0, 0.0)
}

fn effects(wording: Str) -> List<Effect> { layout_of(wording).regions.map(region => region.effect) }

test "a county that holds the landmark doesn't cut the area off at its border" {
  expect effects("Wessex: 4 km N of Ashby") == [:describes(1), :limits]
  expect allows("Wessex: 4 km N of Ashby", 0.0, 4900.0)
  expect allows("north part of Wessex: 4 km N of Ashby", 0.0, 4900.0)
}

// The county reaches 4 km. The town's middle is 1.1 km outside that, and it's nearly as large.
test "a county gives way even if it holds only a part of the landmark" {
  (radius, effect) =
    each((1000, Effect.limits), (1200, Effect.describes(1)), (3900, Effect.describes(1)))
  table = gazetteer_of("name,lat,lon,size\nWessex,0,0,4000\nAshby,0,0.046,{radius}")
  parsed = parse("Wessex: 4 km W of Ashby", [], table)
  sites = parsed.clauses.map(clause => clause.names.map(name => name.candidates[0].site))
  expect lay_out(parsed, sites, well_surveyed).regions[0].effect == effect
}

test "a later clause may say where an earlier one's landmark is" {
  expect effects("3 km N of the mill, near Ashby") == [:limits, :describes(0)]
  expect effects("3 km N of Three Mile Cross 6 km W of Ashby") == [:limits, :describes(0)]
  expect effects("3 km N of Three Mile Cross, 6 km W of Ashby") == [:limits, :limits]
}

test "clauses that could describe each other don't both drop out" {
  expect effects("Ashby, near the mill") == [:describes(1), :limits]
  expect effects("Wessex, Ashby, Ashby Mill") == [:describes(2), :describes(2), :limits]
}

test "a name gives way to a clause that's reckoned from its landmark" {
  expect effects("Ashby, near Ashby") == [:names(1), :limits]
  expect effects("the village, 3 km N of Ashby, in Ashby") == [:names(1), :limits, :names(1)]
  expect effects("Ashby, Adams, between Ashby and Adams") == [:names(2), :names(2), :limits]
  expect effects("Ashby, 3000 km N of Ashby") == [:names(1), :too_wide]
}

test "a name doesn't give way to another name, and nor do words that say more" {
  expect effects("Ashby, in the village") == [:limits, :limits]
  expect effects("north end of Ashby, 100 yards from Ashby") == [:limits, :limits]
}

test "a later clause may still say where a name's landmark is" {
  expect effects("Ashby Mill, near Ashby, 3 km N of the mill")
    == [:names(2), :describes(0), :limits]
}

// Mill Pond is 1 km outside Ashby, and the mill is inside it.
test "a name gives way to a clause whose landmark it may own, and never the other way round" {
  expect effects("Ashby, near the pond") == [:owns(1), :limits]
  expect effects("Ashby 1 km W of the pond") == [:owns(1), :limits]
  expect effects("Ashby, 3 km N of the church, near the pond") == [:owns(1), :limits, :limits]
}

test "another clause may still say where an owner is, unless it's the last one left" {
  expect effects("Ashby, near Mill Pond, 3 km N of the church")
    == [:owns(2), :describes(0), :limits]
  expect effects("Ashby, near Ashby Mill, near the pond") == [:describes(1), :limits, :describes(1)]
  expect effects("Ashby, near Mill Pond, near the pond") == [:owns(2), :limits, :describes(1)]
}

test "a clause that spans a continent leaves no area" {
  expect layout_of("3000 km N of Ashby").area is none
  expect effects("within 3000 km of Adams, near Ashby") == [:too_wide, :limits]
  expect layout_of("within 3000 km of Adams, near Ashby").area is none
}

type Latitude = Int where -70 <= it <= 70
type Degrees = Int where 0 <= it < 360
type Kilometres = Int where 100 <= it <= 1500

fn allows_spot(wording: Str, rows: Str, spot: Position, assumed: Assumptions) -> Bool {
  parsed = parse(wording, [], gazetteer_of("name,lat,lon,size{rows}"))
  sites = parsed.clauses.map(clause => clause.names.map(name => name.candidates[0].site))
  layout = lay_out(parsed, sites, assumed)
  layout.area is some(area) and area.allows(point_at(layout.origin.offset_to(spot)))
}

test "a spot at the very edge of two wide rings is kept, though the sheet warps one of them" (
  latitude: Latitude,
  first: (Degrees, Kilometres),
  second: (Degrees, Kilometres),
) {
  spot = Position { latitude: F64(latitude), longitude: 0.0 }
  rows = landmark_row(
    "Here",
    spot.moved_by(Vector.toward(F64(first.0), F64(first.1) * 1000.0 + 510.0)),
    10,
  )
    + landmark_row(
      "There",
      spot.moved_by(Vector.toward(F64(second.0), F64(second.1) * 1000.0 + 510.0)),
      10,
    )
  wording = "{first.1} km from Here, {second.1} km from There"
  expect allows_spot(wording, rows, spot, Assumptions {
    ..well_surveyed,
    round_numbers_are_rough: false,
  })
}

test "a long, thin way between two landmarks is turned to fit another's sheet" (
  latitude: Latitude,
  heading: Degrees,
  length: Kilometres,
) {
  spot = Position { latitude: F64(latitude), longitude: 0.0 }
  way = Vector.toward(F64(heading), F64(length) * 100.0)
  rows = landmark_row("Here", spot.moved_by(way), 10)
    + landmark_row("There", spot.moved_by(way.times(-1.0)), 10)
    + landmark_row("Hut", spot, 10)
  expect allows_spot("Hut, between Here and There", rows, spot, Assumptions {
    ..well_surveyed,
    stray_percent: 0,
  })
}

// The two radii come to 600 m, and Mill Pond is 1,569 m to the northeast, which adds 22.5°. Ashby's
// 500 m adds 4.1° more at this distance.
test "the way toward a close landmark is vaguer than toward a far one" {
  (inside, outside) = (Vector.toward(45.0 + 71.0, 7000.0), Vector.toward(45.0 + 72.0, 7000.0))
  wording = "7 km from Ashby toward Mill Pond"
  expect allows(wording, inside.x, inside.y) and not allows(wording, outside.x, outside.y)
}

// This is the farthest that a region's corners can be from the origin.
test "the widest clause fits on the sheet of the far side of the Earth" {
  home = Position { latitude: 0.0, longitude: 0.0 }
  hut = Position { latitude: 0.0, longitude: 179.3 }
  rows = landmark_row("Hut", hut, 10)
    + landmark_row("Here", home, 10)
    + landmark_row("There", home.moved_by(Vector { x: -1_990_000.0 }), 10)
  wording = each("Hut, between Here and There", "Hut, 1501 km W of Here")
  expect not allows_spot(wording, rows, hut, well_surveyed)
}
