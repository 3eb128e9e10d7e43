import ./helpers { as_written, equator, finding_for, gazetteer_of, landmark_row, placed }

test "a landmark alone gives its own position and size" {
  expect placed(finding_for("Ashby Mill", equator, as_written))
    == Georeference { center: Position { latitude: 0.002, longitude: 0.0 }, radius: 51 }
}

// Each answer was worked out by hand: metres east and north of Ashby, and the smallest radius.
test "the circle is hardly larger than it has to be" {
  (wording, east, north, radius) = each(
    // The far corners are 3,500 m out at 45°, so the circle is on the line between them.
    ("3 km N of Ashby", 0.0, 2474.9, 2474.9 + 500.0),
    ("3 km from Ashby", 0.0, 0.0, 4000.0),
    ("3 km S and 2 km W of Ashby", -2000.0, -3000.0, 707.1 + 500.0),
    // From the far side of Ashby to the far side of Adams, which is 11,057.4 m north.
    ("between Ashby and Adams", 0.0, 5478.7, 5978.7),
  )
  found = placed(finding_for(wording, equator, as_written))
  center = Position { latitude: 0.0, longitude: 0.0 }.offset_to(found.center)
  expect radius <= F64(found.radius) <= radius * 1.002 + 3.0
  expect center.distance_to(Vector { x: east, y: north }) < radius / 100.0
}

test "each way of failing has its status, and no coordinates" {
  (wording, status) = each(
    ("near the mill", Status.ambiguous),
    ("near Ashby, upstream", Status.unread),
    ("near Ashby, near Adams", Status.no_fit),
    ("in damp woods, 1887", Status.too_vague),
    ("", Status.too_vague),
    ("999,999,999 leagues N of Ashby", Status.too_vague),
  )
  expect finding_for(wording, equator, as_written).status() == status
    and finding_for(wording, equator, as_written).georeference() is none
}

test "a namesake on the far side of the Earth is ruled out" {
  table = gazetteer_of(
    "name,lat,lon,size\nPerth,56.4,-3.4,3000\nPerth,-56.4,176.6,1900 km\nScone,56.42,-3.4,500"
  )
  expect placed(finding_for("near Scone, Perth", table, as_written)).center.latitude == 56.42
}

type Latitude = Int where -89 <= it <= 89
type Degrees = Int where 0 <= it < 360
type Kilometres = Int where 1 <= it <= 600
type Point = Int where 0 <= it < 16
type Side = Int where -1 <= it <= 1

const compass = "N NNE NE ENE E ESE SE SSE S SSW SW WSW W WNW NW NNW".words().list()

// A collector walks over the globe to the very limit of what a label allows. A second landmark is
// then put so that it only just reaches the spot, and the sheet of either may be the one that's
// used.
test "wherever a collector could have stood is inside the circle" (
  latitude: Latitude,
  size: Kilometres,
  walk: (Degrees, Kilometres, Point, Side, Side),
  second: (Degrees, Kilometres)?,
) {
  (start_heading, length, point, off_course, off_length) = walk
  home = Position { latitude: F64(latitude), longitude: 179.0 }
  start = home.moved_by(Vector.toward(F64(start_heading), F64(size) * 50.0))
  spread = if point % 4 == 0 { 45.0 } else if point % 2 == 0 { 22.5 } else { 11.25 }
  heading = F64(point) * 22.5 + F64(off_course) * spread
  spot = start.moved_by(Vector.toward(heading, F64(length) * 1000.0 + F64(off_length) * 500.0))

  var table = "name,lat,lon,size\nHome,{latitude},179,{size * 50}"
  var wording = "{length} km {compass[point]} of Home"
  if second is some((bearing, gap)) {
    other = spot.moved_by(Vector.toward(F64(bearing), F64(gap) * 1000.0 + 600.0))
    table.add(landmark_row("Other", other, 100))
    wording.add(", {gap} km from Other")
  }

  finding = finding_for(wording, gazetteer_of(table), as_written)

  // Only near a pole, where a compass means little, may the label be too vague.
  expect finding.status() == :placed or (finding.status() == :too_vague and latitude.abs() > 75)
  found = finding.georeference() else return
  expect found.center.offset_to(spot).length() <= F64(found.radius)
}

// Here the second landmark's clause is the one that's far from the sheet's origin.
test "a heading from a distant landmark still reaches the spot" (
  latitude: Latitude,
  length: Kilometres,
  point: Point,
  off_course: Side,
  off_length: Side,
  bearing: Degrees,
) {
  home = Position { latitude: F64(latitude) * 0.75, longitude: 0.0 }
  spread = if point % 4 == 0 { 45.0 } else if point % 2 == 0 { 22.5 } else { 11.25 }
  heading = F64(point) * 22.5 + F64(off_course) * spread
  spot = home.moved_by(Vector.toward(heading, F64(length) * 2000.0 + F64(off_length) * 500.0))
  hut = spot.moved_by(Vector.toward(F64(bearing), 1510.0))
  table = "name,lat,lon,size\nHome,{home.latitude},0,1" + landmark_row("Hut", hut, 10)

  // Far from the equator, the drift of a compass can take the clause over 2,000 km.
  (clause, gazetteer) = ("{length * 2} km {compass[point]} of Home", gazetteer_of(table))
  if finding_for(clause, gazetteer, as_written).status() == :too_vague {
    expect home.latitude.abs() > 60.0 and length > 500
    expect finding_for("near Hut, {clause}", gazetteer, as_written).status() == :too_vague
    return
  }

  found = placed(finding_for("near Hut, {clause}", gazetteer, as_written))
  expect found.center.offset_to(spot).length() <= F64(found.radius)
}
