// The worked example that Geoscience Australia publishes with Vincenty's formulas.
const flinders_peak = Position { latitude: -37.951033417, longitude: 144.424867889 }
const buninyong = Position { latitude: -37.652821139, longitude: 143.926495528 }

test "the way from Flinders Peak to Buninyong is as published" {
  offset = flinders_peak.offset_to(buninyong)
  expect offset.length().is_near(54_972.271, 0.002)
  expect (offset.heading() + 360.0).is_near(306.868159, 0.00001)
  expect flinders_peak.north_at(buninyong).is_near(306.868159 - 307.173631, 0.00001)
}

test "that heading and distance lead back to Buninyong" {
  end = flinders_peak.moved_by(Vector.toward(306.868159, 54_972.271))
  expect end.latitude.is_near(buninyong.latitude, 1e-7)
  expect end.longitude.is_near(buninyong.longitude, 1e-7)
}

test "a degree of the equator is 111,319.49 m, even across the date line" {
  west = Position { latitude: 0.0, longitude: 179.5 }
  offset = west.offset_to(Position { latitude: 0.0, longitude: -179.5 })
  expect offset.x.is_near(111_319.49, 0.01) and offset.y.is_near(0.0, 0.01)
  expect west.moved_by(offset).longitude.is_near(-179.5, 1e-9)
}

test "the far side of the Earth is far away" (latitude: Latitude, miss: u8) {
  here = Position { latitude: F64(latitude), longitude: 0.0 }
  there = Position { latitude: -F64(latitude), longitude: 180.0 - F64(miss) / 100.0 }
  expect 19_500_000.0 < here.offset_to(there).length() < 20_100_000.0
}

type Latitude = Int where -90 <= it <= 90
type Longitude = Int where -180 <= it <= 180
type Metres = Int where -4_000_000 <= it <= 4_000_000

test "a point of the sheet comes back from the globe where it was" (
  latitude: Latitude,
  longitude: Longitude,
  x: Metres,
  y: Metres,
) {
  origin = Position { latitude: F64(latitude), longitude: F64(longitude) }
  point = Vector { x: F64(x), y: F64(y) }
  expect origin.offset_to(origin.moved_by(point)).distance_to(point) < 0.005
}
