type Metres = Int where 0 <= it <= 20_000
type Degrees = Int where 0 <= it <= 360
type Share = Int where 0 <= it <= 4

const mill = Disc { center: Vector { x: 1000.0, y: -500.0 }, radius: 100.0 }

fn has(shape: Shape, x: F64, y: F64) -> Bool {
  zone_of(shape).allows(point_at(mill.center.plus(Vector { x, y })))
}

test "a walk north ends in a fan that's wider by the size of its start" {
  fan = Shape.walk(mill, 2000.0, 3000.0, 0.0, 45.0)
  expect has(fan, 0.0, 1900.0) and has(fan, 0.0, 3100.0)
  expect not has(fan, 0.0, 1899.0) and not has(fan, 0.0, 3101.0) and not has(fan, 0.0, -2500.0)

  // The northeast corner is at 2,121.3 m each way, and is rounded off.
  expect has(fan, 2221.0, 2121.3) and not has(fan, 2223.0, 2121.3)
  expect has(fan, -2221.0, 2121.3) and not has(fan, -2223.0, 2121.3)
}

test "a walk with no heading ends in a ring" {
  ring = Shape.walk(mill, 2000.0, 3000.0, 0.0, all_round)
  expect has(ring, 0.0, -2500.0) and has(ring, 1900.0, 0.0) and not has(ring, 0.0, 0.0)
}

test "a band round two discs holds what's between them" {
  band = Shape.round([mill, Disc { center: Vector { x: 3000.0, y: -500.0 }, radius: 100.0 }])
  expect has(band, 1000.0, 100.0) and has(band, -100.0, 0.0) and has(band, 2100.0, 0.0)
  expect not has(band, 1000.0, 101.0) and not has(band, -101.0, 0.0)
}

test "every walk ends in its zone" (
  size: Metres,
  near: Metres,
  depth: Metres,
  heading: Degrees,
  spread: Degrees,
  start_heading: Degrees,
  shares: (Share, Share, Share),
) {
  start = Disc { ..mill, radius: F64(size) + 1.0 }
  zone = zone_of(Shape.walk(start, F64(near), F64(near + depth), F64(heading), F64(spread) / 2.0))
  from = Vector.toward(F64(start_heading), start.radius * F64(shares.0) / 4.0)
  way = Vector.toward(
    F64(heading) + F64(spread) * F64(shares.1 - 2) / 4.0,
    F64(near) + F64(depth * shares.2) / 4.0,
  )
  expect zone.allows(point_at(start.center.plus(from).plus(way)))
}

type Far = Int where -2_000_000 <= it <= 2_000_000

test "every point between two discs is in their band's zone" (
  ends: [(Far, Far, Metres, Degrees); 2],
  share: Share,
) {
  discs = ends.map(((x, y, size, _)) => Disc {
    center: Vector { x: F64(x), y: F64(y) },
    radius: F64(size) + 0.001,
  })

  first = discs[0].center.plus(Vector.toward(F64(ends[0].3), discs[0].radius))
  last = discs[1].center.plus(Vector.toward(F64(ends[1].3), discs[1].radius))
  spot = first.plus(last.minus(first).times(F64(share) / 4.0))
  expect zone_of(Shape.round(discs)).allows(point_at(spot))
}
