// Finds a good center for a circle round some cells. Nothing is proved about it, since a poor
// center can only make the circle larger than it need be.
import ./area { Point, sheet_reach, squared_distance }
import ./cell { Cell }
import ./vector { Disc, Vector }

const most_corners = 24

// Only a few corners decide the smallest circle, so this adds the worst one until none is outside.
pub fn middle_of(cells: [Cell], guess: Point) -> Point {
  var center = guess, corners = List<Vector>(), disc = Disc { center: Vector {}, radius: -1.0 }
  while corners.size < most_corners {
    worst = farthest_corner(cells, center) else break
    corner = Vector { x: F64(worst.x), y: F64(worst.y) }
    if holds(disc, corner) { break }

    disc = smallest_disc_through(corner, corners)
    corners.push(corner)
    center = Point {
      x: disc.center.x.round().to_int_clamped(-sheet_reach, sheet_reach),
      y: disc.center.y.round().to_int_clamped(-sheet_reach, sheet_reach),
    }
  }

  center
}

fn farthest_corner(cells: [Cell], center: Point) -> Point? {
  cell = try cells.max_by(cell => squared_distance(cell.farthest_from(center), center))
  cell.farthest_from(center)
}

// Welzl's method, for the smallest disc that has `edge` on its edge and holds the other points.
fn smallest_disc_through(edge: Vector, others: [Vector]) -> Disc {
  var disc = Disc { center: edge, radius: 0.0 }
  for i, second in others {
    if holds(disc, second) { continue }
    disc = Disc { center: edge.halfway_to(second), radius: edge.distance_to(second) / 2.0 }
    for third in others[..i] {
      if not holds(disc, third) { disc = disc_through(edge, second, third) else continue }
    }
  }

  disc
}

fn holds(disc: Disc, point: Vector) -> Bool { point.distance_to(disc.center) <= disc.radius + 0.01 }

// This is none if the points are in a line.
fn disc_through(a: Vector, b: Vector, c: Vector) -> Disc? {
  (u, v) = (b.minus(a), c.minus(a))
  divisor = 2.0 * u.cross(v)
  if divisor == 0.0 { return none }

  (uu, vv) = (u.x * u.x + u.y * u.y, v.x * v.x + v.y * v.y)
  offset = Vector { x: (v.y * uu - u.y * vv) / divisor, y: (u.x * vv - v.x * uu) / divisor }
  Disc { center: a.plus(offset), radius: offset.length() }
}
