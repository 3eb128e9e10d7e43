// Turns shapes in metres into the exact areas that a circle is proved to enclose. Every rounding
// here goes outward, so nothing of a shape is lost.
import ./area {
  Circle, Coordinate, Limit, Line, Patch, Point, Radius, Zone, origin, sheet_reach,
  squared_distance, steps_per_metre,
}
import ./rounding { is_on_sheet, is_rounded, is_widened, spare_is_enough }
import ./shape { Fan, Figure, Shape, all_round }
import ./vector { Disc, Vector }

// Moving a center and a point to the nearest steps changes their distance by less than this.
const spare_metres = 0.15

// A line's direction is kept to one part in this many.
const line_scale = 4_000_000.0

pub fn point_at(place: Vector) -> Point { Point { x: steps_in(place.x), y: steps_in(place.y) } }

pub fn place_of(point: Point) -> Vector { Vector { x: metres_in(point.x), y: metres_in(point.y) } }

pub fn metres_in(steps: Int) -> F64 { F64(steps) / F64(steps_per_metre) }

fn steps_in(metres: F64) -> Coordinate {
  claim if metres.abs() <= 80_000_000.0 { is_rounded(metres, result) }

  (metres * F64(steps_per_metre)).round().to_int(-sheet_reach, sheet_reach)
    else panic("the sheet holds the whole Earth")
}

pub fn circle_round(disc: Disc) -> Circle {
  claim if 0.0 <= disc.radius <= 60_000_000.0 { is_widened(disc.radius, result.radius) }

  Circle { center: point_at(disc.center), radius: steps_in(disc.radius + spare_metres) + 1 }
}

pub fn zone_of(shape: Shape) -> Zone { Zone { patches: shape.figures.map(patch_of) } }

// Each patch starts with a circle, which is what an area's bound is worked out from.
fn patch_of(figure: Figure) -> Patch {
  match figure {
    :fan(fan) => Patch { limits: limits_of_fan(fan) }
    :polygon(corners) => Patch { limits: limits_of_polygon(corners) }
  }
}

fn limits_of_fan(fan: Fan) -> List<Limit> {
  var limits: List<Limit> = [:inside(circle_round(Disc { center: fan.center, radius: fan.far }))]
  hole = steps_in(fan.near - spare_metres) - 1
  if hole > 0 {
    limits.push(:outside(Circle { center: point_at(fan.center), radius: hole }))
  }

  if fan.spread == all_round { return limits }

  for side in [-1.0, 1.0] {
    edge = fan.heading + side * fan.spread
    tip = fan.center.plus(Vector.toward(edge, fan.far))
    limits.push(line_past(Vector.toward(edge + side * 90.0, 1.0), [fan.center, tip]))
  }

  limits
}

fn limits_of_polygon(corners: [Vector]) -> List<Limit> {
  var limits: List<Limit> = [:inside(circle_round_corners(corners))]
  for i, corner in corners {
    side = corners[(i + 1) % corners.size].minus(corner)
    limits.push(line_past(Vector.toward(side.heading() + 90.0, 1.0), corners))
  }

  limits
}

// A circle that holds the corners holds all that's between them, so it cuts nothing off a polygon.
fn circle_round_corners(corners: [Vector]) -> Circle {
  require every corner in corners { is_on_sheet(corner) }
  claim every corner in corners {
    if point_at(corner) returns point { result.has(point) }
  }

  Circle { center: origin, radius: corners.map(radius_past).max() else 0 }
}

fn radius_past(corner: Vector) -> Radius {
  require is_on_sheet(corner)
  claim if point_at(corner) returns point { squared_distance(point, origin) <= result * result }

  radius = circle_round(Disc { center: Vector {}, radius: corner.length() }).radius
  prove every x: Coordinate {
    every y: Coordinate {
      if is_rounded(corner.x, x) and is_rounded(corner.y, y) { x * x + y * y <= radius * radius }
    }
  } by {
    spare_is_enough(corner, corner.length(), x, y, radius)
  }

  radius
}

// The line that faces outward, and has all of these corners just behind it.
fn line_past(outward: Vector, corners: [Vector]) -> Limit {
  (x, y) = ((outward.x * line_scale).round(), (outward.y * line_scale).round())
  farthest = corners.map(corner => x * corner.x + y * corner.y).max() else panic("it has corners")
  most = (farthest + spare_metres * line_scale) * F64(steps_per_metre)
  :behind(Line { x: whole(x), y: whole(y), most: whole(most.ceil()) })
}

fn whole(number: F64) -> Int {
  number.to_int() else panic("the sheet holds the whole Earth")
}
