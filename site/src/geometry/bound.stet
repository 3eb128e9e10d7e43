// Finds circles that are sure to hold a zone, or another circle.
import ./area {
  Circle, Patch, Point, Radius, Zone, origin, root_above, sheet_reach, squared_distance,
}

// A circle of this radius round the origin holds the whole sheet.
const whole_sheet = 2 * sheet_reach

// The search of an area starts from this circle. Nothing outside it is ever looked at, so it has to
// hold all of its zone.
pub fn bound_of(zone: Zone) -> Circle {
  claim every point: Point {
    if zone.allows(point) { result.has(point) }
  }

  Circle { center: origin, radius: zone.patches.map(reach_of).max() else 0 }
}

// How far from the origin a patch can reach, going by the circle that it starts with.
fn reach_of(patch: Patch) -> Radius {
  claim every point: Point {
    if patch.limits.all(limit => limit.allows(point)) {
      squared_distance(point, origin) <= result * result
    }
  }

  some(:inside(circle)) = patch.limits.first() else return whole_sheet
  gap = root_above(squared_distance(circle.center, origin))
  prove every point: Point {
    if circle.has(point) {
      squared_distance(point, origin) <= (gap + circle.radius) * (gap + circle.radius)
    }
  } by {
    lengths_add(
      circle.center.x,
      circle.center.y,
      gap,
      point.x - circle.center.x,
      point.y - circle.center.y,
      circle.radius,
    )
  }

  min(gap + circle.radius, whole_sheet)
}

// The radius grows by as far as the center moves.
pub fn recentered(circle: Circle, center: Point) -> Circle {
  claim result.center == center and every point: Point {
    if circle.has(point) { result.has(point) }
  }

  gap = root_above(squared_distance(circle.center, center))
  prove every point: Point {
    if circle.has(point) {
      squared_distance(point, center) <= (gap + circle.radius) * (gap + circle.radius)
    }
  } by {
    lengths_add(
      circle.center.x - center.x,
      circle.center.y - center.y,
      gap,
      point.x - circle.center.x,
      point.y - circle.center.y,
      circle.radius,
    )
  }

  Circle { center, radius: gap + circle.radius }
}

// The triangle inequality: two steps go no farther than their lengths together.
proof fn lengths_add(x: Int, y: Int, first: Int, u: Int, v: Int, second: Int) {
  require first >= 0 and x * x + y * y <= first * first
  require second >= 0 and u * u + v * v <= second * second
  claim (x + u) * (x + u) + (y + v) * (y + v) <= (first + second) * (first + second)

  spec along = x * u + y * v
  spec across = x * v - y * u
  prove along * along + across * across == (x * x + y * y) * (u * u + v * v)
  product_grows(x * x + y * y, u * u + v * v, first * first, second * second)
  prove along * along <= (first * second) * (first * second)
  if along > first * second {
    product_grows(first * second + 1, first * second + 1, along, along)
  }
}
