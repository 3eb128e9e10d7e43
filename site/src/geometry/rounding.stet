// Shows that a place stays inside a circle when both go from metres to whole steps.
import ./area { Coordinate, Radius, sheet_reach, steps_per_metre }
import ./vector { Vector }

const sheet_metres = F64(sheet_reach / steps_per_metre)

pub fn is_on_sheet(place: Vector) -> Bool {
  place.x.abs() <= sheet_metres and place.y.abs() <= sheet_metres
}

// The nearest step, with a little room for the rounding of floats.
pub spec fn is_rounded(metres: F64, steps: Coordinate) -> Bool {
  (F64(steps) - metres * 10.0).abs() <= 0.51
}

// Two or three steps more than the length.
pub spec fn is_widened(metres: F64, steps: Radius) -> Bool {
  metres * 10.0 + 1.9 <= F64(steps) <= metres * 10.0 + 3.1
}

pub proof fn spare_is_enough(
  place: Vector,
  reach: F64,
  x: Coordinate,
  y: Coordinate,
  radius: Radius,
) {
  require is_on_sheet(place) and place.length() <= reach <= 60_000_000.0
  require is_rounded(place.x, x) and is_rounded(place.y, y) and is_widened(reach, radius)
  claim x * x + y * y <= radius * radius

  prove reach >= 0.0
  prove place.x * place.x + place.y * place.y <= reach * reach + 0.001 * reach + 0.00001
  prove place.x * place.x <= reach * reach + 0.001 * reach + 0.00001
  prove place.y * place.y <= reach * reach + 0.001 * reach + 0.00001

  root_is_no_larger(place.x, reach)
  root_is_no_larger(place.y, reach)
  prove F64(x) * F64(x) <= 100.0 * (place.x * place.x) + 11.0 * place.x.abs() + 0.3
  prove F64(y) * F64(y) <= 100.0 * (place.y * place.y) + 11.0 * place.y.abs() + 0.3
  prove F64(radius) * F64(radius) >= 100.0 * (reach * reach) + 37.0 * reach + 3.0
  prove F64(x) * F64(x) + F64(y) * F64(y) + F64(radius) * 0.01 <= F64(radius) * F64(radius)
  holds_exactly(x, y, radius)
}

proof fn root_is_no_larger(side: F64, reach: F64) {
  require side.abs() <= sheet_metres and 0.0 <= reach <= 60_000_000.0
  require side * side <= reach * reach + 0.001 * reach + 0.00001
  claim side.abs() <= reach + 0.02

  prove if side > reach + 0.01 { side * side > reach * reach + 0.01 * reach + 0.00005 }
  prove if side < -reach - 0.01 { side * side > reach * reach + 0.01 * reach + 0.00005 }
}

// What holds of floats with room to spare holds of whole numbers.
proof fn holds_exactly(x: Coordinate, y: Coordinate, radius: Radius) {
  require radius > 0
  require F64(x) * F64(x) + F64(y) * F64(y) + F64(radius) * 0.01 <= F64(radius) * F64(radius)
  claim x * x + y * y <= radius * radius

  prove (F64(x * x) - F64(x) * F64(x)).abs() <= 1e-15 * F64(x * x)
  prove (F64(y * y) - F64(y) * F64(y)).abs() <= 1e-15 * F64(y * y)
  prove (F64(radius * radius) - F64(radius) * F64(radius)).abs() <= 1e-15 * F64(radius * radius)
  prove 1e-14 * F64(radius * radius) <= 0.001 * F64(radius)
  prove F64(x * x) + F64(y * y) + F64(radius) * 0.005 <= F64(radius * radius)
  prove F64(x * x + y * y) + F64(radius) * 0.002 <= F64(radius * radius)
  prove F64(x * x + y * y) < F64(radius * radius)

  keeps_order(x * x + y * y, radius * radius)
}

proof fn keeps_order(less: Int, more: Int) {
  require 0 <= less <= 1 << 62, 0 <= more <= 1 << 62, F64(less) < F64(more)
  claim less <= more
}
