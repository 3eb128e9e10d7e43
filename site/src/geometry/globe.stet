// Positions on the WGS 84 ellipsoid, and the flat sheet that's laid over them.
//
// A sheet keeps every distance and heading from its origin true (an azimuthal equidistant
// projection). Both directions use Vincenty's formulas, and the short names are his.
import ./vector { Vector }

const equator_radius = 6_378_137.0
const flattening = 1.0 / 298.257223563
const polar_radius = equator_radius * (1.0 - flattening)

// The formulas settle in a few rounds, except between opposite ends of the Earth, where a rough
// answer does no harm.
const most_rounds = 40

pub data Position { latitude: F64, longitude: F64 }

// How many decimals of a degree a center is given.
pub type Decimals = Int where 2 <= it <= 6

pub const most_decimals = 6

// Adding zero turns -0 into 0.
pub fn Position.rounded(self, decimals: Decimals) -> Position {
  Position {
    latitude: @latitude.round_to(decimals) + 0.0,
    longitude: @longitude.round_to(decimals) + 0.0,
  }
}

// Where a position is on the sheet whose origin is this one, in metres.
pub fn Position.offset_to(self, other: Position) -> Vector {
  path = path_between(self, other)
  Vector.toward(path.heading, path.metres)
}

// The heading of true north at another position, as it lies on this position's sheet. It isn't
// straight up, because meridians lean together toward the poles.
pub fn Position.north_at(self, other: Position) -> F64 {
  path = path_between(self, other)
  path.heading - path.last_heading
}

// The position of a point on the sheet whose origin is this one.
pub fn Position.moved_by(self, offset: Vector) -> Position {
  heading = offset.heading().to_radians()
  (sin_u, cos_u) = reduced(@latitude)
  sigma_start = sin_u.atan2(cos_u * heading.cos())
  sin_alpha = cos_u * heading.sin()
  line = Geodesic { sin_alpha }

  plain_sigma = offset.length() / line.metres_per_radian()
  var sigma = plain_sigma
  for _ in 0..6 {
    sigma = plain_sigma + line.arc_error(sigma, (2.0 * sigma_start + sigma).cos())
  }

  rise = sin_u * sigma.cos() + cos_u * sigma.sin() * heading.cos()
  run = sin_alpha.hypot(sin_u * sigma.sin() - cos_u * sigma.cos() * heading.cos())
  lambda =
    (sigma.sin() * heading.sin()).atan2(cos_u * sigma.cos() - sin_u * sigma.sin() * heading.cos())
  turn = lambda - line.longitude_error(sigma, (2.0 * sigma_start + sigma).cos())
  Position {
    latitude: rise.atan2((1.0 - flattening) * run).to_degrees(),
    longitude: (@longitude + turn.to_degrees() + 180.0).floor_mod(360.0) - 180.0,
  }
}

// No sheet is true away from its origin. This is how far out of place a shape can be that reaches
// `reach` metres from a point that's `distance` from the origin. It's an estimate with room to
// spare.
pub fn warp(distance: F64, reach: F64) -> F64 {
  distance * reach * (distance + reach) / (2.0 * polar_radius * polar_radius)
}

// Someone who follows a compass from near this position doesn't quite walk a straight line on its
// sheet. This is how far they can drift from one, while staying within `reach` metres.
pub fn Position.compass_drift(self, reach: F64) -> F64 {
  arc = reach / polar_radius
  nearest_pole = min(@latitude.abs().to_radians() + arc, 89.999.to_radians())
  reach * min(arc * nearest_pole.tan(), 2.0)
}

// The shortest way from one position to another, with its heading at each end.
data Path { metres: F64, heading: F64, last_heading: F64 }

fn path_between(from: Position, to: Position) -> Path {
  (sin_from, cos_from) = reduced(from.latitude)
  (sin_to, cos_to) = reduced(to.latitude)
  turn = (to.longitude - from.longitude).to_radians()

  var lambda = turn, path = Path { metres: 0.0, heading: 0.0, last_heading: 0.0 }
  for _ in 0..most_rounds {
    east = cos_to * lambda.sin()
    north = cos_from * sin_to - sin_from * cos_to * lambda.cos()
    sigma = east.hypot(north).atan2(sin_from * sin_to + cos_from * cos_to * lambda.cos())
    if sigma == 0.0 { break }

    heading = east.atan2(north)
    line = Geodesic { sin_alpha: cos_from * heading.sin() }
    cos_middle = (2.0 * sin_from.atan2(cos_from * heading.cos()) + sigma).cos()
    last_north = cos_from * sin_to * lambda.cos() - sin_from * cos_to
    path = Path {
      metres: line.metres_per_radian() * (sigma - line.arc_error(sigma, cos_middle)),
      heading: heading.to_degrees(),
      last_heading: (cos_from * lambda.sin()).atan2(last_north).to_degrees(),
    }

    next = turn + line.longitude_error(sigma, cos_middle)
    if next.is_near(lambda, 1e-13) { break }
    lambda = next
  }

  path
}

// The sine and cosine of a latitude, as it is on the sphere that stands in for the ellipsoid.
fn reduced(latitude: F64) -> (F64, F64) {
  angle = ((1.0 - flattening) * latitude.to_radians().sin()).atan2(latitude.to_radians().cos())
  (angle.sin(), angle.cos())
}

// A shortest line round the Earth, known by the heading at which it crosses the equator.
data Geodesic { sin_alpha: F64 }

fn Geodesic.cos_alpha_squared(self) -> F64 { 1.0 - @sin_alpha * @sin_alpha }

fn Geodesic.u_squared(self) -> F64 {
  @cos_alpha_squared() * ((equator_radius / polar_radius).powi(2) - 1.0)
}

fn Geodesic.metres_per_radian(self) -> F64 {
  uu = @u_squared()
  polar_radius * (1.0 + uu / 16384.0 * (4096.0 + uu * (-768.0 + uu * (320.0 - 175.0 * uu))))
}

fn Geodesic.arc_error(self, sigma: F64, cos_middle: F64) -> F64 {
  uu = @u_squared()
  b = uu / 1024.0 * (256.0 + uu * (-128.0 + uu * (74.0 - 47.0 * uu)))
  second = sigma.cos() * (2.0 * cos_middle.powi(2) - 1.0)
  third = cos_middle * (4.0 * sigma.sin().powi(2) - 3.0) * (4.0 * cos_middle.powi(2) - 3.0)
  b * sigma.sin() * (cos_middle + b / 4.0 * (second - b / 6.0 * third))
}

fn Geodesic.longitude_error(self, sigma: F64, cos_middle: F64) -> F64 {
  cc = @cos_alpha_squared()
  c = flattening / 16.0 * cc * (4.0 + flattening * (4.0 - 3.0 * cc))
  wobble = cos_middle + c * sigma.cos() * (2.0 * cos_middle.powi(2) - 1.0)
  (1.0 - c) * flattening * @sin_alpha * (sigma + c * sigma.sin() * wobble)
}
