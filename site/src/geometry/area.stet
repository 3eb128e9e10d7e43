// Areas on a flat sheet, in whole steps of a tenth of a metre, so that claims about them are exact.

pub const steps_per_metre = 10

// The sheet is large enough for any place on Earth.
pub const sheet_reach = 400_000_000

pub type Coordinate = Int where -sheet_reach <= it <= sheet_reach
pub type Radius = Int where 0 <= it <= 3 * sheet_reach
pub type Weight = Int where -(1 << 22) <= it <= 1 << 22

// x runs east, and y runs north.
pub data Point { x: Coordinate, y: Coordinate }

pub const origin = Point { x: 0, y: 0 }

pub data Circle { center: Point, radius: Radius }

// A point is behind a line if `x * point.x + y * point.y` is no more than `most`.
pub data Line { x: Weight, y: Weight, most: Int }

pub type Limit = inside(Circle) | outside(Circle) | behind(Line)

// The points that keep to all of these limits.
pub data Patch { limits: List<Limit> }

// What one clause of a label allows: the points that are in any of these patches.
pub data Zone { patches: List<Patch> }

// What a whole label allows: the points within the bound that are in all of the zones.
pub data Area { bound: Circle, zones: List<Zone> }

pub fn squared_distance(a: Point, b: Point) -> Int {
  (a.x - b.x) * (a.x - b.x) + (a.y - b.y) * (a.y - b.y)
}

// The square root, rounded up.
pub fn root_above(square: Int) -> Radius {
  claim result * result >= square

  var root = F64(square).sqrt().to_int_clamped(0, 3 * sheet_reach)
  while root * root < square { root += 1 }
  root
}

pub fn Circle.has(self, point: Point) -> Bool {
  squared_distance(point, @center) <= @radius * @radius
}

pub fn Limit.allows(self, point: Point) -> Bool {
  match self {
    :inside(circle) => circle.has(point)
    :outside(circle) => squared_distance(point, circle.center) >= circle.radius * circle.radius
    :behind(line) => line.x * point.x + line.y * point.y <= line.most
  }
}

pub fn Zone.allows(self, point: Point) -> Bool {
  @patches.any(patch => patch.limits.all(limit => limit.allows(point)))
}

pub fn Area.allows(self, point: Point) -> Bool {
  @bound.has(point) and @zones.all(zone => zone.allows(point))
}
