// A position or a displacement on a flat sheet, with x to the east and y to the north.
pub data Vector { x: F64 = 0.0, y: F64 = 0.0 }

// A heading is in degrees, clockwise from north.
pub fn Vector.toward(heading: F64, length: F64) -> Vector {
  Vector { x: length * heading.to_radians().sin(), y: length * heading.to_radians().cos() }
}

pub fn Vector.heading(self) -> F64 { @x.atan2(@y).to_degrees() }

pub fn Vector.length(self) -> F64 { (@x * @x + @y * @y).sqrt() }

pub fn Vector.plus(self, other: Vector) -> Vector { Vector { x: @x + other.x, y: @y + other.y } }

pub fn Vector.minus(self, other: Vector) -> Vector { Vector { x: @x - other.x, y: @y - other.y } }

pub fn Vector.times(self, factor: F64) -> Vector { Vector { x: @x * factor, y: @y * factor } }

pub fn Vector.turned(self, degrees: F64) -> Vector {
  Vector.toward(@heading() + degrees, @length())
}

pub fn Vector.distance_to(self, other: Vector) -> F64 { @minus(other).length() }

pub fn Vector.halfway_to(self, other: Vector) -> Vector { @plus(other).times(0.5) }

// This is positive if `other` points to the left of this vector.
pub fn Vector.cross(self, other: Vector) -> F64 { @x * other.y - @y * other.x }

pub data Disc { center: Vector, radius: F64 }
