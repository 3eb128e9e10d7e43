// The shapes that the clauses of a label describe, in metres on a sheet.
import ./vector { Disc, Vector }

// A disc is drawn round with this many sides, which adds a fifth of a percent at the corners.
const sides_of_a_disc = 48

pub const all_round = 180.0

// The points from `near` to `far` from the center, and within `spread` degrees of the heading.
// The spread is either no more than a right angle, or all round.
pub data Fan { center: Vector, near: F64, far: F64, heading: F64 = 0.0, spread: F64 = all_round }

// A polygon is convex, and its corners go counterclockwise.
pub type Figure = fan(Fan) | polygon(List<Vector>)

// A shape is everything that's in any of its figures.
pub data Shape { figures: List<Figure> }

pub fn Shape.disc(disc: Disc) -> Shape {
  Shape { figures: [:fan(Fan { center: disc.center, near: 0.0, far: disc.radius })] }
}

// Wherever a walk can end that starts anywhere in the disc, and goes from `near` to `far` metres
// within `spread` degrees of the heading.
pub fn Shape.walk(start: Disc, near: F64, far: F64, heading: F64, spread: F64) -> Shape {
  ring = Fan { center: start.center, near: max(near - start.radius, 0.0), far: far + start.radius }
  if spread > 90.0 { return Shape { figures: [:fan(ring)] } }

  var figures: List<Figure> = [:fan(Fan { ..ring, heading, spread })]
  for edge in [heading - spread, heading + spread] {
    ends = [near, far].map(length => {
      Disc { ..start, center: start.center.plus(Vector.toward(edge, length)) }
    })

    figures.push(:polygon(outline_of(ends)))
  }

  Shape { figures }
}

// What a band that's stretched round all of the discs would hold.
pub fn Shape.round(discs: [Disc]) -> Shape { Shape { figures: [:polygon(outline_of(discs))] } }

pub fn Shape.either(shapes: [Shape]) -> Shape {
  Shape { figures: shapes.flat_map(shape => shape.figures) }
}

// The shape turned clockwise about the origin by some degrees, and then moved.
pub fn Shape.placed(self, turn: F64, shift: Vector) -> Shape {
  figures = @figures.map(figure => match figure {
    :fan(fan) => Figure.fan(Fan {
      ..fan,
      center: fan.center.turned(turn).plus(shift),
      heading: fan.heading + turn,
    })
    :polygon(corners) => Figure.polygon(corners.map(corner => corner.turned(turn).plus(shift)))
  })

  Shape { figures }
}

// How far the shape reaches from a point, at most.
pub fn Shape.reach_from(self, point: Vector) -> F64 {
  reaches = @figures.flat_map(figure => match figure {
    :fan(fan) => [fan.center.distance_to(point) + fan.far].list()
    :polygon(corners) => corners.map(corner => corner.distance_to(point))
  })

  reaches.max() else 0.0
}

// The convex hull, by Andrew's monotone chain, of polygons whose sides touch the discs.
fn outline_of(discs: [Disc]) -> List<Vector> {
  step = 360.0 / F64(sides_of_a_disc)
  var corners = List<Vector>()
  for disc in discs {
    to_corner = disc.radius / (step / 2.0).to_radians().cos()
    for side in 0..sides_of_a_disc {
      corners.push(disc.center.plus(Vector.toward(step * (F64(side) + 0.5), to_corner)))
    }
  }

  corners.sort_by(corner => (corner.x, corner.y))
  half_hull(corners) + half_hull(corners.reversed())
}

// Keeps the corners at which the way turns left, and leaves off the last, which starts the other
// half.
fn half_hull(corners: [Vector]) -> List<Vector> {
  var chain = List<Vector>()
  for corner in corners {
    while chain is [.., before, last] and last.minus(before).cross(corner.minus(last)) <= 0.0 {
      _ = chain.pop()
    }

    chain.push(corner)
  }

  _ = chain.pop()
  chain
}
