// Turns a shape into closed lines to draw. They go counterclockwise, except round a hole, so that
// filling them all at once gives the whole shape.
import ../geometry/shape { Fan, Shape, all_round }
import ../geometry/vector { Vector }

const degrees_per_segment = 2.0

pub fn outlines_of(shape: Shape) -> List<List<Vector>> {
  shape.figures.flat_map(figure => match figure {
    :fan(fan) => outlines_of_fan(fan)
    :polygon(corners) => List.filled(1, corners)
  })
}

fn outlines_of_fan(fan: Fan) -> List<List<Vector>> {
  (outer, inner) = (arc(fan, fan.far).reversed(), arc(fan, fan.near))
  if fan.spread != all_round { return [outer + inner] }
  if fan.near > 0.0 { [outer, inner] } else { [outer] }
}

// The points go clockwise.
fn arc(fan: Fan, radius: F64) -> List<Vector> {
  segments = (2.0 * fan.spread / degrees_per_segment).ceil().to_int_clamped(1, 360)
  List.filled_by(segments + 1, i => {
    heading = fan.heading + fan.spread * (2.0 * F64(i) / F64(segments) - 1.0)
    fan.center.plus(Vector.toward(heading, radius))
  })
}

test "a ring's hole goes round the other way, so that it isn't filled" {
  ring = Shape { figures: [:fan(Fan { center: Vector {}, near: 10.0, far: 30.0 })] }
  turns = outlines_of(ring).map(line => (line[0].length().round(), line[0].cross(line[1]).sign()))
  expect turns == [(30.0, 1.0), (10.0, -1.0)]
}
