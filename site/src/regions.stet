// Gives each kind of clause its shape, on a sheet whose origin is the clause's first landmark.
import ./assumptions { Assumptions, share }
import ./geometry/globe { warp }
import ./geometry/shape { Shape, all_round }
import ./geometry/vector { Disc, Vector }
import ./landmarks { Site }
import ./reading/clauses { Clause, Leg, Relation }
import ./vagueness { Stretch, size_of, spread_of, stretches }

// `sites` has a landmark for each of the clause's names. The shape is widened all round by
// `margin`.
pub fn shape_of(clause: Clause, sites: [Site], assumed: Assumptions, margin: F64 = 0.0) -> Shape {
  start = Disc { center: Vector {}, radius: size_of(sites[0], assumed) + margin }
  near = F64(assumed.near_metres)
  match clause.relation {
    :at | :inside => Shape.disc(start)
    :near => Shape.disc(Disc { ..start, radius: start.radius + near })
    :within(distance) => {
      far = stretches(distance, clause.route, assumed).map(it => it.far).max()
        else panic("it has a unit")
      Shape.disc(Disc { ..start, radius: start.radius + far })
    }
    :away(distance) => walks(start, stretches(distance, clause.route, assumed), 0.0, all_round)
    :heading(direction) => {
      far = F64(assumed.heading_kilometres) * 1000.0
      Shape.walk(start, 0.0, far, direction.heading(), spread_of(direction, assumed))
    }
    :just(direction) =>
      Shape.walk(start, 0.0, near, direction.heading(), spread_of(direction, assumed))
    :offset(Leg { distance, direction }) => {
      lengths = stretches(distance, clause.route, assumed)
      walks(start, lengths, direction.heading(), spread_of(direction, assumed))
    }
    :square(first, second) => rectangles(start, first, second, clause, assumed)
    :toward(distance) => {
      heading = sites[0].position.offset_to(sites[1].position).heading()
      walks(
        start,
        stretches(distance, clause.route, assumed),
        heading,
        spread_toward(sites, assumed),
      )
    }
    :between => {
      end = second_disc(sites, assumed, margin)
      Shape.round([start, middle_disc(start, end, assumed), end])
    }
    :midway => Shape.disc(middle_disc(start, second_disc(sites, assumed, margin), assumed))
  }
}

pub fn follows_compass(relation: Relation) -> Bool {
  relation is :heading(_) | :just(_) | :offset(_) | :square(_, _) | :toward(_)
}

// The way toward a landmark is as vague as "north", and more so if the two are large for their gap.
pub fn spread_toward(sites: [Site], assumed: Assumptions) -> F64 {
  gap = sites[0].position.offset_to(sites[1].position).length()
  sizes = size_of(sites[0], assumed) + size_of(sites[1], assumed)
  if sizes >= gap {
    all_round
  } else {
    F64(assumed.compass_degrees) + (sizes / gap).asin().to_degrees()
  }
}

fn walks(start: Disc, lengths: [Stretch], heading: F64, spread: F64) -> Shape {
  Shape.either(lengths.map(it => Shape.walk(start, it.near, it.far, heading, spread)))
}

// Two legs at a right angle were read off a map, so their directions are taken to be exact.
fn rectangles(start: Disc, first: Leg, second: Leg, clause: Clause, assumed: Assumptions) -> Shape {
  var shapes = List<Shape>()
  for along in stretches(first.distance, clause.route, assumed) {
    for across in stretches(second.distance, clause.route, assumed) {
      corners = [along.near, along.far].flat_map(a => [across.near, across.far].map(b => {
        center = Vector.toward(first.direction.heading(), a)
          .plus(Vector.toward(second.direction.heading(), b))
        Disc { ..start, center }
      }))

      shapes.push(Shape.round(corners))
    }
  }

  Shape.either(shapes)
}

fn second_disc(sites: [Site], assumed: Assumptions, margin: F64) -> Disc {
  center = sites[0].position.offset_to(sites[1].position)
  size = size_of(sites[1], assumed)
  Disc { center, radius: size + min(warp(center.length(), size), size) + margin }
}

// Halfway from any part of one landmark to any part of the other, and then as far as one may stray.
fn middle_disc(start: Disc, end: Disc, assumed: Assumptions) -> Disc {
  stray = share(assumed.stray_percent) * start.center.distance_to(end.center)
  Disc {
    center: start.center.halfway_to(end.center),
    radius: (start.radius + end.radius) / 2.0 + stray,
  }
}
