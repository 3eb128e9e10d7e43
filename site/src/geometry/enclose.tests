import ./area { Limit, Line, Patch, Zone }

fn circle_at(x: Int, y: Int, radius: Int) -> Circle { Circle { center: Point { x, y }, radius } }

fn area_of(zones: [List<Limit>]) -> Area {
  Area {
    bound: circle_at(0, 0, 100_000),
    zones: zones.map(limits => Zone { patches: [Patch { limits }] }),
  }
}

test "an area that fills its bound gets the bound itself" {
  expect enclose(area_of([])) == circle_at(0, 0, 100_000)
}

test "a rectangle of 6,000 by 8,000 gets a radius of 5,000" {
  sides: List<Limit> = [
    :behind(Line { x: 1, y: 0, most: 7000 }),
    :behind(Line { x: -1, y: 0, most: -1000 }),
    :behind(Line { x: 0, y: 1, most: 10_000 }),
    :behind(Line { x: 0, y: -1, most: -2000 }),
  ]
  circle = enclose(area_of([sides])) else panic("the rectangle isn't empty")
  expect 5000 <= circle.radius <= 5005
  expect circle_at(4000, 6000, 5).has(circle.center)
}

test "two discs that overlap get a circle round the overlap alone" {
  left: List<Limit> = [:inside(circle_at(-4000, 0, 5000))]
  right: List<Limit> = [:inside(circle_at(4000, 0, 5000))]
  circle = enclose(area_of([left, right])) else panic("they overlap")
  expect 3000 <= circle.radius <= 3006
}

test "two discs that just miss each other leave nothing" {
  left: List<Limit> = [:inside(circle_at(-5001, 0, 5000))]
  right: List<Limit> = [:inside(circle_at(5001, 0, 5000))]
  expect enclose(area_of([left, right])) is none
}

test "a disc in the hole of a ring leaves nothing" {
  expect enclose(area_of([[:outside(circle_at(0, 0, 900))], [:inside(circle_at(9, 9, 800))]]))
    is none
}

type Small = Int where -12 <= it <= 12

test "the circle is nearly as small as one found by trying every center" (
  discs: [(Small, Small, Small); 3],
) {
  patches =
    discs.map(((x, y, size)) => Patch { limits: [:inside(circle_at(x, y, size.abs() / 3))] })
  area = Area { bound: circle_at(0, 0, 30), zones: [Zone { patches }] }
  var grid = List<Point>()
  for x in -16..=16 {
    for y in -16..=16 { grid.push(Point { x, y }) }
  }

  allowed = grid.filter(point => area.allows(point))
  best =
    grid.map(center => allowed.map(point => squared_distance(point, center)).max() else 0).min()
  circle = enclose(area) else panic("a disc holds its own center")
  expect allowed.all(point => circle.has(point))
  expect F64(circle.radius) <= F64(best else 0).sqrt() + 2.0
}

type Gap = Int where 100 <= it <= 9000

test "a ring and a disc that are a fiftieth of their size apart leave nothing" (
  gap: Gap,
  x: Small,
) {
  ring: List<Limit> = [:inside(circle_at(0, 0, 20_000)), :outside(circle_at(0, 0, 5000 + gap + 12))]
  expect enclose(area_of([ring, [:inside(circle_at(x, 0, 5000))]])) is none
}
