import ./area { Line }
import ./shape { Shape }
import ./steps { zone_of }
import ./vector { Disc, Vector }

fn bound_round(shape: Shape) -> Radius { bound_of(zone_of(shape)).radius }

// The proof would allow the whole sheet, which is slow to search.
test "a bound reaches only a few steps past its shape" {
  disc = Disc { center: Vector { x: 300.0, y: -400.0 }, radius: 100.0 }
  expect 6000 <= bound_round(Shape.disc(disc)) <= 6003

  // The band's corners stand out from the disc by a fifth of a percent.
  expect 6000 <= bound_round(Shape.round([Disc { center: Vector {}, radius: 5.0 }, disc])) <= 6005
}

test "a patch that doesn't start with a circle is bounded by the whole sheet" {
  zone = Zone { patches: [Patch { limits: [:behind(Line { x: 1, y: 0, most: 0 })] }] }
  expect bound_of(zone).has(Point { x: -sheet_reach, y: sheet_reach })
}
