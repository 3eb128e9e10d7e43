import ./reading/cursor { Cursor }
import ./reading/distances { read_distance }
import ./reading/tokens { tokens_of }

const well_judged = Assumptions { misjudged_percent: 0 }

// The nearest and farthest metres of each stretch, to the nearest metre.
fn metres(words: Str, assumed: Assumptions, route: Route = :unsaid) -> List<(F64, F64)> {
  tokens = tokens_of(words)
  var cursor = Cursor { tokens }
  distance = read_distance(edit cursor) else panic("that's a distance")
  stretches(distance, route, assumed).map(it => (it.near.round(), it.far.round()))
}

test "a number stands for all that would be rounded to it" {
  expect metres("3 km", well_judged) == [(2500.0, 3500.0)]
  expect metres("3.2 km", well_judged) == [(3150.0, 3250.0)]
  expect metres("2½ km", well_judged) == [(2250.0, 2750.0)]
  expect metres("3-4 km", well_judged) == [(2500.0, 4500.0)]
  expect metres("1 mile", well_judged) == [(805.0, 2414.0)]
  expect metres("1 league", well_judged) == [(1624.0, 10_031.0)]
}

test "a round number is rougher, if that's assumed" {
  expect metres("5 km", well_judged) == [(4500.0, 5500.0)]
  expect metres("15 km", well_judged) == [(12_500.0, 17_500.0)]
  expect metres("20 km", well_judged) == [(15_000.0, 25_000.0)]
  expect metres("150 metres", well_judged) == [(125.0, 175.0)]
  expect metres("20 km", Assumptions { ..well_judged, round_numbers_are_rough: false })
    == [(19_500.0, 20_500.0)]
}

test "misjudging and the word about add up" {
  expect metres("3 km", Assumptions {}) == [(2250.0, 3850.0)]
  expect metres("about 3 km", Assumptions {}) == [(1625.0, 4725.0)]
  expect metres("about 3 km", Assumptions { rough_percent: 100 }) == [(0.0, 7350.0)]
}

test "a road can only make the straight line shorter" {
  by_road = Assumptions { ..well_judged, may_be_by_road: true }
  expect metres("3 km", well_judged, :winding) == [(1500.0, 3500.0)]
  expect metres("3 km", by_road) == [(1500.0, 3500.0)]
  expect metres("3 km", by_road, :straight) == [(2500.0, 3500.0)]
}

test "a bare m may be metres or miles" {
  expect metres("3 m", well_judged) == [(3.0, 4.0), (4023.0, 5633.0)]
  expect metres("300 m", well_judged) == [(250.0, 350.0)]
  expect metres("3 m", Assumptions { ..well_judged, bare_m: :miles }) == [(4023.0, 5633.0)]
  expect metres("3 m", Assumptions { ..well_judged, bare_m: :metres }) == [(3.0, 4.0)]
}

expect [0, 2, 1].map(point => spread_of(Direction { point }, well_judged)) == [45.0, 22.5, 11.25]
