// Reads a distance, such as "about three miles", "2-3 km" or "half a league".
import ./amounts { Amount, read_amount }
import ./cursor { Cursor }

// A unit whose length varied from place to place has a shortest and a longest length, in metres.
// On old labels a bare "m" may be miles, so it's a unit of its own until the assumptions decide.
pub table Unit  | plural: Str      | shortest: F64 | longest: F64 | spellings: Str {
  mile          | "miles"          | 1609.344      | 1609.344     | "miles|mile|mi|mls|ml"
  kilometre     | "km"             | 1000.0        | 1000.0       | "km|kms|kil|kilometres|kilometre|kilometers|kilometer"
  metre         | "metres"         | 1.0           | 1.0          | "metres|metre|meters|meter"
  bare_m        | "m"              | 1.0           | 1.0          | "m"
  yard          | "yards"          | 0.9144        | 0.9144       | "yards|yard|yds|yd"
  foot          | "feet"           | 0.3048        | 0.3048       | "feet|foot|ft"
  furlong       | "furlongs"       | 201.168       | 201.168      | "furlongs|furlong|fur"
  chain         | "chains"         | 20.1168       | 20.1168      | "chains|chain"
  rod           | "rods"           | 5.0292        | 5.0292       | "rods|rod"
  nautical_mile | "nautical miles" | 1852.0        | 1853.25      | "nautical miles|nautical mile"
  league        | "leagues"        | 3248.0        | 6687.0       | "leagues|league"
}

// `least` and `most` differ for a range. A rough distance is one that says "about".
pub data Distance { least: Amount, most: Amount, unit: Unit, is_rough: Bool = false }

pub fn read_distance(edit cursor: Cursor) -> Distance? {
  var ahead = cursor
  is_rough =
    ahead.accept_any("about|abt|approx|approximately|around|c|ca|circa|nearly|roughly|some")
  (least, most) = try read_range(edit ahead)
  ahead.accept_any("of a|of an")
  unit = try read_unit(edit ahead)
  if least.value > most.value or most.value == 0.0 { return none }

  var distance = Distance { least, most, unit, is_rough }
  if ahead.accept("and a half") {
    longer = Amount { value: most.value + 0.5, step: 0.5 }
    distance = Distance {
      ..distance,
      least: if least == most { longer } else { least },
      most: longer,
    }
  }

  if ahead.accept("or so") { distance.is_rough = true }
  cursor = ahead
  distance
}

fn read_range(edit cursor: Cursor) -> (Amount, Amount)? {
  if cursor.accept_any("a few|few|several") { return (count(2.0), count(9.0)) }
  if cursor.accept_any("a couple of|a couple") { return (count(2.0), count(3.0)) }

  least = try read_amount(edit cursor)
  (least, if cursor.accept_any("-|to|or") { try read_amount(edit cursor) } else { least })
}

fn count(value: F64) -> Amount { Amount { value, step: 1.0 } }

pub fn read_unit(edit cursor: Cursor) -> Unit? {
  for unit in Unit.all {
    if cursor.accept_any(unit.spellings) { return unit }
  }

  none
}
