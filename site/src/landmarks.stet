// A landmark is a row of the curator's table: a place, a name for it, and when that name applied.
import json { Json }
import unicode
import ./geometry/globe { Position }
import ./reading/cursor { Cursor }
import ./reading/distances { read_distance }
import ./reading/tokens { tokens_of }
import ./years { Year, Years }

// Half the way round the Earth, in metres.
const widest_radius = 20_000_000.0

// A row as it was typed. That's what is saved, since the decimals of a coordinate say how exact it
// is.
pub data Entry is Json {
  name: Text = "",
  other_names: Text = "",
  kind: Text = "",
  latitude: Text = "",
  longitude: Text = "",
  radius: Text = "",
  first_year: Text = "",
  last_year: Text = "",
}

// The radius reaches from the position to the landmark's farthest edge, and `rounding` is how far
// off the position may be for having so few decimals. Both are in metres.
pub data Site { position: Position, radius: F64, rounding: F64 }

pub data Landmark { name: Text, other_names: List<Text>, kind: Text, site: Site, years: Years }

// Says what's wrong with an entry, in a sentence.
pub data Fault { message: Text }

pub fn Entry.landmark(self) -> Landmark {
  if not tokens_of(@name).any(token => token.kind == :word) {
    fail Fault { message: "Give it a name." }
  }

  latitude = read_degrees(@latitude, "n", "s", 90.0)
    else fail Fault { message: "Give its latitude in decimal degrees, from -90 to 90." }
  longitude = read_degrees(@longitude, "e", "w", 180.0)
    else fail Fault { message: "Give its longitude in decimal degrees, from -180 to 180." }
  radius = read_radius(@radius)
    else fail Fault { message: "Give its radius, such as 250 m or 1.5 mi." }

  position = Position { latitude: latitude.value, longitude: longitude.value }
  Landmark {
    name: unicode.trim(@name),
    other_names: @other_names.split_in(ascii_set(";|"))
      .map(name => Text(unicode.trim(name)))
      .filter(name => not name.is_empty()),
    kind: unicode.trim(@kind),
    site: Site { position, radius, rounding: rounding_of(latitude, longitude) },
    years: read_years(@first_year, @last_year),
  }
}

// `slip` is half of the last decimal place.
data Degrees { value: F64, slip: F64 }

// Reads "-72.35", "72,35", "72.35° W" or "72°.35". What follows the sign in "72°35" may be minutes.
fn read_degrees(typed: Str, positive: Str, negative: Str, most: F64) -> Degrees? {
  text = typed.lower_ascii().replace("−", "-").replace(",", ".").replace("°.", ".").trim()
  signed = if text.strip_suffix(negative) is some(rest) {
    "-{rest}"
  } else {
    Text(text.trim_suffix(positive))
  }

  number = signed.trim().trim_suffix("°").trim()
  if not number.bytes.all(byte => byte is '0'..='9' | '.' | '-' | '+') { return none }

  value = try number.to_float()
  if value.abs() > most { return none }
  Degrees { value, slip: 0.5 * 10.0.powi(-(number.cut('.').1?.size else 0)) }
}

// No degree of latitude, or of longitude on the equator, is longer than this many metres.
const longest_degree = 111_700.0

fn rounding_of(latitude: Degrees, longitude: Degrees) -> F64 {
  nearest_equator = max(latitude.value.abs() - latitude.slip, 0.0)
  longest_degree * latitude.slip.hypot(longitude.slip * nearest_equator.to_radians().cos())
}

// A radius with no unit is in metres.
fn read_radius(typed: Str) -> F64? {
  has_unit = tokens_of(typed).last()?.kind == :word
  tokens = tokens_of(if has_unit { typed } else { "{typed} m" })
  var cursor = Cursor { tokens }
  distance = try read_distance(edit cursor)
  metres = distance.most.value * distance.unit.longest
  if cursor.rest().is_empty() and metres <= widest_radius { metres } else { none }
}

fn read_years(first_typed: Str, last_typed: Str) -> Years {
  first = read_year(first_typed, years.dawn)
  last = read_year(last_typed, years.doomsday)
  if first > last {
    fail Fault { message: "Its last year comes before its first." }
  }

  Years { first, last }
}

fn read_year(typed: Str, if_blank: Year) -> Year {
  if typed.trim().lower_ascii() is "" | "present" | "now" { return if_blank }
  number = typed.trim().parse_digits(10) else -1
  Year.of(number) else fail Fault { message: "Write a year such as 1887, or leave it blank." }
}
