// Numbers and lists as they're written in the reasoning.
import ./geometry/globe { Decimals, Position }

// A list that's longer than this is cut short.
const most_listed = 5

pub fn length_in_words(metres: F64) -> Text {
  if metres.round() < 1000.0 { return "{metres.to_fixed(0)} m" }
  places = if metres < 10_000.0 { 2 } else if metres < 100_000.0 { 1 } else { 0 }
  "{(metres / 1000.0).to_fixed(places).without_trailing_zeros().with_commas()} km"
}

pub fn number_in_words(number: F64) -> Text {
  number.to_fixed(3).without_trailing_zeros().with_commas()
}

pub fn position_in_words(position: Position, decimals: Decimals) -> Text {
  "{position.latitude.to_fixed(decimals)}, {position.longitude.to_fixed(decimals)}"
}

pub fn list_in_words(items: [Text], joiner: Str = "and") -> Text {
  if items.size > most_listed + 1 {
    return "{items[..most_listed].join(", ")} {joiner} {items.size - most_listed} more"
  }

  if items.size < 2 {
    items.join("")
  } else {
    "{items[..items.size - 1].join(", ")} {joiner} {items[items.size - 1]}"
  }
}

expect [0.4, 640.0, 999.6, 3620.0, 12_340.0, 1_500_000.0].map(length_in_words)
  == ["0 m", "640 m", "1 km", "3.62 km", "12.3 km", "1,500 km"]

expect list_in_words(["a"]) == "a" and list_in_words(["a", "b", "c"]) == "a, b and c"
expect list_in_words(["a", "b", "c", "d", "e", "f", "g"]) == "a, b, c, d, e and 2 more"
