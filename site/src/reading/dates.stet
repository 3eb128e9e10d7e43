// Reads the years of a collecting date. Days and months are passed over, since names go by years.
import ../years { Year, Years }
import ./tokens { Token, tokens_of }

// "About 1890" is taken to be within this many years of it.
const rough_years = 10

const months = [
  "january", "february", "march", "april", "may", "june", "july", "august", "september", "october",
  "november", "december",
]

const roman_months = ["i", "ii", "iii", "iv", "v", "vi", "vii", "viii", "ix", "x", "xi", "xii"]
const rough_words = ["about", "c", "ca", "circa"]

const other_words = Set.of(
  "- , after autumn before collected early fall in late mid nd of on or rd s spring st summer th the to winter".words()
    .map(word => Text(word))
)

// Reads a date that has a column to itself.
pub fn years_of(date: Str) -> Years? { years_in(tokens_of(date)) }

// This is none unless the tokens are a date and nothing else, and give a year with its century.
pub fn years_in(tokens: [Token]) -> Years? {
  if not tokens.all(is_part_of_date) { return none }
  words = tokens.map(token => token.text)
  years = words.flat_map(word => years_written_in(word))
  (first, last) = (try years.min(), max(try years.max(), shortened_end(words) else 0))

  // The 1880s are ten years, but the 1800s may be a hundred.
  more = if not words.has("s") { 0 } else if last % 100 == 0 { 99 } else { 9 }
  margin = if words.any(word => rough_words.has(word)) { rough_years } else { 0 }
  span = Years { first: first - margin, last: last + more + margin }
  match (words.has("before"), words.has("after")) {
    (true, false) => Years { last: span.last }
    (false, true) => Years { first: span.first }
    else => span
  }
}

// Whether the tokens are a date with no year, as the start of "June 12, 1887" is.
pub fn is_day_of_year(tokens: [Token]) -> Bool {
  tokens.all(is_part_of_date) and tokens.any(token => is_month(token.text))
}

fn is_part_of_date(token: Token) -> Bool {
  word = token.text
  token.kind == :number
    or is_month(word)
    or roman_months.has(word)
    or rough_words.has(word)
    or other_words.has(word)
}

fn is_month(word: Str) -> Bool {
  word.size >= 3 and months.any(month => month.starts_with(word))
}

type CollectingYear = Year where 1500 <= it <= 2199

fn years_written_in(word: Str) -> List<Int> {
  word.split_in(ascii_set("./,")).filter_map(part => Int(try CollectingYear.of(try part.to_int())))
}

// Reads the end of "1887-89". Since "1901-05" could be a month or a year, it's taken as the year,
// which rules out less.
fn shortened_end(words: [Text]) -> Int? {
  text = words.filter(word => word != "s").join("")
  (start, some(end)) =
    text.replace("to", "-").replace("or", "-").replace("/", "-").cut_last('-') else return none
  year = try CollectingYear.of(try start.last_bytes(4).to_int())
  if end.size > 2 { return none }

  period = if end.size == 1 { 10 } else { 100 }
  ahead = (try end.parse_digits(10) - year).floor_mod(period)
  if year % period + ahead < period or ahead <= 10 { year + ahead } else { none }
}
