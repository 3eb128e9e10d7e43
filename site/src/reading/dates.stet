// Reads the years of a collecting date. Days and months are passed over, since names go by years.
import ../years { Year, Years }
import ./tokens { Token, tokens_of }

// "About 1890" is taken to be within this many years of it.
const rough_years = 10

const months = [
  "january", "february", "march", "april", "may", "june", "july", "august", "september", "october",
  "november", "december",
]

const roman_months = ["i", "ii", "iii", "iv", "v", "vi", "vii", "viii", "ix", "x", "xi", "xii"]
const rough_words = ["about", "c", "ca", "circa"]

const other_words = Set.of(
  "- , after autumn before collected early fall in late mid nd of on or rd s spring st summer th the to winter".words()
    .map(word => Text(word))
)

// Reads a date that has a column to itself.
pub fn years_of(date: Str) -> Years? { years_in(tokens_of(date)) }

// This is none unless the tokens are a date and nothing else, and give a year with its century.
// It's also none if they have a number that may be some other year.
pub fn years_in(tokens: [Token]) -> Years? {
  if not tokens.all(is_part_of_date) { return none }
  words = tokens.map(token => token.text)
  if has_stray_s(words) { return none }
  years = words.flat_map(word => years_written_in(word))
  if years.size == 1 and crosses_new_year(tokens) { return none }
  (first, last) = (try years.min(), max(try years.max(), shortened_end(words) else 0))

  // The 1880s are ten years, but the 1800s may be a hundred.
  more = if not words.has("s") { 0 } else if last % 100 == 0 { 99 } else { 9 }
  margin = if words.any(word => rough_words.has(word)) { rough_years } else { 0 }
  span = Years { first: first - margin, last: last + more + margin }
  if not (clues_in(tokens) + trailing_numbers(words)).all(digits => span.has_one_ending(digits)) {
    return none
  }

  match (words.has("before"), words.has("after")) {
    (true, false) => Years { last: span.last }
    (false, true) => Years { first: span.first }
    else => span
  }
}

// Whether the tokens are a date with no century, as the start of "June 12, 1887" is. That of
// "before June 12, 1887" isn't, since passing it over would change what the year means.
pub fn is_day_of_year(tokens: [Token]) -> Bool {
  tokens.all(is_part_of_date)
    and has_month(tokens)
    and not tokens.any(
      token => token.text is "before" | "after" | "s" or rough_words.has(token.text)
    )
}

pub fn has_month(tokens: [Token]) -> Bool { tokens.any(token => is_month(token.text)) }

// Whether the months go backward, as in "28 Dec - 3 Jan", so that they aren't all in one year.
pub fn crosses_new_year(tokens: [Token]) -> Bool {
  numbers = tokens.filter_map(token => month_of(token.text) else roman_months.find(token.text))
  numbers != numbers.sorted()
}

// The numbers in a date that can only be a year or the end of one, as 87 is in "12/6/87". They say
// something even if the date can't be read.
pub fn clues_in(tokens: [Token]) -> List<Text> {
  tokens.flat_map(token => numbers_in(token.text)).filter(digits => {
    number = digits.to_int() else return false
    32 <= number <= 999 or CollectingYear.of(number) is not none
  })
}

// The numbers after the last full year. They may be shortened years, as in "June 1901 - May 03",
// unless they're the month and day of a date like "1901-05-12".
fn trailing_numbers(words: [Text]) -> List<Text> {
  parts = words.flat_map(word => if is_month(word) { [word].list() } else { numbers_in(word) })
  last = parts.find_last_where(has_year) else return []
  is_year_first = has_year(parts[0]) and not words.any(word => word is "s" | "to" | "or")
  if is_year_first { [] } else { parts[last + 1..].filter(part => not is_month(part)) }
}

// The s of "1880s" or "1880s-90s" is a plural, but that of "2 S 1850" is a direction.
fn has_stray_s(words: [Text]) -> Bool {
  for at, word in words {
    if word == "s" and not (words[..at].any(has_year) and words[at - 1].ends_with("0")) {
      return true
    }
  }

  false
}

fn is_part_of_date(token: Token) -> Bool {
  word = token.text
  token.kind == :number
    or is_month(word)
    or roman_months.has(word)
    or rough_words.has(word)
    or other_words.has(word)
}

fn is_month(word: Str) -> Bool { month_of(word) is not none }

fn month_of(word: Str) -> Int? {
  if word.size >= 3 { months.find_where(month => month.starts_with(word)) } else { none }
}

type CollectingYear = Year where 1500 <= it <= 2199

fn years_written_in(word: Str) -> List<Int> {
  numbers_in(word).filter_map(digits => Int(try CollectingYear.of(try digits.to_int())))
}

fn has_year(word: Text) -> Bool { not years_written_in(word).is_empty() }

fn numbers_in(word: Str) -> List<Text> {
  parts = word.split_in(ascii_set("./,"))
  parts.filter(part => part.parse_digits(10) is not none).map(part => Text(part))
}

// Reads the end of "1887-89". Since "1901-05" could be a month or a year, it's taken as the year,
// which rules out less.
fn shortened_end(words: [Text]) -> Int? {
  last_number = try words.find_last_where(word => not numbers_in(word).is_empty())
  text = words[..last_number + 1].filter(word => word != "s").join("")
  (start, some(end)) =
    text.replace("to", "-").replace("or", "-").replace("/", "-").cut_last('-') else return none
  year = try CollectingYear.of(try start.last_bytes(4).to_int())
  if end.size > 2 { return none }

  period = if end.size == 1 { 10 } else { 100 }
  ahead = (try end.parse_digits(10) - year).floor_mod(period)
  if year % period + ahead < period or ahead <= 10 { year + ahead } else { none }
}
