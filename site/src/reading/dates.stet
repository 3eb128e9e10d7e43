// Reads the years of a collecting date. Days and months are passed over, since names go by years.
import ../years { Year, Years }
import ./tokens { Token, tokens_of }

// "About 1890" is taken to be within this many years of it.
const rough_years = 10

const months = [
  "january", "february", "march", "april", "may", "june", "july", "august", "september", "october",
  "november", "december",
]

const roman_months = ["i", "ii", "iii", "iv", "v", "vi", "vii", "viii", "ix", "x", "xi", "xii"]
const rough_words = ["about", "c", "ca", "circa"]

const seasons = ["spring", "summer", "autumn", "fall", "winter"]

const other_words = Set.of(
  "- , after before collected early in late mid nd of on or rd s st th the to".words()
    .map(word => Text(word))
)

// Reads a date that has a column to itself.
pub fn years_of(date: Str) -> Years? { years_in(tokens_of(date)) }

// This is none unless the tokens are a date and nothing else, and give a year with its century.
// It's also none if they have a number that may be some other year.
pub fn years_in(tokens: [Token]) -> Years? {
  if not tokens.all(is_part_of_date) { return none }
  words = tokens.map(token => token.text)
  if has_stray_s(words) { return none }
  years = words.flat_map(word => years_written_in(word))
  if years.size == 1 and crosses_new_year(tokens) { return none }
  (first, last) = (try years.min(), max(try years.max(), shortened_end(words) else 0))

  // The 1880s are ten years, but the 1800s may be a hundred.
  more = if not words.has("s") { 0 } else if last % 100 == 0 { 99 } else { 9 }
  margin = if words.any(word => rough_words.has(word)) { rough_years } else { 0 }
  span = Years { first: first - margin, last: last + more + margin }
  if not (clues_in(tokens) + trailing_numbers(words)).all(digits => span.has_one_ending(digits)) {
    return none
  }

  match (words.has("before"), words.has("after")) {
    (true, false) => Years { last: span.last }
    (false, true) => Years { first: span.first }
    else => span
  }
}

// Whether the tokens are a date with no century, as the start of "June 12, 1887" is. That of
// "before June 12, 1887" isn't, since passing it over would change what the year means.
pub fn is_day_of_year(tokens: [Token]) -> Bool {
  tokens.all(is_part_of_date)
    and has_month(tokens)
    and not tokens.any(
      token => token.text is "before" | "after" | "s" or rough_words.has(token.text)
    )
}

pub fn has_month(tokens: [Token]) -> Bool { tokens.any(token => is_month(token.text)) }

// Whether the months go backward, as in "28 Dec - 3 Jan", so that they aren't all in one year.
pub fn crosses_new_year(tokens: [Token]) -> Bool {
  numbers = tokens.filter_map(token => month_of(token.text) else roman_months.find(token.text))
  numbers != numbers.sorted()
}

// The numbers in a date that can only be a year or the end of one, as 87 is in "12/6/87". They say
// something even if the date can't be read.
pub fn clues_in(tokens: [Token]) -> List<Text> {
  tokens.flat_map(token => numbers_in(token.text)).filter(digits => {
    number = digits.to_int() else return false
    32 <= number <= 999 or CollectingYear.of(number) is not none
  })
}

// The numbers after the last full year. They may be shortened years, as in "June 1901 - May 03",
// unless they're the month and day of a date like "1901-05-12".
fn trailing_numbers(words: [Text]) -> List<Text> {
  parts = words.flat_map(word => if is_month(word) { [word].list() } else { numbers_in(word) })
  last = parts.find_last_where(has_year) else return []
  is_year_first = has_year(parts[0]) and not words.any(word => word is "s" | "to" | "or")
  if is_year_first { [] } else { parts[last + 1..].filter(part => not is_month(part)) }
}

// The s of "1880s" or "1880s-90s" is a plural, but that of "2 S 1850" is a direction.
fn has_stray_s(words: [Text]) -> Bool {
  for at, word in words {
    if word == "s" and not (words[..at].any(has_year) and words[at - 1].ends_with("0")) {
      return true
    }
  }

  false
}

// Whether what looks like a date has a word that may be the locality's, as in "Ashby Rd. 1887".
pub fn has_stray_word(tokens: [Token], follows_name: Bool) -> Bool {
  for at, token in tokens {
    if token.text is "st" | "nd" | "rd" | "th" and not ends_a_day(tokens, at) { return true }
    if token.text == "s" and token.before.has(' ') { return true }
  }

  has_too_many_fields(tokens) or (follows_name and may_go_on_with_a_name(tokens))
}

// After a space, "rd" is only taken for an ending if it suits the day, and there's a month.
fn ends_a_day(tokens: [Token], at: Size) -> Bool {
  digits = numbers_in(tokens[..at].last()?.text else "").last() else return false
  if digits.size > 2 { return false }
  ending = match digits {
    "1" | "21" | "31" => "st"
    "2" | "22" => "nd"
    "3" | "23" => "rd"
    else => "th"
  }

  tokens[at].before.is_empty() or (tokens[at].text == ending and has_month(tokens))
}

// Ashby Spring may be a place, and so may the end of "Ashby to March".
fn may_go_on_with_a_name(tokens: [Token]) -> Bool {
  match tokens.map(token => token.text) {
    ["spring" | "fall", ..] => not tokens[0].before.has('.')
    ["to", word, ..] => is_month(word)
    else => false
  }
}

// A date has one day and one month, so the X of "X 12.vi.1921" is something else. With no full
// year, a third number may be a short one.
fn has_too_many_fields(tokens: [Token]) -> Bool {
  var shape = fields_of(tokens).map(Field.letter).join("")
  for date in ["n-n-y", "n-m-y", "m-n-y", "y-n-n", "y-m-n"] {
    shape = shape.replace(date, date.replace("-", ""))
  }

  shape.split('-').list().any(end => {
    years = end.count("y")
    end.count("m") > max(years, 1) or end.size > 3 * max(years, 1)
  })
}

// A month is one that's named, or else a season. A link may stand between the two ends of a span.
type Field = year | number | month | link

table Field.letter(self) -> Str {
  :year   => "y"
  :number => "n"
  :month  => "m"
  :link   => "-"
}

fn fields_of(tokens: [Token]) -> List<Field> {
  var fields = List<Field>()
  for token in tokens {
    word = token.text
    if word is "-" | "," | "to" | "or" or has_dash(token.before) { fields.push(:link) }
    if is_month(word) or roman_months.has(word) or seasons.has(word) { fields.push(:month) }
    for i, run in word.split_in(ascii_set("/,")) {
      if i > 0 and token.kind == :number { fields.push(:link) }
      fields += numbers_in(run).map(digits => if has_year(digits) { Field.year } else { :number })
    }
  }

  fields
}

fn has_dash(marks: Str) -> Bool { marks.char_list().any(mark => mark is '-' | '–' | '—') }

fn is_part_of_date(token: Token) -> Bool {
  word = token.text
  token.kind == :number
    or is_month(word)
    or roman_months.has(word)
    or seasons.has(word)
    or rough_words.has(word)
    or other_words.has(word)
}

fn is_month(word: Str) -> Bool { month_of(word) is not none }

fn month_of(word: Str) -> Int? {
  if word.size >= 3 { months.find_where(month => month.starts_with(word)) } else { none }
}

type CollectingYear = Year where 1500 <= it <= 2199

fn years_written_in(word: Str) -> List<Int> {
  numbers_in(word).filter_map(digits => Int(try CollectingYear.of(try digits.to_int())))
}

fn has_year(word: Text) -> Bool { not years_written_in(word).is_empty() }

fn numbers_in(word: Str) -> List<Text> {
  parts = word.split_in(ascii_set("./,"))
  parts.filter(part => part.parse_digits(10) is not none).map(part => Text(part))
}

// Reads the end of "1887-89". Since "1901-05" could be a month or a year, it's taken as the year,
// which rules out less.
fn shortened_end(words: [Text]) -> Int? {
  last_number = try words.find_last_where(word => not numbers_in(word).is_empty())
  text = words[..last_number + 1].filter(word => word != "s").join("")
  (start, some(end)) =
    text.replace("to", "-").replace("or", "-").replace("/", "-").cut_last('-') else return none
  year = try CollectingYear.of(try start.last_bytes(4).to_int())
  if end.size > 2 { return none }

  period = if end.size == 1 { 10 } else { 100 }
  ahead = (try end.parse_digits(10) - year).floor_mod(period)
  if year % period + ahead < period or ahead <= 10 { year + ahead } else { none }
}
