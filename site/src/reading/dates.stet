// Reads the years of a collecting date. Days and months are passed over, since names go by years.
import ../years { Year, Years, dawn, doomsday }
import ./date_fields { Field, has_too_many, may_pass_new_year, value_of, values_in }
import ./tokens { Token }

// "About 1890" is taken to be within this many years of it.
const rough_years = 10

const months = [
  "january", "february", "march", "april", "may", "june", "july", "august", "september", "october",
  "november", "december",
]

const roman_months = ["i", "ii", "iii", "iv", "v", "vi", "vii", "viii", "ix", "x", "xi", "xii"]
const rough_words = ["about", "c", "ca", "circa"]

table season_start(word: Str) -> Int? {
  "spring"           => 3
  "summer"           => 6
  "autumn" or "fall" => 9
  "winter"           => 12
  else               => none
}

const other_words = Set.of(
  "- , after before collected early in late mid nd of on or rd s st th the to".words()
    .map(word => Text(word))
)

// This is none unless the tokens are a date and nothing else, and give a year with its century.
// It's also none if they have a number that may be some other year. A dash at either end is left
// to `spans`.
pub fn years_in(tokens: [Token]) -> Years? {
  if not tokens.all(is_part_of_date) { return none }
  words = words_of(tokens)
  if has_stray_s(words) or has_wide_margin(tokens) or has_two_open_ends(words) { return none }
  years = words.flat_map(word => years_written_in(word))
  if years.size == 1 and crosses_new_year(tokens) { return none }
  (first, last) = (try years.min(), max(try years.max(), shortened_end(words) else 0))

  // The 1880s are ten years, but the 1800s may be a hundred.
  more = if not words.has("s") { 0 } else if last % 100 == 0 { 99 } else { 9 }
  spills = years.size == 1 and (words.has("winter") or may_pass_new_year(fields_of(tokens)))
  is_rough = words.any(word => rough_words.has(word))
  margin = if is_rough { rough_years } else if spills and first == last { 1 } else { 0 }
  span = Years { first: first - margin, last: last + more + margin }
  if not clues_in(tokens).all(digits => span.has_one_ending(digits)) { return none }

  said = words.filter(word => word is not "-" | "," | "collected")
  if said.first() == "or" or said.last() == "or" { return none }
  opened(
    span,
    said.first() == "to" or (words.has("before") and not words.has("after")),
    said.last() is some("to" | "on") or (words.has("after") and not words.has("before")),
  )
}

// With neither end left, it's no date at all.
pub fn opened(years: Years, lacks_start: Bool, lacks_end: Bool) -> Years? {
  span = Years {
    first: if lacks_start { dawn } else { years.first },
    last: if lacks_end { doomsday } else { years.last },
  }

  if span == Years {} { none } else { span }
}

// Any dash is "-", even one that's a pause.
fn words_of(tokens: [Token]) -> List<Text> {
  tokens.map(token => if has_dash(token.written) { "-" } else { token.text })
}

// "1920 ± 25" says more than "about" does.
fn has_wide_margin(tokens: [Token]) -> Bool {
  at = tokens.find_last_where(token => token.written == "±") else return false
  digits = tokens[at + 1..].flat_map(token => numbers_in(token.text)).first() else return false
  has_full_year(tokens[..at]) and value_of(digits) > rough_years
}

// "Before 1860 or after 1905" isn't the years between them.
fn has_two_open_ends(words: [Text]) -> Bool {
  (some(before), some(after)) = (words.find("before"), words.find("after")) else return false
  until = words[before..].flat_map(word => years_written_in(word)).first() else return true
  since = words[after..].flat_map(word => years_written_in(word)).first() else return true
  until <= since
}

pub fn has_full_year(tokens: [Token]) -> Bool { tokens.any(token => has_year(token.text)) }

// Whether the tokens are a date with no century, as the start of "June 12, 1887" is. That of
// "before June 12, 1887" isn't, since passing it over would change what the year means.
pub fn is_day_of_year(tokens: [Token]) -> Bool {
  tokens.all(is_part_of_date)
    and has_month(tokens)
    and not tokens.any(
      token => token.text is "before" | "after" | "s" or rough_words.has(token.text)
    )
}

pub fn has_month(tokens: [Token]) -> Bool { tokens.any(token => is_month(token.text)) }

// Whether the months go backward, as in "28 Dec - 3 Jan", so that they aren't all in one year.
pub fn crosses_new_year(tokens: [Token]) -> Bool {
  numbers = tokens.filter_map(token => month_of(token.text) else roman_months.find(token.text))
  numbers != numbers.sorted()
}

// The numbers in a date that have to be taken for a year or the end of one, as 87 is in "12/6/87".
// They say something even if the date can't be read.
pub fn clues_in(tokens: [Token]) -> List<Text> {
  large = tokens
    .flat_map(token => numbers_in(token.text))
    .filter(digits => 32 <= value_of(digits) <= 999 or has_year(digits))

  if not tokens.all(is_part_of_date) or not has_full_year(tokens) { return large }
  fields = fields_of(tokens)
  shortened = tokens
    .filter(token => has_apostrophe(token.before))
    .filter_map(token => numbers_in(token.text).first())
  large + shortened + leading_numbers(fields) + trailing_numbers(fields, words_of(tokens))
}

fn has_apostrophe(marks: Str) -> Bool { marks.char_list().any(mark => mark is '\'' | '’' | '‘') }

// The short year that a span may begin with, as in "1.6.01 - 3.7.1905" or "18-- to 1905".
fn leading_numbers(fields: [Field]) -> List<Text> {
  before = fields[..(fields.find(:year) else return [])]
  start = values_in(before[..(before.find(:link) else 0)])
  is_linked = before.last() is some(:link | :stroke)
  match (values_in(before), start) {
    ([:number(digits)], _) if is_linked and value_of(digits) > 12 => [digits]
    ([_, _, :number(digits), _, _], _) | (_, [_, _, :number(digits)]) => [digits]
    else => []
  }
}

// The numbers after the last full year. They may be shortened years, as in "June 1901 - May 03" or
// "1865-14", unless they're the month and day of a date like "1901-05-12".
fn trailing_numbers(fields: [Field], words: [Text]) -> List<Text> {
  after = fields[(fields.find_last_where(field => field == :year) else return []) + 1..]
  is_year_first =
    values_in(fields).first() == :year and not words.any(word => word is "s" | "to" | "or")
  is_in_the_year = match values_in(after) {
    [:number(digits), ..] if 1 <= value_of(digits) <= 12 => true
    [:number(_), :month(_), ..] => after[0] != :link and not words.any(word => word.has('/'))
    [:number(digits), :number(_)] => value_of(digits) == 0
    [:number(_), ..] => false
    else => true
  }

  if is_year_first and is_in_the_year { return [] }
  after.filter_map(field => if field is :number(digits) { digits } else { none })
}

// The s of "1880s" or "1880s-90s" is a plural, but that of "2 S 1850" is a direction.
fn has_stray_s(words: [Text]) -> Bool {
  for at, word in words {
    if word == "s" and not (words[..at].any(has_year) and words[at - 1].ends_with("0")) {
      return true
    }
  }

  false
}

// Whether what looks like a date has a word that may be the locality's, as in "Ashby Rd. 1887".
pub fn has_stray_word(tokens: [Token], follows_name: Bool) -> Bool {
  for at, token in tokens {
    if token.text is "st" | "nd" | "rd" | "th" and not ends_a_day(tokens, at) { return true }
    if token.text == "s" and token.before.has(' ') { return true }
  }

  has_too_many(fields_of(tokens)) or (follows_name and may_go_on_with_a_name(tokens))
}

// After a space, "rd" is only taken for an ending if it suits the day, and there's a month.
fn ends_a_day(tokens: [Token], at: Size) -> Bool {
  digits = numbers_in(tokens[..at].last()?.text else "").last() else return false
  if digits.size > 2 { return false }
  ending = match digits {
    "1" | "21" | "31" => "st"
    "2" | "22" => "nd"
    "3" | "23" => "rd"
    else => "th"
  }

  tokens[at].before.is_empty() or (tokens[at].text == ending and has_month(tokens))
}

// Ashby Spring may be a place, and so may the end of "Ashby to March".
fn may_go_on_with_a_name(tokens: [Token]) -> Bool {
  match tokens.map(token => token.text) {
    ["spring" | "fall", ..] => not tokens[0].before.has('.')
    ["to", word, ..] => is_month(word)
    else => false
  }
}

fn fields_of(tokens: [Token]) -> List<Field> {
  var fields = List<Field>()
  for token in tokens {
    word = token.text
    if word is "to" | "or" or has_dash(token.before + token.written) {
      fields.push(:link)
    } else if word == "," {
      fields.push(:stroke)
    }

    if (month_of(word) else roman_months.find(word)) is some(index) {
      fields.push(:month(index + 1))
    }

    if season_start(word) is some(month) { fields.push(:month(month)) }
    for i, run in word.split_in(ascii_set("/,")) {
      if i > 0 and token.kind == :number { fields.push(:stroke) }
      fields += numbers_in(run).map(it => if has_year(it) { Field.year } else { :number(it) })
    }
  }

  fields
}

// A row of dots does for a dash.
fn has_dash(marks: Str) -> Bool {
  marks.contains("..") or marks.char_list().any(mark => mark is '-' | '–' | '—')
}

fn is_part_of_date(token: Token) -> Bool {
  word = token.text
  token.kind == :number
    or is_month(word)
    or roman_months.has(word)
    or season_start(word) is not none
    or rough_words.has(word)
    or other_words.has(word)
}

fn is_month(word: Str) -> Bool { month_of(word) is not none }

fn month_of(word: Str) -> Int? {
  if word.size >= 3 { months.find_where(month => month.starts_with(word)) } else { none }
}

type CollectingYear = Year where 1500 <= it <= 2199

fn years_written_in(word: Str) -> List<Int> {
  numbers_in(word).filter_map(digits => Int(try CollectingYear.of(try digits.to_int())))
}

fn has_year(word: Text) -> Bool { not years_written_in(word).is_empty() }

fn numbers_in(word: Str) -> List<Text> {
  parts = word.split_in(ascii_set("./,"))
  parts.filter(part => part.parse_digits(10) is not none).map(part => Text(part))
}

// Reads the end of "1887-89". Since "1901-05" could be a month or a year, it's taken as the year,
// which rules out less.
fn shortened_end(words: [Text]) -> Int? {
  last_number = try words.find_last_where(word => not numbers_in(word).is_empty())
  text = words[..last_number + 1].filter(word => word != "s").join("")
  (start, some(end)) =
    text.replace("to", "-").replace("or", "-").replace("/", "-").cut_last('-') else return none
  year = try CollectingYear.of(try start.last_bytes(4).to_int())
  if end.size > 2 { return none }

  period = if end.size == 1 { 10 } else { 100 }
  ahead = (try end.parse_digits(10) - year).floor_mod(period)
  if year % period + ahead < period or ahead <= 10 { year + ahead } else { none }
}
