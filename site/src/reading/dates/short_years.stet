// Finds the years that a date gives only by their last digits.
import ../tokens { Token }
import ./days { Field, fields_of, values_in }
import ./vocabulary {
  CollectingYear, has_full_year, has_year, is_part_of_date, numbers_in, value_of, words_of,
}

// The numbers in a date that have to be taken for a year or the end of one, as 87 is in "12/6/87".
// They say something even if the date can't be read.
pub fn clues_in(tokens: [Token]) -> List<Text> {
  large = tokens
    .flat_map(token => numbers_in(token.text))
    .filter(digits => 32 <= value_of(digits) <= 999 or has_year(digits))

  if not tokens.all(is_part_of_date) or not has_full_year(tokens) { return large }
  fields = fields_of(tokens)
  shortened = tokens
    .filter(token => has_apostrophe(token.before))
    .filter_map(token => numbers_in(token.text).first())
  large + shortened + leading_numbers(fields) + trailing_numbers(fields, words_of(tokens))
}

fn has_apostrophe(marks: Str) -> Bool { marks.char_list().any(mark => mark is '\'' | '’' | '‘') }

// The short year that a span may begin with, as in "1.6.01 - 3.7.1905" or "18-- to 1905".
fn leading_numbers(fields: [Field]) -> List<Text> {
  before = fields[..(fields.find(:year) else return [])]
  start = values_in(before[..(before.find(:link) else 0)])
  is_linked = before.last() is some(:link | :stroke)
  match (values_in(before), start) {
    ([:number(digits)], _) if is_linked and value_of(digits) > 12 => [digits]
    ([_, _, :number(digits), _, _], _) | (_, [_, _, :number(digits)]) => [digits]
    else => []
  }
}

// The numbers after the last full year. They may be shortened years, as in "June 1901 - May 03" or
// "1865-14", unless they're the month and day of a date like "1901-05-12".
fn trailing_numbers(fields: [Field], words: [Text]) -> List<Text> {
  after = fields[(fields.find_last_where(field => field == :year) else return []) + 1..]
  is_year_first =
    values_in(fields).first() == :year and not words.any(word => word is "s" | "to" | "or")
  is_in_the_year = match values_in(after) {
    [:number(digits), ..] if 1 <= value_of(digits) <= 12 => true
    [:number(_), :month(_), ..] => after[0] != :link and not words.any(word => word.has('/'))
    [:number(digits), :number(_)] => value_of(digits) == 0
    [:number(_), ..] => false
    else => true
  }

  if is_year_first and is_in_the_year { return [] }
  after.filter_map(field => if field is :number(digits) { digits } else { none })
}

// Reads the end of "1887-89". Since "1901-05" could be a month or a year, it's taken as the year,
// which rules out less.
pub fn shortened_end(words: [Text]) -> Int? {
  last_number = try words.find_last_where(word => not numbers_in(word).is_empty())
  text = words[..last_number + 1].filter(word => word != "s").join("")
  (start, some(end)) =
    text.replace("to", "-").replace("or", "-").replace("/", "-").cut_last('-') else return none
  year = try CollectingYear.of(try start.last_bytes(4).to_int())
  if end.size > 2 { return none }

  period = if end.size == 1 { 10 } else { 100 }
  ahead = (try end.parse_digits(10) - year).floor_mod(period)
  if year % period + ahead < period or ahead <= 10 { year + ahead } else { none }
}
