// The words, numbers and marks that a date is written with.
import ../../years { Year }
import ../tokens { Token }

const months = [
  "january", "february", "march", "april", "may", "june", "july", "august", "september", "october",
  "november", "december",
]

const roman_months = ["i", "ii", "iii", "iv", "v", "vi", "vii", "viii", "ix", "x", "xi", "xii"]
const rough_words = ["about", "c", "ca", "circa"]

pub table season_start(word: Str) -> Int? {
  "spring"           => 3
  "summer"           => 6
  "autumn" or "fall" => 9
  "winter"           => 12
  else               => none
}

const other_words = Set.of(
  "- , after before collected early in late mid nd of on or rd s st th the to".words()
    .map(word => Text(word))
)

// A row of dots does for a dash too.
const dots = ".."

fn is_dash(mark: Char) -> Bool { mark is '-' | '–' | '—' }

pub fn has_dash(marks: Str) -> Bool { marks.contains(dots) or marks.char_list().any(is_dash) }

pub fn with_plain_dashes(marks: Str) -> Text {
  var plain = ""
  for mark in marks.replace(dots, "-").chars {
    plain.push_char(if is_dash(mark) { '-' } else { mark })
  }

  plain
}

// Any dash is "-", even one that's a pause.
pub fn words_of(tokens: [Token]) -> List<Text> {
  tokens.map(token => if has_dash(token.written) { "-" } else { token.text })
}

pub fn is_part_of_date(token: Token) -> Bool {
  word = token.text
  token.kind == :number
    or is_month(word)
    or roman_months.has(word)
    or season_start(word) is not none
    or is_rough(word)
    or other_words.has(word)
}

pub fn is_rough(word: Str) -> Bool { rough_words.has(word) }

pub fn has_month(tokens: [Token]) -> Bool { tokens.any(token => is_month(token.text)) }

pub fn is_month(word: Str) -> Bool { month_of(word) is not none }

fn month_of(word: Str) -> Int? {
  if word.size >= 3 { months.find_where(month => month.starts_with(word)) } else { none }
}

// Counts from 0, and takes a Roman numeral too.
pub fn any_month_of(word: Str) -> Int? { month_of(word) else roman_months.find(word) }

pub type CollectingYear = Year where 1500 <= it <= 2199

pub fn years_written_in(word: Str) -> List<Int> {
  numbers_in(word).filter_map(digits => Int(try CollectingYear.of(try digits.to_int())))
}

pub fn has_year(word: Text) -> Bool { not years_written_in(word).is_empty() }

pub fn has_full_year(tokens: [Token]) -> Bool { tokens.any(token => has_year(token.text)) }

pub fn numbers_in(word: Str) -> List<Text> {
  parts = word.split_in(ascii_set("./,"))
  parts.filter(part => part.parse_digits(10) is not none).map(part => Text(part))
}

pub fn value_of(digits: Str) -> Int {
  digits.parse_digits(10) else panic("they were read as a number")
}
