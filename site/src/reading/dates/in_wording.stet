// Finds the dates among a label's phrases, and takes no word of the locality with them.
import ../../years { Years }
import ../tokens { Token }
import ./days { fields_of, has_too_many }
import ./span { span_in }
import ./vocabulary { has_full_year, has_month, is_month, is_part_of_date, is_rough, numbers_in }

// A stretch of a list of tokens.
pub data Run { start: Size, end: Size }

// What each date on a label allows, given its phrases that were read as dates. One that can't be
// read as a whole allows any year.
pub fn spans_in(tokens: [Token], phrases: [Run]) -> List<Years> {
  // Going backward gives "June 12" to the year after it, if there is one.
  var dates = List<Run>()
  for phrase in reverse phrases {
    if edit dates.last() is some(next) and are_one_date(tokens, phrase, next) {
      next.start = phrase.start
    } else {
      dates.push(phrase)
    }
  }

  dates
    .filter(date => has_full_year(tokens[date.start..date.end]))
    .map(date => span_in(tokens, date.start, date.end) else Years {})
}

// A phrase that ends in a year, and another with a year, are two dates. All the years between
// them count anyway.
fn are_one_date(tokens: [Token], one: Run, next: Run) -> Bool {
  are_two =
    has_full_year(tokens[one.end - 1..one.end]) and has_full_year(tokens[next.start..next.end])
  not are_two and tokens[one.end..next.start].all(token => token.kind == :pause)
}

// Whether the tokens are a date with no century, as the start of "June 12, 1887" is. That of
// "before June 12, 1887" isn't, since passing it over would change what the year means.
pub fn is_day_of_year(tokens: [Token]) -> Bool {
  tokens.all(is_part_of_date)
    and has_month(tokens)
    and not tokens.any(token => token.text is "before" | "after" | "s" or is_rough(token.text))
}

// Whether what looks like a date has a word that may be the locality's, as in "Ashby Rd. 1887".
pub fn has_stray_word(tokens: [Token], follows_clause: Bool) -> Bool {
  for at, token in tokens {
    if token.text is "st" | "nd" | "rd" | "th" and not ends_a_day(tokens, at) { return true }
    if token.text == "s" and token.before.has(' ') { return true }
  }

  has_too_many(fields_of(tokens)) or (follows_clause and may_go_on_with_a_name(tokens))
}

// After a space, "rd" is only taken for an ending if it suits the day, and there's a month.
fn ends_a_day(tokens: [Token], at: Size) -> Bool {
  digits = numbers_in(tokens[..at].last()?.text else "").last() else return false
  if digits.size > 2 { return false }
  ending = match digits {
    "1" | "21" | "31" => "st"
    "2" | "22" => "nd"
    "3" | "23" => "rd"
    else => "th"
  }

  tokens[at].before.is_empty() or (tokens[at].text == ending and has_month(tokens))
}

// Ashby Spring may be a place, and so may the end of "Ashby to March".
fn may_go_on_with_a_name(tokens: [Token]) -> Bool {
  match tokens.map(token => token.text) {
    ["spring" | "fall", ..] => not tokens[0].before.has('.')
    ["to", word, ..] => is_month(word)
    else => false
  }
}
