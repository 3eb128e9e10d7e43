// Finds the dates among a label's phrases, and takes no word of the locality with them.
import ../../years { Years, joined }
import ../cursor { Cursor }
import ../tokens { Token }
import ./collected { Dated }
import ./days { crosses_new_year, fields_of, has_too_many }
import ./short_years { clues_in }
import ./span { span_in, years_in }
import ./vocabulary { has_full_year, has_month, is_month, is_part_of_date, is_rough, numbers_in }

// A stretch of a list of tokens.
data Run { start: Size, end: Size }

// The phrases that have been read as dates, and what they say, each by itself.
pub type DatePhrases { runs: List<Run> = [], dated: Dated = Dated {} }

pub fn DatePhrases.new() -> DatePhrases { DatePhrases {} }

// Moves past the rest of the phrase, if that's a date.
pub fn DatePhrases.read(edit self, edit cursor: Cursor, follows_clause: Bool) -> Bool {
  phrase = cursor.phrase()
  if has_stray_word(phrase, follows_clause) { return false }
  if years_in(phrase) is some(years) {
    @pass(edit cursor, phrase.size, Dated { years })
    return true
  }

  longer = cursor.two_phrases()
  if is_day_of_year(phrase) and not crosses_new_year(longer) {
    @pass(edit cursor, phrase.size, Dated { clues: clues_in(phrase) })
    return true
  }

  // The year of "before June 12, 1887" is in the next phrase.
  if not has_month(phrase) { return false }
  years = years_in(longer) else return false
  if has_stray_word(longer, follows_clause) { return false }
  @pass(edit cursor, longer.size, Dated { years })
  true
}

fn DatePhrases.pass(edit self, edit cursor: Cursor, size: Size, found: Dated) {
  @runs.push(Run { start: cursor.at, end: cursor.at + size })
  @dated.add(found)
  cursor.at += size
}

// What the dates say once each is read whole, with the dashes round it. "Dec 1867 - Jan" is one
// date, though it's two phrases. One that can't be read whole allows any year.
pub fn DatePhrases.read_whole(self, tokens: [Token]) -> Dated {
  var years = @dated.years
  for date in whole_dates(tokens, @runs) {
    if not has_full_year(tokens[date.start..date.end]) { continue }
    years = joined(years, span_in(tokens, date.start, date.end) else Years {})
  }

  Dated { years, clues: @dated.clues }
}

// Going backward gives "June 12" to the year after it, if there is one.
fn whole_dates(tokens: [Token], phrases: [Run]) -> List<Run> {
  var dates = List<Run>()
  for phrase in reverse phrases {
    if edit dates.last() is some(next) and are_one_date(tokens, phrase, next) {
      next.start = phrase.start
    } else {
      dates.push(phrase)
    }
  }

  dates
}

// A phrase that ends in a year, and another with a year, are two dates. All the years between
// them count anyway.
fn are_one_date(tokens: [Token], one: Run, next: Run) -> Bool {
  are_two =
    has_full_year(tokens[one.end - 1..one.end]) and has_full_year(tokens[next.start..next.end])
  not are_two and tokens[one.end..next.start].all(token => token.kind == :pause)
}

// Whether the tokens are a date with no century, as the start of "June 12, 1887" is. That of
// "before June 12, 1887" isn't, since passing it over would change what the year means.
fn is_day_of_year(tokens: [Token]) -> Bool {
  tokens.all(is_part_of_date)
    and has_month(tokens)
    and not tokens.any(token => token.text is "before" | "after" | "s" or is_rough(token.text))
}

// Whether what looks like a date has a word that may be the locality's, as in "Ashby Rd. 1887".
pub fn has_stray_word(tokens: [Token], follows_clause: Bool) -> Bool {
  for at, token in tokens {
    if token.text is "st" | "nd" | "rd" | "th" and not ends_a_day(tokens, at) { return true }
    if token.text == "s" and token.before.has(' ') { return true }
  }

  has_too_many(fields_of(tokens)) or (follows_clause and may_go_on_with_a_name(tokens))
}

// After a space, "rd" is only taken for an ending if it suits the day, and there's a month.
fn ends_a_day(tokens: [Token], at: Size) -> Bool {
  digits = numbers_in(tokens[..at].last()?.text else "").last() else return false
  if digits.size > 2 { return false }
  ending = match digits {
    "1" | "21" | "31" => "st"
    "2" | "22" => "nd"
    "3" | "23" => "rd"
    else => "th"
  }

  tokens[at].before.is_empty() or (tokens[at].text == ending and has_month(tokens))
}

// Ashby Spring may be a place, and so may the end of "Ashby to March".
fn may_go_on_with_a_name(tokens: [Token]) -> Bool {
  match tokens.map(token => token.text) {
    ["spring" | "fall", ..] => not tokens[0].before.has('.')
    ["to", word, ..] => is_month(word)
    else => false
  }
}
