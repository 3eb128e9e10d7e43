// Reads the span of years that one date allows. Days and months are passed over, since names go by
// years.
import ../../years { Years }
import ../tokens { Token, tokens_of }
import ./days { crosses_new_year, fields_of, may_pass_new_year }
import ./open_ends { OpenEnds, open_by_dashes, open_by_words }
import ./short_years { clues_in, shortened_end }
import ./vocabulary {
  has_full_year, has_year, is_part_of_date, is_rough, numbers_in, value_of, words_of,
  years_written_in,
}

// "About 1890" is taken to be within this many years of it.
const rough_years = 10

// Reads a date that has a column to itself.
pub fn years_of(date: Str) -> Years? {
  tokens = tokens_of(date)
  span_in(tokens, 0, tokens.size)
}

// Reads the date from `start` to `end` among these tokens, with the dashes round it.
pub fn span_in(tokens: [Token], start: Size, end: Size) -> Years? {
  (years, by_words) = try read_words(tokens[start..end])
  by_words.joined_with(try open_by_dashes(tokens, start, end)).applied_to(years)
}

// Reads a date by its words alone.
pub fn years_in(tokens: [Token]) -> Years? {
  (years, by_words) = try read_words(tokens)
  by_words.applied_to(years)
}

// This is none unless the tokens are a date and nothing else, and give a year with its century.
// It's also none if they have a number that may be some other year.
fn read_words(tokens: [Token]) -> (Years, OpenEnds)? {
  if not tokens.all(is_part_of_date) { return none }
  words = words_of(tokens)
  written = words.flat_map(word => years_written_in(word))
  if written.is_empty() or says_more(tokens, words, written) { return none }

  years = widened(tokens, words, written)
  if not clues_in(tokens).all(digits => years.has_one_ending(digits)) { return none }
  (years, try open_by_words(words))
}

// Whether the date says something that its written years can't be made to cover.
fn says_more(tokens: [Token], words: [Text], written: [Int]) -> Bool {
  has_stray_s(words) or has_wide_margin(tokens) or (written.size == 1 and crosses_new_year(tokens))
}

// The s of "1880s" or "1880s-90s" is a plural, but that of "2 S 1850" is a direction.
fn has_stray_s(words: [Text]) -> Bool {
  for at, word in words {
    if word == "s" and not (words[..at].any(has_year) and words[at - 1].ends_with("0")) {
      return true
    }
  }

  false
}

// "1920 ± 25" says more than "about" does.
fn has_wide_margin(tokens: [Token]) -> Bool {
  at = tokens.find_last_where(token => token.written == "±") else return false
  digits = tokens[at + 1..].flat_map(token => numbers_in(token.text)).first() else return false
  has_full_year(tokens[..at]) and value_of(digits) > rough_years
}

// The written years and all between, with any shortened end, the rest of a decade, and a margin.
fn widened(tokens: [Token], words: [Text], written: [Int]) -> Years {
  (some(first), some(latest)) = (written.min(), written.max()) else panic("it has a year")
  last = max(latest, shortened_end(words) else 0)

  // The 1880s are ten years, but the 1800s may be a hundred.
  more = if not words.has("s") { 0 } else if last % 100 == 0 { 99 } else { 9 }
  margin = margin_of(tokens, words, is_one_year: written.size == 1 and first == last)
  Years { first: first - margin, last: last + more + margin }
}

// A winter, or days that may run over New Year, count the year on each side of their one year too.
fn margin_of(tokens: [Token], words: [Text], is_one_year: Bool) -> Int {
  if words.any(word => is_rough(word)) { return rough_years }
  if is_one_year and (words.has("winter") or may_pass_new_year(fields_of(tokens))) { 1 } else { 0 }
}
