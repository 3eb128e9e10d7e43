// Reads what the dashes round a date make of it. "1860-" has no end, and "Dec 1867 - Jan" is one
// span, though a label has it as two phrases.
import ../years { Years }
import ./dates { has_full_year, opened, years_in }
import ./tokens { Token, tokens_of }

// A stretch of a list of tokens.
pub data Run { start: Size, end: Size }

// Reads a date that has a column to itself.
pub fn years_of(date: Str) -> Years? {
  tokens = tokens_of(date)
  span_in(tokens, Run { start: 0, end: tokens.size })
}

// What each date on a label allows, given its phrases that were read as dates. One that can't be
// read as a whole allows any year.
pub fn spans_in(tokens: [Token], phrases: [Run]) -> List<Years> {
  // Going backward gives "June 12" to the year after it, if there is one.
  var dates = List<Run>()
  for phrase in reverse phrases {
    if edit dates.last() is some(next) and are_one_date(tokens, phrase, next) {
      next.start = phrase.start
    } else {
      dates.push(phrase)
    }
  }

  dates
    .filter(date => has_full_year(tokens[date.start..date.end]))
    .map(date => span_in(tokens, date) else Years {})
}

// A phrase that ends in a year, and another with a year, are two dates. All the years between
// them count anyway.
fn are_one_date(tokens: [Token], one: Run, next: Run) -> Bool {
  are_two =
    has_full_year(tokens[one.end - 1..one.end]) and has_full_year(tokens[next.start..next.end])
  not are_two and tokens[one.end..next.start].all(token => token.kind == :pause)
}

fn span_in(tokens: [Token], run: Run) -> Years? {
  date = tokens[run.start..run.end]
  years = try years_in(date)
  first = run.start + try date.find_where(token => not is_mark(token) and token.text != "collected")
  last = run.start + try date.find_last_where(token => not is_mark(token))
  opened(years, lacks_start(tokens[..=first]), lacks_end(tokens[last..]))
}

fn is_mark(token: Token) -> Bool { token.kind == :pause or token.text == "-" }

// The last token is the date's first word. The dash of "-.vi.1887" stands for a day.
fn lacks_start(tokens: [Token]) -> Bool {
  (earlier, word) = (tokens[..tokens.size - 1], tokens[tokens.size - 1])
  neighbor = earlier.find_last_where(token => not is_mark(token))
  marks = earlier[(neighbor else -1) + 1..].map(it => it.before + it.written).join("") + word.before
  if marks.ends_with("-.") or word.text.starts_with(".") { return false }
  is_left_open(
    marks.char_list().reversed().map(mark => "{mark}").join(""),
    neighbor is not none,
    "([",
  )
}

// The first token is the date's last word.
fn lacks_end(tokens: [Token]) -> Bool {
  later = tokens[1..]
  neighbor = later.find_where(token => not is_mark(token))
  marks = later[..neighbor else later.size].map(it => it.written + it.after).join("")
  is_left_open(tokens[0].after + marks, neighbor is not none, ")]")
}

// `marks` lead away from a date, to any words on that side. A dash among them only parts the date
// from those words if nothing else does, and it doesn't cling to the date alone.
fn is_left_open(marks: Str, has_neighbor: Bool, brackets: Str) -> Bool {
  plain = marks.replace("..", "-").replace("–", "-").replace("—", "-")
  (inner, some(outer)) = plain.cut('-') else return false
  if not inner.replace(".", "").char_list().all(is_blank) { return false }
  not has_neighbor
    or outer.bytes.any(mark => mark is ',' | ';' | ':' | '\n' or brackets.has(mark))
    or (inner.is_empty() and outer.char_list().any(is_blank))
}

fn is_blank(mark: Char) -> Bool { mark is ' ' | '\u{a0}' }
