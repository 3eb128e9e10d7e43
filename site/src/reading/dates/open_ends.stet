// Finds whether a date has no start or no end, by its words or by the dashes round it.
import ../../years { Years, dawn, doomsday }
import ../tokens { Token }
import ./vocabulary { has_dash, with_plain_dashes, years_written_in }

pub data OpenEnds { lacks_start: Bool = false, lacks_end: Bool = false }

pub fn OpenEnds.joined_with(self, other: OpenEnds) -> OpenEnds {
  OpenEnds {
    lacks_start: @lacks_start or other.lacks_start,
    lacks_end: @lacks_end or other.lacks_end,
  }
}

// With neither end left, it's no date at all.
pub fn OpenEnds.applied_to(self, years: Years) -> Years? {
  if @lacks_start and @lacks_end { return none }
  Years {
    first: if @lacks_start { dawn } else { years.first },
    last: if @lacks_end { doomsday } else { years.last },
  }
}

// Reads "before 1905", "to 1905" and "1860 on". It's none if the words give no single span.
pub fn open_by_words(words: [Text]) -> OpenEnds? {
  said = words.filter(word => word is not "-" | "," | "collected")
  if said.first() == "or" or said.last() == "or" or has_a_gap(words) { return none }

  (is_before, is_after) = (words.has("before"), words.has("after"))
  OpenEnds {
    lacks_start: said.first() == "to" or (is_before and not is_after),
    lacks_end: said.last() is some("to" | "on") or (is_after and not is_before),
  }
}

// "Before 1860 or after 1905" isn't the years between them.
fn has_a_gap(words: [Text]) -> Bool {
  (some(before), some(after)) = (words.find("before"), words.find("after")) else return false
  until = words[before..].flat_map(word => years_written_in(word)).first() else return true
  since = words[after..].flat_map(word => years_written_in(word)).first() else return true
  until <= since
}

// Reads the dashes of "-1905" and "1860-", for the date from `start` to `end` among these tokens.
// It's none if the date has no word.
pub fn open_by_dashes(tokens: [Token], start: Size, end: Size) -> OpenEnds? {
  date = tokens[start..end]
  first = start + try date.find_where(token => not is_mark(token) and token.text != "collected")
  last = start + try date.find_last_where(token => not is_mark(token))
  OpenEnds {
    lacks_start: has_dash_before(tokens[..=first]),
    lacks_end: has_dash_after(tokens[last..]),
  }
}

fn is_mark(token: Token) -> Bool { token.kind == :pause or token.text == "-" }

// The last token is the date's first word. The dash of "-.vi.1887" stands for a day.
fn has_dash_before(tokens: [Token]) -> Bool {
  (earlier, word) = (tokens[..tokens.size - 1], tokens[tokens.size - 1])
  neighbor = earlier.find_last_where(token => not is_mark(token))
  marks = earlier[(neighbor else -1) + 1..].map(it => it.before + it.written).join("") + word.before
  if not has_dash(marks) or marks.ends_with("-.") or word.text.starts_with(".") { return false }
  is_left_open(
    marks.char_list().reversed().map(mark => "{mark}").join(""),
    neighbor is not none,
    "([",
  )
}

// The first token is the date's last word.
fn has_dash_after(tokens: [Token]) -> Bool {
  later = tokens[1..]
  neighbor = later.find_where(token => not is_mark(token))
  marks = later[..neighbor else later.size].map(it => it.written + it.after).join("")
  is_left_open(tokens[0].after + marks, neighbor is not none, ")]")
}

// `marks` lead away from a date, to any words on that side. A dash among them only parts the date
// from those words if nothing else does, and it doesn't cling to the date alone.
fn is_left_open(marks: Str, has_neighbor: Bool, brackets: Str) -> Bool {
  plain = with_plain_dashes(marks)
  (inner, some(outer)) = plain.cut('-') else return false
  if not inner.replace(".", "").char_list().all(is_blank) { return false }
  not has_neighbor
    or outer.bytes.any(mark => mark is ',' | ';' | ':' | '\n' or brackets.has(mark))
    or (inner.is_empty() and outer.char_list().any(is_blank))
}

fn is_blank(mark: Char) -> Bool { mark is ' ' | '\u{a0}' }
