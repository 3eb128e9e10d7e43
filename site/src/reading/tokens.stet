// The first stage of reading a label: cutting it into words, numbers and pauses.
import text_search
import unicode

// A pause is punctuation that ends a phrase. A sign is any other mark that may carry meaning.
pub type Kind = word | number | pause | sign

// `text` is in lower case, without accents, and `written` is as it was typed. `start` and `end` are
// bytes of the original wording. `before` and `after` have the spaces and marks beside it that make
// no token.
pub data Token {
  kind: Kind,
  text: Text,
  written: Text,
  start: Size,
  end: Size,
  before: Text,
  after: Text = "",
}

const fractions: List<(Char, Text)> = [
  ('½', "1/2"), ('¼', "1/4"), ('¾', "3/4"), ('⅓', "1/3"), ('⅔', "2/3"), ('⅛', "1/8"),
]

// A full stop after one of these, or after a word of one or two letters, doesn't end a phrase.
const abbreviations = Set.of(
  """
    abt alt approx apr aug circ coll crk dec elev feb fur isl jan jul jun kil kms leg mar mls mtn
    nov oct sep sept sta stn vic yds nne ene ese sse ssw wsw wnw nnw iii vii viii xii
    """.words()
    .map(word => Text(word))
)

pub fn tokens_of(wording: Str) -> List<Token> {
  var tokens = List<Token>(), start: Size = 0
  while start < wording.size {
    (before, rest) = (wording[..start], wording[start..])
    (kind, text, size) = read_one(before, rest, tokens.last())
    if not text.is_empty() {
      gap = before[(tokens.last()?.end else 0)..]
      tokens.push(Token {
        kind,
        text,
        written: rest[..size],
        start,
        end: start + size,
        before: gap,
      })
    } else if edit tokens.last() is some(last) {
      last.after.add(rest[..size])
    }

    start += size
  }

  tokens
}

// Reads what `rest` begins with, and says how many bytes it took. Empty text stands for no token.
fn read_one(before: Str, rest: Str, previous: read Token?) -> (Kind, Text, Size) {
  first = first_char(rest) else panic("there's more to read")
  if unicode.is_letter(first) {
    (word, _) = unicode.split_prefix_where(rest, is_in_word)
    return (:word, text_search.fold(word).replace("'", "").replace("’", ""), word.size)
  }

  digits = leading_number(before, rest)
  if not digits.is_empty() { return (:number, digits, digits.size) }

  size = "{first}".size
  if fractions.first_where(it => it.0 == first) is some(found) { return (:number, found.1, size) }

  (kind, text) = read_mark(first, before, rest[size..], previous)
  (kind, text, size)
}

fn is_in_word(c: Char) -> Bool {
  unicode.is_letter(c) or unicode.mark_category(c) is not none or c is '\'' | '’'
}

// Digits, with any points, commas and strokes between them, as in 1,200 or 3/4 or .5.
fn leading_number(before: Str, rest: Str) -> Str {
  may_start_with_point = not may_take_full_stop(before)
  var size: Size = 0
  while rest.get(size) is some(byte) {
    joins = byte is '.' | ',' | '/' and starts_with_digit(rest[size + 1..])
    if not byte.is_digit()
        and not (joins and (size > 0 or (byte == '.' and may_start_with_point))) {
      break
    }

    size += 1
  }

  rest[..size]
}

// The point in "ca.5 km" or "(Kent).5 km" belongs to what's before it.
fn may_take_full_stop(before: Str) -> Bool {
  var text = before
  last = text.next_back() else return false
  unicode.is_word_char(last) or last is '.' | ')' | ']' | '”' | '’' | '\''
}

fn read_mark(mark: Char, before: Str, after: Str, previous: read Token?) -> (Kind, Text) {
  match mark {
    ',' | ';' | '(' | ')' | '[' | ']' | '—' | '\n' | '\t' => (:pause, ",")
    ':' => (:pause, ":")
    '&' => (:word, "and")
    '~' | '±' => (:word, "about")
    '.' => (:pause, if ends_sentence(previous, after) { "," } else { "" })
    '-' | '–' if starts_with_digit(after) => (:sign, "-")
    '-' | '–' if previous?.kind == :number and starts_with_digit(after.trim_start()) => (:sign, "-")
    '-' | '–' => (:pause, if before.ends_with(" ") or after.starts_with(" ") { "," } else { "" })
    '\'' | '’' if previous?.kind == :number and not after.starts_with("s") => (:sign, "'")
    '\'' | '’' | '‘' | '"' | '“' | '”' => (:sign, "")
    else => (:sign, if unicode.is_default_ignorable(mark) { "" } else { unicode.trim("{mark}") })
  }
}

fn ends_sentence(previous: read Token?, after: Str) -> Bool {
  last = previous else return false
  is_short = last.kind == :word and (last.text.size <= 2 or abbreviations.has(last.text))
  after.starts_with(" ") and not is_short
}

fn starts_with_digit(text: Str) -> Bool { text.get(0) is some(byte) and byte.is_digit() }

fn first_char(text: Str) -> Char? {
  var rest = text
  rest.next_char()
}
