// Reads numbers as collectors wrote them, and notices how finely each was written.
import ./cursor { Cursor }

// `step` is what the writer was counting in: 1 for "3", a quarter for "2¼" and a tenth for "3.2".
pub data Amount { value: F64, step: F64 }

const units = [
  "one", "two", "three", "four", "five", "six", "seven", "eight", "nine", "ten", "eleven", "twelve",
  "thirteen", "fourteen", "fifteen", "sixteen", "seventeen", "eighteen", "nineteen",
]

const tens = ["twenty", "thirty", "forty", "fifty", "sixty", "seventy", "eighty", "ninety"]

const fraction_words: List<(Text, Amount)> = [
  ("half a|half an|a half|one half|half", Amount { value: 0.5, step: 0.5 }),
  ("three quarters|three quarter|three fourths", Amount { value: 0.75, step: 0.25 }),
  ("a quarter|one quarter|one fourth|quarter", Amount { value: 0.25, step: 0.25 }),
  ("two thirds", Amount { value: 2.0 / 3.0, step: 1.0 / 3.0 }),
  ("a third|one third", Amount { value: 1.0 / 3.0, step: 1.0 / 3.0 }),
]

// No distance on a label needs more digits than this, and more could overflow.
const most_digits = 9

pub fn read_amount(edit cursor: Cursor) -> Amount? {
  if read_fraction(edit cursor) is some(fraction) { return fraction }
  if decimal(cursor.word()) is some(amount) {
    cursor.at += 1
    return amount
  }

  whole = F64(try read_whole(edit cursor))
  part = read_added_fraction(edit cursor) else return Amount { value: whole, step: 1.0 }
  Amount { ..part, value: whole + part.value }
}

// Reads the end of "1 1/2", "1-1/2" or "two and a half".
fn read_added_fraction(edit cursor: Cursor) -> Amount? {
  var ahead = cursor
  is_joined = ahead.accept_any("and|-")
  if not is_joined and not ahead.word().has('/') { return none }
  fraction = try read_fraction(edit ahead)
  cursor = ahead
  fraction
}

fn read_fraction(edit cursor: Cursor) -> Amount? {
  for (words, amount) in fraction_words {
    if cursor.accept_any(words) { return amount }
  }

  (top, some(bottom)) = cursor.word().cut('/') else return none
  (parts, whole) = (try digits(top), try digits(bottom))
  if not (0 < parts < whole) { return none }
  cursor.at += 1
  Amount { value: F64(parts) / F64(whole), step: 1.0 / F64(whole) }
}

// Someone who writes 2.5 or 2.25 was probably counting in halves or quarters, and not in tenths.
fn decimal(text: Str) -> Amount? {
  if whole_number(text) is not none { return none }
  (whole, some(places)) = text.cut_in(ascii_set(".,")) else return none
  unit = 10.0.powi(-places.size)
  value = F64(if whole.is_empty() { 0 } else { try digits(whole) }) + F64(try digits(places)) * unit
  match places {
    "5" => Amount { value, step: 0.5 }
    "25" | "75" => Amount { value, step: 0.25 }
    else => Amount { value, step: unit }
  }
}

fn read_whole(edit cursor: Cursor) -> Int? {
  if whole_number(cursor.word()) is some(number) {
    cursor.at += 1
    return number
  }

  count = try read_small_number(edit cursor)
  if cursor.accept("thousand") { return count * 1000 }
  if not cursor.accept("hundred") { return count }

  var ahead = cursor
  ahead.accept("and")
  rest = read_small_number(edit ahead) else return count * 100
  cursor = ahead
  count * 100 + rest
}

fn read_small_number(edit cursor: Cursor) -> Int? {
  if cursor.accept_any("a|an") { return 1 }
  if read_from(edit cursor, units) is some(index) { return index + 1 }
  ten = try read_from(edit cursor, tens)
  (ten + 2) * 10 + ((read_from(edit cursor, units[..9]) else -1) + 1)
}

fn read_from(edit cursor: Cursor, words: [Str]) -> Int? {
  index = try words.find(cursor.word())
  cursor.at += 1
  index
}

// A comma that's followed by just three digits marks thousands. Any other is a decimal mark.
fn whole_number(text: Str) -> Int? {
  groups = text.split(',').list()
  if groups.size > 1 and groups[0] == "0" { return none }
  if groups[1..].all(group => group.size == 3) { digits(groups.join("")) } else { none }
}

fn digits(text: Str) -> Int? {
  if text.size > most_digits { none } else { text.parse_digits(10) }
}
