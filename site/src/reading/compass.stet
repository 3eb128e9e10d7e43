// Reads a point of the compass, however it's spelled: NNE, N.N.E. or north-northeast.
import ./cursor { Cursor }

const points = [
  "n", "nne", "ne", "ene", "e", "ese", "se", "sse", "s", "ssw", "sw", "wsw", "w", "wnw", "nw",
  "nnw",
]

// One of the sixteen points, counted clockwise from north.
pub data Direction { point: Int } where 0 <= point < 16

pub fn Direction.heading(self) -> F64 { F64(@point) * 22.5 }

// How many points the writer was choosing among. North is one of four, and northeast one of eight.
pub fn Direction.choices(self) -> Int {
  if @point % 4 == 0 { 4 } else if @point % 2 == 0 { 8 } else { 16 }
}

pub fn Direction.letters(self) -> Text { points[@point].upper_ascii() }

pub fn read_direction(edit cursor: Cursor) -> Direction? {
  var ahead = cursor, letters = ""
  ahead.accept_any("due|to the")
  while letters_of(ahead.word()) is some(more) {
    letters.add(more)
    ahead.at += 1
  }

  point = try points.find(letters)
  cursor = ahead
  Direction { point }
}

fn letters_of(word: Str) -> Text? {
  stem = word.trim_suffix("s").strip_suffix("ward") else word
  letters =
    stem.replace("north", "n").replace("south", "s").replace("east", "e").replace("west", "w")
  if points.has(letters) { letters } else { none }
}
