// A run of years, in which a name was used or a specimen may have been collected.

pub const dawn = 0
pub const doomsday = 9999

pub type Year = Int where dawn <= it <= doomsday

// Both ends are included. An end that isn't known is left at its default.
pub data Years { first: Year = dawn, last: Year = doomsday } where first <= last

pub fn Years.has(self, year: Int) -> Bool { @first <= year <= @last }

pub fn Years.overlaps(self, other: Years) -> Bool {
  claim result == any year: Year { @has(year) and other.has(year) }

  @first <= other.last and other.first <= @last
}

// Whether one of these years ends in these digits.
pub fn Years.has_one_ending(self, digits: Str) -> Bool {
  ending = digits.parse_digits(10) else return false
  digits.size <= 4 and @first + (ending - @first).floor_mod(10.pow(digits.size)) <= @last
}

pub fn Years.joined_with(self, other: Years) -> Years {
  Years { first: min(@first, other.first), last: max(@last, other.last) }
}

// The years of two dates and all between them. A date that's missing adds none.
pub fn joined(one: Years?, other: Years?) -> Years? {
  first = try (one else other)
  first.joined_with(other else first)
}

pub fn Years.lasting_longer(self, extra: Size) -> Years {
  Years { ..self, last: min(@last + extra, doomsday) }
}

pub fn Years.in_words(self) -> Text {
  match (@first == dawn, @last == doomsday) {
    (true, true) => "always"
    (true, false) => "until {@last}"
    (false, true) => "from {@first}"
    (false, false) => if @first == @last { "{@first}" } else { "{@first}–{@last}" }
  }
}

expect Years { first: 1800, last: 1850 }.overlaps(Years { first: 1850 })
expect not Years { first: 1800, last: 1850 }.overlaps(Years { first: 1851 })

expect ["1887", "87", "01", "1", "86", "02", "1787"].map(
  digits => Years { first: 1887, last: 1901 }.has_one_ending(digits)
) == [true, true, true, true, false, false, false]

expect Years { last: 1850 }.lasting_longer(10).in_words() == "until 1860"
