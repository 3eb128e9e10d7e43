// What the days and months of a date show: that it has a word too many, or isn't all in one year.

// A month is one that's named, or a season's first. A link, such as a dash or "to", may stand
// between the two ends of a span. So may a stroke, which a comma counts as, but that's rarer.
pub type Field = year | number(Text) | month(Int) | link | stroke

table Field.letter(self) -> Str {
  :year            => "y"
  :number(_)       => "n"
  :month(_)        => "m"
  :link or :stroke => "-"
}

pub fn values_in(fields: [Field]) -> List<Field> { fields.filter(it => it is not :link | :stroke) }

pub fn value_of(digits: Str) -> Int {
  digits.parse_digits(10) else panic("they were read as a number")
}

// A date has one day and one month, so the X of "X 12.vi.1921" is something else. With no full
// year, a third number may be a short one.
pub fn has_too_many(fields: [Field]) -> Bool {
  var shape = fields.map(Field.letter).join("")

  // The dashes within these link nothing. Where two meet, the first says which way round they are.
  dashed = ["n-n-y", "n-m-y", "m-n-y", "y-n-n", "y-m-n"]
  for date in dashed.sorted_by(it => not shape.starts_with(it)) {
    shape = shape.replace(date, date.replace("-", ""))
  }

  shape.split('-').list().any(end => {
    years = end.count("y")
    end.count("m") > max(years, 1) or end.size > 3 * max(years, 1)
  })
}

// Whether the days of a date with one year may go backward over New Year, as in "28.12.-3.1.1903".
pub fn may_pass_new_year(fields: [Field]) -> Bool {
  rest = fields.filter(field => field != :year)
  values = values_in(rest)
  if values.size > 4 { return true }

  // These may be two months, as in "12-1.1903". A day and a month would have a dash after them too.
  if values is [:number(from), :number(to)] {
    is_linked = rest.count(field => field == :link) == 1 and rest.get(1) == :link
    return is_linked and value_of(to) < value_of(from) <= 12
  }

  for at, field in rest {
    if field != :link and not (field == :stroke and values.size == 4) { continue }
    (start, end) = (values_in(rest[..at]), values_in(rest[at..]))
    is_day_first = fields.first() != :year
    readings = [is_day_first, not is_day_first].filter_map(
      order => goes_backward(try day_in(start, order), try day_in(end, order))
    )

    // Between strokes, the month may as well come first as the day.
    if readings.first() == true or (fields.has(:stroke) and readings.has(true)) { return true }
  }

  false
}

// One end of a span, which may leave out its day, or the month that it shares with the other.
data Day { month: Int? = none, day: Int? = none }

fn day_in(values: [Field], is_day_first: Bool) -> Day? {
  match values {
    [:month(month)] => Day { month }
    [:number(day)] => Day { day: value_of(day) }
    [:number(day), :month(month)] | [:month(month), :number(day)] => Day {
      month,
      day: value_of(day),
    }
    [:number(one), :number(other)] => {
      (day, month) = if is_day_first { (one, other) } else { (other, one) }
      if value_of(month) > 12 { return none }
      Day { month: value_of(month), day: value_of(day) }
    }
    else => none
  }
}

fn goes_backward(start: Day, end: Day) -> Bool {
  is_later_day = (start.day else 0) > (end.day else 31)
  match (start.month, end.month) {
    (some(from), some(to)) => from > to or (from == to and is_later_day)
    (from, to) => is_later_day and (from == 12 or to == 1)
  }
}
