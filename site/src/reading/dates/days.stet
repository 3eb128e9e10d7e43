// What the days and months of a date show: that it has a word too many, or isn't all in one year.
import ../tokens { Token }
import ./vocabulary { any_month_of, has_dash, has_year, numbers_in, season_start, value_of }

// A month is one that's named, or a season's first. A link, such as a dash or "to", may stand
// between the two ends of a span. So may a stroke, which a comma counts as, but that's rarer.
pub type Field = year | number(Text) | month(Int) | link | stroke

table Field.letter(self) -> Str {
  :year            => "y"
  :number(_)       => "n"
  :month(_)        => "m"
  :link or :stroke => "-"
}

pub fn fields_of(tokens: [Token]) -> List<Field> {
  var fields = List<Field>()
  for token in tokens {
    word = token.text
    if word is "to" | "or" or has_dash(token.before + token.written) {
      fields.push(:link)
    } else if word == "," {
      fields.push(:stroke)
    }

    if any_month_of(word) is some(index) { fields.push(:month(index + 1)) }

    if season_start(word) is some(month) { fields.push(:month(month)) }
    for i, run in word.split_in(ascii_set("/,")) {
      if i > 0 and token.kind == :number { fields.push(:stroke) }
      fields += numbers_in(run).map(it => if has_year(it) { Field.year } else { :number(it) })
    }
  }

  fields
}

pub fn values_in(fields: [Field]) -> List<Field> { fields.filter(it => it is not :link | :stroke) }

// A date has one day and one month, so the X of "X 12.vi.1921" is something else. With no full
// year, a third number may be a short one.
pub fn has_too_many(fields: [Field]) -> Bool {
  var shape = fields.map(Field.letter).join("")

  // The dashes within these link nothing. Where two meet, the first says which way round they are.
  dashed = ["n-n-y", "n-m-y", "m-n-y", "y-n-n", "y-m-n"]
  for date in dashed.sorted_by(it => not shape.starts_with(it)) {
    shape = shape.replace(date, date.replace("-", ""))
  }

  shape.split('-').list().any(end => {
    years = end.count("y")
    end.count("m") > max(years, 1) or end.size > 3 * max(years, 1)
  })
}

// Whether the months go backward, as in "28 Dec - 3 Jan", so that they aren't all in one year.
pub fn crosses_new_year(tokens: [Token]) -> Bool {
  numbers = tokens.filter_map(token => any_month_of(token.text))
  numbers != numbers.sorted()
}

// Whether the days of a date with one year may go backward over New Year, as in "28.12.-3.1.1903".
pub fn may_pass_new_year(fields: [Field]) -> Bool {
  rest = fields.filter(field => field != :year)
  values = values_in(rest)
  if values.size > 4 { return true }

  // These may be two months, as in "12-1.1903". A day and a month would have a dash after them too.
  if values is [:number(from), :number(to)] {
    is_linked = rest.count(field => field == :link) == 1 and rest.get(1) == :link
    return is_linked and value_of(to) < value_of(from) <= 12
  }

  for at, field in rest {
    if field != :link and not (field == :stroke and values.size == 4) { continue }
    (start, end) = (values_in(rest[..at]), values_in(rest[at..]))
    is_day_first = fields.first() != :year
    readings = [is_day_first, not is_day_first].filter_map(
      order => goes_backward(try day_in(start, order), try day_in(end, order))
    )

    // Between strokes, the month may as well come first as the day.
    if readings.first() == true or (fields.has(:stroke) and readings.has(true)) { return true }
  }

  false
}

// One end of a span, which may leave out its day, or the month that it shares with the other.
data Day { month: Int? = none, day: Int? = none }

fn day_in(values: [Field], is_day_first: Bool) -> Day? {
  match values {
    [:month(month)] => Day { month }
    [:number(day)] => Day { day: value_of(day) }
    [:number(day), :month(month)] | [:month(month), :number(day)] => Day {
      month,
      day: value_of(day),
    }
    [:number(one), :number(other)] => {
      (day, month) = if is_day_first { (one, other) } else { (other, one) }
      if value_of(month) > 12 { return none }
      Day { month: value_of(month), day: value_of(day) }
    }
    else => none
  }
}

fn goes_backward(start: Day, end: Day) -> Bool {
  is_later_day = (start.day else 0) > (end.day else 31)
  match (start.month, end.month) {
    (some(from), some(to)) => from > to or (from == to and is_later_day)
    (from, to) => is_later_day and (from == 12 or to == 1)
  }
}
