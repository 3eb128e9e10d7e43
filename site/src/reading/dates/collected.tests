// Tries which years a label's dates leave, in its date column and in its wording.
import ../../helpers { as_written, equator, filled, finding_for, one_of }
import ../parse { parse }

test "the date may come from its column, and a disagreement rules out neither year" {
  expect finding_for("the mill", equator, as_written, date: "May 1850").status() == :placed
  expect finding_for("the mill", equator, as_written, date: "5/6/50").status() == :ambiguous
  expect finding_for("the mill, 1900", equator, as_written, date: "May 1850").status() == :ambiguous
}

test "a date that's only partly read lets one that agrees with it settle a name" {
  (wording, date) =
    each(("the mill, 1850", "1850?"), ("the mill, 1850", "5/6/50"), ("the mill, May 50", "1850"))
  expect finding_for(wording, equator, as_written, date: date).status() == :placed
}

// In the valley, Tucker's Mill had its name until 1902, and Harrow Mill from 1868.
test "a date whose years take in both mills doesn't choose between them" {
  (wording, date) = each(
    ("the mill, before June 12, 1910", ""),
    ("the mill, after May, 1860", ""),
    ("the mill", "June 1865 - May 70"),
    ("the mill", "1866-67-68"),
    ("the mill", "1866-69 (June)"),
    ("the mill, 1854", "1890?"),
    ("the mill", "28 Dec - 3 Jan 1903"),
  )
  finding = finding_for(wording, date: date)
  expect (wording, date, finding.status()) == (wording, date, :ambiguous)
}

test "a span isn't read as one of its years, to choose between the mills" {
  date = each("1860-", "1860 on", "1860-19--", "1865-14", "to 1905", "-1905", "28.12.-3.1.1903")
  expect finding_for("Near the mill", date: date).status() == :ambiguous
}

test "a date that allows just one mill still chooses it" {
  tuckers = finding_for("Near Tucker's Mill").georeference()
  harrow = finding_for("Near Harrow Mill").georeference()
  expect tuckers?.radius == 1567 and harrow?.radius == 1557
  for date in ["1854-56", "1854-06", "1854-06-12", "1850s"] {
    expect (date, finding_for("Near the mill", date: date).georeference()) == (date, tuckers)
  }

  expect finding_for("Near the mill", date: "12-14.vi.1921").georeference() == harrow
  expect finding_for("Near the mill - 1905").georeference() == harrow
}

test "a rough year, a winter and an open end are as wide as they say, and no wider" {
  tuckers = finding_for("Near Tucker's Mill").georeference()
  harrow = finding_for("Near Harrow Mill").georeference()
  expect tuckers?.radius == 1567 and harrow?.radius == 1557
  for date in ["c. 1857", "summer 1867", "—1867"] {
    expect (date, finding_for("Near the mill", date: date).georeference()) == (date, tuckers)
  }

  expect finding_for("Near the mill", date: "1903–").georeference() == harrow
  for date in ["c. 1858", "winter 1867", "1850s-60s"] {
    expect (date, finding_for("Near the mill", date: date).status()) == (date, :ambiguous)
  }
}

// A year that ends in 32 or more can't be taken for a day when it's shortened.
type LateYear = Int where 1832 <= it <= 1899

// Ways to write a date, with @ for its year and # for the last two digits of that.
const full_dates = ["@", "June @", "12 June @", "June 12, @", "May, @", "12.vi.@", "@-06-12"]
const short_dates = ["#", "May #", "3 May '#", "# (June)", "3/5/#"]
const doubtful_dates = ["@?", "12 Juin @", "[@] fide Smith"]

fn written(pattern: Str, year: Int) -> Text { filled(pattern, "{year}", "{year % 100}") }

// A label that's left unread rules out nothing.
fn expect_kept(year: Int, wording: Str, date: Str) {
  finding = finding_for("the mill, {wording}", equator, as_written, date: date)
  is_kept = finding.status() == :unread or finding.question.collected.has(year)
  expect (wording, date, year, is_kept) == (wording, date, year, true)
}

test "no year that a label gives is ruled out, however its dates are written" (
  years: (LateYear, LateYear),
  picks: (u8, u8),
) {
  one = written(one_of(full_dates, picks.0), years.0)
  other = written(one_of(full_dates[..] + short_dates + doubtful_dates, picks.1), years.1)
  for year in [years.0, years.1] {
    expect_kept(year, one, other)
    expect_kept(year, other, one)
    for joiner in ["-", " - ", " to ", " or ", "/", ", "] {
      for both in ["{one}{joiner}{other}", "{other}{joiner}{one}"] {
        expect_kept(year, both, "")
        expect_kept(year, "", both)
      }
    }
  }
}

type Month = Int where 0 <= it < 12

const month_names = "Jan Feb Mar Apr May June July Aug Sept Oct Nov Dec".words().list()

test "a run of months keeps both of its years, though only one is written" (
  from: Month,
  to: Month,
) {
  (first, last) = (month_names[from], month_names[to])
  for date in ["28 {first} - 3 {last} 1850", "{first}-{last} 1850", "{first} 28 - {last} 3, 1850"] {
    for year in [1850, if from > to { 1849 } else { 1850 }] {
      expect_kept(year, date, "")
      expect_kept(year, "", date)
    }

    if from <= to {
      expect finding_for("the mill, {date}", equator, as_written).status() == :placed
    }
  }
}

test "a word before a date widens it, however the date is written" (year: LateYear) {
  for pattern in full_dates {
    for (word, off) in [("before", -30), ("after", 30), ("about", -10), ("c.", 10)] {
      expect_kept(year + off, "{word} {written(pattern, year)}", "")
      expect_kept(year + off, "", "{word} {written(pattern, year)}")
    }
  }
}

// Tries the date in its column, and at several places in the wording.
fn expect_allowed(years: [Int], date: Str) {
  places: List<(Text, Text)> = [
    ("", date),
    (date, ""),
    ("{date}, coll. J. Smith", ""),
    ("in woods ({date})", ""),
  ]
  for (wording, column) in places {
    parsed = parse("the mill, {wording}", [], equator)
    collected = years_to_go_by(column, parsed.dated)
    lost = if parsed.parts.any(part => part.role == :unread) {
      []
    } else {
      years.filter(year => not collected.has(year))
    }

    expect lost.map(year => "{year} from “{wording}”, dated “{column}”") == []
  }
}

test "a span with an open end keeps every year on that side" (year: LateYear, pick: u8) {
  date = written(one_of(full_dates, pick), year)
  for end in [
    "-", " -", "–", " —", "--", "...", " on", " to", " or", "-19--", "-19..", " - 19--", "-?",
  ] {
    expect_allowed([year, year + 1, 1999], "{date}{end}")
  }

  for start in ["-", "- ", "–", "— ", "...", "to ", "or ", "18-- - ", "18.. to ", "?-"] {
    // A month can't be told from the century before it.
    if start.starts_with("18") and date != "{year}" { continue }
    expect_allowed([1800, year - 1, year], "{start}{date}")
  }

  expect_allowed([year - 20, year + 50], "before {date} or after {year + 30}")
  expect_allowed([year - 25, year + 25], "{year} ± 25")
}

// A short year that can't be a month, but could be a day.
type DayLike = Int where 13 <= it <= 31

test "a span keeps a shortened year that looks like a day" (year: LateYear, end: DayLike) {
  for link in ["-", "–", "—", " - ", "/", " to ", " or "] {
    for date in ["@#%", "@#% (June)", "June @#May %", "1.6.@#3.7.%"] {
      expect_allowed([year, 1900 + end], filled(date, "{year}", link).replace("%", "{end}"))
    }

    for start in ["{end}", "1.6.{end}", "May '{end}"] {
      expect_allowed(
        [1800 + end, year],
        "{start}{link}{if start.size > 2 { "3.7." } else { "" }}{year}",
      )
    }
  }
}

type Day = Int where 1 <= it <= 28

// Ways to write a day without its year, and then what comes before the year.
fn day_forms(month: Month, day: Day) -> List<(Text, Text)> {
  roman = "i ii iii iv v vi vii viii ix x xi xii".words().list()[month]
  [
    ("{day}.{month + 1}.", ""),
    ("{day}.{month + 1}", "."),
    ("{day}/{month + 1}", "/"),
    ("{month + 1}/{day}", "/"),
    ("{day}.{roman}", "."),
    ("{day} {month_names[month]}", " "),
    ("{month_names[month]} {day}", ", "),
  ]
}

test "a run of days over the new year keeps both years, though only one is written" (
  days: ((Month, Day), (Month, Day)),
) {
  (from, to) = (max(days.0, days.1), min(days.0, days.1))
  if from == to { return }
  (starts, ends) = (day_forms(from.0, from.1), day_forms(to.0, to.1))
  for link in ["-", " - ", "—", " to "] {
    for i, (start, pause) in starts {
      (first, last) = ("{start}{pause}1849", "{ends[i].0}{pause}1850")
      expect_allowed([1849, 1850], "{start}{link}{last}")
      expect_allowed([1849, 1850], "{first}{link}{ends[i].0}")
    }
  }
}

test "other ways to run over the new year keep both years too" {
  date = each(
    "28-3 Jan 1850",
    "28.-3.1.1850",
    "Dec 28-3, 1849",
    "28 Dec-3.1.1850",
    "12-1.1850",
    "11-2/1850",
    "1849-12-28/01-03",
    "1849.12.28-1.3",
    "winter 1850",
    "winter 1849",
    "autumn-spring 1850",
    "Dec 1849 - Jan",
  )
  expect_allowed([1849, 1850], date)
}

test "a dash that's within one year, or only parts a place from its date, makes no span" {
  for date in full_dates[..] + [
    "12-6-@", "12-Jun-@", "6-@", "@-12-06", "@-12", "@.vi.14", "@, 14 June", "@-00-00", "mid-@",
    "12-14.vi.@", "12-14/6/@", "28-3 June @", "5.6.-3.7.@", "May-June @", "early to mid @",
    "-.vi.@", "--.6.@", "@.",
  ] {
    text = written(date, 1854)
    expect (
      text,
      finding_for("the mill", equator, as_written, date: text).question.collected.in_words(),
    ) == (text, "1854")
  }

  for date in full_dates {
    for pattern in [
      "@ - #",
      "@-#",
      "@—#",
      "@.—#",
      "@ -- #",
      "# - @",
      "#. - @",
      "(@) - #",
      "@ - # - coll. Smith",
    ] {
      wording = filled(pattern, "the mill", written(date, 1854))
      expect (wording, finding_for(wording, equator, as_written).question.collected.in_words())
        == (wording, "1854")
    }
  }
}

test "a span with both ends in full is read whole in the wording" {
  for date in full_dates {
    for link in ["-", " - ", "—"] {
      wording = "the mill, {written(date, 1854)}{link}{written(date, 1856)}"
      expect (wording, finding_for(wording, equator, as_written).question.collected.in_words())
        == (wording, "1854–1856")
    }
  }
}
