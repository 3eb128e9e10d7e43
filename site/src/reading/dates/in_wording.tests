import ../../helpers { equator, finding_for, one_of }
import ../parse { Rewording, parse }
import ../parse_helpers { Typing, clause_forms, has_unread, typed, unread_in }

test "two dates on a label give all the years between them" {
  wording = each("Ashby, 1887; May 1892", "Ashby, 1892; May 3, 1887")
  expect parse(wording, [], equator).dated.years == Years { first: 1887, last: 1892 }
}

test "a dash beside a reworded date still leaves it open" {
  rewordings = [Rewording { phrase: "l860", meaning: "1860" }]
  expect parse("Ashby, l860-", rewordings, equator).dated.years == Years { first: 1860 }
  expect parse("Ashby, -l860", rewordings, equator).dated.years == Years { last: 1860 }
}

test "a distance and a direction aren't swallowed by the date after them" {
  expect finding_for("Ashcombe 2 S 1850").status() == :unread
}

test "a road before a date isn't taken for the place that it's named after" {
  (wording, phrase) = each(
    ("Cold Ford Rd. 12.vi.1921", "Cold Ford Rd. 12.vi.1921"),
    ("Near Cold Ford Rd. June 12, 1921", "Near Cold Ford Rd. June 12"),
    ("1 mi N of Ashcombe Rd. 1887", "1 mi N of Ashcombe Rd. 1887"),
    ("Fernley St. 12 June 1887", "Fernley St. 12 June 1887"),
  )
  expect finding_for(wording).status() == :unread and unread_in(wording) == [phrase]
}

test "the ending of a day is still part of its date" {
  wording = each("Cold Ford, 3rd June 1887", "Cold Ford, 21st June 1887")
  expect finding_for(wording).georeference()?.radius == 37
}

// Each has its day and its month, so no more words could belong to it.
const complete_dates = [
  "12.vi.1920", "12 June 1880", "June 12, 1921", "3rd June 1887", "June 21st, 1887", "12/6/1850",
  "12-vi-1921", "1887-06-12", "21 st June 1887", "the 2nd of May 1890",
]

// These are said of places, and are in dates too.
const double_words = [
  "Rd.", "St.", "rd", "ST", "ND", "S", "Spring", "Fall", "X", "March", "to March", "2",
]

test "no word of a locality is lost to a date beside it" (picks: (u8, u8, u8), typing: Typing) {
  locality = one_of(clause_forms, picks.0).0
  (word, date) = (one_of(double_words, picks.1), one_of(complete_dates, picks.2))
  for wording in ["{locality} {word} {date}", "{locality}, {date} {word}"] {
    // A month may be where a span ends, and "2 June 12" or "1921 X" is a date of its own.
    is_date = wording.ends_with("to March")
      or (date.has(',')
        and (word == "2"
          or (wording.ends_with(word) and word is "Spring" | "Fall" | "X" | "March")))
    if is_date { continue }
    expect (wording, has_unread(typed(wording, typing))) == (wording, true)
  }

  for pause in [" ", ", ", " - "] {
    wording = typed("{locality}{pause}{date}", typing)
    expect (wording, has_unread(wording)) == (wording, false)
  }
}

test "a word that could end a name isn't lost to a year, unless a pause gives it to the date" {
  for word in ["Rd.", "St.", "Spring", "spring", "Fall", "to March"] {
    for date in ["1887", "c. 1887", "June 12"] { expect has_unread("Ashby {word} {date}") }
  }

  for date in [", Spring 1887", " in the fall of 1887", " March 1887", ", 1880's", " 1880S"] {
    expect not has_unread("Ashby{date}")
  }
}
