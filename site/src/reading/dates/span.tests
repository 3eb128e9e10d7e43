import ../../helpers { one_of }
import ./in_wording { has_stray_word }

fn read(date: Str) -> Text { years_of(date)?.in_words() else "no year" }

test "a single day gives its year" {
  date = each(
    "1887",
    "12 June 1887",
    "June 12th, 1887",
    "12.vi.1887",
    "12/6/1887",
    "1887-06-12",
    "1887-06",
  )
  expect read(date) == "1887"
}

expect read("1885-1890") == "1885–1890"
expect read("1887–89") == "1887–1889"
expect read("1901-05 (June)") == "1901–1905"
expect read("1901-05-12") == "1901"
expect read("12 June 1901 - 15 June 1901") == "1901"
expect read("1887/8") == "1887–1888"
expect read("1899-01") == "1899–1901"
expect read("1880s") == "1880–1889"
expect read("1870s-80s") == "1870–1889"
expect read("the 1800's") == "1800–1899"
expect read("c. 1890") == "1880–1900"
expect read("before 1900") == "until 1900"
expect read("before c. 1900") == "until 1910"
expect read("after 1900") == "from 1900"
expect read("1860-") == "from 1860"
expect read("1860 on") == "from 1860"
expect read("-1905") == "until 1905"
expect read("to June 1905") == "until 1905"
expect read("after 1860, before 1905") == "1860–1905"
expect read("28.12.-3.1.1903") == "1902–1904"

test "a date that's doubtful, or has no century, gives no year" {
  expect read(each("", "12/6/87", "1887?", "June", "not before 1900", "No. 1887", "9999"))
    == "no year"
}

test "a date with a number that may be another year gives no year" {
  date = each("1866-67-68", "1895-902", "June 1901 - May 03", "1910s-early 20s", "1901 or 02 or 03")
  expect read(date) == "no year"
}

test "any words can be tried as a date" (date: Text, year: u16, end: u8) {
  _ = years_of(date)
  _ = years_of("c. {year}-{end}s")
}

const scraps = [
  "1887", "1905", "12", "3", "00", "28.12", "1/2", "June", "vi", "winter", "-", "–", "—", ".", "..",
  ",", " ", "'", "to", "or", "on", "before", "after", "s", "rd", "±", "collected", "(",
]

test "any run of a date's words can be tried as one" (picks: List<u8>) {
  date = picks.map(pick => one_of(scraps, pick)).join(each("", " "))
  _ = years_of(date)
  _ = has_stray_word(tokens_of(date), true)
}
