import ../helpers { finding_for }
import ./tokens { tokens_of }

// Gives the least, the most, the step of the most, and the unit, if all the words are read.
fn read(words: Str) -> (F64, F64, F64, Unit)? {
  tokens = tokens_of(words)
  var cursor = Cursor { tokens }
  distance = try read_distance(edit cursor)
  if not cursor.rest().is_empty() { return none }
  (
    distance.least.value.round_to(6),
    distance.most.value.round_to(6),
    distance.most.step.round_to(6),
    distance.unit,
  )
}

expect read("three miles") == (3.0, 3.0, 1.0, :mile)
expect read("3mi.") == (3.0, 3.0, 1.0, :mile)
expect read("a mile") == (1.0, 1.0, 1.0, :mile)
expect read("twenty-five km") == (25.0, 25.0, 1.0, :kilometre)
expect read("two hundred and fifty yards") == (250.0, 250.0, 1.0, :yard)
expect read("1,200 ft") == (1200.0, 1200.0, 1.0, :foot)
expect read("3 m.") == (3.0, 3.0, 1.0, :bare_m)

expect read("half a mile") == (0.5, 0.5, 0.5, :mile)
expect read("three quarters of a mile") == (0.75, 0.75, 0.25, :mile)
expect read("three-quarter mile") == (0.75, 0.75, 0.25, :mile)
expect read("a mile and a half") == (1.5, 1.5, 0.5, :mile)
expect read("two and a half leagues") == (2.5, 2.5, 0.5, :league)
expect read("2¼ mi") == (2.25, 2.25, 0.25, :mile)
expect read("1-1/2 mi") == (1.5, 1.5, 0.5, :mile)

expect read("3.2 km") == (3.2, 3.2, 0.1, :kilometre)
expect read("3.0 km") == (3.0, 3.0, 0.1, :kilometre)
expect read("1,5 km") == (1.5, 1.5, 0.5, :kilometre)
expect read("0,750 km") == (0.75, 0.75, 0.001, :kilometre)
expect read(".25 mi") == (0.25, 0.25, 0.25, :mile)

expect read("3-4 miles") == (3.0, 4.0, 1.0, :mile)
expect read("about two or three furlongs") == (2.0, 3.0, 1.0, :furlong)
expect read("a few rods") == (2.0, 9.0, 1.0, :rod)

test "what isn't a distance is left unread" {
  words = each(
    "3",
    "miles",
    "3 versts",
    "4-3 miles",
    "two half miles",
    "0 miles",
    "1/0 mi",
    "1.2.3 km",
    "12345678901234567890 km",
  )
  expect read(words) is none
}

test "a distance is rough only if it says so" {
  (words, is_rough) = each(("ca. 3 mi", true), ("a mile or so", true), ("3 mi", false))
  tokens = tokens_of(words)
  var cursor = Cursor { tokens }
  expect read_distance(edit cursor)?.is_rough == is_rough
}

test "a distance that starts with a point isn't read as ten times as far" {
  expect finding_for("Ashcombe", evidence: ".5 mi N").georeference()?.radius == 1548
  wording = each("Ashcombe, .5 mi N", "Ashcombe,.5 mi N", "[.5 mi N of Ashcombe]")
  expect finding_for(wording).georeference()?.radius == 1548
}
