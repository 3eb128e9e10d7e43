// Tries evidence beside a label. How it goes with an offset is tried in reading/offsets.tests.
import ./georeference { examine }
import ./helpers { as_written, circle_of, equator, one_of, record_for, specimen_of }
import ./reading/parse { Rewording, Parsed }

// Whole phrases, and pieces that would be read another way beside the right neighbor.
const scraps = [
  "Ashby", "Newton", "near the mill", "1 mi S", "2 mi E", "4 mi E of Ashby", "2 mi from Adams",
  "toward Newton", "of Adams", "vicinity", "by road", "by air", "on the road to Adams",
  "up the river", "before June 12", "1850", "Wessex:", "ruin", "St. Mary's", "upstream", "Ashbey",
]

type Scraps = List<u8> where it.size <= 3

fn made_of(picks: Scraps) -> Text { picks.map(pick => one_of(scraps, pick)).join(", ") }

fn reading_of(wording: Str, evidence: Str) -> Parsed {
  var specimen = specimen_of(wording, evidence: evidence)
  specimen.rewordings = [Rewording { phrase: "Ashbey", meaning: "Ashby" }]
  examine(specimen, equator, as_written).question.parsed
}

test "no evidence changes how a label's own words are read" (picks: (Scraps, Scraps)) {
  (wording, evidence) = (made_of(picks.0), made_of(picks.1))
  (alone, beside) = (reading_of(wording, ""), reading_of(wording, evidence))
  own_parts = beside.parts.filter(part => part.start < wording.size)
  expect (wording, evidence, own_parts) == (wording, evidence, alone.parts)
  expect beside.clauses[..alone.clauses.size] == alone.clauses
  expect beside.run_ons.filter(index => index < alone.clauses.size) == alone.run_ons
}

test "evidence still chooses a landmark, narrows the area and gives a date" {
  (wording, evidence, plain) = each(
    ("Near the mill", "1850", "Near Tucker's Mill"),
    ("Newton", "in Wyke", "Wyke: Newton"),
    ("Wyke: Newton", "1 mi S", "Wyke: 1 mi S of Newton"),
    ("3 mi from Ashcombe", "north of Ashcombe", "3 mi from Ashcombe; north of Ashcombe"),
    ("near Wyke", "Newton, 1 mi S", "near Wyke; 1 mi S of Newton"),
  )
  found = circle_of(record_for(wording, evidence: evidence))
  expect found.2 is not none and found == circle_of(record_for(plain))
}

test "evidence that only makes sense as more of the label's words is unread" {
  (wording, evidence) = each(
    ("3 mi N of Ashcombe", "by road"),
    ("3 mi N of Ashcombe", "by air"),
    ("3 mi from Ashcombe", "toward Fernley"),
    ("Ashcombe, 3 mi N", "2 mi E"),
    ("Cold Ford", "up the river, within 10 miles of Fernley"),
  )
  expect record_for(wording, evidence: evidence).status == "Unread words"
}

test "a date in evidence is joined to the label's, and unsettles it if they disagree" {
  tuckers = circle_of(record_for("Near Tucker's Mill"))
  expect tuckers.2 == 1567
  expect circle_of(record_for("Near the mill, 1854", evidence: each("1860", "May 54"))) == tuckers
  expect record_for("Near the mill, 1854", evidence: each("1905", "May 87")).status == "Ambiguous"
}

test "a road on the label lets the evidence's distances wind, unless they're by air" {
  (label, legs) = ("Within 20 miles of Fernley", "3 mi N, 2 mi E of Ashcombe")
  expect circle_of(record_for("{label} by road", evidence: legs)) == (52.337596, -2.857974, 3170)
  expect circle_of(record_for(label, evidence: legs)) == (52.344101, -2.851592, 2336)
  expect circle_of(record_for("{label} by road", evidence: "{legs} by air"))
    == (52.344101, -2.851592, 2336)
}
