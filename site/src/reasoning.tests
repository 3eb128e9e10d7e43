import ./assumptions { Assumptions }
import ./atlas { PlaceCell }
import ./geometry/globe { Decimals }
import ./georeference { examine }
import ./helpers { equator, finding_for, specimen_of }
import ./reading/parse { Rewording }

fn told_of(specimen: Specimen) -> List<Text> {
  steps = reasoning(specimen, examine(specimen, equator, Assumptions {}))
  steps.map(step => "{step.title}: {step.sentences.join(" ")}")
}

fn told(wording: Str, date: Str = "") -> List<Text> { told_of(specimen_of(wording, date: date)) }

test "an offset is explained from its name to its numbers" {
  steps = told("three miles north of the mill, in damp woods", date: "1850")
  expect steps[..3] == [
    "Date: Collected: 1850.",
    "“three miles north of the mill”: “the mill” matches 2 landmarks. "
      + "The date rules out Far Mill (named so from 1880). "
      + "It's Ashby Mill, which reaches 50 m from its listed position. "
      + "The distance, before it was rounded, was 2.5 to 3.5 miles. "
      + "Allowing 10% for misjudging, that's 3.62 km to 6.2 km in a straight line. "
      + "N reaches 45° to each side.",
    "Other words: No limit on the place is taken from “in damp woods”.",
  ]
  expect steps[3].starts_with("Result: A circle of radius 4,43")
}

test "it says which clause settled a name, or that none did" {
  expect told("near Newton, 7 mi E of Ashby")[1]
    .contains("The other clauses rule out Newton (0.500, 0.500). It's Newton (0.000, 0.100),")
  expect told("near the mill")[1].contains("It could be Ashby Mill or Far Mill.")
}

test "it says when two dates disagree too much to use" {
  expect told("the mill, 1850", date: "1890?")[0]
    == "Date: Its dates disagree, so a name may be from any time."
}

test "it says why a label is unresolved" {
  (wording, why) = each(
    (
      "near the mill",
      "The label fits 2 choices of landmark, and neither its date nor another clause settles which.",
    ),
    ("the mill, 1700", "No landmark in the table had that name at that date."),
    (
      "near Ashby, near Adams",
      "No place fits all of the clauses at once, under these assumptions.",
    ),
    ("Ashby, upstream", "“upstream” couldn't be read, and might change the place."),
    ("damp woods", "The label names no landmark."),
    ("3000 mi N of Ashby", "The place could be anywhere for over 2,000 km."),
    ("Adams: 3000 mi N of Newton", "The place could be anywhere for over 2,000 km."),
  )
  expect told(wording).last() == "Result: {why}"
}

test "it points out what a reader might not expect" {
  (wording, remark) = each(
    ("3 mi from Ashby", "The center itself is outside that area"),
    ("3 m. N of Ashby", "2.5 to 3.5 metres or miles"),
    ("a league N of Ashby", "One of those was 3.25 km to 6.69 km"),
    ("3 mi N of Ashby by road", "the straight line may be 40% shorter"),
    (
      "Ashby, 3 mi N of the village",
      "The name only says which landmark “3 mi N of the village” is reckoned from, so it doesn't narrow the area.",
    ),
    ("Wessex: 3 mi N of Ashby", "may only say where the landmark of “3 mi N of Ashby” is"),
  )
  expect told(wording).any(step => step.contains(remark))
  expect not told("3 mi N of Ashby").any(step => step.contains(remark))
}

test "an unresolved label says as much as is known about whether its name narrows the area" {
  (wording, ending) = each(
    (
      "Newton, 1 mi N of Newton",
      "The name only says which landmark “1 mi N of Newton” is reckoned from, so it doesn't narrow the area.",
    ),
    (
      "the village, within 7 mi of Ashby",
      "If “within 7 mi of Ashby” is reckoned from this same landmark, the name doesn't narrow the area. Otherwise the place may be anywhere in it.",
    ),
    (
      "Ashby, 1 mi N of the village, upstream",
      "the name doesn't narrow the area. Otherwise the place may be anywhere in it.",
    ),
    (
      "Ashby, 1 mi N of the village, near Adams",
      "the name doesn't narrow the area. Otherwise the place may be anywhere in it.",
    ),
    ("Ashby, 1 mi N of Adams", "from its listed position. The place may be anywhere in it."),
  )
  expect told(wording)[1].ends_with(ending)
}

test "what the curator changed is on record" {
  var specimen = specimen_of("Ashbey, England", evidence: "near Mill Pond")
  specimen.rewordings = [
    Rewording { phrase: "Ashbey", meaning: "Ashby" },
    Rewording { phrase: "England", meaning: "" },
  ]
  expect told_of(specimen)[0]
    == "From the curator: “Ashbey” is read as “Ashby”. “England” is set aside. "
      + "“near Mill Pond” is added, and isn't on the label."
}

// St Mary's is 3.3 km south of Ashby, and Far Mill is 55 km north.
test "it says that a name may only say whose landmark is meant, whether or not that's settled" {
  sure = "The name may only say whose landmark “@” is reckoned from, so it doesn't narrow the area."
  unsure = "If “@” is reckoned from a smaller landmark, the name may only say whose that is, and doesn't narrow the area."
  (name, clause, remark) = each(
    ("Ashby", "2 mi N of the church", sure),
    ("Adams", "within 50 mi of the mill", sure),
    ("Ashby", "2 mi S of the church", unsure),
  )
  expect told("{name}, {clause}")[1].ends_with(
    remark.replace("@", clause)
      + " It rules out a landmark that's over 1.5 km from its edge, if that clause then misses it too."
  )
}

fn told_in(county: Str, wording: Str) -> List<Text> {
  places: List<PlaceCell> = [PlaceCell { heading: "County", kind: "County", text: county }]
  told_of(specimen_of(wording, places: places))
}

test "it says what a place cell did" {
  (wording, did) = each(
    ("near Ashby", "It rules out no choice of landmarks, and doesn't narrow the area."),
    (
      "near the mill",
      "It rules out Far Mill, where neither the area nor a smaller landmark touches it. It doesn't narrow the area.",
    ),
    (
      "between Adams and North Adams",
      "It rules out Adams with North Adams, where neither the area nor a smaller landmark touches it. It doesn't narrow the area.",
    ),
    (
      "3000 mi N of Adams",
      "It rules out no choice of landmarks, and doesn't narrow the area. It can't rule out a choice that's too wide.",
    ),
    ("Adams, upstream", "It isn't tried while some words are unread."),
    ("near Newton, ".repeat(10), "It isn't tried, since there are too many choices."),
  )
  expect told_in("Wessex", wording).has("County “Wessex”: It matches Wessex. {did}")
}

test "it says when a place cell matches nothing" {
  expect told_in("Ashby", "near the mill")[2..] == [
    "County “Ashby”: It matches no county, so it settles nothing.",
    "Result: The label fits 2 choices of landmark, and no date, clause or place column settles which.",
  ]
}

test "a place cell and the clauses aren't blamed for each other's work" {
  expect told_in("Wessex", "near the mill")[1]
    .contains("landmarks. A place column rules out Far Mill. It's Ashby Mill,")
  expect told_in("Wessex", "near the mill, near Ashby")[1]
    .contains("landmarks. The other clauses rule out Far Mill. It's Ashby Mill,")
  expect told_in("Wessex", "near Adams, near North Adams").last()
    == "Result: No place fits all of the clauses at once, under these assumptions."
}

test "it says when only a place is known" {
  expect told_in("Wessex", "in damp woods")[1..3] == [
    "County “Wessex”: The label gives no locality, so only this is known. It's the smallest place in its row. "
      + "“Wessex” matches 1 landmark. It's Wessex, which reaches 4 km from its listed position. "
      + "The place may be anywhere in it.",
    "Other words: No limit on the place is taken from “in damp woods”.",
  ]
}

fn result_with(decimals: Decimals, wording: Str) -> List<Text> {
  steps = reasoning(specimen_of(wording), finding_for(wording, equator, decimals: decimals))
  steps[steps.size - 1].sentences
}

// Ashby Mill reaches 50 m, and is 221 m north of the equator.
test "a center that's moved by rounding is told of, and so is its leaving the area" {
  expect result_with(2, "Ashby Mill") == [
    "A circle of radius 272 m round 0.00, 0.00 holds all of the possible area.",
    "Rounding the center to 2 decimals moves it, which adds 221 m to the radius.",
    "The center itself is outside that area, so the specimen isn't from there.",
  ]
  expect result_with(2, "near Ashby Mill")[1..]
    == ["Rounding the center to 2 decimals moves it, which adds 221 m to the radius."]
  expect result_with(3, "Ashby Mill")
    == ["A circle of radius 51 m round 0.002, 0.000 holds all of the possible area."]
}
