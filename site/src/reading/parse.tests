import ../helpers { equator, one_of }
import ./parse_helpers { Picks, has_unread, marked }

test "a full label is sorted into its parts" {
  wording = "Wessex: damp woods 3 mi. N of the mill, alt. 300 ft. June 12, 1887. Coll. J. Smith"
  expect marked(wording) == [
    "clause 0: Wessex", "aside: damp woods", "clause 1: 3 mi. N of the mill", "aside: alt. 300 ft",
    "date: June 12", "date: 1887", "aside: Coll. J. Smith",
  ]
}

test "two measured clauses may be joined by and" {
  expect marked("2 mi from Ashby and 5 mi W of Newton")
    == ["clause 0: 2 mi from Ashby", "clause 1: and 5 mi W of Newton"]
  expect has_unread("near Ashby and near Newton")
  expect has_unread("near Ashby and on Adams")
}

test "a name that sounds like a direction or a distance is still a name" {
  parsed = parse(each("North Adams", "Three Mile Cross"), [], equator)
  expect parsed.clauses.map(clause => clause.relation) == [:at]
}

test "words that might move the place are never passed over" {
  expect has_unread(
    each(
      "Ashby, upstream",
      "Ashby?",
      "Ashby woods",
      "not near Ashby",
      "Ashby, 3 m.",
      "Ashby, 3 versts N",
      "Ashby, Wessex, 3 mi N",
      "3 mi N of Ashby, then 2 mi W",
      "Ashby, coll. farther on",
      "Ashby Newton",
      "Ashby, Oak Wood",
      "Ashby, up the river",
      "centre of Ashby, up the river",
      "near Ashby on the road to Newton",
      "Ashby, 300 m along the road",
    )
  )
}

test "a rewording stands in for an unread phrase, or sets it aside" {
  rewordings = [
    Rewording { phrase: "Ashbey", meaning: "Ashby" },
    Rewording { phrase: "England", meaning: "" },
  ]
  expect marked("Ashbey, 3 mi N, England")
    == ["unread: Ashbey", "unread: 3 mi N", "unread: England"]
  expect marked("Ashbey, 3 mi N, England", rewordings)
    == ["clause 0: Ashbey", "clause 0: 3 mi N", "aside: England"]
}

test "a rewording that can't be read leaves its phrase unread" {
  expect marked("Ashbey", [Rewording { phrase: "Ashbey", meaning: "Ashbey" }]) == ["unread: Ashbey"]
}

test "a rewording can't choose among the landmarks of a name that was read" {
  parsed =
    parse("near the mill", [Rewording { phrase: "near the mill", meaning: "Far Mill" }], equator)
  expect parsed.rewordings.is_empty() and parsed.clauses[0].names[0].candidates.size == 2
}

const vocabulary = [
  "Ashby", "the", "mill", "3", "1/2", "mi", "m", "N", "E", "of", "and", "between", "near", "by",
  "road", "to", "in", "woods", "1887", "June", ",", ":", "-", "alt", "coll", "toward", "Ashbey",
  "é",
]

test "every word of any label is accounted for" (picks: List<u8>) {
  wording = picks.map(pick => one_of(vocabulary, pick)).join(" ")
  parsed = parse(wording, [Rewording { phrase: "Ashbey", meaning: "Ashby, 2 mi N" }], equator)
  for token in tokens_of(wording) {
    is_in_a_part = parsed.parts.any(part => part.start <= token.start and token.end <= part.end)
    expect token.kind == :pause or is_in_a_part
  }
}

test "the capitals of a rewording count, and not those of the phrase that it replaces" {
  expect marked("Ashby, oke wood", [Rewording { phrase: "oke wood", meaning: "Oak Wood" }])
    == ["clause 0: Ashby", "unread: oke wood"]
  expect marked("Ashby, Damp wods", [Rewording { phrase: "Damp wods", meaning: "damp woods" }])
    == ["clause 0: Ashby", "aside: Damp wods"]
}

const cased_words = ["Oak", "oak", "Wood", "wood", "in", "coll", "J.", "Smith", "smith", "Ashby"]

test "a rewording is read just as it would be on the label" (picks: Picks) {
  meaning = picks.map(pick => one_of(cased_words, pick)).join(" ")
  phrase = each("smudge", "Smudge", "SMUDGE")
  if picks.is_empty() { return }

  reworded_roles = parse(phrase, [Rewording { phrase, meaning }], equator).parts.map(it => it.role)
  expect (meaning, reworded_roles)
    == (meaning, parse(meaning, [], equator).parts.map(it => it.role))
}
