import ../helpers { equator, gazetteer_of, one_of }
import ./clauses { Route }
import ./parse_helpers { Picks, Typing, clause_forms, has_unread, marked, typed }
import ./phrases { Role }

test "a full label is sorted into its parts" {
  wording = "Wessex: damp woods 3 mi. N of the mill, alt. 300 ft. June 12, 1887. Coll. J. Smith"
  expect marked(wording) == [
    "clause 0: Wessex", "aside: damp woods", "clause 1: 3 mi. N of the mill", "aside: alt. 300 ft",
    "date: June 12", "date: 1887", "aside: Coll. J. Smith",
  ]
}

test "an offset may come after its name" {
  parsed = parse(
    each("Ashby, 3 mi N", "Ashby 3 mi N", "Ashby: 3 mi N", "Wessex: Ashby (3 mi N)"),
    [],
    equator,
  )
  expect parsed.parts.all(part => part.role is :clause(_))
  expect parsed.clauses.last() is some(Clause { relation: :offset(_), .. })
}

test "two measured clauses may be joined by and" {
  expect marked("2 mi from Ashby and 5 mi W of Newton")
    == ["clause 0: 2 mi from Ashby", "clause 1: and 5 mi W of Newton"]
  expect has_unread("near Ashby and near Newton")
  expect has_unread("near Ashby and on Adams")
}

test "a name that sounds like a direction or a distance is still a name" {
  parsed = parse(each("North Adams", "Three Mile Cross"), [], equator)
  expect parsed.clauses.map(clause => clause.relation) == [:at]
}

test "a route applies to the distance, wherever it's written" {
  (wording, route) = each(
    ("3 mi N of Ashby", Route.unsaid),
    ("3 mi N of Ashby (by air)", Route.straight),
    ("3 mi N of Ashby along the river", Route.winding),
    ("on the road to Newton, 3 mi from Ashby", Route.winding),
  )
  expect parse(wording, [], equator).clauses.map(clause => clause.route) == [route]
}

test "words that might move the place are never passed over" {
  expect has_unread(
    each(
      "Ashby, upstream",
      "Ashby?",
      "Ashby woods",
      "not near Ashby",
      "Ashby, 3 m.",
      "Ashby, 3 versts N",
      "Ashby, Wessex, 3 mi N",
      "3 mi N of Ashby, then 2 mi W",
      "Ashby, coll. farther on",
      "Ashby Newton",
      "Ashby, Oak Wood",
      "Ashby, up the river",
      "centre of Ashby, up the river",
      "near Ashby on the road to Newton",
      "Ashby, 300 m along the road",
    )
  )
}

test "a correction rewords an unread phrase, or sets it aside" {
  corrections = [
    Correction { phrase: "Ashbey", meaning: "Ashby" },
    Correction { phrase: "England", meaning: "" },
  ]
  expect marked("Ashbey, 3 mi N, England")
    == ["unread: Ashbey", "unread: 3 mi N", "unread: England"]
  expect marked("Ashbey, 3 mi N, England", corrections)
    == ["clause 0: Ashbey", "clause 0: 3 mi N", "aside: England"]
}

test "a correction that can't be read leaves its phrase unread" {
  expect marked("Ashbey", [Correction { phrase: "Ashbey", meaning: "Ashbey" }])
    == ["unread: Ashbey"]
}

test "a correction can't choose among the landmarks of a name that was read" {
  parsed =
    parse("near the mill", [Correction { phrase: "near the mill", meaning: "Far Mill" }], equator)
  expect parsed.corrected.is_empty() and parsed.clauses[0].names[0].candidates.size == 2
}

const vocabulary = [
  "Ashby", "the", "mill", "3", "1/2", "mi", "m", "N", "E", "of", "and", "between", "near", "by",
  "road", "to", "in", "woods", "1887", "June", ",", ":", "-", "alt", "coll", "toward", "Ashbey",
  "é",
]

test "every word of any label is accounted for" (picks: List<u8>) {
  wording = picks.map(pick => one_of(vocabulary, pick)).join(" ")
  parsed = parse(wording, [Correction { phrase: "Ashbey", meaning: "Ashby, 2 mi N" }], equator)
  for token in tokens_of(wording) {
    is_in_a_part = parsed.parts.any(part => part.start <= token.start and token.end <= part.end)
    expect token.kind == :pause or is_in_a_part
  }
}

test "the capitals of a rewording count, and not those of the phrase that it replaces" {
  expect marked("Ashby, oke wood", [Correction { phrase: "oke wood", meaning: "Oak Wood" }])
    == ["clause 0: Ashby", "unread: oke wood"]
  expect marked("Ashby, Damp wods", [Correction { phrase: "Damp wods", meaning: "damp woods" }])
    == ["clause 0: Ashby", "aside: Damp wods"]
}

const cased_words = ["Oak", "oak", "Wood", "wood", "in", "coll", "J.", "Smith", "smith", "Ashby"]

test "a rewording is read just as it would be on the label" (picks: Picks) {
  meaning = picks.map(pick => one_of(cased_words, pick)).join(" ")
  phrase = each("smudge", "Smudge", "SMUDGE")
  if picks.is_empty() { return }

  reworded_roles = parse(phrase, [Correction { phrase, meaning }], equator).parts.map(it => it.role)
  expect (meaning, reworded_roles)
    == (meaning, parse(meaning, [], equator).parts.map(it => it.role))
}

test "words that move the place aren't passed over as a collector, however they're typed" (
  typing: Typing,
) {
  for opening in ["coll.", "leg.", "collected by", "coll. J. Smith", "coll. J. Smith and"] {
    for words in [
      "two miles north",
      "a mile off",
      "a mile N",
      "two m. N.",
      "north of Adams",
      "N. of Adams",
      "near Adams",
      "between Ashby and Adams",
      "a league from Adams",
      "farther south",
      "upstream",
      "below the mill",
      "at Adams",
    ] {
      wording = typed("Ashby, {opening} {words}", typing)
      last = marked(wording).last() else panic("it has parts")
      expect (wording, last.starts_with("aside")) == (wording, false)
    }
  }
}

test "a collector's name is passed over, however it's typed" (typing: Typing) {
  name = each("J. Smith", "J. W. West", "A. Gray & E. Marsh", "J. O'Neill")
  expect marked(typed("Ashby, coll. {name}", typing)).map(part => part.cut(':').0.first_chars(6))
    == ["clause", "aside"]
  expect not has_unread("Ashby, coll. John Smith and Mary Jones")
}

test "an offset after two names is unread, even if the first follows “at”" {
  expect marked("at Newton, Wessex, 1 mi N").last() == "unread: 1 mi N"
}

test "an offset that follows names is only read if there's just one since the last colon" (
  picks: Picks,
  has_heading: Bool,
) {
  forms = ["Ashby", "at Newton", "in Adams", "near Ashby", "the mill", "north end of Adams"]
  names = picks.map(pick => Text(one_of(forms, pick))) + ["Wessex"]
  wording = "{if has_heading { "in Adams: " } else { "" }}{names.join(", ")}, 1 mi N"
  expect (wording, has_unread(wording)) == (wording, names.size > 1)
}

type NamePicks = List<u8> where 1 <= it.size <= 3

fn capitalized_name(picks: NamePicks) -> Text {
  words = ["Yonder", "Fields", "Marsh", "Wood", "E.", "St.", "John's"]
  picks.map(pick => one_of(words, pick)).join(" ")
}

test "a collector is passed over unless the whole name is one of a landmark's" (
  names: (NamePicks, NamePicks, NamePicks),
) {
  (name, other_name) = (capitalized_name(names.0), capitalized_name(names.1))
  table = gazetteer_of("name,other names,lat,lon,size\nAshby,,0,0,500\n{name},{other_name},1,1,10")
  for opening in ["coll.", "leg.", "legit", "collector", "collected by"] {
    for words in [name, other_name, capitalized_name(names.2), "J. {name}", "{name} Smith"] {
      wording = "Ashby, {opening} {words}, 1887"
      role: Role = if words == name or words == other_name { :unread } else { :aside }
      expect (wording, parse(wording, [], table).parts[1].role) == (wording, role)
    }
  }
}

test "a way that leads off is unread just if the last clause before it has no distance" (
  picks: Picks,
) {
  before = picks.map(pick => one_of(clause_forms, pick))
  leads_off = before.last()?.1 == false
  for between in ["", "in damp woods, 1887, "] {
    opening = before.map(it => "{it.0}, ").join("") + between
    for way in ["up the river", "Down stream", "along the road to Newton"] {
      wording = "{opening}{way}, 9 mi from Wessex"
      unread = parse(wording, [], equator).unread_phrases(wording).join("|")
      expect (wording, unread) == (wording, if leads_off { way } else { "" })
    }

    for way in ["by road,", "on the road to Newton,", "up the river"] {
      expect not has_unread("{opening}{way} 9 mi from Wessex")
    }
  }
}

test "a way between a name and its offset is the way that was measured" {
  expect marked("Ashby, up the river, 3 mi N")
    == ["clause 0: Ashby", "route: up the river", "clause 0: 3 mi N"]
}

// What each clause says of which names, or none if some words are unread.
fn clauses_in(wording: Str, table: Gazetteer) -> List<(Relation, Route, List<Text>)>? {
  parsed = parse(wording, [], table)
  if parsed.parts.any(part => part.role == :unread) { return none }
  parsed.clauses.map(
    it => (it.relation, it.route, it.names.map(name => Text(wording[name.start..name.end])))
  )
}

const divisions = [
  "Marl Co.", "MARL COUNTY", "Co. Wick", "County of Ayr", "Wyke Parish", "Elm Twp", "Marlshire",
  "Orange Free State", "Cape Province", "Holt (parish)",
]

// Some have a word like "county", but aren't called one.
const other_places = ["Ashby", "Wyke", "County Bridge", "Parish Church", "the mill"]

const divided = gazetteer_of(
  "name,lat,lon,size"
    + (divisions[..] + other_places[..4] + ["Old Mill"]).map(name => "\n{name},0,0,500").join("")
)

const offset_forms = [
  "3 mi. N.", "3 mi N", "half a mile S.S.W.", "about 2-3 km east", "2 mi N, 1 mi E",
  "3 mi by road W", "3 mi W (by air)",
]

test "an offset with no “of” never passes from the name before it to a county after it" (
  picks: (u8, u8, u8, u8),
) {
  (name, offset) = (one_of(other_places, picks.0), one_of(offset_forms, picks.1))
  (county, other) = (one_of(divisions, picks.2), one_of(divisions, picks.3))
  for pause in [", ", " ", ": ", "; ", ", 1887, "] {
    for heading in ["", "{other}: "] {
      wording = "{heading}{name}{pause}{offset} {county}"
      plain = clauses_in("{heading}{offset} of {name}, {county}", divided)
      expect plain is not none and (wording, clauses_in(wording, divided)) == (wording, plain)
    }

    // Nothing says that it's measured from any of these.
    for opening in [other, "near {name}", "{other}, {name}", "1 mi E of {name}"] {
      wording = "{opening}{pause}{offset} {county}"
      expect (wording, clauses_in(wording, divided)) == (wording, none)
    }
  }
}

test "any other offset is measured from the name after it" (picks: (u8, u8, u8, u8)) {
  (name, offset) = (one_of(other_places, picks.0), one_of(offset_forms, picks.1))
  (county, other) = (one_of(divisions, picks.2), one_of(other_places, picks.3))
  for (before, after) in [
    ("{county}, ", name),
    ("{other}, ", name),
    ("", county),
    ("{name}, ", "of {county}"),
    ("{name}, ", "from {county}"),
  ] {
    wording = "{before}{offset} {after}"
    last = clauses_in(wording, divided)?.last()
    expect (wording, last) == (wording, clauses_in("{offset} {after}", divided)?.last())
    expect last is some((:offset(_) | :square(_, _), _, _))
  }
}

test "an offset after a name is read the same whatever follows a semicolon or a bracket" (
  picks: (u8, u8, u8),
) {
  (name, offset) = (one_of(other_places, picks.0), one_of(offset_forms, picks.1))
  next = "4 mi {one_of(["E", "W.", "south", "NE"], picks.2)} of Ashby"
  for pattern in ["@, #; %", "@ #; %", "@: #; %", "@, # (%)", "@, # [%]", "@ (#) %", "@ [#] %"] {
    wording = pattern.replace("@", name).replace("#", offset).replace("%", next)
    plain = clauses_in("{offset} of {name}; {next}", divided)
    expect plain?.size == 2 and (wording, clauses_in(wording, divided)) == (wording, plain)
    for opening in ["near ", "Wyke, "] {
      expect (wording, clauses_in("{opening}{wording}", divided)) == (wording, none)
    }
  }
}

// The label doesn't say what these are, so only their kinds can.
const kinds_table = """
  name,other names,kind,lat,lon,size
  Mercia,Middle Kingdom,State,1,0,500
  Holt,,civil parish,2,0,500
  Lindsey,,county (historic),3,0,500
  Alba,,state/province,4,0,500
  Bernicia,,province of England,5,0,500
  Elmet,,parish,6,0,500
  Elmet,,township,7,0,500
  Deira,,kingdom,8,0,500
  Hope,,parish,9,0,500
  Hope,,village,10,0,500
  Orton,,,11,0,500
  Orton (Kent),,parish,12,0,500
  Sutton,,hamlet,13,0,500
  Sutton,,township,13,0,500
  Thorpe,,village and civil parish,14,0,500
  Ashby,,village,15,0,500
  Ludlow,,county town,16,0,500
  Oakham,,seat of county,17,0,500
  St Anne,,parish church,18,0,500
  Lundy,,island,19,0,500
  Ayr County,Ayr,,20,0,500
  Marl County,,,21,0,500
  Wyke Parish,,village,22,0,500
  Wyke Parish,,parish,23,0,500
  """

const with_kinds = gazetteer_of(kinds_table)

const counties = [
  "Marl Co.", "AYR COUNTY", "Wyke Parish", "Mercia", "Middle Kingdom", "Holt", "Lindsey", "Alba",
  "Elmet", "Bernicia", "the civil parish",
]

const doubtful_names = ["Hope", "Orton", "Sutton", "Thorpe"]
const landmarks = ["Ashby", "Ludlow", "Oakham", "St Anne", "Lundy", "Ayr", "Deira"]

// The ways that a label may begin with a name.
const openings = ["@, ", "@: ", "@; ", "in @, ", "near @: ", "west of @, ", "@, 1887, in woods, "]

type Openings = List<(u8, u8)> where it.size <= 3

fn opening_of(names: [Str], picks: Openings) -> Text {
  picks.map(((name, form)) => one_of(openings, form).replace("@", one_of(names, name))).join("")
}

const leg_pairs = [
  ("3 mi N", "2 mi E"), ("3 mi. S.", "half a mile west"), ("about 2-3 km east", "1 km N."),
  ("3 mi by road W", "2 mi S"),
]

// Two legs and then `ending`, with each semicolon or bracket between them, and with a comma there.
fn legs_of(pick: u8, ending: Str) -> List<(Text, Text)> {
  (first, second) = one_of(leg_pairs, pick)
  [("", ";", ""), ("(", ";", ")"), ("", " (", ")"), ("", " [", "]"), ("(", ")", "")].map(
    ((open, mark, close)) => (
      "{open}{first}{mark} {second}{ending}{close}",
      "{open}{first}, {second}{ending}{close}",
    )
  )
}

test "neither of two legs that name their landmark is measured from a county before them" (
  picks: Openings,
  pick: u8,
) {
  may_be_counties = counties[..] + doubtful_names[..]
  opening = opening_of(may_be_counties + landmarks[..], picks)
  for (legs, _) in legs_of(pick, each(" of Ashby", " Ashby", " from the island, Marl Co.")) {
    wording = "{opening}{legs}"
    for (relation, _, names) in clauses_in(wording, with_kinds) else [] {
      is_from_county = may_be_counties.any(it => it.trim_suffix(".") == names[0])
      expect (wording, relation is :offset(_) | :square(_, _) and is_from_county)
        == (wording, false)
    }
  }
}

test "after nothing but counties, two legs are read as they are with a comma" (
  picks: Openings,
  pick: u8,
) {
  opening = opening_of(counties, picks) + "{each(counties)}, "
  for ending in [" of Ashby", " Ashby", "", " Marl Co."] {
    for (legs, plain) in legs_of(pick, ending) {
      found = clauses_in("{opening}{legs}", with_kinds)
      expect (opening, legs, found) == (opening, legs, clauses_in("{opening}{plain}", with_kinds))
      expect not ending.contains("Ashby") or found?.last() is some((:square(_, _), _, ["Ashby"]))
    }
  }
}

test "two legs are unread if a name before them may be a county or not, and none is a landmark's" (
  picks: (Openings, Openings),
  pick: u8,
) {
  opening =
    opening_of(counties, picks.0) + "{each(doubtful_names)}: " + opening_of(counties, picks.1)
  for (legs, plain) in legs_of(pick, " of Ashby") {
    expect (opening, legs, clauses_in("{opening}{legs}", with_kinds)) == (opening, legs, none)
    expect clauses_in("{opening}{plain}", with_kinds) is not none
  }
}

test "any other name still takes the first leg, whatever is before its colon" (
  picks: Openings,
  pick: u8,
) {
  heading = opening_of(counties[..] + doubtful_names[..] + landmarks[..], picks) + "Holt: "
  (name, (first, second)) = (each(landmarks), one_of(leg_pairs, pick))
  plain = clauses_in("{heading}{first} of {name}; {second} of Ashby", with_kinds)
  for (legs, _) in legs_of(pick, " of Ashby") {
    wording = "{heading}{name}, {legs}"
    expect plain is not none and (wording, clauses_in(wording, with_kinds)) == (wording, plain)
  }
}

test "a county still takes an offset that a comma wouldn't make the first of two legs" {
  name = each("Marl Co.", "Mercia", "Hope")
  for (first, rest) in [
    ("3 mi N", "; 2 mi NE of Ashby"),
    ("3 mi N", "; 2 mi S of Ashby"),
    ("3 mi N", " (2 mi from Ashby)"),
    ("3 mi N", "; (2 mi E of Ashby)"),
    ("3 mi N", " by air; 2 mi E of Ashby"),
    ("3 mi N, 1 mi W", "; 2 mi E of Ashby"),
  ] {
    found = clauses_in("{name}, {first}{rest}", with_kinds)
    expect found?.size == 2 and found == clauses_in("{first} of {name}{rest}", with_kinds)
  }
}

test "two legs are only measured from a county if the place after them could say where it is" (
  sizes: (u8, u8),
  picks: (u8, u8),
) {
  (kind, after) = (each("state", "parish", "village"), one_of(divisions, picks.0))
  (first_size, last_size) = (1 + sizes.0 % 3, 1 + sizes.1 % 3)
  table = gazetteer_of(
    "name,kind,lat,lon,size\nMercia,{kind},0,0,{first_size} km\n{after},,0,0,{last_size} km"
  )
  (first, second) = one_of(leg_pairs, picks.1)
  plain = clauses_in("{first}, {second} of Mercia, {after}", table)
  expect plain is not none
  expected = if kind == "village" or first_size <= last_size { plain } else { none }
  for pause in [": ", ", ", " "] {
    wording = "Mercia{pause}{first}, {second} {after}"
    expect (wording, clauses_in(wording, table)) == (wording, expected)
  }
}

test "a county doesn't take one of two legs along with an offset before them" {
  (name, mark) = (each("Marl Co.", "Mercia", "Hope"), each(",", ";"))
  expect clauses_in("{name}, 1 mi W; 3 mi N{mark} 2 mi E of Ashby", with_kinds) is none
}

test "two legs after a county are joined once their landmark is reworded" {
  corrections = [Correction { phrase: "2 mi E of Ashbey", meaning: "2 mi E of Ashby" }]
  expect marked("Wessex: 3 mi N; 2 mi E of Ashbey", corrections)
    == ["clause 0: Wessex", "clause 1: 3 mi N; 2 mi E of Ashbey"]
}

test "two legs in evidence go with the label's name as they would on the label" (pick: u8) {
  name = each(counties[..] + doubtful_names[..] + landmarks[..])
  for (legs, _) in legs_of(pick, "") {
    read = parse_with_evidence(name, legs, [], with_kinds)
    is_joined = read.clauses.last() is some(Clause { relation: :square(_, _), .. })
    expect (legs, is_joined) == (legs, counties.has(name))
    expect read.parts.any(part => part.role == :unread) != is_joined
  }
}
