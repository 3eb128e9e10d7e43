import ../helpers { circle_of, equator, finding_for, gazetteer_of, one_of, record_for, valley_with }
import ./clauses { Relation, Route }
import ./parse { Rewording, parse, parse_with_evidence }
import ./parse_helpers { Picks, has_unread, marked }

test "an offset may come after its name" {
  parsed = parse(
    each("Ashby, 3 mi N", "Ashby 3 mi N", "Ashby: 3 mi N", "Wessex: Ashby (3 mi N)"),
    [],
    equator,
  )
  expect parsed.parts.all(part => part.role is :clause(_))
  expect parsed.clauses.last() is some(Clause { relation: :offset(_), .. })
}

test "an offset after two names is unread, even if the first follows “at”" {
  expect marked("at Newton, Wessex, 1 mi N").last() == "unread: 1 mi N"
}

test "an offset that follows names is only read if there's just one since the last colon" (
  picks: Picks,
  has_heading: Bool,
) {
  forms = ["Ashby", "at Newton", "in Adams", "near Ashby", "the mill", "north end of Adams"]
  names = picks.map(pick => Text(one_of(forms, pick))) + ["Wessex"]
  wording = "{if has_heading { "in Adams: " } else { "" }}{names.join(", ")}, 1 mi N"
  expect (wording, has_unread(wording)) == (wording, names.size > 1)
}

test "a word like “vicinity” is reckoned from the one name before it" {
  (wording, evidence) = each(
    ("Ashcombe and vicinity", ""),
    ("Ashcombe: environs", ""),
    ("Ashcombe district", ""),
    ("Ashcombe", "vicinity"),
  )
  expect circle_of(record_for(wording, evidence: evidence)) == (52.3, -2.9, 2107)
  expect finding_for("Ashcombe, Fernley, vicinity").status() == :unread
}

// What each clause says of which names, or none if some words are unread.
fn clauses_in(wording: Str, table: Gazetteer) -> List<(Relation, Route, List<Text>)>? {
  parsed = parse(wording, [], table)
  if parsed.parts.any(part => part.role == :unread) { return none }
  parsed.clauses.map(
    it => (it.relation, it.route, it.names.map(name => Text(wording[name.start..name.end])))
  )
}

const divisions = [
  "Marl Co.", "MARL COUNTY", "Co. Wick", "County of Ayr", "Wyke Parish", "Elm Twp", "Marlshire",
  "Orange Free State", "Cape Province", "Holt (parish)",
]

// Some have a word like "county", but aren't called one.
const other_places = ["Ashby", "Wyke", "County Bridge", "Parish Church", "the mill"]

const divided = gazetteer_of(
  "name,lat,lon,size"
    + (divisions[..] + other_places[..4] + ["Old Mill"]).map(name => "\n{name},0,0,500").join("")
)

const offset_forms = [
  "3 mi. N.", "3 mi N", "half a mile S.S.W.", "about 2-3 km east", "2 mi N, 1 mi E",
  "3 mi by road W", "3 mi W (by air)",
]

test "an offset with no “of” never passes from the name before it to a county after it" (
  picks: (u8, u8, u8, u8),
) {
  (name, offset) = (one_of(other_places, picks.0), one_of(offset_forms, picks.1))
  (county, other) = (one_of(divisions, picks.2), one_of(divisions, picks.3))
  for pause in [", ", " ", ": ", "; ", ", 1887, "] {
    for heading in ["", "{other}: "] {
      wording = "{heading}{name}{pause}{offset} {county}"
      plain = clauses_in("{heading}{offset} of {name}, {county}", divided)
      expect plain is not none and (wording, clauses_in(wording, divided)) == (wording, plain)
    }

    // Nothing says that it's measured from any of these.
    for opening in [other, "near {name}", "{other}, {name}", "1 mi E of {name}"] {
      wording = "{opening}{pause}{offset} {county}"
      expect (wording, clauses_in(wording, divided)) == (wording, none)
    }
  }
}

test "any other offset is measured from the name after it" (picks: (u8, u8, u8, u8)) {
  (name, offset) = (one_of(other_places, picks.0), one_of(offset_forms, picks.1))
  (county, other) = (one_of(divisions, picks.2), one_of(other_places, picks.3))
  for (before, after) in [
    ("{county}, ", name),
    ("{other}, ", name),
    ("", county),
    ("{name}, ", "of {county}"),
    ("{name}, ", "from {county}"),
  ] {
    wording = "{before}{offset} {after}"
    last = clauses_in(wording, divided)?.last()
    expect (wording, last) == (wording, clauses_in("{offset} {after}", divided)?.last())
    expect last is some((:offset(_) | :square(_, _), _, _))
  }
}

const marl_county = ["Marl County,,county,52.3000,-2.9000,20 km,,"]

test "an offset between a landmark and its county is measured from the landmark" {
  wording = each(
    "Cold Ford, 3 mi. N. Marl Co.",
    "Cold Ford, 3 mi N Marl Co.",
    "Marl Co., 3 mi. N. Cold Ford",
  )
  expect circle_of(record_for(wording, valley_with(marl_county))) == (52.319582, -2.982097, 4428)
  expect circle_of(record_for("Newton, 1 mi. S. Wyke Parish.")) == (52.340623, -3.026099, 2138)
}

test "an offset between two such places is unread, and one between two landmarks is the second's" {
  expect record_for("Wyke Parish, 3 mi N Marl Co.", valley_with(marl_county)).status
    == "Unread words"
  expect finding_for("Gallows Wood, 4 mi N Ashcombe").georeference()?.radius == 507
}

test "an offset after a name is read the same whatever follows a semicolon or a bracket" (
  picks: (u8, u8, u8),
) {
  (name, offset) = (one_of(other_places, picks.0), one_of(offset_forms, picks.1))
  next = "4 mi {one_of(["E", "W.", "south", "NE"], picks.2)} of Ashby"
  for pattern in ["@, #; %", "@ #; %", "@: #; %", "@, # (%)", "@, # [%]", "@ (#) %", "@ [#] %"] {
    wording = pattern.replace("@", name).replace("#", offset).replace("%", next)
    plain = clauses_in("{offset} of {name}; {next}", divided)
    expect plain?.size == 2 and (wording, clauses_in(wording, divided)) == (wording, plain)
    for opening in ["near ", "Wyke, "] {
      expect (wording, clauses_in("{opening}{wording}", divided)) == (wording, none)
    }
  }
}

test "a label's own offset isn't joined to evidence, or to one after a semicolon or a bracket" {
  (wording, evidence) = each(
    ("Newton, 1 mi. S.", "4 miles E of Ashcombe"),
    ("Newton, 1 mi S; 4 miles E of Ashcombe", ""),
    ("Newton, 1 mi. S. (4 miles E. of Ashcombe)", ""),
  )
  expect circle_of(record_for(wording, evidence: evidence)) == (52.272276, -2.808395, 1991)
}

test "two legs are still joined across a comma, or with no name before them" {
  wording = each("Ashcombe, 3 mi N, 2 mi E", "3 mi N; 2 mi E of Ashcombe")
  expect finding_for(wording).georeference()?.radius == 2336
}

// The label doesn't say what these are, so only their kinds can.
const kinds_table = """
  name,other names,kind,lat,lon,size
  Mercia,Middle Kingdom,State,1,0,500
  Holt,,civil parish,2,0,500
  Lindsey,,county (historic),3,0,500
  Alba,,state/province,4,0,500
  Bernicia,,province of England,5,0,500
  Elmet,,parish,6,0,500
  Elmet,,township,7,0,500
  Deira,,kingdom,8,0,500
  Hope,,parish,9,0,500
  Hope,,village,10,0,500
  Orton,,,11,0,500
  Orton (Kent),,parish,12,0,500
  Sutton,,hamlet,13,0,500
  Sutton,,township,13,0,500
  Thorpe,,village and civil parish,14,0,500
  Ashby,,village,15,0,500
  Ludlow,,county town,16,0,500
  Oakham,,seat of county,17,0,500
  St Anne,,parish church,18,0,500
  Lundy,,island,19,0,500
  Ayr County,Ayr,,20,0,500
  Marl County,,,21,0,500
  Wyke Parish,,village,22,0,500
  Wyke Parish,,parish,23,0,500
  """

const with_kinds = gazetteer_of(kinds_table)

const counties = [
  "Marl Co.", "AYR COUNTY", "Wyke Parish", "Mercia", "Middle Kingdom", "Holt", "Lindsey", "Alba",
  "Elmet", "Bernicia", "the civil parish",
]

const doubtful_names = ["Hope", "Orton", "Sutton", "Thorpe"]
const landmarks = ["Ashby", "Ludlow", "Oakham", "St Anne", "Lundy", "Ayr", "Deira"]

// The ways that a label may begin with a name.
const openings = ["@, ", "@: ", "@; ", "in @, ", "near @: ", "west of @, ", "@, 1887, in woods, "]

type Openings = List<(u8, u8)> where it.size <= 3

fn opening_of(names: [Str], picks: Openings) -> Text {
  picks.map(((name, form)) => one_of(openings, form).replace("@", one_of(names, name))).join("")
}

const leg_pairs = [
  ("3 mi N", "2 mi E"), ("3 mi. S.", "half a mile west"), ("about 2-3 km east", "1 km N."),
  ("3 mi by road W", "2 mi S"),
]

// Two legs and then `ending`, with each semicolon or bracket between them, and with a comma there.
fn legs_of(pick: u8, ending: Str) -> List<(Text, Text)> {
  (first, second) = one_of(leg_pairs, pick)
  [("", ";", ""), ("(", ";", ")"), ("", " (", ")"), ("", " [", "]"), ("(", ")", "")].map(
    ((open, mark, close)) => (
      "{open}{first}{mark} {second}{ending}{close}",
      "{open}{first}, {second}{ending}{close}",
    )
  )
}

test "neither of two legs that name their landmark is measured from a county before them" (
  picks: Openings,
  pick: u8,
) {
  may_be_counties = counties[..] + doubtful_names[..]
  opening = opening_of(may_be_counties + landmarks[..], picks)
  for (legs, _) in legs_of(pick, each(" of Ashby", " Ashby", " from the island, Marl Co.")) {
    wording = "{opening}{legs}"
    for (relation, _, names) in clauses_in(wording, with_kinds) else [] {
      is_from_county = may_be_counties.any(it => it.trim_suffix(".") == names[0])
      expect (wording, relation is :offset(_) | :square(_, _) and is_from_county)
        == (wording, false)
    }
  }
}

test "after nothing but counties, two legs are read as they are with a comma" (
  picks: Openings,
  pick: u8,
) {
  opening = opening_of(counties, picks) + "{each(counties)}, "
  for ending in [" of Ashby", " Ashby", "", " Marl Co."] {
    for (legs, plain) in legs_of(pick, ending) {
      found = clauses_in("{opening}{legs}", with_kinds)
      expect (opening, legs, found) == (opening, legs, clauses_in("{opening}{plain}", with_kinds))
      expect not ending.contains("Ashby") or found?.last() is some((:square(_, _), _, ["Ashby"]))
    }
  }
}

test "two legs are unread if a name before them may be a county or not, and none is a landmark's" (
  picks: (Openings, Openings),
  pick: u8,
) {
  opening =
    opening_of(counties, picks.0) + "{each(doubtful_names)}: " + opening_of(counties, picks.1)
  for (legs, plain) in legs_of(pick, " of Ashby") {
    expect (opening, legs, clauses_in("{opening}{legs}", with_kinds)) == (opening, legs, none)
    expect clauses_in("{opening}{plain}", with_kinds) is not none
  }
}

test "any other name still takes the first leg, whatever is before its colon" (
  picks: Openings,
  pick: u8,
) {
  heading = opening_of(counties[..] + doubtful_names[..] + landmarks[..], picks) + "Holt: "
  (name, (first, second)) = (each(landmarks), one_of(leg_pairs, pick))
  plain = clauses_in("{heading}{first} of {name}; {second} of Ashby", with_kinds)
  for (legs, _) in legs_of(pick, " of Ashby") {
    wording = "{heading}{name}, {legs}"
    expect plain is not none and (wording, clauses_in(wording, with_kinds)) == (wording, plain)
  }
}

test "a county still takes an offset that a comma wouldn't make the first of two legs" {
  name = each("Marl Co.", "Mercia", "Hope")
  for (first, rest) in [
    ("3 mi N", "; 2 mi NE of Ashby"),
    ("3 mi N", "; 2 mi S of Ashby"),
    ("3 mi N", " (2 mi from Ashby)"),
    ("3 mi N", "; (2 mi E of Ashby)"),
    ("3 mi N", " by air; 2 mi E of Ashby"),
    ("3 mi N, 1 mi W", "; 2 mi E of Ashby"),
  ] {
    found = clauses_in("{name}, {first}{rest}", with_kinds)
    expect found?.size == 2 and found == clauses_in("{first} of {name}{rest}", with_kinds)
  }
}

test "two legs are only measured from a county if the place after them could say where it is" (
  sizes: (u8, u8),
  picks: (u8, u8),
) {
  (kind, after) = (each("state", "parish", "village"), one_of(divisions, picks.0))
  (first_size, last_size) = (1 + sizes.0 % 3, 1 + sizes.1 % 3)
  table = gazetteer_of(
    "name,kind,lat,lon,size\nMercia,{kind},0,0,{first_size} km\n{after},,0,0,{last_size} km"
  )
  (first, second) = one_of(leg_pairs, picks.1)
  plain = clauses_in("{first}, {second} of Mercia, {after}", table)
  expect plain is not none
  expected = if kind == "village" or first_size <= last_size { plain } else { none }
  for pause in [": ", ", ", " "] {
    wording = "Mercia{pause}{first}, {second} {after}"
    expect (wording, clauses_in(wording, table)) == (wording, expected)
  }
}

test "a county doesn't take one of two legs along with an offset before them" {
  (name, mark) = (each("Marl Co.", "Mercia", "Hope"), each(",", ";"))
  expect clauses_in("{name}, 1 mi W; 3 mi N{mark} 2 mi E of Ashby", with_kinds) is none
}

test "two legs after a county are joined once their landmark is reworded" {
  rewordings = [Rewording { phrase: "2 mi E of Ashbey", meaning: "2 mi E of Ashby" }]
  expect marked("Wessex: 3 mi N; 2 mi E of Ashbey", rewordings)
    == ["clause 0: Wessex", "clause 1: 3 mi N; 2 mi E of Ashbey"]
}

test "two legs in evidence go with the label's name as they would on the label" (pick: u8) {
  name = each(counties[..] + doubtful_names[..] + landmarks[..])
  for (legs, _) in legs_of(pick, "") {
    read = parse_with_evidence(name, legs, [], with_kinds)
    is_joined = read.clauses.last() is some(Clause { relation: :square(_, _), .. })
    expect (legs, is_joined) == (legs, counties.has(name))
    expect read.parts.any(part => part.role == :unread) != is_joined
  }
}

const among_counties = valley_with(
  marl_county[..] + [
    "Mercia,,state,52.4000,-2.7000,150 km,,",
    "Hope,,parish,52.3100,-2.8500,6 km,,",
    "Hope,,village,52.3100,-2.8500,300 m,,",
  ]
)

test "a county before two legs doesn't take the first of them" {
  wording = each(
    "3 mi N; 2 mi E of Ashcombe",
    "Marl Co.: 3 mi N; 2 mi E of Ashcombe",
    "Marl Co., 3 mi. N.; 2 mi. E. Ashcombe",
    "Marl Co. (3 mi N; 2 mi E of Ashcombe)",
    "Marl Co.: 3 mi N (2 mi E of Ashcombe)",
  )
  expect circle_of(record_for(wording, among_counties)) == (52.344101, -2.851592, 2336)
}

test "nor does a state or a parish, whether the label or the table calls it one" {
  (wording, latitude, longitude, radius) = each(
    ("Mercia: 6 mi N; 1 mi W Ashcombe", 52.387496, -2.924817, 2658),
    ("Mercia, 6 mi N; 1 mi W Ashcombe", 52.387496, -2.924817, 2658),
    ("Mercia: Marl Co.: 5 mi S; 1 mi E of Cold Ford", 52.207159, -2.957380, 1937),
    ("Mercia, Marl Co., 5 mi S; 1 mi E of Cold Ford", 52.207159, -2.957380, 1937),
    ("Wyke Parish: 1 mi S; 1 mi E of Newton", 52.342311, -3.001304, 1627),
    ("Wyke, 1 mi S; 1 mi E of Newton", 52.342311, -3.001304, 1627),
  )
  expect circle_of(record_for(wording, among_counties)) == (latitude, longitude, radius)
}

test "two legs after a name that's both a parish and a village are unread, but not with a comma" {
  expect record_for("Hope, 1 mi S; 2 mi E of Ashcombe", among_counties).status == "Unread words"
  expect circle_of(record_for("Hope, 1 mi S, 2 mi E of Ashcombe", among_counties))
    == (52.284803, -2.851652, 2101)
}

test "after any other name, a semicolon still parts two offsets" {
  for heading in ["", "Marl Co.: "] {
    expect circle_of(record_for("{heading}Newton, 1 mi S; 4 miles E of Ashcombe", among_counties))
      == (52.272276, -2.808395, 1991)
  }

  for wording in ["Newton, Marl Co., 1 mi S; 4 miles E of Ashcombe", "Ashcombe, 3 mi N; 2 mi E"] {
    expect record_for(wording, among_counties).status == "Unread words"
  }
}

test "a county doesn't take the first leg after another name either" {
  opening = each("Newton: Marl Co.,", "Ashcombe: Mercia:", "west of Fernley, Marl Co.,")
  expect record_for("{opening} 3 mi N; 2 mi E of Ashcombe", among_counties).status == "Unread words"
}

test "a state doesn't take two legs from a parish that they name with no “of”" {
  mark = each(",", ";")
  expect record_for("Mercia: 6 mi N{mark} 1 mi W Wyke Parish", among_counties).status
    == "Unread words"

  // Here the county only says where the parish is.
  expect circle_of(record_for("Wyke, 1 mi S{mark} 2 mi E Marl Co.", among_counties))
    == (52.331508, -2.986499, 4521)
}

test "evidence is never the second leg of an offset from a county" {
  (wording, evidence) = ("Marl Co.: 3 mi N", "2 mi E of Ashcombe")
  expect finding_for(wording, among_counties, evidence: evidence).question.parsed.clauses.size == 2
  expect circle_of(record_for(wording, among_counties, evidence: evidence))
    == (52.299992, -2.854131, 3743)
}
