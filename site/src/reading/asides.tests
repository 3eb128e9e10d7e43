import ../helpers { finding_for, gazetteer_of, one_of }
import ./parse { parse }
import ./parse_helpers { Typing, has_unread, marked, typed }
import ./phrases { PartRole }

test "words that move the place aren't passed over as a collector, however they're typed" (
  typing: Typing,
) {
  for opening in ["coll.", "leg.", "collected by", "coll. J. Smith", "coll. J. Smith and"] {
    for words in [
      "two miles north",
      "a mile off",
      "a mile N",
      "two m. N.",
      "north of Adams",
      "N. of Adams",
      "near Adams",
      "between Ashby and Adams",
      "a league from Adams",
      "farther south",
      "upstream",
      "below the mill",
      "at Adams",
    ] {
      wording = typed("Ashby, {opening} {words}", typing)
      last = marked(wording).last() else panic("it has parts")
      expect (wording, last.starts_with("aside")) == (wording, false)
    }
  }
}

test "a collector's name is passed over, however it's typed" (typing: Typing) {
  name = each("J. Smith", "J. W. West", "A. Gray & E. Marsh", "J. O'Neill")
  expect marked(typed("Ashby, coll. {name}", typing)).map(part => part.cut(':').0.first_chars(6))
    == ["clause", "aside"]
  expect not has_unread("Ashby, coll. John Smith and Mary Jones")
}

type NamePicks = List<u8> where 1 <= it.size <= 3

fn capitalized_name(picks: NamePicks) -> Text {
  words = ["Yonder", "Fields", "Marsh", "Wood", "E.", "St.", "John's"]
  picks.map(pick => one_of(words, pick)).join(" ")
}

test "a collector is passed over unless the whole name is one of a landmark's" (
  names: (NamePicks, NamePicks, NamePicks),
) {
  (name, other_name) = (capitalized_name(names.0), capitalized_name(names.1))
  table = gazetteer_of("name,other names,lat,lon,size\nAshby,,0,0,500\n{name},{other_name},1,1,10")
  for opening in ["coll.", "leg.", "legit", "collector", "collected by"] {
    for words in [name, other_name, capitalized_name(names.2), "J. {name}", "{name} Smith"] {
      wording = "Ashby, {opening} {words}, 1887"
      role: PartRole = if words == name or words == other_name { :unread } else { :aside }
      expect (wording, parse(wording, [], table).parts[1].role) == (wording, role)
    }
  }
}

test "a place that's written in capitals isn't taken for a collector's name" {
  wording = each(
    "ASHCOMBE, COLL. TWO MILES NORTH",
    "Ashcombe, Coll. Two Miles North",
    "ASHCOMBE. COLL. UPSTREAM",
    "Wyke, coll. Near Ashcombe",
  )
  expect finding_for(wording).status() == :unread
}

test "a landmark isn't taken for a collector, though a collector may share a word with one" {
  expect finding_for("Ashcombe, coll. Gallows Wood").status() == :unread
  expect finding_for("Ashcombe, leg. Raven Hill").status() == :unread
  for collector in ["coll. E. Newton", "Coll. E. Marsh", "coll. Wood"] {
    expect finding_for("Ashcombe, {collector}").georeference()?.radius == 607
  }
}
