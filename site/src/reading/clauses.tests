import ../helpers { equator }
import ./tokens { tokens_of }

// Sums up a clause, if it takes in all of the words.
fn read(words: Str) -> Text {
  tokens = tokens_of(words)
  var cursor = Cursor { tokens }
  clause = read_clause(edit cursor, equator) else return "unread"
  if not cursor.rest().is_empty() { return "unread" }

  names = clause.names.map(name => words[name.start..name.end]).join(" + ")
  route = if clause.route == :unsaid { "" } else { ", {clause.route.name}" }
  "{summary(clause.relation)}: {names}{route}"
}

fn summary(relation: Relation) -> Text {
  match relation {
    :at => "at"
    :inside => "inside"
    :near => "near"
    :within(distance) => "within {distance.most.value}"
    :away(distance) => "away {distance.most.value}"
    :heading(direction) => direction.letters()
    :just(direction) => "just {direction.letters()}"
    :offset(leg) => leg_summary(leg)
    :square(first, second) => "{leg_summary(first)} {leg_summary(second)}"
    :toward(distance) => "toward {distance.most.value}"
    :between => "between"
    :midway => "midway"
  }
}

fn leg_summary(leg: Leg) -> Text { "{leg.distance.most.value} {leg.direction.letters()}" }

expect read("three miles north of the mill") == "3 N: the mill"
expect read("2½ mi. S.W. Ashby") == "2.5 SW: Ashby"
expect read("3 mi N of North Adams") == "3 N: North Adams"
expect read("2 mi N, 1 mi E of Ashby") == "2 N 1 E: Ashby"
expect read("4 km from Newton") == "away 4: Newton"
expect read("within a mile of mill") == "within 1: mill"
expect read("2 mi from Ashby, towards Newton") == "toward 2: Ashby + Newton"

expect read("3 mi N (by road) of Ashby") == "3 N: Ashby, winding"
expect read("3 mi by air N of Ashby") == "3 N: Ashby, straight"

expect read("between Ashby and the church") == "between: Ashby + the church"
expect read("about half-way between Ashby & Newton") == "midway: Ashby + Newton"

expect read("east of Ashby") == "E: Ashby"
expect read("just W of Ashby") == "just W: Ashby"
expect read("north end of Mill Pond") == "inside: Mill Pond"
expect read("at the mill") == "at: the mill"
expect read("on the summit of Adams") == "inside: Adams"
expect read("in Ashby") == "at: Ashby"
expect read("on Adams") == "inside: Adams"
expect read("nr. Three Mile Cross") == "near: Three Mile Cross"
expect read("in the vicinity of Ashby") == "near: Ashby"

test "words that could be taken two ways, or that name no landmark, are left unread" {
  words = each(
    "3 mi North Adams",
    "3 miles Ashby",
    "near pond",
    "2 mi N and 1 mi S of Ashby",
    "2 mi NE and 1 mi SE of Ashby",
    "between Ashby and Atlantis",
    "3 mi N of Atlantis",
    "not near Ashby",
  )
  expect read(words) == "unread"
}
