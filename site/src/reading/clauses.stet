// Reads one clause of a label, such as "3 miles north of the mill" or "between Ashby and Newton".
import ../gazetteer { Candidate, Gazetteer, Rank, is_called_division }
import ../landmarks { Site }
import ./compass { Direction, read_direction }
import ./cursor { Cursor }
import ./distances { Distance, read_distance }

pub data Leg { distance: Distance, direction: Direction }

// How the collecting place lies from the clause's landmark. The last three take two landmarks.
// `at` is a name alone, or after "at" or "in". `inside` says more, as "summit of" does.
pub type Relation =
  | at
  | inside
  | near
  | within(Distance)
  | away(Distance)
  | heading(Direction)
  | just(Direction)
  | offset(Leg)
  | square(Leg, Leg)
  | toward(Distance)
  | between
  | midway

// How a distance was measured. A winding route is a road, a track, a river or a shore.
pub type Route = unsaid | straight | winding

// `start` and `end` are where the name is in the wording. It's proper unless it's only a kind of
// landmark. `is_the_kind` is for a kind after "the", even if it's some landmark's name too.
pub data Name {
  start: Size,
  end: Size,
  is_proper: Bool,
  is_the_kind: Bool,
  rank: Rank = :landmark,
  candidates: List<Candidate>,
}

// Whether the words may be saying no more than what kind of landmark this is.
pub fn Name.may_be_kind_of(self, candidate: Candidate) -> Bool {
  @is_the_kind or not candidate.is_named
}

pub fn Name.is_name_of(self, site: Site) -> Bool {
  @candidates.any(it => it.is_named and it.site == site)
}

pub data Clause { relation: Relation, names: List<Name>, route: Route = :unsaid }

// Whether the clause is just this landmark's own name, alone or after "at" or "in".
pub fn Clause.is_name_of(self, site: Site) -> Bool {
  @relation == :at and @names.any(name => name.is_name_of(site))
}

pub fn stays_put(clause: Clause) -> Bool { clause.relation is :at | :inside | :near }

// A distance, with any direction and route, up to where its landmark is named. `end` is the token
// after it.
pub data Measure { relation: Relation, route: Route, end: Size }

// Two legs with a semicolon or a bracket between them can be read in two ways: whole, or as a first
// leg that ends at that mark.
pub data Measures { whole: Measure, first_leg: Measure? = none }

pub fn Measures.parted(self) -> Measure { @first_leg else @whole }

const inside_words = "on|inside|within|centre of|center of|middle of|summit of|top of"

const near_words = "near to|near|nr|close to|close by|by|beside|around|off|just outside|outside of|"
  + "outside|vicinity of|vic of|vic|environs of|outskirts of|neighbourhood of|neighborhood of|"
  + "edge of|foot of|shore of"

const winding_ways =
  "road|rd|highway|lane|track|trail|path|railway|railroad|rail|river|stream|" + "canal|shore|coast"

const middle_words = "halfway between|half way between|midway between|mid way between"

// Reads a clause as if nothing came before it.
pub fn read_clause(edit cursor: Cursor, gazetteer: Gazetteer) -> Clause? {
  measures = measures_at(cursor) else return read_unmeasured(edit cursor, gazetteer)
  read_measured(edit cursor, measures.whole, gazetteer) else read_unmeasured(edit cursor, gazetteer)
}

// Reads a clause that has no distance.
pub fn read_unmeasured(edit cursor: Cursor, gazetteer: Gazetteer) -> Clause? {
  read_between(edit cursor, gazetteer)
    else read_heading(edit cursor, gazetteer)
    else read_close(edit cursor, gazetteer)
}

// "Near pond" may be any pond, so there a kind of landmark only counts after "the".
pub fn read_name(edit cursor: Cursor, gazetteer: Gazetteer, may_lack_the: Bool = false) -> Name? {
  var ahead = copy cursor
  has_the = ahead.accept("the")
  found = try gazetteer.match_start(ahead.rest())
  if not (found.is_proper or has_the or may_lack_the) { return none }

  words = ahead.rest()[..found.size]
  start = cursor.rest()[0].start
  cursor.at = ahead.at + found.size
  Name {
    start,
    end: words[found.size - 1].end,
    is_proper: found.is_proper,
    is_the_kind: has_the and found.is_kind,
    rank: if is_called_division(words) { :called_division } else { found.rank },
    candidates: found.candidates,
  }
}

fn read_between(edit cursor: Cursor, gazetteer: Gazetteer) -> Clause? {
  var ahead = cursor
  ahead.accept("about")
  is_midway = ahead.accept_any(middle_words)
  if not is_midway and not ahead.accept_any("in between|between|betw|btw|btwn") { return none }

  first = try read_name(edit ahead, gazetteer, may_lack_the: true)
  if not ahead.accept("and") { return none }
  second = try read_name(edit ahead, gazetteer, may_lack_the: true)
  cursor = ahead
  Clause { relation: if is_midway { :midway } else { :between }, names: [first, second] }
}

// Reads the clause that begins with this measure.
pub fn read_measured(edit cursor: Cursor, measure: Measure, gazetteer: Gazetteer) -> Clause? {
  (relation, route) = (measure.relation, measure.route)
  var ahead = Cursor { ..cursor, at: measure.end }
  if not ahead.accept_any("of|from|out of") {
    if relation is :away(_) | :within(_) { return none }

    // "3 mi N Ashby" is common, but "3 mi North Adams" could be 3 miles from North Adams.
    for at in cursor.at..ahead.at {
      found = gazetteer.match_start(cursor.tokens[at..]) else continue
      if at + found.size > ahead.at { return none }
    }
  }

  name = try read_name(edit ahead, gazetteer, may_lack_the: true)
  cursor = ahead
  if relation is :away(distance) and read_destination(edit cursor, gazetteer) is some(other) {
    return Clause { relation: :toward(distance), names: [name, other], route }
  }

  Clause { relation, names: [name], route }
}

pub fn measures_at(cursor: Cursor) -> Measures? {
  var ahead = copy cursor
  is_limit = ahead.accept_any("within|up to|less than")
  distance = try read_distance(edit ahead)
  early_route = read_inner_route(edit ahead)
  direction = if is_limit { none } else { read_direction(edit ahead) }
  middle = ahead.at
  relation: Relation = match direction {
    none => if is_limit { :within(distance) } else { :away(distance) }
    some(known) => with_second_leg(edit ahead, Leg { distance, direction: known })
  }

  route = early_route else read_inner_route(edit ahead) else :unsaid
  whole = Measure { relation, route, end: ahead.at }
  if relation is :square(first, _)
      and cursor.tokens[middle].written is ";" | "(" | ")" | "[" | "]" {
    first_leg = Measure { relation: :offset(first), route: early_route else :unsaid, end: middle }
    return Measures { whole, first_leg }
  }

  Measures { whole }
}

// "2 mi N and 1 mi E" has two legs at a right angle, as on a map's grid.
fn with_second_leg(edit cursor: Cursor, first: Leg) -> Relation {
  var ahead = cursor
  ahead.accept(",")
  ahead.accept("and")
  distance = read_distance(edit ahead) else return :offset(first)
  direction = read_direction(edit ahead) else return :offset(first)
  if direction.choices() != 4 or (direction.point - first.direction.point).floor_mod(8) != 4 {
    return :offset(first)
  }

  cursor = ahead
  :square(first, Leg { distance, direction })
}

fn read_destination(edit cursor: Cursor, gazetteer: Gazetteer) -> Name? {
  var ahead = cursor
  ahead.accept(",")
  if not ahead.accept_any("toward|towards|in the direction of") { return none }
  name = try read_name(edit ahead, gazetteer, may_lack_the: true)
  cursor = ahead
  name
}

fn read_heading(edit cursor: Cursor, gazetteer: Gazetteer) -> Clause? {
  var ahead = cursor
  is_close = ahead.accept_any("just|immediately|a little")
  direction = try read_direction(edit ahead)
  relation: Relation = if ahead.accept("of") {
    if is_close { :just(direction) } else { :heading(direction) }
  } else if ahead.accept_any("end of|part of|corner of") {
    :inside
  } else if ahead.accept_any("side of|edge of|shore of|slope of|outskirts of") {
    :near
  } else {
    return none
  }

  name = try read_name(edit ahead, gazetteer, may_lack_the: true)
  cursor = ahead
  Clause { relation, names: [name] }
}

fn read_close(edit cursor: Cursor, gazetteer: Gazetteer) -> Clause? {
  var ahead = cursor
  ahead.accept_any("in the|at the|on the|in|at|on")
  relation = read_closeness(edit ahead) else {
    ahead = cursor
    try read_closeness(edit ahead)
  }

  name = try read_name(edit ahead, gazetteer)
  cursor = ahead
  Clause { relation, names: [name] }
}

fn read_closeness(edit cursor: Cursor) -> Relation? {
  if cursor.accept_any(near_words) { return :near }
  if cursor.accept_any(inside_words) { return :inside }
  if cursor.accept_any("at|in") { :at } else { none }
}

pub fn read_route(edit cursor: Cursor) -> Route? {
  if cursor.accept_any("by air|air line|airline|air|in a straight line|as the crow flies") {
    return :straight
  }

  var ahead = cursor
  if not ahead.accept_any("by|along|on|via|up|down") { return none }
  ahead.accept("the")
  if not ahead.accept_any(winding_ways) { return none }
  cursor = ahead
  :winding
}

// A route in the middle of a clause may be in brackets, as in "3 mi N (by road) of Ashby".
fn read_inner_route(edit cursor: Cursor) -> Route? {
  var ahead = cursor
  is_in_brackets = ahead.accept(",")
  route = try read_route(edit ahead)
  if is_in_brackets { ahead.accept(",") }
  cursor = ahead
  route
}
