// Takes a specimen through every stage, from its label to a center and a radius.
import ./assumptions { Assumptions }
import ./atlas { Lookup }
import ./gazetteer { Candidate, Gazetteer }
import ./geometry/area { Circle }
import ./geometry/bound { recentered }
import ./geometry/globe { Decimals, Position, most_decimals }
import ./geometry/steps { metres_in, place_of, point_at }
import ./geometry/vector { Vector }
import ./landmarks { Site }
import ./layout { first_owned, lay_out }
import ./reading/clauses { Clause, Name }
import ./reading/dates/collected { years_to_go_by }
import ./reading/parse { Parsed, parse }
import ./settle { Exclusion, Question, Verdict, settle }
import ./specimens { Specimen }

// A reported center is within a step of its circle's center on the sheet. That, and the steps of
// the area, lose less than this many metres.
const rounding_metres = 0.2

pub table Status | label: Str {
  placed         | "Placed"
  ambiguous      | "Ambiguous"
  unread         | "Unread words"
  no_fit         | "Nothing fits"
  too_vague      | "Too vague"
}

// The radius is in metres, along the ground.
pub data Georeference { center: Position, radius: Int }

// There's no verdict for a label that has unread words, or that names no place. If the label has no
// clause, `stand_in` is the lookup that the question has as its one clause. The decimals are
// no part of the question, so that they can't change its verdict.
pub data Finding {
  question: Question,
  verdict: Verdict?,
  decimals: Decimals,
  exclusions: List<Exclusion> = [],
  stand_in: Size? = none,
}

pub fn examine(
  specimen: Specimen,
  gazetteer: Gazetteer,
  assumed: Assumptions,
  decimals: Decimals = most_decimals,
) -> Finding {
  // What's settled is this specimen's own wording and date, under these assumptions.
  spec reading = result.question.parsed
  spec own = specimen.reading(gazetteer)
  spec looked_up = result.question.lookups
  claim if result.stand_in is none { identical(reading, own) }
  claim identical(looked_up, specimen.places.map(cell => gazetteer.atlas.look_up(cell)))

  // The label's own words are read just as they are with no evidence, which only comes after them.
  spec alone = parse(specimen.wording, specimen.rewordings, gazetteer)
  claim alone.clauses.size <= reading.clauses.size
    and identical(reading.clauses[..alone.clauses.size], alone.clauses[..])
  claim alone.parts.size <= reading.parts.size and reading.parts[..alone.parts.size] == alone.parts
  claim if any part in alone.parts { part.role == :unread } { result.verdict is none }

  // A place cell only stands in for a label that has no clause and nothing unread, and then the
  // choices are all the matches of the one that has the smallest.
  claim (result.stand_in is not none)
    == (own.clauses.is_empty()
      and (every part in own.parts { part.role != :unread })
      and any lookup in looked_up { not lookup.matches.is_empty() })
  claim if result.stand_in is some(at) {
    has_the_smallest(looked_up, at)
      and reading.clauses is [clause]
      and clause.relation == :at
      and clause.names is [name]
      and identical(name.candidates, looked_up[at].matches)
  }

  // Whatever its place cells say, a label's circle holds all that its own clauses allow.
  claim if not own.clauses.is_empty() and result.verdict is some(:placed(choice, circle)) {
    every point: area.Point {
      if lay_out(own, result.question.sites_for(choice), assumed).allows(point) {
        circle.has(point)
      }
    }
  }

  claim result.question.collected == years_to_go_by(specimen.date, reading.dated)
  claim result.question.assumed == assumed and result.decimals == decimals

  claim (result.verdict is none)
    == (reading.clauses.is_empty() or any part in reading.parts { part.role == :unread })
  claim if result.verdict is some(verdict) { verdict == settle(result.question) }

  var parsed = specimen.reading(gazetteer)
  lookups = specimen.places.map(cell => gazetteer.atlas.look_up(cell))
  stand_in = if parsed.clauses.is_empty() and not has_unread(parsed) {
    smallest_among(lookups)
  } else {
    none
  }

  if stand_in is some(at) { parsed.clauses = [clause_for(lookups[at])] }

  question =
    Question(parsed, years_to_go_by(specimen.date, parsed.dated), assumed, lookups: lookups)
  if has_unread(parsed) or parsed.clauses.is_empty() {
    return Finding { question, verdict: none, decimals }
  }

  Finding {
    verdict: settle(question),
    exclusions: question.exclusions(),
    stand_in,
    question,
    decimals,
  }
}

// The decimals never change a label's status, or which landmarks it's taken to mean.
pub proof fn decimals_settle_nothing(
  specimen: Specimen,
  gazetteer: Gazetteer,
  assumed: Assumptions,
  decimals: Decimals,
) {
  claim if examine(specimen, gazetteer, assumed, decimals: 6) returns exact
      and examine(specimen, gazetteer, assumed, decimals: decimals) returns rounded {
    identical(rounded.question, exact.question)
      and rounded.verdict == exact.verdict
      and rounded.status() == exact.status()
  }
}

spec fn has_the_smallest(lookups: [Lookup], at: Size) -> Bool {
  at < lookups.size and any least in lookups[at].matches {
    every lookup in lookups {
      every place in lookup.matches { not (place.site.radius < least.site.radius) }
    }
  }
}

// Finds the lookup that has the smallest match, or the first of those that do.
fn smallest_among(lookups: [Lookup]) -> Size? {
  claim (result is none) == every lookup in lookups { lookup.matches.is_empty() }
  claim if result is some(at) { has_the_smallest(lookups, at) }

  var best: (Size, F64)? = none
  for at, lookup in lookups {
    invariant is_a_match(best, lookups)
      and every done in lookups[..at] { has_none_below(best, done.matches) }

    for place in lookup.matches {
      if best.map(it => place.site.radius < it.1) else true { best = (at, place.site.radius) }
    }
  }

  best?.0
}

spec fn is_a_match(best: (Size, F64)?, lookups: [Lookup]) -> Bool {
  if best is some((at, radius)) {
    at < lookups.size and any place in lookups[at].matches { identical(place.site.radius, radius) }
  }
}

spec fn has_none_below(best: (Size, F64)?, places: [Candidate]) -> Bool {
  every place in places {
    best is some((_, radius)) and not (place.site.radius < radius)
  }
}

// The place may be anywhere in any of the matches. The name takes up none of the wording.
fn clause_for(lookup: Lookup) -> Clause {
  name = Name { start: 0, end: 0, is_proper: true, is_the_kind: false, candidates: lookup.matches }
  Clause { relation: :at, names: [name] }
}

fn has_unread(parsed: Parsed) -> Bool { parsed.parts.any(part => part.role == :unread) }

pub fn Finding.status(self) -> Status {
  claim (result == :placed) == (@verdict is some(:placed(_, _)))
  claim (result == :ambiguous)
    == (@verdict is some(:several(_) | :too_many) and not @is_too_wide_anyway())
  claim (result == :no_fit) == (@verdict is some(:nothing_fits | :guessed(_)))

  match @verdict {
    some(:placed(_, _)) => :placed
    some(:several(_)) if @is_too_wide_anyway() => :too_vague
    some(:several(_) | :too_many) => :ambiguous
    some(:nothing_fits | :guessed(_)) => :no_fit
    some(:too_wide(_)) => :too_vague
    none => if has_unread(@question.parsed) { :unread } else { :too_vague }
  }
}

// Several choices are left, but settling them wouldn't help, since a clause is too wide in each.
fn Finding.is_too_wide_anyway(self) -> Bool {
  some(:several(fits)) = @verdict else return false
  has_only_names =
    @question.parsed.clauses.all(it => it.relation == :at and it.names.all(name => name.is_proper))
  not has_only_names and fits.all(fit => fit.circle is none)
}

// The one choice of landmarks that's left, if there is just one.
pub fn Finding.chosen(self) -> List<Size>? {
  match @verdict {
    some(:placed(choice, _) | :too_wide(choice) | :guessed(choice)) => choice
    else => none
  }
}

// The candidates for one of the label's names that haven't been ruled out.
pub fn Finding.remaining(self, name: Size) -> List<Size> {
  if @chosen() is some(choice) { return [choice[name]] }
  current = @question.options()[name]
  some(:several(fits)) = @verdict else return current
  current.filter(pick => fits.any(fit => fit.choice[name] == pick))
}

// The landmarks that haven't been ruled out, in a list for each clause.
pub fn Finding.remaining_sites(self) -> List<List<Site>> {
  var sites = List<List<Site>>(), next: Size = 0
  for clause in @question.parsed.clauses {
    var left = List<Site>()
    for name in clause.names {
      left += @remaining(next).map(pick => name.candidates[pick].site)
      next += 1
    }

    sites.push(left)
  }

  sites
}

// Whether this clause may only say whose landmark another's is, in each choice that fits.
pub fn Finding.is_owner(self, index: Size) -> Bool {
  choices: List<List<Size>> = match @verdict {
    some(:placed(choice, _)) => [choice]
    some(:several(fits)) => fits.map(fit => fit.choice)
    else => return false
  }

  choices.all(
    it => first_owned(index, @question.parsed.clauses, @question.sites_for(it)) is not none
  )
}

// The center of a ring, or of two separate patches, isn't itself a possible place. A rounded one
// may not be either.
pub fn Finding.has_possible_center(self) -> Bool {
  some(:placed(choice, circle)) = @verdict else return false
  layout = @question.layout_for(choice)
  layout.area is some(area) and area.allows(as_reported(circle, layout.origin, @decimals).center)
}

// The metres that the radius has gained, because the center has fewer than six decimals.
pub fn Finding.widening(self) -> Int {
  if @decimals == most_decimals { return 0 }
  some(:placed(choice, circle)) = @verdict else return 0
  radius_of(as_reported(circle, @question.layout_for(choice).origin, @decimals)) - radius_of(circle)
}

pub fn Finding.georeference(self) -> Georeference? {
  claim (result is not none) == (@verdict is some(:placed(_, _)))
  claim if result is some(found) and @verdict is some(:placed(choice, circle)) {
    stands_for(found, circle, @question.layout_for(choice).origin, @decimals)
      and (@decimals == 6 or holds_all_of(found, circle, @question.layout_for(choice).origin))
  }

  some(:placed(choice, circle)) = @verdict else return none
  on_the_globe(circle, @question.layout_for(choice).origin, @decimals)
}

// The center is the circle's own, carried from its sheet and given these decimals. With fewer than
// six, the radius gains as far as that moves it on the sheet. The radius is then rounded up to a
// whole metre, with at least two of the sheet's steps to spare.
pub spec fn stands_for(
  found: Georeference,
  circle: Circle,
  origin: Position,
  decimals: Decimals,
) -> Bool {
  center =
    origin.moved_by(Vector { x: F64(circle.center.x) / 10.0, y: F64(circle.center.y) / 10.0 })
  moved = if decimals == 6 {
    0
  } else {
    area.root_above(area.squared_distance(circle.center, point_at(origin.offset_to(found.center))))
  }

  identical(found.center.latitude, center.latitude.round_to(decimals) + 0.0)
    and identical(found.center.longitude, center.longitude.round_to(decimals) + 0.0)
    and circle.radius + moved + 2 <= found.radius * 10 <= circle.radius + moved + 12
}

// Rounding loses no place: measured on the sheet from the center as it's written, every point of
// the circle is within the radius, with two steps to spare.
pub spec fn holds_all_of(found: Georeference, circle: Circle, origin: Position) -> Bool {
  center = point_at(origin.offset_to(found.center))
  reach = found.radius * 10 - 2
  reach >= 0 and every point: area.Point {
    if circle.has(point) { area.squared_distance(point, center) <= reach * reach }
  }
}

// Two points are never farther apart on the globe than on the sheet, so the radius still holds.
fn on_the_globe(circle: Circle, origin: Position, decimals: Decimals) -> Georeference {
  claim stands_for(result, circle, origin, decimals)
  claim decimals == 6 or holds_all_of(result, circle, origin)

  Georeference {
    center: center_of(circle, origin, decimals),
    radius: radius_of(as_reported(circle, origin, decimals)),
  }
}

// The reported circle as it lies on the sheet, round the rounded center. Six decimals move a center
// by less than a step, which `rounding_metres` allows for.
pub fn as_reported(circle: Circle, origin: Position, decimals: Decimals) -> Circle {
  if decimals == most_decimals { return circle }
  recentered(circle, point_at(origin.offset_to(center_of(circle, origin, decimals))))
}

fn center_of(circle: Circle, origin: Position, decimals: Decimals) -> Position {
  origin.moved_by(place_of(circle.center)).rounded(decimals)
}

fn radius_of(circle: Circle) -> Int {
  claim circle.radius + 2 <= result * 10 <= circle.radius + 12

  (metres_in(circle.radius) + rounding_metres).ceil().to_int() else panic("a radius is finite")
}
