// Lays all the clauses of a label on one sheet, for one choice of a landmark for each name.
import ./assumptions { Assumptions }
import ./geometry/area { Area, Point }
import ./geometry/bound { bound_of }
import ./geometry/enclose { enclose }
import ./geometry/globe { Position, warp }
import ./geometry/shape { Shape }
import ./geometry/steps { circle_round, zone_of }
import ./geometry/vector { Disc, Vector }
import ./landmarks { Site }
import ./reading/clauses { Clause }
import ./reading/parse { Parsed }
import ./regions { follows_compass, shape_of }
import ./vagueness { size_of }

// A clause that reaches farther than this many metres can't be trusted on a flat sheet.
pub const widest_reach = 2_000_000.0

// A clause either limits the place, or is left out, which can only make the area larger. It's left
// out if it only names another clause's landmark, if it may only say where that is, or if it's too
// wide.
pub type Effect = limits | names(Size) | describes(Size) | too_wide

// `margin` is the metres that were added all round for the curve of the Earth.
pub data Region { shape: Shape, effect: Effect, margin: F64 }

// There's a region for each clause. The area is none if they're all too wide.
pub data Layout { origin: Position, regions: List<Region>, area: Area? }

// Whether a point is in the region of every clause that limits the place.
pub spec fn Layout.allows(self, point: Point) -> Bool {
  every region in @regions {
    if region.effect == :limits { zone_of(region.shape).allows(point) }
  }
}

// A clause with its chosen landmarks, and its shape on the sheet of the first of them.
data Placed { clause: Clause, sites: List<Site>, shape: Shape, drift: F64, reach: F64 }

// `sites` has a list for each clause, with a landmark for each of its names.
pub fn lay_out(parsed: Parsed, sites: [List<Site>], assumed: Assumptions) -> Layout {
  require sites.size == parsed.clauses.size

  // Naming the landmark that a clause is reckoned from sets no limit, and nothing else is left out
  // for that reason.
  claim every i in 0..parsed.clauses.size {
    (result.regions[i].effect is :names(_)) == is_only_a_name(parsed.clauses, sites, i)
  }

  // The area is just where the clauses that limit the place overlap. Its bound cuts nothing off.
  claim if result.area is some(area) {
    every point: Point { area.allows(point) == result.allows(point) }
  }

  claim (result.area is none) == every region in result.regions { region.effect != :limits }

  placed = List.filled_by(parsed.clauses.size, i => place(parsed.clauses[i], sites[i], assumed))
  effects = effects_of(placed, parsed, sites, assumed)

  // The sheet is truest at its origin, so that goes to the clause that allows least.
  limiting = List.filled_by(placed.size, i => i).filter(i => effects[i] == :limits)
  tightest = List.filled_by(limiting.size, at => at).min_by(at => placed[limiting[at]].reach)
  origin = sites[tightest.map(at => limiting[at]) else 0][0].position
  regions = List.filled_by(placed.size, i => region_on(origin, placed[i], effects[i], assumed))

  zones = limiting.map(i => zone_of(regions[i].shape))
  area = tightest.map(at => Area { bound: bound_of(zones[at]), zones })

  Layout { origin, regions, area }
}

spec fn is_only_a_name(clauses: [Clause], sites: [List<Site>], index: Size) -> Bool {
  clauses[index].relation == :at and any j, other in clauses {
    other.relation != :at and any site in sites[index] { sites[j].has(site) }
  }
}

fn place(clause: Clause, sites: [Site], assumed: Assumptions) -> Placed {
  shape = shape_of(clause, sites, assumed)
  reach = shape.reach_from(Vector {})
  drift = if follows_compass(clause.relation) {
    sites[0].position.compass_drift(reach)
  } else {
    0.0
  }

  Placed { clause, sites, shape, drift, reach: reach + drift }
}

fn region_on(origin: Position, placed: Placed, effect: Effect, assumed: Assumptions) -> Region {
  claim result.effect == effect

  home = placed.sites[0].position
  shift = origin.offset_to(home)
  margin = if effect == :too_wide { 0.0 } else { placed.drift + warp(shift.length(), placed.reach) }
  shape = shape_of(placed.clause, placed.sites, assumed, margin: margin)
  Region { shape: shape.placed(origin.north_at(home), shift), effect, margin }
}

fn effects_of(
  placed: [Placed],
  parsed: Parsed,
  sites: [List<Site>],
  assumed: Assumptions,
) -> List<Effect> {
  require placed.size == parsed.clauses.size == sites.size
  claim every i in 0..placed.size {
    (result[i] is :names(_)) == is_only_a_name(parsed.clauses, sites, i)
  }

  // A name gives way even to a clause that's too wide, or else the place would be put in its
  // landmark.
  var effects = List.filled_by(placed.size, i => match reckoned_from(i, parsed.clauses, sites) {
    some(j) => Effect.names(j)
    none => if placed[i].reach > widest_reach { Effect.too_wide } else { Effect.limits }
  })

  // A clause doesn't give way to one that has given way itself, so they can't all describe each
  // other. A name stands for the clause that's reckoned from it. One that's too wide counts, or
  // else the place would be put in the county round its landmark.
  for i, one in reverse placed {
    for j, other in placed {
      kept = if effects[j] is :names(reckoned) { reckoned } else { j }
      if i == kept or effects[i] != :limits or effects[kept] is :describes(_) { continue }
      could_describe = one.clause.relation is :at | :inside
        or (j < i and (one.clause.relation == :near or parsed.run_ons.has(i)))
      if could_describe and other.sites.any(site => holds(one, site, assumed)) {
        effects[i] = :describes(j)
      }
    }
  }

  effects
}

// If this clause is a name, finds the first clause that's reckoned from a landmark of that name.
pub fn reckoned_from(index: Size, clauses: [Clause], sites: [List<Site>]) -> Size? {
  require index < clauses.size == sites.size
  claim (result is not none) == is_only_a_name(clauses, sites, index)

  if clauses[index].relation != :at { return none }
  for j, other in clauses {
    if other.relation != :at and sites[index].any(site => sites[j].has(site)) { return j }
  }

  none
}

// Whether a smaller landmark lies in the clause's region, at least in part.
fn holds(placed: Placed, site: Site, assumed: Assumptions) -> Bool {
  size = size_of(site, assumed)
  if size >= placed.reach { return false }

  bound =
    circle_round(Disc { center: placed.sites[0].position.offset_to(site.position), radius: size })
  area = Area { bound, zones: [zone_of(placed.shape)] }
  area.allows(bound.center) or enclose(area) is not none
}
