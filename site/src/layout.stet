// Lays all the clauses of a label on one sheet, for one choice of a landmark for each name.
import ./assumptions { Assumptions }
import ./geometry/area { Area, Circle }
import ./geometry/enclose { enclose }
import ./geometry/globe { Position, warp }
import ./geometry/shape { Shape }
import ./geometry/steps { circle_round, zone_of }
import ./geometry/vector { Disc, Vector }
import ./landmarks { Site }
import ./reading/clauses { Clause }
import ./reading/parse { Parsed }
import ./regions { follows_compass, shape_of }
import ./vagueness { size_of }

// A clause that reaches farther than this many metres can't be trusted on a flat sheet.
pub const widest_reach = 2_000_000.0

// A clause either limits the place, or is left out, which can only make the area larger. It's left
// out if it only names another clause's landmark, if it may only say where that is, or if it's too
// wide.
pub type Effect = limits | names(Size) | describes(Size) | too_wide

// `margin` is the metres that were added all round for the curve of the Earth.
pub data Region { shape: Shape, effect: Effect, margin: F64 }

// There's a region for each clause. The area is none if they're all too wide.
pub data Layout { origin: Position, regions: List<Region>, area: Area? }

// A clause with its chosen landmarks, and its shape on the sheet of the first of them.
data Placed { clause: Clause, sites: List<Site>, shape: Shape, drift: F64, reach: F64 }

// `sites` has a list for each clause, with a landmark for each of its names.
pub fn lay_out(parsed: Parsed, sites: [List<Site>], assumed: Assumptions) -> Layout {
  // Naming the landmark that a clause is reckoned from sets no limit.
  claim every i in 0..parsed.clauses.size {
    if is_only_a_name(parsed.clauses, sites, i) { result.regions[i].effect != :limits }
  }

  // Nothing but a clause that limits the place cuts the area.
  claim if result.area is some(area) {
    (any region in result.regions { region.effect == :limits and area.bound == bound_of(region) })
      and every zone in area.zones {
        any region in result.regions { region.effect == :limits and zone == zone_of(region.shape) }
      }
  }

  placed = List.filled_by(parsed.clauses.size, i => place(parsed.clauses[i], sites[i], assumed))
  effects = effects_of(placed, parsed.run_ons, assumed)

  // The sheet is truest at its origin, so that goes to the clause that allows least.
  limiting = List.filled_by(placed.size, i => i).filter(i => effects[i] == :limits)
  tightest = limiting.min_by(i => placed[i].reach)
  origin = sites[tightest else 0][0].position
  regions = List.filled_by(placed.size, i => region_on(origin, placed[i], effects[i], assumed))

  area = tightest.map(first => Area {
    bound: bound_of(regions[first]),
    zones: limiting.map(i => zone_of(regions[i].shape)),
  })

  Layout { origin, regions, area }
}

spec fn is_only_a_name(clauses: [Clause], sites: [List<Site>], index: Size) -> Bool {
  clauses[index].relation == :at
    and any j, other in clauses { other.relation != :at and sites[j].has(sites[index][0]) }
}

fn bound_of(region: Region) -> Circle {
  circle_round(Disc { center: Vector {}, radius: region.shape.reach_from(Vector {}) })
}

fn place(clause: Clause, sites: [Site], assumed: Assumptions) -> Placed {
  shape = shape_of(clause, sites, assumed)
  reach = shape.reach_from(Vector {})
  drift = if follows_compass(clause.relation) {
    sites[0].position.compass_drift(reach)
  } else {
    0.0
  }

  Placed { clause, sites, shape, drift, reach: reach + drift }
}

fn region_on(origin: Position, placed: Placed, effect: Effect, assumed: Assumptions) -> Region {
  home = placed.sites[0].position
  shift = origin.offset_to(home)
  margin = if effect == :too_wide { 0.0 } else { placed.drift + warp(shift.length(), placed.reach) }
  shape = shape_of(placed.clause, placed.sites, assumed, margin: margin)
  Region { shape: shape.placed(origin.north_at(home), shift), effect, margin }
}

fn effects_of(placed: [Placed], run_ons: [Size], assumed: Assumptions) -> List<Effect> {
  var effects = placed.map(one => first_effect(one, placed))

  // A clause only gives way to one that's still in, so they can't all describe each other. A name
  // is still in if the clause that's reckoned from it is.
  for i, one in reverse placed {
    for j, other in placed {
      kept = if effects[j] is :names(reckoned) { reckoned } else { j }
      if i == kept or effects[i] != :limits or effects[kept] != :limits { continue }
      could_describe = one.clause.relation is :at | :inside
        or (j < i and (one.clause.relation == :near or run_ons.has(i)))
      if could_describe and other.sites.any(site => holds(one, site, assumed)) {
        effects[i] = :describes(j)
      }
    }
  }

  effects
}

// A name gives way even to a clause that's too wide, since the place is still not in its landmark.
fn first_effect(one: Placed, placed: [Placed]) -> Effect {
  if one.clause.relation == :at {
    reckoned = placed.find_where(it => it.clause.relation != :at and it.sites.has(one.sites[0]))
    if reckoned is some(other) { return :names(other) }
  }

  if one.reach > widest_reach { :too_wide } else { :limits }
}

// Whether a smaller landmark lies in the clause's region, at least in part.
fn holds(placed: Placed, site: Site, assumed: Assumptions) -> Bool {
  size = size_of(site, assumed)
  if size >= placed.reach { return false }

  bound =
    circle_round(Disc { center: placed.sites[0].position.offset_to(site.position), radius: size })
  area = Area { bound, zones: [zone_of(placed.shape)] }
  area.allows(bound.center) or enclose(area) is not none
}
