// Lays all the clauses of a label on one sheet, for one choice of a landmark for each name.
import ./assumptions { Assumptions }
import ./geometry/area { Area, Point }
import ./geometry/bound { bound_of }
import ./geometry/enclose { enclose }
import ./geometry/globe { Position, warp }
import ./geometry/shape { Shape }
import ./geometry/steps { circle_round, point_at, zone_of }
import ./geometry/vector { Disc, Vector }
import ./landmarks { Site }
import ./reading/clauses { Clause }
import ./reading/parse { Parsed }
import ./regions { follows_compass, shape_of }
import ./vagueness { size_of }

// A clause that reaches farther than this many metres can't be trusted on a flat sheet.
pub const widest_reach = 2_000_000.0

// A clause either limits the place, or is left out, which can only make the area larger. It's left
// out if it only names another clause's landmark, if it may only say where that is or whose it is,
// or if it's too wide.
pub type Effect = limits | names(Size) | describes(Size) | owns(Size) | too_wide

// `margin` is the metres that were added all round for the curve of the Earth.
pub data Region { shape: Shape, effect: Effect, margin: F64 }

// There's a region for each clause. There's no area if they're all too wide, or if one is that says
// more than a name.
pub data Layout { origin: Position, regions: List<Region>, area: Area? }

// Whether a point is in the region of every clause that limits the place.
pub spec fn Layout.allows(self, point: Point) -> Bool {
  every region in @regions {
    if region.effect == :limits { zone_of(region.shape).allows(point) }
  }
}

// A clause with its chosen landmarks, and its shape on the sheet of the first of them.
data Placed { clause: Clause, sites: List<Site>, shape: Shape, drift: F64, reach: F64 }

// `sites` has a list for each clause, with a landmark for each of its names.
pub fn lay_out(parsed: Parsed, sites: [List<Site>], assumed: Assumptions) -> Layout {
  require sites.size == parsed.clauses.size

  // Naming the landmark that a clause is reckoned from sets no limit, and nothing else is left out
  // for that reason.
  claim every i in 0..parsed.clauses.size {
    (result.regions[i].effect is :names(_)) == is_only_a_name(parsed.clauses, sites, i)
  }

  // Nor does a name that may only say whose mill is meant.
  claim every i in 0..parsed.clauses.size {
    if is_an_owner(parsed.clauses, sites, i) { result.regions[i].effect != :limits }
  }

  // The area is just where the clauses that limit the place overlap. Its bound cuts nothing off.
  claim if result.area is some(area) {
    every point: Point { area.allows(point) == result.allows(point) }
  }

  // Each clause has its own shape, round its own landmarks.
  claim result.regions.size == parsed.clauses.size and every i, region in result.regions {
    is_region_of(region, parsed.clauses[i], sites[i], result.origin, assumed)
  }

  // A clause is only left out for one of the four reasons.
  claim every i, region in result.regions {
    match region.effect {
      :limits => true
      :names(other) => other < sites.size and any site in sites[i] { sites[other].has(site) }
      :describes(_) => parsed.clauses[i].relation is :at | :inside | :near or parsed.run_ons.has(i)
      :owns(_) => is_an_owner(parsed.clauses, sites, i)
      :too_wide => place(parsed.clauses[i], sites[i], assumed).reach > widest_reach
    }
  }

  // A county round another clause's landmark never cuts that clause's area off at its border, or
  // takes its place.
  claim every i, county in result.regions {
    every j, other in result.regions {
      if i != j
          and parsed.clauses[i].relation is :at | :inside
          and county.effect == :limits
          and (other.effect is :limits | :too_wide
            or parsed.clauses[j].relation is not :at | :inside) {
        every site in sites[j] {
          if holds(place(parsed.clauses[i], sites[i], assumed), site, assumed) returns is_held {
            not is_held
          }
        }
      }
    }
  }

  // Only a name can be too wide and still leave an area.
  claim every i, region in result.regions {
    if place(parsed.clauses[i], sites[i], assumed).reach > 2_000_000.0 {
      region.effect is :too_wide | :names(_)
    }
  }

  claim (result.area is none)
    == (is_led_far(result.regions, parsed.clauses, sites)
      or every region in result.regions { region.effect != :limits })

  // The clauses never all give way to each other.
  claim if result.area is none and not parsed.clauses.is_empty() {
    any region in result.regions { region.effect == :too_wide }
  }

  placed = List.filled_by(parsed.clauses.size, i => place(parsed.clauses[i], sites[i], assumed))
  effects = effects_of(placed, parsed, sites, assumed)

  // The sheet is truest at its origin, so that goes to the clause that allows least.
  limiting = List.filled_by(placed.size, i => i).filter(i => effects[i] == :limits)
  tightest = List.filled_by(limiting.size, at => at).min_by(at => placed[limiting[at]].reach)
  origin = sites[tightest.map(at => limiting[at]) else 0][0].position
  regions = List.filled_by(placed.size, i => region_on(origin, placed[i], effects[i], assumed))

  if leads_far(regions, parsed.clauses, sites) { return Layout { origin, regions, area: none } }

  zones = limiting.map(i => zone_of(regions[i].shape))
  area = tightest.map(at => Area { bound: bound_of(zones[at]), zones })

  Layout { origin, regions, area }
}

// A clause that's too wide says more than a name.
spec fn is_led_far(regions: [Region], clauses: [Clause], sites: [List<Site>]) -> Bool {
  opaque
  regions.size == clauses.size == sites.size and any i, region in regions {
    region.effect == :too_wide and not any site in sites[i] { clauses[i].is_name_of(site) }
  }
}

fn leads_far(regions: [Region], clauses: [Clause], sites: [List<Site>]) -> Bool {
  require regions.size == clauses.size == sites.size
  claim result == is_led_far(regions, clauses, sites)
  claim if result {
    any region in regions { region.effect == :too_wide }
  }

  for i, region in regions {
    if region.effect == :too_wide and not sites[i].any(it => clauses[i].is_name_of(it)) {
      return true
    }
  }

  false
}

spec fn is_only_a_name(clauses: [Clause], sites: [List<Site>], index: Size) -> Bool {
  clauses[index].relation == :at and any j, other in clauses {
    other.relation != :at and any site in sites[index] { sites[j].has(site) }
  }
}

spec fn is_an_owner(clauses: [Clause], sites: [List<Site>], index: Size) -> Bool {
  opaque
  index < clauses.size == sites.size and sites[index].size > 0 and any j, other in clauses {
    is_owner_beside(clauses[index], sites[index][0], other, sites[j])
  }
}

// One clause is a landmark's name, and the other is reckoned from a smaller one, by its kind.
spec fn is_owner_beside(owner: Clause, home: Site, other: Clause, sites: [Site]) -> Bool {
  opaque
  owner.is_name_of(home) and other.relation != :at and any k, name in other.names {
    k < sites.size and sites[k].radius < home.radius and any candidate in name.candidates {
      candidate.site == sites[k] and (name.is_the_kind or not candidate.is_named)
    }
  }
}

pub spec fn is_region_of(
  region: Region,
  clause: Clause,
  sites: [Site],
  origin: Position,
  assumed: Assumptions,
) -> Bool {
  home = sites[0].position
  shape = shape_of(clause, sites, assumed, margin: region.margin)
  identical(region.shape, shape.placed(origin.north_at(home), origin.offset_to(home)))
}

fn place(clause: Clause, sites: [Site], assumed: Assumptions) -> Placed {
  shape = shape_of(clause, sites, assumed)
  reach = shape.reach_from(Vector {})
  drift = if follows_compass(clause.relation) {
    sites[0].position.compass_drift(reach)
  } else {
    0.0
  }

  Placed { clause, sites, shape, drift, reach: reach + drift }
}

fn region_on(origin: Position, placed: Placed, effect: Effect, assumed: Assumptions) -> Region {
  claim result.effect == effect
    and is_region_of(result, placed.clause, placed.sites, origin, assumed)

  home = placed.sites[0].position
  shift = origin.offset_to(home)
  margin = if effect == :too_wide { 0.0 } else { placed.drift + warp(shift.length(), placed.reach) }
  shape = shape_of(placed.clause, placed.sites, assumed, margin: margin)
  Region { shape: shape.placed(origin.north_at(home), shift), effect, margin }
}

fn effects_of(
  placed: [Placed],
  parsed: Parsed,
  sites: [List<Site>],
  assumed: Assumptions,
) -> List<Effect> {
  require placed.size == parsed.clauses.size == sites.size
  proved require every i, one in placed { identical(one.clause, parsed.clauses[i]) }
  claim every i in 0..placed.size {
    (result[i] is :names(_)) == is_only_a_name(parsed.clauses, sites, i)
  }

  claim every i in 0..placed.size {
    if is_an_owner(parsed.clauses, sites, i) { result[i] != :limits }
  }

  claim result.size == placed.size and every i, effect in result {
    match effect {
      :limits => true
      :names(other) => other < sites.size and any site in sites[i] { sites[other].has(site) }
      :describes(_) => placed[i].clause.relation is :at | :inside | :near or parsed.run_ons.has(i)
      :owns(_) => is_an_owner(parsed.clauses, sites, i)
      :too_wide => placed[i].reach > widest_reach
    }
  }

  claim every i in 0..placed.size {
    every j in 0..placed.size { spares(placed, result, i, j, assumed) }
  }

  claim every i, one in placed {
    if one.reach > widest_reach { result[i] is :too_wide | :names(_) }
  }

  claim result.is_empty() or any effect in result { effect is :limits | :too_wide }

  // A name gives way even to a clause that's too wide, or else the place would be put in its
  // landmark.
  var effects = List.filled_by(placed.size, i => match reckoned_from(i, parsed.clauses, sites) {
    some(j) => Effect.names(j)
    none if placed[i].reach > widest_reach => Effect.too_wide
    none => if first_owned(i, parsed.clauses, sites) is some(j) {
      Effect.owns(j)
    } else {
      Effect.limits
    }
  })

  // The first clause is still in, or else the one that's reckoned from it is.
  prove placed.is_empty()
    or effects[0] is :limits | :too_wide
    or (effects[0] is :names(k) | :owns(k) and effects[k] is :limits | :too_wide)

  // Places give way first, so that "near the church" is never dropped for the village round it.
  for i, one in reverse placed {
    invariant every k, effect in effects {
      if effect is :names(_) | :describes(_) | :owns(_) { is_place(placed[k].clause) }
    }

    invariant every done in i..placed.size {
      every k in 0..placed.size { spares(placed, effects, done, k, assumed) }
    }

    if effects[i] is not :limits | :owns(_) or not is_place(one.clause) { continue }
    if first_held(i, placed.size, placed, effects, assumed) is some(j) {
      effects[i] = :describes(j)
    }
  }

  // These can only say where an earlier clause's landmark is.
  for i, one in reverse placed {
    could_describe = one.clause.relation == :near or parsed.run_ons.has(i)
    if effects[i] != :limits or not could_describe { continue }
    if first_held(i, i, placed, effects, assumed) is some(j) { effects[i] = :describes(j) }
  }

  effects
}

fn is_place(clause: Clause) -> Bool { clause.relation is :at | :inside }

spec fn names_hold(effects: [Effect]) -> Bool {
  every effect in effects {
    if effect is :names(k) { k < effects.size and effects[k] is not :names(_) }
  }
}

// Finds a clause before `end` that has a landmark in this clause's region.
//
// It skips those that have given way themselves, so that they can't all describe each other. A name
// stands for the clause that's reckoned from it. One that's too wide counts, or else the place
// would be put in the county round its landmark. An owner counts while another clause is left, but
// not for one that it may own, so "near the station" is never dropped for the village beside it.
fn first_held(
  index: Size,
  end: Size,
  placed: [Placed],
  effects: [Effect],
  assumed: Assumptions,
) -> Size? {
  proved require index < placed.size and end <= placed.size == effects.size and names_hold(effects)
  claim if result is not none {
    any k in 0..effects.size { k != index and effects[k] is :limits | :too_wide }
  }

  claim if result is none {
    every j in 0..end {
      if j != index and effects[j] is :limits | :too_wide {
        holds_none_of(placed[index], placed[j], assumed)
      }
    }
  }

  for j, other in placed[..end] {
    kept = if effects[j] is :names(reckoned) { reckoned } else { j }
    if kept == index or effects[kept] is :describes(_) { continue }
    if effects[kept] is :owns(_) {
      is_owned =
        may_own_any(other.clause, other.sites[0], placed[index].clause, placed[index].sites)
      if is_owned or is_last_left(index, effects) { continue }
    }

    if other.sites.any(site => holds(placed[index], site, assumed)) { return j }
  }

  none
}

fn is_last_left(index: Size, effects: [Effect]) -> Bool {
  for k, effect in effects {
    if k != index and effect is :limits | :too_wide { return false }
  }

  true
}

// If the first clause is a place that limits the area, the second's landmarks aren't in it.
spec fn spares(
  placed: [Placed],
  effects: [Effect],
  i: Size,
  j: Size,
  assumed: Assumptions,
) -> Bool {
  is_county = effects[i] == :limits and is_place(placed[i].clause)
  is_owed = effects[j] is :limits | :too_wide or not is_place(placed[j].clause)
  if i != j and is_county and is_owed { holds_none_of(placed[i], placed[j], assumed) }
}

spec fn holds_none_of(one: Placed, other: Placed, assumed: Assumptions) -> Bool {
  every site in other.sites {
    if holds(one, site, assumed) returns is_held { not is_held }
  }
}

// The clause is a place, and the landmark is smaller, by the table's own radii, and has its listed
// position in it.
spec fn surrounds(placed: Placed, site: Site) -> Bool {
  placed.clause.relation is :at | :inside
    and site.radius < placed.sites[0].radius
    and zone_of(placed.shape).allows(point_at(placed.sites[0].position.offset_to(site.position)))
}

// If this clause is a name, finds the first clause that's reckoned from a landmark of that name.
pub fn reckoned_from(index: Size, clauses: [Clause], sites: [List<Site>]) -> Size? {
  require index < clauses.size == sites.size
  claim (result is not none) == is_only_a_name(clauses, sites, index)
  claim if result is some(other) {
    other < clauses.size
      and clauses[other].relation != :at
      and any site in sites[index] { sites[other].has(site) }
  }

  if clauses[index].relation != :at { return none }
  for j, other in clauses {
    if other.relation != :at and sites[index].any(site => sites[j].has(site)) { return j }
  }

  none
}

// If this clause is a name, finds the first clause whose landmark it may own.
pub fn first_owned(index: Size, clauses: [Clause], sites: [List<Site>]) -> Size? {
  require index < clauses.size == sites.size
  claim (result is not none) == is_an_owner(clauses, sites, index)
  claim if result is some(other) {
    other < clauses.size and clauses[index].relation == :at and clauses[other].relation != :at
  }

  for j, other in clauses {
    if may_own_any(clauses[index], sites[index][0], other, sites[j]) { return j }
  }

  none
}

fn may_own_any(owner: Clause, home: Site, other: Clause, sites: [Site]) -> Bool {
  claim result == is_owner_beside(owner, home, other, sites)
  claim if result { owner.relation == :at and other.relation != :at }

  for k in 0..other.names.size {
    if may_own(owner, home, other, k, sites[k]) { return true }
  }

  false
}

// In "Ashby, 3 mi N of the mill", the name may only say whose mill it is. `home` is the owner's
// landmark, and `site` is the one that's taken for one of the other clause's names.
pub fn may_own(owner: Clause, home: Site, other: Clause, name: Size, site: Site) -> Bool {
  kind = other.names[name]
  other.relation != :at
    and site.radius < home.radius
    and owner.is_name_of(home)
    and kind.candidates.any(it => it.site == site and kind.may_be_kind_of(it))
}

// Whether a smaller landmark lies in the clause's region, at least in part.
fn holds(placed: Placed, site: Site, assumed: Assumptions) -> Bool {
  claim if surrounds(placed, site) { result }

  // Doubt about where a landmark is doesn't make it any larger.
  room = if is_place(placed.clause) { placed.sites[0].radius } else { placed.reach }
  if site.radius >= room { return false }

  size = size_of(site, assumed)
  bound =
    circle_round(Disc { center: placed.sites[0].position.offset_to(site.position), radius: size })
  area = Area { bound, zones: [zone_of(placed.shape)] }
  area.allows(bound.center) or enclose(area) is not none
}
