// Works out how much a written distance or direction leaves open.
import ./assumptions { Assumptions, share }
import ./landmarks { Site }
import ./reading/amounts { Amount }
import ./reading/clauses { Route }
import ./reading/compass { Direction }
import ./reading/distances { Distance, Unit }

// Above this number, a bare "m" is taken not to be miles.
const most_bare_miles = 30.0

// `least` and `most` are what could have been rounded to the written number, in its unit. `near`
// and `far` are the straight-line metres that it allows in the end.
pub data Stretch { unit: Unit, least: F64, most: F64, near: F64, far: F64 }

// There's one stretch for each unit that the distance could be in.
pub fn stretches(distance: Distance, route: Route, assumed: Assumptions) -> List<Stretch> {
  least = max(distance.least.value - step_of(distance.least, assumed) / 2.0, 0.0)
  most = distance.most.value + step_of(distance.most, assumed) / 2.0
  error = share(error_percent(distance, assumed))
  straightness = if may_wind(route, assumed) { 1.0 - share(assumed.winding_percent) } else { 1.0 }

  units_of(distance, assumed).map(unit => Stretch {
    unit,
    least,
    most,
    near: least * unit.shortest * max(1.0 - error, 0.0) * straightness,
    far: most * unit.longest * (1.0 + error),
  })
}

pub fn error_percent(distance: Distance, assumed: Assumptions) -> Int {
  assumed.misjudged_percent + if distance.is_rough { assumed.rough_percent } else { 0 }
}

pub fn may_wind(route: Route, assumed: Assumptions) -> Bool {
  route == :winding or (route == :unsaid and assumed.may_be_by_road)
}

fn units_of(distance: Distance, assumed: Assumptions) -> List<Unit> {
  if distance.unit != :bare_m { return [distance.unit] }
  match assumed.bare_m {
    :either if distance.least.value <= most_bare_miles => [:metre, :mile]
    :either | :metres => [:metre]
    :miles => [:mile]
  }
}

// Someone who writes 20 may be counting in tens, and someone who writes 150 in fifties.
fn step_of(amount: Amount, assumed: Assumptions) -> F64 {
  if amount.step != 1.0 or not assumed.round_numbers_are_rough { return amount.step }

  for step in [1000.0, 500.0, 100.0, 50.0, 10.0, 5.0] {
    is_five = step == 5.0 or step == 50.0 or step == 500.0
    least = if is_five { 3.0 * step } else { step }
    if amount.value >= least and amount.value.floor_mod(step) == 0.0 { return step }
  }

  1.0
}

// How many degrees to each side of its heading a direction reaches.
pub fn spread_of(direction: Direction, assumed: Assumptions) -> F64 {
  F64(assumed.compass_degrees) * 4.0 / F64(direction.choices())
}

// How far from its listed position any part of a landmark may be.
pub fn size_of(site: Site, assumed: Assumptions) -> F64 {
  site.radius + if assumed.counts_rounding { site.rounding } else { 0.0 }
}
