// What the curator chooses to believe about the way that collectors wrote.
import json { Json }

pub type CompassDegrees = Int where 10 <= it <= 90
pub type Percent = Int where 0 <= it <= 100
pub type NearMetres = Int where 100 <= it <= 10_000
pub type HeadingKilometres = Int where 1 <= it <= 50
pub type LingeringYears = Int where 0 <= it <= 100

// What "3 m." means. With `either`, a small number may be metres or miles.
pub type BareM = either | metres | miles

pub data Assumptions is Json {
  // How far to each side of north "north" may be. It's halved for NE, and again for NNE.
  compass_degrees: CompassDegrees = 45,
  // How much a collector may have misjudged any distance, and how much more with "about".
  misjudged_percent: Percent = 10,
  rough_percent: Percent = 25,
  // Whether "20 miles" may have been rounded to the nearest ten.
  round_numbers_are_rough: Bool = true,
  bare_m: BareM = :either,
  // How much shorter than a road the straight line may be, and whether that goes for a distance
  // that doesn't say how it was measured.
  winding_percent: Percent = 40,
  may_be_by_road: Bool = false,
  // How far from a landmark's edge "near" reaches, and "north of" with no distance.
  near_metres: NearMetres = 1500,
  heading_kilometres: HeadingKilometres = 8,
  // How far to the side "between" may stray, as a share of the gap.
  stray_percent: Percent = 20,
  // Whether a landmark's coordinates may be off by half of their last decimal place.
  counts_rounding: Bool = true,
  // How long people may have gone on using a name after its last year.
  lingering_years: LingeringYears = 0,
}

pub table Preset | label: Str {
  trusting       | "Trusting"
  usual          | "Usual"
  cautious       | "Cautious"
}

pub fn Preset.assumptions(self) -> Assumptions {
  match self {
    :trusting => Assumptions {
      compass_degrees: 20,
      misjudged_percent: 0,
      rough_percent: 10,
      round_numbers_are_rough: false,
      winding_percent: 25,
      near_metres: 800,
      heading_kilometres: 5,
      stray_percent: 10,
      counts_rounding: false,
    }
    :usual => Assumptions {}
    :cautious => Assumptions {
      compass_degrees: 60,
      misjudged_percent: 25,
      rough_percent: 40,
      winding_percent: 50,
      may_be_by_road: true,
      near_metres: 3000,
      heading_kilometres: 15,
      stray_percent: 35,
      lingering_years: 15,
    }
  }
}

pub fn share(percent: Int) -> F64 { F64(percent) / 100.0 }
