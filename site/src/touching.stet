// Decides whether the cell of a place column rules out a choice of landmarks. It's given a layout
// that's finished, and only answers yes or no, so it can't narrow the area.
import ./assumptions { Assumptions }
import ./atlas { Lookup }
import ./geometry/area { Area, Circle, Patch, Point, Zone }
import ./geometry/enclose { comes_near, enclose }
import ./geometry/globe { Position, warp }
import ./geometry/steps { circle_round, metres_in }
import ./geometry/vector { Disc }
import ./landmarks { Site }
import ./layout { Layout }
import ./vagueness { size_of }

// `sites` has the choice's landmarks, in a list for each clause.
pub fn rules_out(
  lookup: Lookup,
  layout: Layout,
  sites: [List<Site>],
  assumed: Assumptions,
) -> Bool {
  claim if is_borne_out(lookup, layout, sites, assumed) { not result }

  // Otherwise a cell that ruled nothing out would do.
  claim if not result and not lookup.matches.is_empty() and layout.area is some(area) {
    any place in lookup.matches {
      is_touched_by_any(place.site, sites, assumed)
        or comes_near(overlap(area, circle_round_place(place.site, layout.origin, area, assumed)))
    }
  }

  area = layout.area else return false
  for place in lookup.matches {
    if sites.any(
      of_clause => of_clause.any(it => is_smaller_and_touches(it, place.site, assumed))
    ) {
      return false
    }

    if enclose(overlap(area, circle_round_place(place.site, layout.origin, area, assumed)))
        is not none {
      return false
    }
  }

  not lookup.matches.is_empty()
}

// The cell matches nothing, or the choice is too wide, or it touches one of the matches.
pub spec fn is_borne_out(
  lookup: Lookup,
  layout: Layout,
  sites: [List<Site>],
  assumed: Assumptions,
) -> Bool {
  opaque
  area = layout.area else return true
  lookup.matches.is_empty() or any place in lookup.matches {
    is_touched_by_any(place.site, sites, assumed)
      or if circle_round_place(place.site, layout.origin, area, assumed) returns circle {
        any point: Point { area.allows(point) and circle.has(point) }
      }
  }
}

spec fn is_touched_by_any(place: Site, sites: [List<Site>], assumed: Assumptions) -> Bool {
  any of_clause in sites {
    any site in of_clause { is_smaller_and_touches(site, place, assumed) }
  }
}

// A larger landmark touches many places, so it's no sign that the label means this one.
fn is_smaller_and_touches(site: Site, place: Site, assumed: Assumptions) -> Bool {
  site.radius < place.radius
    and site.position.offset_to(place.position).length()
      <= size_of(site, assumed) + size_of(place, assumed)
}

// The place on an area's sheet. That's true at its origin, so the allowance for the curve of the
// Earth goes by the area's reach, unless the place is smaller.
fn circle_round_place(place: Site, origin: Position, area: Area, assumed: Assumptions) -> Circle {
  (center, size) = (origin.offset_to(place.position), size_of(place, assumed))
  margin = warp(center.length(), min(size, metres_in(area.bound.radius)))
  circle_round(Disc { center, radius: size + margin })
}

fn overlap(area: Area, circle: Circle) -> Area {
  claim every point: Point {
    result.allows(point) == (area.allows(point) and circle.has(point))
  }

  Area { ..area, zones: area.zones + [Zone { patches: [Patch { limits: [:inside(circle)] }] }] }
}
