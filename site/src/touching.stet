// Decides whether the cell of a place column rules out a choice of landmarks. It's given a layout
// that's finished, and only answers yes or no, so it can't narrow the area.
import ./assumptions { Assumptions }
import ./atlas { Lookup }
import ./geometry/area { Area, Patch, Zone }
import ./geometry/enclose { enclose }
import ./geometry/globe { Position, warp }
import ./geometry/steps { circle_round, metres_in }
import ./geometry/vector { Disc }
import ./landmarks { Site }
import ./layout { Layout }
import ./vagueness { size_of }

// `sites` has the choice's landmarks, in a list for each clause.
pub fn rules_out(
  lookup: Lookup,
  layout: Layout,
  sites: [List<Site>],
  assumed: Assumptions,
) -> Bool {
  area = layout.area else return false
  not lookup.matches.is_empty() and not lookup.matches.any(place => {
    sites.any(
      some_sites => some_sites.any(site => is_smaller_and_touches(site, place.site, assumed))
    ) or enclose(overlap(area, disc_of(place.site, layout.origin, area, assumed))) is not none
  })
}

// A larger landmark touches many places, so it's no sign that the label means this one.
fn is_smaller_and_touches(site: Site, place: Site, assumed: Assumptions) -> Bool {
  site.radius < place.radius
    and site.position.offset_to(place.position).length()
      <= size_of(site, assumed) + size_of(place, assumed)
}

// The place on an area's sheet. That's true at its origin, so the allowance for the curve of the
// Earth goes by the area's reach, unless the place is smaller.
fn disc_of(place: Site, origin: Position, area: Area, assumed: Assumptions) -> Disc {
  (center, size) = (origin.offset_to(place.position), size_of(place, assumed))
  Disc { center, radius: size + warp(center.length(), min(size, metres_in(area.bound.radius))) }
}

fn overlap(area: Area, disc: Disc) -> Area {
  zone = Zone { patches: [Patch { limits: [:inside(circle_round(disc))] }] }
  Area { ..area, zones: area.zones + [zone] }
}
