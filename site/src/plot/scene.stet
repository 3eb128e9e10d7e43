// What the plot shows for one finding, in metres on one sheet.
import ../choices { all_choices }
import ../geometry/globe { Position }
import ../geometry/shape { Shape }
import ../geometry/steps { metres_in, place_of }
import ../geometry/area { Circle }
import ../geometry/vector { Disc, Vector }
import ../georeference { Finding, as_reported }
import ../landmarks { Landmark, Site }
import ../layout { Layout }
import ../naming { mistakes_a_kind }
import ../settle { Question }
import ./outlines { outlines_of }

// More choices than this would only blur together.
const most_sketches = 6

// With no area to show, the plot shows this many metres round the landmarks that were named.
const surroundings = 4000.0

// What a landmark is to the label, from the most to the least important.
pub type Standing = chosen | possible | ruled_out | unnamed

pub data Mark { name: Text, disc: Disc, standing: Standing }

// The shapes of the clauses that limit one choice of landmarks, each with its place on the label.
// The possible area is where they all overlap.
pub data Sketch { shapes: List<(Size, Shape)> }

// Only a placed specimen has a circle. `focus` is the part of the sheet to show at first.
// `owners` has the names that may only say whose landmark is meant.
pub data Scene {
  sketches: List<Sketch>,
  marks: List<Mark>,
  circle: Disc?,
  focus: Bounds,
  owners: List<Text>,
}

pub data Bounds { low: Vector, high: Vector }

// This is none if there's nothing at all to draw.
pub fn scene_of(finding: Finding, landmarks: [Landmark]) -> Scene? {
  layouts = choices_to_draw(finding).map(choice => finding.question.layout_for(choice))
  origin = layouts.first()?.origin
    else finding.question.names.first()?.candidates[0].site.position
    else (try landmarks.first()).site.position

  var sketches = layouts.map(layout => sketch_of(layout, origin, finding.status() == :no_fit))
  if missed_place(finding, origin) is some(disc) {
    sketches[0].shapes.push((finding.question.parsed.clauses.size, Shape.disc(disc)))
  }

  marks = marks_of(landmarks, finding, origin)
  circle = if finding.verdict is some(:placed(_, found)) {
    disc_of(as_reported(found, origin, finding.decimals))
  } else {
    none
  }

  Scene {
    focus: focus_of(sketches, marks, circle),
    sketches,
    marks,
    circle,
    owners: owners_in(finding),
  }
}

fn owners_in(finding: Finding) -> List<Text> {
  var owners = Set<Text>(), first_name: Size = 0
  for index, clause in finding.question.parsed.clauses {
    if finding.is_owner(index) {
      for pick in finding.remaining(first_name) {
        owners.add(clause.names[0].candidates[pick].name)
      }
    }

    first_name += clause.names.size
  }

  owners.keys()
}

fn choices_to_draw(finding: Finding) -> List<List<Size>> {
  match finding.verdict {
    some(:placed(choice, _)) => [choice]
    some(:several(fits)) => {
      drawable = fits.filter(fit => fit.circle is not none)
      drawable[..min(drawable.size, most_sketches)].map(fit => fit.choice)
    }
    some(:nothing_fits) if finding.exclusions.first() is some(first) => [first.choice]
    some(:nothing_fits) => if first_meant(finding.question) is some(choice) { [choice] } else { [] }
    else => []
  }
}

// If nothing fits, the first choice that the words allow is drawn, to show how its clauses miss
// each other.
fn first_meant(question: Question) -> List<Size>? {
  options = question.options()
  if options.any(picks => picks.is_empty()) { return none }
  all_choices(options).first_where(it => not mistakes_a_kind(question, question.sites_for(it)))
}

// If a place cell has left nothing, its nearest match is drawn like one more clause, to show how
// the area misses it. Otherwise that area would be drawn as possible.
fn missed_place(finding: Finding, origin: Position) -> Disc? {
  if finding.verdict is not some(:nothing_fits) { return none }
  lookup = finding.question.lookups[(try finding.exclusions.first()).lookups[0]]
  discs = lookup.matches.map(it => Disc {
    center: origin.offset_to(it.site.position),
    radius: it.site.radius,
  })

  discs.min_by(disc => disc.center.length() - disc.radius)
}

fn disc_of(circle: Circle) -> Disc {
  Disc { center: place_of(circle.center), radius: metres_in(circle.radius) }
}

// An owner is only drawn if nothing fits, since the clause may have missed it.
fn sketch_of(layout: Layout, origin: Position, fits_nowhere: Bool) -> Sketch {
  (turn, shift) = (origin.north_at(layout.origin), origin.offset_to(layout.origin))
  var shapes = List<(Size, Shape)>()
  for index, region in layout.regions {
    if region.effect == :limits or (fits_nowhere and region.effect is :owns(_)) {
      shapes.push((index, region.shape.placed(turn, shift)))
    }
  }

  Sketch { shapes }
}

// A place that had several names gets one mark, with all of them.
fn marks_of(landmarks: [Landmark], finding: Finding, origin: Position) -> List<Mark> {
  named = standings(finding)
  var marks = Map<Text, Mark>()
  for landmark in landmarks {
    site = landmark.site
    standing = named.filter(it => it.0 == site).map(it => it.1).min_by(it => Int(it)) else :unnamed
    disc = Disc { center: origin.offset_to(site.position), radius: site.radius }
    key = "{site.position.latitude} {site.position.longitude} {site.radius} {site.rounding}"
    edit mark = marks.get_or_insert(key, Mark { name: landmark.name, disc, standing })
    if not mark.name.contains(landmark.name) { mark.name.add(" / {landmark.name}") }
  }

  marks.values().sorted_by(mark => Int(mark.standing))
}

fn standings(finding: Finding) -> List<(Site, Standing)> {
  var found = List<(Site, Standing)>()
  for index, name in finding.question.names {
    left = finding.remaining(index)
    for pick, candidate in name.candidates {
      standing: Standing = if not left.has(pick) {
        :ruled_out
      } else if left.size == 1 and not finding.question.is_guess(name, candidate) {
        :chosen
      } else {
        :possible
      }

      found.push((candidate.site, standing))
    }
  }

  found
}

// Starts from the answer, and takes in each kind of context if that doesn't shrink it too much.
fn focus_of(sketches: [Sketch], marks: [Mark], circle: Disc?) -> Bounds {
  shapes = sketches.flat_map(
    sketch => sketch.shapes.flat_map(it => outlines_of(it.1).flat_map(line => line))
  )
  in_play = marks.filter(mark => mark.standing is :chosen | :possible).map(mark => mark.disc.center)
  ruled_out = marks.filter(mark => mark.standing == :ruled_out).map(mark => mark.disc.center)
  named = if in_play.is_empty() { ruled_out } else { in_play }

  var bounds = bounds_of(
    if circle is some(disc) {
      corners_of(disc)
    } else if not shapes.is_empty() {
      shapes
    } else if not named.is_empty() {
      named.flat_map(center => corners_of(Disc { center, radius: surroundings }))
    } else {
      marks.flat_map(mark => corners_of(mark.disc))
    }
  )

  for (more, growth) in [(in_play, 8.0), (shapes, 3.0), (ruled_out, 1.8)] {
    wider = bounds_of(more + [bounds.low, bounds.high])
    if wider.size() <= growth * bounds.size() { bounds = wider }
  }

  bounds
}

fn corners_of(disc: Disc) -> List<Vector> {
  corner = Vector { x: disc.radius, y: disc.radius }
  [disc.center.minus(corner), disc.center.plus(corner)]
}

fn bounds_of(points: [Vector]) -> Bounds {
  var bounds = Bounds { low: points[0], high: points[0] }
  for point in points {
    bounds.low = Vector { x: min(bounds.low.x, point.x), y: min(bounds.low.y, point.y) }
    bounds.high = Vector { x: max(bounds.high.x, point.x), y: max(bounds.high.y, point.y) }
  }

  bounds
}

pub fn Bounds.size(self) -> F64 { max(@high.x - @low.x, @high.y - @low.y) }
