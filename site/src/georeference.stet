// Takes a specimen through every stage, from its label to a center and a radius.
import ./assumptions { Assumptions }
import ./gazetteer { Gazetteer }
import ./geometry/area { Circle }
import ./geometry/globe { Position }
import ./geometry/steps { metres_in, place_of }
import ./landmarks { Site }
import ./reading/dates { years_of }
import ./reading/parse { Parsed, parse }
import ./settle { Question, Verdict, settle }
import ./specimens { Specimen }
import ./years { Years }

// A center has six decimals. Rounding it, and the steps of the sheet, lose less than this many
// metres.
const rounding_metres = 0.2

pub table Status | label: Str {
  placed         | "Placed"
  ambiguous      | "Ambiguous"
  unread         | "Unread words"
  no_fit         | "Nothing fits"
  too_vague      | "Too vague"
}

// The radius is in metres, along the ground.
pub data Georeference { center: Position, radius: Int }

// There's no verdict for a label that has unread words, or that names no place.
pub data Finding { question: Question, verdict: Verdict? }

pub fn examine(specimen: Specimen, gazetteer: Gazetteer, assumed: Assumptions) -> Finding {
  claim if has_unread(result.question.parsed) { result.verdict is none }
  claim if result.verdict is some(verdict) { verdict == settle(result.question) }

  parsed = parse(specimen.full_text(), specimen.corrections, gazetteer)
  question = Question(parsed, collecting_years(years_of(specimen.date), parsed.years), assumed)
  if has_unread(parsed) or parsed.clauses.is_empty() { return Finding { question, verdict: none } }
  Finding { verdict: settle(question), question }
}

// If the date column and the wording disagree, either may be right.
fn collecting_years(in_column: Years?, in_wording: Years?) -> Years {
  first = in_column else in_wording else return Years {}
  first.joined_with(in_wording else first)
}

fn has_unread(parsed: Parsed) -> Bool { parsed.parts.any(part => part.role == :unread) }

pub fn Finding.status(self) -> Status {
  match @verdict {
    some(:placed(_, _)) => :placed
    some(:several(_) | :too_many) => :ambiguous
    some(:nothing_fits) => :no_fit
    some(:too_wide(_)) => :too_vague
    none => if has_unread(@question.parsed) { :unread } else { :too_vague }
  }
}

// The one choice of landmarks that's left, if there is just one.
pub fn Finding.chosen(self) -> List<Size>? {
  match @verdict {
    some(:placed(choice, _) | :too_wide(choice)) => choice
    else => none
  }
}

// The candidates for one of the label's names that haven't been ruled out.
pub fn Finding.remaining(self, name: Size) -> List<Size> {
  if @chosen() is some(choice) { return [choice[name]] }
  current = @question.options()[name]
  some(:several(fits)) = @verdict else return current
  current.filter(pick => fits.any(fit => fit.choice[name] == pick))
}

// The landmarks that haven't been ruled out, in a list for each clause.
pub fn Finding.remaining_sites(self) -> List<List<Site>> {
  var sites = List<List<Site>>(), next: Size = 0
  for clause in @question.parsed.clauses {
    var left = List<Site>()
    for name in clause.names {
      left += @remaining(next).map(pick => name.candidates[pick].site)
      next += 1
    }

    sites.push(left)
  }

  sites
}

// The center of a ring, or of two separate patches, isn't itself a possible place.
pub fn Finding.has_possible_center(self) -> Bool {
  some(:placed(choice, circle)) = @verdict else return false
  @question.layout_for(choice).area is some(area) and area.allows(circle.center)
}

pub fn Finding.georeference(self) -> Georeference? {
  claim (result is not none) == (@verdict is some(:placed(_, _)))

  some(:placed(choice, circle)) = @verdict else return none
  on_the_globe(circle, @question.layout_for(choice).origin)
}

// Two points are never farther apart on the globe than on the sheet, so the radius still holds.
fn on_the_globe(circle: Circle, origin: Position) -> Georeference {
  center = origin.moved_by(place_of(circle.center))
  Georeference {
    center: Position {
      latitude: six_decimals(center.latitude),
      longitude: six_decimals(center.longitude),
    },
    radius: (metres_in(circle.radius) + rounding_metres).ceil().to_int()
      else panic("a radius is finite"),
  }
}

// Adding zero turns -0 into 0.
fn six_decimals(degrees: F64) -> F64 { degrees.round_to(6) + 0.0 }
