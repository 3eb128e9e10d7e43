// Says in sentences what a clause allows, and which assumptions that rests on.
import ./assumptions { Assumptions }
import ./reading/clauses { Clause, Route }
import ./reading/compass { Direction }
import ./reading/distances { Distance }
import ./vagueness { error_percent, may_wind, spread_of, stretches }
import ./words { length_in_words, number_in_words }

pub fn clause_in_words(clause: Clause, assumed: Assumptions) -> List<Text> {
  near = length_in_words(F64(assumed.near_metres))
  stray = "{assumed.stray_percent}% of the gap"
  match clause.relation {
    :at | :inside => ["The place may be anywhere in it."]
    :near => ["The place may be in it, or up to {near} from its edge."]
    :within(distance) => distance_in_words(distance, clause.route, assumed)
      + ["The place may be in any direction, and as close as the landmark itself."]
    :away(distance) => distance_in_words(distance, clause.route, assumed)
      + ["No direction is given, so it may be any."]
    :heading(direction) => [
      "No distance is given, so it may be up to {assumed.heading_kilometres} km.",
      direction_in_words(direction, assumed),
    ]
    :just(direction) => [
      "The distance may be up to {near}.",
      direction_in_words(direction, assumed),
    ]
    :offset(leg) => distance_in_words(leg.distance, clause.route, assumed)
      + [direction_in_words(leg.direction, assumed)]
    :square(first, second) => distance_in_words(first.distance, clause.route, assumed)
      + distance_in_words(second.distance, clause.route, assumed)
      + [
        "Two legs at a right angle are taken to be due {first.direction.letters()} and due {second.direction.letters()}.",
      ]
    :toward(distance) => distance_in_words(distance, clause.route, assumed) + [
      "The direction may be {assumed.compass_degrees}° off any line from the first to the second.",
    ]
    :between => [
      "The place may be in either or on the way, and halfway along may stray by {stray}.",
    ]
    :midway => ["The place may be off the midpoint by {stray}."]
  }
}

fn distance_in_words(distance: Distance, route: Route, assumed: Assumptions) -> List<Text> {
  all = stretches(distance, route, assumed)
  units = all.map(it => it.unit.plural).join(" or ")
  var sentences: List<Text> = [
    "The distance, before it was rounded, was {number_in_words(all[0].least)} to {number_in_words(all[0].most)} {units}.",
  ]

  unit = all[0].unit
  if unit.longest > unit.shortest * 1.01 {
    sentences.push(
      "One of those was {length_in_words(unit.shortest)} to {length_in_words(unit.longest)}, depending on the country."
    )
  }

  if may_wind(route, assumed) {
    sentences.push(
      "It may follow a winding way, so the straight line may be {assumed.winding_percent}% shorter."
    )
  }

  error = error_percent(distance, assumed)
  lead = if error == 0 { "That's" } else { "Allowing {error}% for misjudging, that's" }
  lengths = all.map(it => "{length_in_words(it.near)} to {length_in_words(it.far)}").join(", or ")
  sentences + ["{lead} {lengths} in a straight line."]
}

fn direction_in_words(direction: Direction, assumed: Assumptions) -> Text {
  "{direction.letters()} reaches {number_in_words(spread_of(direction, assumed))}° to each side."
}
