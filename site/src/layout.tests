import ./geometry/steps { point_at }
import ./helpers { equator_table, gazetteer_of }
import ./reading/parse { parse }

const equator = gazetteer_of(equator_table)
const exact = Assumptions { misjudged_percent: 0, counts_rounding: false }

// Lays a label out with the first landmark of each name.
fn layout_of(wording: Str) -> Layout {
  parsed = parse(wording, [], equator)
  sites = parsed.clauses.map(clause => clause.names.map(name => name.candidates[0].site))
  lay_out(parsed, sites, exact)
}

// Whether a label allows the point that's so many metres east and north of Ashby, of radius 500 m.
fn allows(wording: Str, x: F64, y: F64) -> Bool {
  layout = layout_of(wording)
  position = Position { latitude: 0.0, longitude: 0.0 }.moved_by(Vector { x, y })
  layout.area is some(area) and area.allows(point_at(layout.origin.offset_to(position)))
}

test "each kind of clause reaches as far as it should, and no farther" {
  (wording, inside, outside) = each(
    ("Ashby", (0.0, 500.0), (0.0, 502.0)),
    ("near Ashby", (2000.0, 0.0), (2002.0, 0.0)),
    ("within 3 km of Ashby", (0.0, -4000.0), (0.0, -4002.0)),
    ("3 km from Ashby", (-2000.0, 0.0), (-1998.0, 0.0)),
    ("3 km N of Ashby", (0.0, 4000.0), (0.0, 4002.0)),
    ("3 km SW of Ashby", (-1415.0, -1415.0), (-3000.0, -500.0)),
    ("east of Ashby", (8500.0, 0.0), (8502.0, 0.0)),
    ("just W of Ashby", (-2000.0, 0.0), (502.0, 0.0)),
    ("3 km N and 1 km W of Ashby", (-1500.0, 4000.0), (2.0, 3000.0)),
    ("3 km from Ashby toward Newton", (4000.0, 0.0), (0.0, 3000.0)),
    // Newton is 11,132 m east and of radius 300 m, so the middle reaches 400 m + 2,226 m aside.
    ("between Ashby and Newton", (5566.0, 2626.0), (5566.0, 2636.0)),
    ("between Ashby and Newton", (11_431.0, 0.0), (11_434.0, 0.0)),
    ("midway between Ashby and Newton", (2940.0, 0.0), (2938.0, 0.0)),
  )
  expect allows(wording, inside.0, inside.1) and not allows(wording, outside.0, outside.1)
}

test "two clauses allow only what they share" {
  wording = "6 km E of Ashby, 5 km W of Newton"
  expect allows(wording, 6000.0, 0.0)
  expect allows("6 km E of Ashby", 5100.0, 0.0) and not allows(wording, 5100.0, 0.0)
}

fn effects(wording: Str) -> List<Effect> { layout_of(wording).regions.map(region => region.effect) }

test "a county that holds the landmark doesn't cut the area off at its border" {
  expect effects("Wessex: 4 km N of Ashby") == [:describes(1), :limits]
  expect allows("Wessex: 4 km N of Ashby", 0.0, 4900.0)
}

test "a later clause may say where an earlier one's landmark is" {
  expect effects("3 km N of the mill, near Ashby") == [:limits, :describes(0)]
  expect effects("3 km N of Three Mile Cross 6 km W of Ashby") == [:limits, :describes(0)]
  expect effects("3 km N of Three Mile Cross, 6 km W of Ashby") == [:limits, :limits]
}

test "clauses that could describe each other don't both drop out" {
  expect effects("Ashby, near the mill") == [:limits, :describes(0)]
  expect effects("Wessex, Ashby, Ashby Mill") == [:describes(2), :describes(2), :limits]
}

test "a clause that spans a continent is left out" {
  expect layout_of("3000 km N of Ashby").area is none
  expect effects("within 3000 km of Adams, near Ashby") == [:too_wide, :limits]
}
