import ../assumptions { Assumptions }
import ../atlas { PlaceCell }
import ../drafts { Draft }
import ../georeference { examine }
import ../helpers { equator, equator_table, finding_for, gazetteer_of, one_of, placed, specimen_of }
import ../landmark_sheet { read_landmarks }
import ../reasoning { reasoning }

fn scene_for(wording: Str, places: List<PlaceCell> = []) -> Scene {
  finding = finding_for(wording, equator, places: places)
  table = read_landmarks(Draft.pasted(equator_table)).entries.map(entry => entry.landmark())
  scene_of(finding, table) else panic("there are landmarks to draw")
}

fn named(scene: Scene) -> List<(Text, Standing)> {
  scene.marks.filter(mark => mark.standing != :unnamed).map(mark => (mark.name, mark.standing))
}

test "a placed label has a circle that holds its whole outline" {
  scene = scene_for(
    each(
      "3 mi N of Ashby",
      "3 m from Ashby",
      "between Ashby and Adams",
      "1 mi S and 2 mi E of Adams",
    )
  )
  circle = scene.circle else panic("it's placed")
  points = outlines_of(scene.sketches[0].shapes[0].1).flat_map(line => line)
  farthest = points.map(point => point.distance_to(circle.center)).max() else 0.0
  expect circle.radius * 0.99 < farthest <= circle.radius + 0.1
}

test "an ambiguous label has an area for each landmark, and no circle" {
  scene = scene_for("near the mill")
  expect scene.circle is none
    and named(scene) == [("Ashby Mill", :possible), ("Far Mill", :possible)]
  expect scene.sketches.size == 2
  :fan(second) = scene.sketches[1].shapes[0].1.figures[0] else panic("near is a disc")
  expect second.center.distance_to(Vector { y: 55_066.0 }) < 1.0
}

test "a name that only says which landmark is meant isn't drawn for any choice" {
  scene = scene_for("Newton, 1 mi N of Newton")
  expect scene.sketches.map(sketch => sketch.shapes.map(it => it.0)) == [[1], [1]]
}

test "a landmark that the date rules out is marked so" {
  expect named(scene_for("near the mill, 1900"))
    == [("Far Mill", :chosen), ("Ashby Mill", :ruled_out)]
}

test "clauses that miss each other are both drawn" {
  scene = scene_for("near Ashby, near Adams")
  expect scene.circle is none and scene.sketches[0].shapes.map(it => it.0) == [0, 1]
}

test "a name that may only say whose mill it is has no region, unless nothing fits" {
  scene = scene_for("Adams, within 50 mi of the mill")
  expect scene.sketches.map(sketch => sketch.shapes.map(it => it.0)) == [[1], [1]]
  expect scene.owners == ["Adams"]

  missed = scene_for("Ashby, 2 mi S of the church")
  expect missed.sketches[0].shapes.map(it => it.0) == [0, 1] and missed.owners.is_empty()
}

// North Adams is the first town in the table.
test "if nothing fits, a kind is still drawn at the landmark that's named beside it" {
  drawn = scene_for("Adams, near the town, 3 mi S of Ashby").sketches[0].shapes
  plain = scene_for("near Adams, 3 mi S of Ashby").sketches[0].shapes
  expect drawn.map(it => it.1) == plain.map(it => it.1)
}

test "a label that's too wide has no area drawn for its other clauses" {
  expect scene_for(each("Adams: 3000 mi N of Ashby", "Adams: 3000 mi N of Newton")).sketches == []
}

test "there's always something in focus" {
  wording =
    each("", "Ashby, upstream", "the mill, 1700", "3000 mi N of Ashby", "3000 mi N of Newton")
  expect scene_for(wording).focus.size() > 0.0
}

const relations = [
  "", "near", "3 m N of", "a few leagues from", "900 mi SW of", "just E of", "within 1 ft of",
  "2 km S and 1 m E of", "between Ashby and", "midway between Pole and", "1 mi from Newton toward",
]

const names = ["Ashby", "Newton", "the mill", "Wessex", "Pole", "Antipodes", "Atlantis"]
const far_rows = "\nPole,,,90,0,10,,\nAntipodes,,,0,180,1500 km,,"
const world = gazetteer_of(equator_table + far_rows)

test "any label can be explained and drawn, under any assumptions" (
  clauses: [(u8, u8)?; 3],
  assumed: Assumptions,
) {
  phrases = clauses.filter_map(clause => {
    (relation, name) = try clause
    "{one_of(relations, relation)} {one_of(names, name)}"
  })

  specimen = specimen_of(phrases.join(", "))
  finding = examine(specimen, world, assumed)
  table =
    read_landmarks(Draft.pasted(equator_table + far_rows)).entries.map(entry => entry.landmark())
  scene = scene_of(finding, table) else panic("there are landmarks to draw")

  expect reasoning(specimen, finding).last()?.title == "Result"
  expect scene.focus.size().is_finite()
    and (scene.circle is none) == (finding.georeference() is none)
}

type Latitude = Int where -90 <= it <= 90
type Longitude = Int where -180 <= it <= 180

// From a few metres to half the way round the Earth.
type Magnitude = Int where 0 <= it <= 7

type Rows = List<(Latitude, Longitude, Magnitude)> where 3 <= it.size <= 4
type Clauses = List<(u8, u8, Magnitude)> where 1 <= it.size <= 3

const clause_forms = [
  "@", "near @", "# N of @", "# from @", "between @ and B", "midway between A and @", "top of @",
  "# from @ toward C", "# S and # W of @", "within # of @", "north of @",
]

test "a label is explained and drawn wherever its landmarks are, and however large" (
  rows: Rows,
  clauses: Clauses,
  assumed: Assumptions,
) {
  var table = "name,kind,lat,lon,size"
  for i, (latitude, longitude, size) in rows {
    table.add("\n{["A", "B", "C", "C"][i]},town,{latitude},{longitude},{2 * 10.pow(size)}")
  }

  phrases = clauses.map(((form, name, length)) => {
    one_of(clause_forms, form)
      .replace("@", one_of(["A", "B", "C", "the town"], name))
      .replace("#", "{10.pow(length)} metres")
  })

  specimen = specimen_of(phrases.join(", "))
  finding = examine(specimen, gazetteer_of(table), assumed)
  scene =
    scene_of(finding, read_landmarks(Draft.pasted(table)).entries.map(entry => entry.landmark()))
  expect finding.status() != :unread and reasoning(specimen, finding).last()?.title == "Result"
  expect (scene?.circle is not none) == (finding.status() == :placed)
}

test "a place cell is only drawn if it leaves nothing, and then the area misses it" {
  wessex: List<PlaceCell> = [PlaceCell { heading: "County", kind: "County", text: "Wessex" }]
  expect scene_for("5 mi N of Ashby", places: wessex) == scene_for("5 mi N of Ashby")
  expect named(scene_for("near the mill", places: wessex))
    == [("Ashby Mill", :chosen), ("Far Mill", :ruled_out)]

  scene = scene_for("near Adams", places: wessex)
  [sketch] = scene.sketches else panic("one choice is drawn")
  [(0, _), (1, county)] = sketch.shapes else panic("it has the clause and the county")
  expect county.reach_from(Vector {}).is_near(11_057.4 + 4000.0, 1.0) and scene.circle is none
}

// The sheet is Ashby Mill's, which reaches 50 m and is 221 m north of the equator.
test "the circle is drawn round the rounded center, and is in focus" {
  finding = finding_for("Ashby Mill", equator, decimals: 2)
  scene = scene_of(finding, []) else panic("it has an area to draw")
  circle = scene.circle else panic("it's placed")
  expect circle.center.distance_to(Vector { y: -221.1 }) < 0.1 and circle.radius.is_near(271.5, 0.2)
  expect scene.focus.low.y <= circle.center.y - circle.radius
}
