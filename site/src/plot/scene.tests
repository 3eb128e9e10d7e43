import ../assumptions { Assumptions }
import ../georeference { examine }
import ../helpers { equator_table, gazetteer_of }
import ../landmark_sheet { read_landmarks }
import ../specimens { Label, Specimen }

const equator = gazetteer_of(equator_table)

fn scene_for(wording: Str) -> Scene {
  finding = examine(Specimen(1, Label { wording }), equator, Assumptions {})
  table = read_landmarks(equator_table).entries.map(entry => entry.landmark())
  scene_of(finding, table) else panic("there are landmarks to draw")
}

fn named(scene: Scene) -> List<(Text, Standing)> {
  scene.marks.filter(mark => mark.standing != :unnamed).map(mark => (mark.name, mark.standing))
}

test "a placed label has a circle that holds its whole outline" {
  scene = scene_for(
    each(
      "3 mi N of Ashby",
      "3 m from Ashby",
      "between Ashby and Adams",
      "1 mi S and 2 mi E of Adams",
    )
  )
  circle = scene.circle else panic("it's placed")
  points = outlines_of(scene.sketches[0].shapes[0].1).flat_map(line => line)
  farthest = points.map(point => point.distance_to(circle.center)).max() else 0.0
  expect circle.radius * 0.99 < farthest <= circle.radius + 0.1
}

test "an ambiguous label has an area for each landmark, and no circle" {
  scene = scene_for("near the mill")
  expect scene.circle is none
    and named(scene) == [("Ashby Mill", :possible), ("Far Mill", :possible)]
  expect scene.sketches.size == 2
  :fan(second) = scene.sketches[1].shapes[0].1.figures[0] else panic("near is a disc")
  expect second.center.distance_to(Vector { y: 55_066.0 }) < 1.0
}

test "a landmark that the date rules out is marked so" {
  expect named(scene_for("near the mill, 1900"))
    == [("Far Mill", :chosen), ("Ashby Mill", :ruled_out)]
}

test "clauses that miss each other are both drawn" {
  scene = scene_for("near Ashby, near Adams")
  expect scene.circle is none and scene.sketches[0].shapes.map(it => it.0) == [0, 1]
}

test "there's always something in focus" {
  wording =
    each("", "Ashby, upstream", "the mill, 1700", "3000 mi N of Ashby", "3000 mi N of Newton")
  expect scene_for(wording).focus.size() > 0.0
}
