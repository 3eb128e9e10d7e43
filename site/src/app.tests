import test_tabs { BrowserTab, css, open_tab, wait }
import ./geometry/vector { Vector }
import ./page_helpers { add_labels, choose_decimals, result_shown }

with test_tabs

test "the sample opens on its first label, and another can be chosen" {
  tab = open_tab("/")
  expect tab.is_visible("8 of 13 placed")
  expect tab.texts(css(".label-card .wording")) == ["Three miles north of the mill"]
  expect tab.texts(css(".outcome .badge")) == ["Placed"]

  tab.click("Show H-103")
  expect tab.texts(css(".label-card .wording")) == ["Near the mill"]
  expect tab.texts(css(".outcome .badge")) == ["Ambiguous"] and tab.count(css(".outcome dl")) == 0
  expect tab.is_visible("It could be Tucker's Mill or Harrow Mill.")
}

test "the list can be searched, and filtered by result" {
  tab = open_tab("/")
  tab.type("Search", "newton")
  expect tab.count(css(".labels .wording")) == 3
  tab.click("Filter by Result")
  tab.click("Ambiguous")
  expect tab.texts(css(".labels .wording")) == ["Half a mile S. of Newton"]

  tab.press("escape")
  tab.click("Landmarks")
  tab.click("Labels")
  expect tab.count(css(".labels .wording")) == 1
}

fn number_in(tab: BrowserTab, selector: Str, attribute: Str) -> F64 {
  tab.attribute(css(selector), attribute)?.to_float() else panic("{selector} has no {attribute}")
}

fn point_of(tab: BrowserTab, selector: Str) -> Vector {
  Vector { x: number_in(tab, selector, "cx"), y: number_in(tab, selector, "cy") }
}

fn corners_drawn(tab: BrowserTab) -> List<Vector> {
  outline = tab.attribute(css(".region .wash"), "d") else panic("the fan is drawn")
  outline.words().filter_map(word => {
    (x, some(y)) = word.cut(',') else return none
    Vector { x: try x.to_float(), y: try y.to_float() }
  })
}

// By hand: 3.5 miles and a tenth more is 6,196 m, so the fan's far corners are 4,381 m north of the
// mill and as far to each side. The mill adds 67 m, and the curve of the Earth 8 m.
test "the plot draws the reported circle to scale, round all of the area" {
  tab = open_tab("/")
  expect tab.texts(css(".outcome dd")) == ["4,459 m", "52.315965, -2.920499"]

  (center, mill) = (point_of(tab, ".reported circle"), point_of(tab, ".chosen .dot"))
  radius = number_in(tab, ".reported circle", "r")
  metres = 4459.0 / radius
  expect ((mill.y - center.y) * metres).is_near(4381.0, 8.0)
    and ((mill.x - center.x) * metres).is_near(0.0, 8.0)
  expect (number_in(tab, ".chosen .extent", "r") * metres).is_near(60.0, 0.1)

  corners = corners_drawn(tab)
  expect corners.map(corner => corner.distance_to(center)).max()?.is_near(radius, 0.3) == true
  expect corners.all(corner => corner.y < mill.y)

  grid = (tab.attribute(css(".grid"), "d") else "").split_text("M ")
  gap = (grid[3].cut(',').0.to_float() else 0.0) - (grid[1].cut(',').0.to_float() else 0.0)
  expect tab.is_visible("Squares of 2 km") and (gap * metres).is_near(2000.0, 5.0)
}

// By hand: 52.32, -2.92 is 4,829 m north of the mill and 34 m east, and 450 m from the old center.
test "the plot draws the circle round a rounded center, and still round all of the area" {
  tab = open_tab("/")
  choose_decimals(tab, 2)
  expect tab.texts(css(".outcome dd")) == ["4,909 m", "52.32, -2.92"]

  (center, mill) = (point_of(tab, ".reported circle"), point_of(tab, ".chosen .dot"))
  radius = number_in(tab, ".reported circle", "r")
  metres = 4909.0 / radius
  expect ((mill.y - center.y) * metres).is_near(4829.0, 2.0)
    and ((center.x - mill.x) * metres).is_near(34.0, 2.0)
  expect corners_drawn(tab).all(corner => corner.distance_to(center) <= radius)
}

test "the area of two clauses is clipped to both" {
  tab = open_tab("/")
  tab.click("Show H-107")
  both = `[clip-path="url(#inside-0-1)"] > [clip-path="url(#inside-0-0)"] > .possible-area`
  expect tab.count(css(both)) == 1 and tab.count(css(".possible-area")) == 1
}

test "an ambiguous label's plot has both areas, and no circle" {
  tab = open_tab("/")
  expect tab.count(css(".reported")) == 1 and tab.texts(css(".ruled_out text")) == ["Harrow Mill"]
  tab.click("Show H-103")
  expect tab.count(css(".reported")) == 0 and tab.count(css(".possible-area")) == 2
  expect tab.texts(css(".possible text")).sorted() == ["Harrow Mill?", "Tucker's Mill?"]
}

test "the plot zooms, is dragged, and goes back" {
  tab = open_tab("/")
  radius = number_in(tab, ".reported circle", "r")
  tab.click("Zoom in")
  expect number_in(tab, ".reported circle", "r").is_near(2.0 * radius, 0.01)

  before = point_of(tab, ".reported circle")
  tab.point_at(css(".plot .frame"), 100, 100)
  tab.pointer_down()
  tab.point_at(css(".plot .frame"), 150, 150)
  tab.pointer_up()
  tab.point_at(css(".plot .frame"), 10, 200)
  moved = point_of(tab, ".reported circle").minus(before)
  expect moved.x > 20.0 and moved.y.is_near(moved.x, 0.01)

  tab.click("Show all")
  expect number_in(tab, ".reported circle", "r") == radius
}

test "the arrows go round the labels, and the plot starts afresh for each" {
  tab = open_tab("/")
  radius = number_in(tab, ".reported circle", "r")
  tab.click("Zoom in")
  tab.click("Previous label")
  expect tab.texts(css(".label-card h2")) == ["H-113"]
  tab.click("Next label")
  expect tab.texts(css(".label-card h2")) == ["H-101"]
  expect number_in(tab, ".reported circle", "r") == radius
}

test "the page fits a phone" {
  tab = open_tab("/")
  tab.resize(360, 740)
  for name in ["Landmarks", "Assumptions", "Labels"] {
    tab.click(name)
    expect not tab.overflows_horizontally(css("html"))
  }
}

test "nothing that's clicked or typed at random breaks the page" {
  set_time_limit(120s)
  tab = open_tab("/")
  tab.run_random_steps(100)
}

test "labels can still be worked on when storage is full, and the page says that they aren't saved" {
  tab = open_tab("/")
  tab.set_storage_full(true)
  add_labels(tab, "Cold Ford\n".repeat(14))
  wait(1s)
  expect result_shown(tab) == "37 m" and tab.is_visible("22 of 27 placed")
  expect tab.screen().contains("saved")
}

test "saved data that's damaged is reported" {
  tab = open_tab("/")
  expect tab.count(css(".alert")) == 0
  tab.store(:local, "collection", "not a collection")
  tab.reload()
  expect tab.has_text(css(".alert"), "can't be read")
}

test "a saved landmark that can't be read is reported until it's mended" {
  tab = open_tab("/")
  add_labels(tab, "Cold Ford")
  saved = tab.stored(:local, "collection") else panic("it was saved")
  tab.store(:local, "collection", saved.replace("-2.9821", "2°58.9 W"))
  tab.reload()
  expect tab.has_text(css(".alert"), "A saved landmark can't be read")

  tab.click("Landmarks")
  tab.click("Change Cold Ford")
  tab.type("Longitude", "2.9821° W")
  tab.click("Save")
  expect tab.count(css(".alert")) == 0
}

test "a clause has the same ink on the label, in the plot and in the reasoning" {
  tab = open_tab("/")
  tab.click("Show H-108")
  expect tab.texts(css("mark.ink-1")) == ["1½ mi. S.W. of Newton"]
  expect tab.texts(css(".reasoning .ink-1 h4")) == ["“1½ mi. S.W. of Newton”"]
  expect tab.count(css(".region")) == 1 and tab.count(css(".region.ink-1")) == 1
}

test "a name that only says which landmark is meant has no region, and the reasoning says why" {
  tab = open_tab("/")
  add_labels(tab, "Ashcombe, 1 mile north of the village")
  expect tab.texts(css(".outcome dd")) == ["2,488 m", "52.316877, -2.899999"]
  expect tab.texts(css(".reasoning .ink-0 p")).last()
    == "The name only says which landmark “1 mile north of the village” is reckoned from, so it doesn't narrow the area."
  expect tab.count(css(".region")) == 1 and tab.count(css(".region.ink-1")) == 1
  expect tab.texts(css(".chosen text")) == ["Ashcombe"]
}

// Blackmere is a lake, and is also called Black Mere.
test "a kind that's only guessed has no area, and the reasoning says why" {
  tab = open_tab("/")
  add_labels(tab, "near the mere")
  expect result_shown(tab) == "Nothing fits"
  expect tab.texts(css(".why")) == [
    "The only choice that's left is a guess from a landmark's name, and the table says that it's of another kind.",
  ]
  expect tab.texts(css(".reasoning .ink-0 p"))[1..3] == [
    "It could be Blackmere.",
    "But the table gives another kind for Blackmere, and a word in a name isn't enough to place a label.",
  ]
  expect tab.count(css(".possible-area")) == 0 and tab.count(css(".reported")) == 0
  expect tab.texts(css(".possible text")) == ["Blackmere?"]
}

test "a name that may only say whose mill it is has no region, and the plot and reasoning say so" {
  tab = open_tab("/")
  expect tab.count(css(".plot .owner")) == 0
  add_labels(tab, "Ashcombe, 3 miles north of the mill")
  expect tab.texts(css(".outcome dd")) == ["4,459 m", "52.315965, -2.920499"]
  expect tab.texts(css(".reasoning .ink-0 p"))[2]
    == "The name may only say whose landmark “3 miles north of the mill” is reckoned from, so it doesn't narrow the area."
  expect tab.count(css(".region")) == 1 and tab.count(css(".region.ink-1")) == 1
  expect tab.texts(css(".plot .owner")) == ["Ashcombe doesn't narrow the area"]
  expect tab.texts(css(".ruled_out text")) == ["Harrow Mill"]
}

test "a label shows its row's other cells, which can be searched, and outlast Undo and a reload" {
  tab = open_tab("/")
  add_labels(
    tab,
    "id,Species,locality,Sex,County\n1,Poa annua,Cold Ford,,Marl\n2,Poa nemoralis,Wyke",
  )
  tab.click("Undo")
  expect tab.count(css(".cells")) == 0
  tab.click("Redo")
  tab.reload()
  tab.type("Search", "annua")
  expect tab.texts(css(".labels .wording")) == ["Cold Ford"]
  tab.click("Show 1")
  expect tab.texts(css(".cells dt")) == ["Species", "County"]
  expect tab.texts(css(".cells dd")) == ["Poa annua", "Marl"]
}

// This was saved before labels had cells.
const earlier_save = `{"specimens":[{"id":1,"number":"H-101","wording":"Three miles north of the mill","date":"June 1854","added":"","corrections":[]},`
  + `{"id":14,"number":"7","wording":"near the Gap","date":"","added":"","corrections":[{"phrase":"near the Gap","meaning":"Gap End"}]}],`
  + `"landmarks":[{"name":"Gap End","other_names":"","kind":"","latitude":"52.2802","longitude":"-2.9821","radius":"30 m","first_year":"","last_year":""}],`
  + `"assumed":{"counts_rounding":false},"next_id":15}`

test "work that an earlier version saved still opens, and its sample can be cleared" {
  tab = open_tab("/")
  tab.store(:local, "collection", earlier_save)
  tab.reload()
  expect tab.count(css(".alert")) == 0 and tab.is_visible("1 of 2 placed")
  tab.click("Clear the sample")
  expect tab.texts(css(".labels .result")) == ["31 m"]
}

test "evidence and rewordings are read and saved under the names that they always had" {
  tab = open_tab("/")
  tab.store(:local, "collection", earlier_save.replace(`"added":""`, `"added":"1887"`))
  tab.reload()
  tab.click("Show 7")
  expect tab.value("A clause, or a missing date") == "1887" and result_shown(tab) == "31 m"

  add_labels(tab, "Gap End")
  saved = tab.stored(:local, "collection") else panic("it was saved")
  expect saved.contains(
    `"added":"1887","corrections":[{"phrase":"near the Gap","meaning":"Gap End"}]`
  )
}

test "work that an earlier version saved has six decimals" {
  tab = open_tab("/")
  tab.store(:local, "collection", earlier_save)
  tab.reload()
  tab.click("Show 7")
  tab.click("Assumptions")
  expect tab.value("Decimals in a center") == "6"
  expect tab.texts(css(".outcome dd")) == ["31 m", "52.280200, -2.982100"]
}

test "Undo takes back the last 50 changes, and no more" {
  set_time_limit(120s)
  tab = open_tab("/")
  for _ in 0..51 { add_labels(tab, "Cold Ford") }
  for _ in 0..50 { tab.click("Undo") }
  expect tab.is_disabled("Undo") and tab.is_visible("9 of 14 placed")
}
