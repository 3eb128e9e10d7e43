import test_tabs { css, open_tab }
import ../page_helpers { add_labels, result_shown }

with test_tabs

test "each slider changes its own assumption" {
  (dial, value, expected) = each(
    (Dial.compass, 20, Assumptions { compass_degrees: 20 }),
    (Dial.heading, 3, Assumptions { heading_kilometres: 3 }),
    (Dial.misjudged, 50, Assumptions { misjudged_percent: 50 }),
    (Dial.rough, 5, Assumptions { rough_percent: 5 }),
    (Dial.winding, 15, Assumptions { winding_percent: 15 }),
    (Dial.near, 700, Assumptions { near_metres: 700 }),
    (Dial.stray, 35, Assumptions { stray_percent: 35 }),
    (Dial.lingering, 30, Assumptions { lingering_years: 30 }),
  )
  expect dial.turned(Assumptions {}, value) == expected and dial.reading(expected).0 == value
  _ = (dial.turned(expected, dial.least), dial.turned(expected, dial.most))
}

test "a slider changes the circle and the list, is saved, and is undone in one step" {
  tab = open_tab("/")
  add_labels(tab, "near Cold Ford")
  tab.click("Assumptions")
  tab.type("“Near” reaches", "700")
  expect result_shown(tab) == "737 m" and tab.texts(css("output")).has("700 m")
  tab.click("Labels")
  expect tab.texts(css(".labels .result")).last() == "737 m"
  expect open_tab("/").texts(css(".labels .result")).last() == "737 m"
  tab.click("Undo")
  expect result_shown(tab) == "1,537 m"
}

test "each switch changes what it says" {
  (wording, control, sentence) = each(
    ("3 mi N of Ashcombe", "Any distance may be by road", "the straight line may be 40% shorter"),
    ("20 mi N of Ashcombe", "“20 miles” may be to the nearest ten", "was 19.5 to 20.5 miles"),
    ("Ashcombe", "Their coordinates were rounded", "reaches 600 m from its listed position."),
  )
  tab = open_tab("/")
  add_labels(tab, wording)
  tab.click("Assumptions")
  expect not tab.has_text(css(".reasoning"), sentence)
  tab.click(control)
  expect tab.has_text(css(".reasoning"), sentence)
}

test "a bare m can be told to mean miles" {
  tab = open_tab("/")
  add_labels(tab, "300 m. N of Ashcombe")
  tab.click("Assumptions")
  tab.type("A bare “m.” means", "Always miles")
  expect tab.has_text(css(".reasoning"), "was 250 to 350 miles")
}

test "a cautious preset lets a name linger, which can unsettle a label" {
  tab = open_tab("/")
  add_labels(tab, "the mill, 1910")
  tab.click("Assumptions")
  expect result_shown(tab) == "57 m" and tab.texts(css("[aria-pressed=true]")) == ["Usual"]
  tab.click("Cautious")
  expect result_shown(tab) == "Ambiguous" and tab.texts(css("[aria-pressed=true]")) == ["Cautious"]
}

test "the circle follows a slider that's still held, and nothing is saved until it's let go" {
  tab = open_tab("/")
  tab.click("Assumptions")
  slider = css("input[aria-label='“North” may be off by']")
  tab.point_at(slider, 4, 8)
  tab.pointer_down()
  expect tab.texts(css("output"))[0] == "10°" and result_shown(tab) != "4,459 m"
  expect tab.is_disabled("Undo")
  tab.pointer_up()
  expect not tab.is_disabled("Undo")
}
