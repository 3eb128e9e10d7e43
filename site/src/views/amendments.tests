import test_tabs { css, open_tab }
import ../page_helpers { add_labels, result_shown }

with test_tabs

test "a misspelled name is reworded beside the label, and that can be taken back" {
  tab = open_tab("/")
  tab.click("Show H-113")
  expect tab.texts(css("mark.unread")) == ["Ashcome", "6 furlongs S.S.W"]
    and tab.is_disabled("Reword Ashcome")
  tab.type("Read “Ashcome” as", "Ashcombe")
  tab.click("Reword Ashcome")
  expect tab.texts(css(".outcome .badge")) == ["Placed"] and tab.count(css("mark.unread")) == 0
  expect tab.texts(css(".label-card .wording")) == ["Ashcome, 6 furlongs S.S.W."]
  expect tab.is_visible("9 of 13 placed")

  tab.click("Take back Ashcome")
  expect result_shown(tab) == "Unread words" and tab.is_visible("8 of 13 placed")
}

test "a rewording that can't be read either leaves the label unresolved" {
  tab = open_tab("/")
  tab.click("Show H-113")
  tab.type("Read “Ashcome” as", "Atlantis")
  tab.click("Reword Ashcome")
  expect result_shown(tab) == "Unread words"
  tab.type("Read “Ashcome” as", "Ashcombe")
  tab.click("Reword Ashcome")
  expect tab.texts(css(".reworded span")) == ["“Ashcome” is read as “Ashcombe”."]
}

test "a phrase is set aside on other labels only if that's asked for" {
  tab = open_tab("/")
  add_labels(
    tab,
    "England: Cold Ford\nEngland: Blackmere\nNew England: Blackmere\nEngland: Raven Hill",
  )
  tab.click("Set aside England")
  expect tab.texts(css(".labels .result"))[13..]
    == ["37 m", "Unread words", "Unread words", "Unread words"]

  tab.click("Show Label 15")
  tab.click("Also on 1 other label")
  tab.click("Set aside England")
  expect tab.texts(css(".labels .result"))[13..] == ["37 m", "357 m", "Unread words", "707 m"]
}

test "added evidence settles a name only if it rules the other landmark out" {
  tab = open_tab("/")
  tab.click("Show H-103")
  tab.type("A clause, or a missing date", "within 20 miles of Ashcombe")
  tab.click("Save evidence")
  expect result_shown(tab) == "Ambiguous"

  tab.type("A clause, or a missing date", "within 2 miles of Ashcombe")
  tab.click("Save evidence")
  expect result_shown(tab) == "1,567 m"
    and tab.is_visible("The other clauses rule out Harrow Mill.")
  expect tab.texts(css(".label-card .wording")) == ["Near the mill"]

  tab.click("Undo")
  expect tab.value("A clause, or a missing date") == "within 20 miles of Ashcombe"
}

test "half-typed evidence doesn't follow to another label" {
  tab = open_tab("/")
  tab.click("Show H-103")
  tab.type("A clause, or a missing date", "near Ash")
  tab.click("Show H-110")
  expect tab.value("A clause, or a missing date") == ""
}

test "what's unread stays unread when evidence is added, until it's set aside" {
  tab = open_tab("/")
  add_labels(tab, "Cold Ford, on the road to Fernley")
  expect tab.texts(css("mark.unread")) == ["on the road to Fernley"]
  tab.click("Add evidence from other records")
  tab.type("A clause, or a missing date", "within 10 miles of Ashcombe")
  tab.click("Save evidence")
  expect tab.texts(css("mark.unread")) == ["on the road to Fernley"]
  expect result_shown(tab) == "Unread words"
  tab.click("Set aside on the road to Fernley")
  expect result_shown(tab) == "37 m"
}

test "two legs after a name that may be a parish are reworded together, to say which was meant" {
  legs = "1 mi S; 2 mi E of Ashcombe"
  tab = open_tab("/")
  add_labels(tab, "Wyke, 1 mi S; 1 mi E of Newton")
  expect result_shown(tab) == "1,627 m"

  tab.click("Landmarks")
  for (kind, radius) in [("parish", "6 km"), ("village", "300 m")] {
    tab.click("New landmark")
    for (field, text) in [
      ("Name", "Hope"),
      ("Kind", kind),
      ("Latitude", "52.3100"),
      ("Longitude", "-2.8500"),
      ("Radius", radius),
    ] {
      tab.type(field, text)
    }

    tab.click("Save")
  }

  tab.click("Labels")
  add_labels(tab, "Hope, {legs}")
  expect result_shown(tab) == "Unread words" and tab.texts(css("mark.unread")) == [legs]
  tab.type("Read “{legs}” as", "1 mi S, 2 mi E of Ashcombe")
  tab.click("Reword {legs}")
  expect result_shown(tab) == "2,101 m"
  expect tab.texts(css(".label-card .wording")) == ["Hope, {legs}"]
}
