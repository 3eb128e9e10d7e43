import test_tabs { css, open_tab }

with test_tabs

test "the sample opens on its first label, and another can be chosen" {
  tab = open_tab("/")
  expect tab.is_visible("8 of 13 placed")
  expect tab.texts(css(".label-card .wording")) == ["Three miles north of the mill"]
  expect tab.texts(css(".outcome .badge")) == ["Placed"]

  tab.click("Show H-103")
  expect tab.texts(css(".label-card .wording")) == ["Near the mill"]
  expect tab.texts(css(".outcome .badge")) == ["Ambiguous"] and tab.count(css(".outcome dl")) == 0
  expect tab.is_visible("It could be any of Tucker's Mill and Harrow Mill.")
}

test "the list can be searched, and filtered by result" {
  tab = open_tab("/")
  tab.type("Search", "newton")
  expect tab.count(css(".labels .wording")) == 3
  tab.click("Filter by Result")
  tab.click("Ambiguous")
  expect tab.texts(css(".labels .wording")) == ["Half a mile S. of Newton"]
}
