// Tries "Decimals in a center" on the page, in the sample valley.
import csv
import test_tabs { BrowserTab, css, open_tab, wait }
import ./page_helpers {
  add_labels, choose_decimals, export, own_table, paste_landmarks, replace_labels,
}

with test_tabs

const setting = "Decimals in a center"

fn circle_shown(tab: BrowserTab) -> List<Text> { tab.texts(css(".outcome dd")) }

fn exported(tab: BrowserTab) -> List<List<Text>> {
  csv.rows(export(tab, "Results as CSV"), ',')[1..]
}

test "a new page has six decimals, and offers two to six" {
  tab = open_tab("/")
  tab.click("Assumptions")
  expect tab.value(setting) == "6" and circle_shown(tab) == ["4,459 m", "52.315965, -2.920499"]
  expect tab.texts(css("fieldset:last-of-type option")) == ["2", "3", "4", "5", "6"]
}

test "the page writes every decimal, and the exports drop trailing zeros" {
  tab = open_tab("/")
  add_labels(tab, "near Ashcombe")
  choose_decimals(tab, 2)
  expect circle_shown(tab) == ["2,107 m", "52.30, -2.90"]
  expect tab.texts(css(".reasoning p")).last()
    == "A circle of radius 2,107 m round 52.30, -2.90 holds all of the possible area."
  expect exported(tab)[13][3..7] == ["52.3", "-2.9", "WGS84", "2107"]
  expect export(tab, "Results as GeoJSON").contains(
    `"coordinates":[-2.9,52.3]},"properties":{"catalogNumber":"","verbatimLocality":"near Ashcombe"`
  )
}

test "a center that rounding doesn't move keeps its radius" {
  tab = open_tab("/")
  add_labels(tab, "date,locality\n1931,\"Near Newton, 4 miles E. of Ashcombe\"")
  choose_decimals(tab, 4)
  expect circle_shown(tab) == ["1,907 m", "52.2856, -2.8033"]
  choose_decimals(tab, 5)
  expect circle_shown(tab) == ["1,907 m", "52.28560, -2.80330"]
}

test "the decimals are no part of a preset, outlast a reload, and can be undone" {
  tab = open_tab("/")
  tab.click("Assumptions")
  tab.type(setting, "3")
  expect tab.texts(css("[aria-pressed=true]")) == ["Usual"]
  tab.click("Cautious")
  tab.reload()
  tab.click("Assumptions")
  expect tab.value(setting) == "3"
  before = circle_shown(tab)
  tab.type(setting, "4")
  expect circle_shown(tab) != before
  tab.click("Undo")
  expect tab.value(setting) == "3" and tab.texts(css("[aria-pressed=true]")) == ["Cautious"]
  expect circle_shown(tab) == before
}

test "an ambiguous label stays so, and the landmarks stay as they were typed" {
  tab = open_tab("/")
  landmarks = export(tab, "Landmarks as CSV")
  choose_decimals(tab, 2)
  tab.click("Show H-103")
  expect tab.texts(css(".outcome .badge")) == ["Ambiguous"] and circle_shown(tab).is_empty()
  expect exported(tab)[2][..8]
    == ["H-103", "Near the mill", "12 May 1889", "", "", "", "", "Ambiguous"]
  expect export(tab, "Landmarks as CSV") == landmarks
}

test "the curator's own coordinates aren't rounded" {
  tab = open_tab("/")
  replace_labels(
    tab,
    "locality,decimalLatitude,decimalLongitude\nnear Ashcombe,52.123456,-2.987654",
  )
  choose_decimals(tab, 2)
  expect own_table(tab).map(row => row[..5].list()) == [
    ["locality", "decimalLatitude", "decimalLongitude", "decimalLatitude_2", "decimalLongitude_2"],
    ["near Ashcombe", "52.123456", "-2.987654", "52.3", "-2.9"],
  ]
}

test "zero has no minus sign" {
  (longitude, radius) = each(("0.0000", 107), ("-0.0001", 114))
  tab = open_tab("/")
  paste_landmarks(
    tab,
    "name,kind,latitude,longitude,radius\nZero Farm,farm,51.4800,{longitude},100 m",
  )
  tab.click("Add 1 landmark")
  choose_decimals(tab, 3)
  add_labels(tab, "Zero Farm")
  expect circle_shown(tab) == ["{radius} m", "51.480, 0.000"]
  expect exported(tab)[13][3..7] == ["51.48", "0", "WGS84", "{radius}"]
  expect export(tab, "Results as GeoJSON").contains(`"coordinates":[0,51.48]`)
}

test "the list, the result, the reasoning and every export agree, and no status changes" {
  tab = open_tab("/")
  before = exported(tab)
  choose_decimals(tab, each(2..=5))
  (rows, own, geojson) = (exported(tab), own_table(tab)[1..], export(tab, "Results as GeoJSON"))
  expect rows.map(row => (row[7], row[9])) == before.map(row => (row[7], row[9]))
  expect own.map(row => row[3..].list()) == rows.map(row => row[3..].list())

  for i, row in rows {
    if row[7] != "Placed" { continue }
    tab.click("Show {row[0]}")
    [radius, center] = circle_shown(tab) else panic("it's placed")
    expect center.split_text(", ").map(it => it.without_trailing_zeros()) == row[3..5]
    expect radius == "{row[6].with_commas()} m" and tab.texts(css(".labels .result"))[i] == radius
    expect tab.has_text(css(".reasoning"), "radius {radius} round {center} holds")
    expect row[8].contains("radius {radius} round {center} holds")
    expect geojson.contains(`"coordinates":[` + "{row[4]},{row[3]}]")
    expect geojson.contains(`"decimalLatitude":` + row[3] + `,"decimalLongitude":` + "{row[4]},")
  }
}

// This is what the page wrote before it had the setting.
const usual_protocol = `Point-radius, assuming {"compass_degrees":45,`
  + `"misjudged_percent":10,"rough_percent":25,"round_numbers_are_rough":true,`
  + `"bare_m":"either","winding_percent":40,"may_be_by_road":false,"near_metres":1500,`
  + `"heading_kilometres":8,"stray_percent":20,"counts_rounding":true,"lingering_years":0}`

test "going back to six decimals gives the export that there always was" {
  tab = open_tab("/")
  before = exported(tab)
  choose_decimals(tab, 2)
  choose_decimals(tab, 6)
  expect exported(tab) == before and before[0][9] == usual_protocol
  expect before[0][8].ends_with(
    "Result: A circle of radius 4,459 m round 52.315965, -2.920499 holds all of the possible area."
  )
}

// The sample's H-112 is centered on Cold Ford too.
test "a long export keeps the decimals that it started with" {
  tab = open_tab("/")
  add_labels(tab, "near Cold Ford\n".repeat(60))
  tab.click("Assumptions")
  tab.click("Export")
  tab.click("Results as GeoJSON")
  tab.type(setting, "2")
  wait(1s)
  expect tab.downloads()[0].text().count(`"coordinates":[-2.9821,52.2802]`) == 61
}
