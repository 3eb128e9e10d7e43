import test_tabs { BrowserTab, css, open_tab }
import ../page_helpers { add_labels, paste_landmarks, result_shown }

with test_tabs

fn open_landmarks() -> BrowserTab {
  tab = open_tab("/")
  tab.click("Landmarks")
  tab
}

test "the table shows each landmark's years and size" {
  tab = open_landmarks()
  expect tab.texts(css(".landmarks .wording"))[..3] == ["Ashcombe", "Tucker's Mill", "Harrow Mill"]
  expect tab.texts(css(".landmarks .years"))[..3] == ["always", "1790–1902", "from 1868"]
  expect tab.texts(css(".landmarks .size"))[..3] == ["600 m", "60 m", "50 m"]
}

test "an earlier first year for the other mill makes a placed label ambiguous" {
  tab = open_landmarks()
  tab.click("Change Harrow Mill")
  tab.type("Named from", "1854")
  tab.click("Save")
  expect result_shown(tab) == "Ambiguous"
  tab.click("Labels")
  expect tab.is_visible("7 of 13 placed")
  tab.click("Undo")
  expect result_shown(tab) == "4,459 m" and tab.is_visible("8 of 13 placed")
}

test "a half-filled form says what's missing, and saves nothing" {
  tab = open_landmarks()
  tab.click("New landmark")
  tab.type("Name", "Stone Mill")
  tab.click("Save")
  expect tab.has_text(css("dialog [role=alert]"), "Give its latitude")
  tab.click("Cancel")
  expect tab.is_disabled("Undo")
  tab.click("New landmark")
  expect tab.value("Name") == ""
}

test "a new landmark is used at once, and can be removed" {
  tab = open_landmarks()
  add_by_form(tab, "Stone Mill")
  expect result_shown(tab) == "Ambiguous"
  tab.click("Change Stone Mill")
  tab.click("Remove")
  expect result_shown(tab) == "4,459 m"
}

test "a pasted table takes the place of the sample's, and pasting it twice adds nothing" {
  tab = open_landmarks()
  for _ in 0..2 {
    paste_landmarks(tab, "name,lat,lon,radius,notes\nOld Mill,10.000000,20.000000,100,x")
    expect tab.is_visible("These columns won't be used: notes.")
    tab.click("Add 1 landmark")
    expect tab.texts(css(".landmarks .wording")) == ["Old Mill"]
  }

  expect tab.texts(css(".outcome .center"))[0].starts_with("10.0396")
}

test "a table with a bad row can't be added" {
  tab = open_landmarks()
  paste_landmarks(tab, "name,lat,lon,radius\nA,1,1,5\nB,100,1,5")
  expect tab.has_text(css("dialog [role=alert]"), "Line 3: Give its latitude")
  expect tab.is_disabled("Add 0 landmarks")
}

test "clearing the sample keeps the curator's own labels" {
  tab = open_tab("/")
  add_labels(tab, "near Cold Ford")
  tab.click("Clear the sample")
  expect tab.texts(css(".labels .wording")) == ["near Cold Ford"]
    and result_shown(tab) == "Unread words"
  expect not tab.is_visible("Clear the sample")
  tab.click("Landmarks")
  expect tab.is_visible("There are no landmarks yet. Paste a table of them.")
}

fn add_by_form(tab: BrowserTab, name: Str) {
  tab.click("New landmark")
  for (field, text) in [
    ("Name", name),
    ("Latitude", "52.4"),
    ("Longitude", "-2.8"),
    ("Radius", "40"),
  ] {
    tab.type(field, text)
  }

  tab.click("Save")
}

fn add_by_pasting(tab: BrowserTab, name: Str) {
  paste_landmarks(tab, "name,lat,lon,radius\n{name},10.0,20.0,100")
  tab.click("Add 1 landmark")
}

test "pasting a table keeps a landmark that the curator added beside the sample's" {
  tab = open_landmarks()
  add_by_form(tab, "Stone Mill")
  add_by_pasting(tab, "Old Mill")
  expect tab.texts(css(".landmarks .wording")).has("Stone Mill")
}

type Step = by_form | by_pasting | clear_sample | reload

test "no landmark of the curator's goes unless they ask for that" {
  (first, second) = (Step.all[each(0..4)], Step.all[each(0..4)])
  tab = open_landmarks()
  var own = List<Text>()
  for i, step in [first, second, :by_pasting] {
    match step {
      :by_form => add_by_form(tab, "Own {i}")
      :by_pasting => add_by_pasting(tab, "Own {i}")
      :clear_sample => if tab.is_visible("Clear the sample") { tab.click("Clear the sample") }
      :reload => {
        tab.reload()
        tab.click("Landmarks")
      }
    }

    if step is :by_form | :by_pasting { own.push("Own {i}") }
    expect tab.texts(css(".landmarks .wording")).filter(name => name.starts_with("Own")) == own
  }
}

test "a CSV file with semicolons gives a landmark without its quotes, and a radius in miles" {
  content = "name;latitude;longitude;radius (mi)\n\"Stone Mill\";52.3410;-2.8120;0.5"
  tab = open_landmarks()
  tab.click("Paste landmarks")
  tab.add_file("landmarks.csv", "text/csv", content.bytes)
  tab.type(css("dialog input[type=file]"), "landmarks.csv")
  tab.click("Add 1 landmark")
  expect tab.texts(css(".landmarks .wording")) == ["Stone Mill"]
  tab.click("Labels")
  add_labels(tab, "Stone Mill")
  expect tab.texts(css(".outcome dd")) == ["812 m", "52.341000, -2.812000"]
}
