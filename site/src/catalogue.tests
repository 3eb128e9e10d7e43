// Tries catalogues with place columns on the page, in the sample valley with a county and a state.
import test_tabs { BrowserTab, css, open_tab }
import ./exporting { result_headings }
import ./page_helpers { choose_file, own_table, paste_landmarks, replace_labels, result_shown }

with test_tabs

fn add_landmarks(tab: BrowserTab, rows: Str, keeps_sample: Bool = false) {
  paste_landmarks(tab, "name,kind,latitude,longitude,radius,from\n{rows}")
  if keeps_sample { tab.click("Replace the 14 landmarks already here") }
  tab.click(css("dialog .primary"))
  tab.click("Labels")
}

fn open_valley() -> BrowserTab {
  tab = open_tab("/")
  add_landmarks(
    tab,
    "Marl County,county,52.3000,-2.7800,5 km,1974\nMercia,state,52.3000,-2.9000,100 km,",
    keeps_sample: true,
  )
  tab
}

data Row {
  locality: Text = "",
  date: Text = "",
  state: Text = "",
  county: Text = "",
  parish: Text = "",
}

fn open_catalogue(rows: [Row]) -> BrowserTab {
  var text = "Cat. No.,Species,Collection date,State,County,Parish,Locality"
  for i, it in rows {
    text.add("\n{i + 1},Poa annua,{it.date},{it.state},{it.county},{it.parish},\"{it.locality}\"")
  }

  tab = open_valley()
  replace_labels(tab, text)
  tab
}

fn results(tab: BrowserTab) -> List<Text> { tab.texts(css(".labels .result")) }

test "a place column says which landmark is meant" {
  tab = open_catalogue([
    Row { locality: "Near Newton", date: "1887", parish: "Wyke" },
    Row { locality: "Near Newton", date: "1887", county: "Marl" },
    Row { locality: "Near Newton", date: "1887", county: "Marl Co." },
    Row { locality: "Near Newton", date: "1887", state: "Mercia" },
    Row { locality: "Mercia, near Newton", parish: "Wyke" },
    Row { locality: "Near the mill", date: "1887", county: "Marl" },
    Row { locality: "Near the mill", date: "1850", county: "Marl" },
  ])
  expect results(tab)
    == ["1,757 m", "1,907 m", "1,907 m", "Ambiguous", "1,757 m", "1,557 m", "Nothing fits"]
  expect tab.is_visible("A place column rules out Newton (52.286, -2.803).")
}

test "a place column never narrows an area, reads a word or rules out what's too wide" {
  localities: List<Text> = [
    "5 miles east of Newton",
    "3 miles west of Raven Hill",
    "near Ashcombe",
    "Blackmere, a good way upstream",
    "1500 miles east of Ashcombe",
  ]
  tab = open_catalogue(
    localities.map(locality => Row { locality, parish: "Wyke" }) + [Row { locality: localities[1] }]
  )
  expect results(tab)
    == ["7,164 m", "5,101 m", "Nothing fits", "Unread words", "Too vague", "5,101 m"]

  tab.click("Show 3")
  expect tab.texts(css(".why"))
    == ["Each choice of landmarks that would fit is ruled out by Parish “Wyke”."]
  expect tab.is_visible("It matches Wyke Parish.") and tab.count(css(".region")) == 2
}

fn unmatched(tab: BrowserTab) -> List<Text> { tab.texts(css(".unmatched li")) }

test "a parish that's only a village is listed as matching nothing, until the parish is added" {
  tab = open_catalogue([
    Row { locality: "Near Newton", parish: "Ashcombe" },
    Row { locality: "near Harrow Mill", parish: "Ashcombe" },
    Row { parish: "Ashcombe" },
  ])
  expect unmatched(tab) == ["“Ashcombe” matches no parish, on 3 labels."]
  expect results(tab) == ["Ambiguous", "1,557 m", "Too vague"]

  add_landmarks(tab, "Ashcombe Parish,parish,52.3000,-2.9000,2 km,")
  expect unmatched(tab) == [] and results(tab) == ["Nothing fits", "Nothing fits", "2,007 m"]
}

test "a row with no locality gets the circle of its smallest place" {
  tab = open_catalogue([
    Row { state: "Mercia", parish: "Wyke" },
    Row { locality: "In damp meadows", date: "1887", state: "Mercia", county: "Marl" },
    Row { county: "Marl", parish: "Wyke" },
    Row { locality: "Upstream", parish: "Wyke" },
  ])
  expect results(tab) == ["3,007 m", "5,007 m", "Nothing fits", "Unread words"]
  expect tab.has_text(css(".reasoning"), "only this is known")
  expect tab.texts(css(".chosen text")) == ["Wyke Parish"] and tab.count(css(".reported")) == 1
  expect own_table(tab)[1][5..11] == ["Wyke", "", "52.3467", "-3.0349", "WGS84", "3007"]

  add_landmarks(tab, "Wyke,parish,52.2856,-2.8033,1 km,")
  expect results(tab) == ["Ambiguous", "5,007 m", "1,007 m", "Unread words"]
}

test "a declared table is reworded, reloaded and searched, and comes back exactly" {
  tab = open_valley()
  choose_file(
    tab,
    "Reg,Where,When,Shire,Notes,Notes\r\n007,near Newtown,1887,Marl,=1+1,\" 6\"\" tall\r\nin fruit\"\r\n",
  )
  tab.click("This is a table, and its first line has the headings")
  for (heading, role) in [
    ("Reg", "Number"), ("Where", "Wording"), ("When", "Date"), ("Shire", "Place"),
  ] {
    tab.type("Role of {heading}", role)
  }

  tab.type("Kind of Shire", "county")
  tab.click("Add 1 label")
  tab.type("Read “near Newtown” as", "near Newton")
  tab.click("Reword near Newtown")
  tab.reload()
  tab.type("Search", "1+1")
  expect result_shown(tab) == "1,907 m" and results(tab) == ["1,907 m"]
  tab.type("Search", "1+2")
  expect results(tab) == []

  rows = own_table(tab)
  expect rows[0] == ["Reg", "Where", "When", "Shire", "Notes", "Notes"] + result_headings
  expect rows[1][..11] == [
    "007",
    "near Newtown",
    "1887",
    "Marl",
    "=1+1",
    " 6\" tall\r\nin fruit",
    "52.2856",
    "-2.8033",
    "WGS84",
    "1907",
    "Placed",
  ]
  expect tab.has_text(css(".toasts"), "starts like a formula")
}
