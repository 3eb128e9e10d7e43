// Tries catalogues with place columns on the page, in the sample valley with a county and a state.
import test_tabs { BrowserTab, css, open_tab }
import ./page_helpers { replace_labels }

with test_tabs

fn add_landmarks(tab: BrowserTab, rows: Str, keeps_sample: Bool = false) {
  tab.click("Landmarks")
  tab.click("Paste landmarks")
  tab.paste("Paste them here", "name,kind,latitude,longitude,radius,from\n{rows}")
  if keeps_sample { tab.click("Replace the 14 landmarks already here") }
  tab.click(css("dialog .primary"))
  tab.click("Labels")
}

fn open_valley() -> BrowserTab {
  tab = open_tab("/")
  add_landmarks(
    tab,
    "Marl County,county,52.3000,-2.7800,5 km,1974\nMercia,state,52.3000,-2.9000,100 km,",
    keeps_sample: true,
  )
  tab
}

data Row {
  locality: Text = "",
  date: Text = "",
  state: Text = "",
  county: Text = "",
  parish: Text = "",
}

fn open_catalogue(rows: [Row]) -> BrowserTab {
  var text = "Cat. No.,Species,Collection date,State,County,Parish,Locality"
  for i, it in rows {
    text.add("\n{i + 1},Poa annua,{it.date},{it.state},{it.county},{it.parish},\"{it.locality}\"")
  }

  tab = open_valley()
  replace_labels(tab, text)
  tab
}

fn unmatched(tab: BrowserTab) -> List<Text> { tab.texts(css(".unmatched li")) }

test "a parish that's only a village is listed as matching nothing, until the parish is added" {
  tab = open_catalogue([
    Row { locality: "Near Newton", parish: "Ashcombe" },
    Row { locality: "near Harrow Mill", parish: "Ashcombe" },
    Row { parish: "Ashcombe" },
  ])
  expect unmatched(tab) == ["“Ashcombe” matches no parish, on 3 labels."]

  add_landmarks(tab, "Ashcombe Parish,parish,52.3000,-2.9000,2 km,")
  expect unmatched(tab) == []
}
