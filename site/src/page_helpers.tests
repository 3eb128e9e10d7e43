import csv
import test_tabs { BrowserTab, css, wait }

// Adds labels through the dialog, which leaves the first of them showing.
pub fn add_labels(tab: BrowserTab, text: Str) {
  tab.click("Add labels")
  tab.paste("Paste them here", text)
  tab.click(css("dialog .primary"))
}

// Leaves the dialog open, with the table in it.
pub fn paste_landmarks(tab: BrowserTab, table: Str) {
  tab.click("Landmarks")
  tab.click("Paste landmarks")
  tab.paste("Paste them here", table)
}

// The radius of the label that's showing, or else its status.
pub fn result_shown(tab: BrowserTab) -> Text {
  tab.texts(css(".outcome .radius")).first() else tab.texts(css(".outcome .badge"))[0]
}

// Leaves the labels showing.
pub fn choose_decimals(tab: BrowserTab, decimals: Int) {
  tab.click("Assumptions")
  tab.type("Decimals in a center", "{decimals}")
  tab.click("Labels")
}

// Opens a CSV file in place of the labels that are there.
pub fn replace_labels(tab: BrowserTab, content: Str) {
  choose_file(tab, content)
  tab.click(css("dialog .primary"))
}

// Leaves the dialog open, and set to replace the labels.
pub fn choose_file(tab: BrowserTab, content: Str) {
  tab.click("Add labels")
  tab.add_file("labels.csv", "text/csv", content.bytes)
  tab.type(css("dialog input[type=file]"), "labels.csv")
  tab.click(css("dialog label", showing: "already here"))
}

pub fn export(tab: BrowserTab, item: Str) -> Text {
  tab.click("Export")
  tab.click(item)
  wait(1s)
  file = tab.downloads().last() else panic("nothing was downloaded")
  file.text()
}

pub fn own_table(tab: BrowserTab) -> List<List<Text>> {
  csv.rows(export(tab, "My table, with results"), ',')
}
