import csv
import test_tabs { BrowserTab, css, open_tab, wait }
import ../page_helpers { add_labels }

with test_tabs

fn export(tab: BrowserTab, item: Str) -> Text {
  tab.click("Export")
  tab.click(item)
  wait(1s)
  file = tab.downloads().last() else panic("nothing was downloaded")
  file.text()
}

test "the file has the same circles as the page, and blanks for the rest" {
  tab = open_tab("/")
  rows = csv.rows(export(tab, "Results as CSV"), ',')[1..]
  expect rows[0][..8] == [
    "H-101",
    "Three miles north of the mill",
    "June 1854",
    "52.315965",
    "-2.920499",
    "WGS84",
    "4459",
    "Placed",
  ]
  expect rows.map(row => if row[6].is_empty() { row[7] } else { "{row[6].with_commas()} m" })
    == tab.texts(css(".labels .result"))
  expect tab.is_visible("Exported 13 labels, 8 with coordinates.")
}

test "a label goes from an opened file, through a reload, to the export without changing" {
  tab = open_tab("/")
  tab.click("Add labels")
  tab.add_file(
    "labels.csv",
    "text/csv",
    "id,locality\r\n7,\" =Cold  Ford,\r\n\"\"ﬁeld\"\" \"\r\n".bytes,
  )
  tab.type(css("dialog input[type=file]"), "labels.csv")
  tab.click("Add 1 label")
  tab.reload()
  expect csv.rows(export(tab, "Results as CSV"), ',')[14][..2]
    == ["7", " =Cold  Ford,\r\n\"ﬁeld\" "]
  expect tab.has_text(css(".toasts"), "starts like a formula")
}

test "a long export keeps the assumptions that it started with" {
  tab = open_tab("/")
  add_labels(tab, "near Cold Ford\n".repeat(60))
  tab.click("Assumptions")
  tab.click("Export")
  tab.click("Results as GeoJSON")
  tab.click("Cautious")
  wait(1s)
  text = tab.downloads()[0].text()
  expect text.count(`"coordinateUncertaintyInMeters":1537,`) == 60
}

test "the landmarks can be taken away too" {
  lines = export(open_tab("/"), "Landmarks as CSV").lines().map(line => Text(line))
  expect lines.size == 15 and lines[1] == "Ashcombe,,village,52.3000,-2.9000,600 m,,"
}
