import csv
import test_tabs { css, open_tab, wait }
import ../exporting { result_headings }
import ../page_helpers { add_labels, export, own_table, replace_labels }

with test_tabs

test "the file has the same circles as the page, and blanks for the rest" {
  tab = open_tab("/")
  rows = csv.rows(export(tab, "Results as CSV"), ',')[1..]
  expect rows[0][..8] == [
    "H-101",
    "Three miles north of the mill",
    "June 1854",
    "52.315965",
    "-2.920499",
    "WGS84",
    "4459",
    "Placed",
  ]
  expect rows.map(row => if row[6].is_empty() { row[7] } else { "{row[6].with_commas()} m" })
    == tab.texts(css(".labels .result"))
  expect tab.is_visible("Exported 13 labels, 8 with coordinates.")
}

test "a label goes from an opened file, through a reload, to the export without changing" {
  tab = open_tab("/")
  tab.click("Add labels")
  tab.add_file(
    "labels.csv",
    "text/csv",
    "id,locality\r\n7,\" =Cold  Ford,\r\n\"\"ﬁeld\"\" \"\r\n".bytes,
  )
  tab.type(css("dialog input[type=file]"), "labels.csv")
  tab.click("Add 1 label")
  tab.reload()
  expect csv.rows(export(tab, "Results as CSV"), ',')[14][..2]
    == ["7", " =Cold  Ford,\r\n\"ﬁeld\" "]
  expect tab.has_text(css(".toasts"), "starts like a formula")
}

test "a long export keeps the assumptions that it started with" {
  tab = open_tab("/")
  add_labels(tab, "near Cold Ford\n".repeat(60))
  tab.click("Assumptions")
  tab.click("Export")
  tab.click("Results as GeoJSON")
  tab.click("Cautious")
  wait(1s)
  text = tab.downloads()[0].text()
  expect text.count(`"coordinateUncertaintyInMeters":1537,`) == 60
}

test "the landmarks can be taken away too" {
  lines = export(open_tab("/"), "Landmarks as CSV").lines().map(line => Text(line))
  expect lines.size == 15 and lines[1] == "Ashcombe,,village,52.3000,-2.9000,600 m,,"
}

test "the sample goes under number, date and locality, with the results of the CSV file" {
  tab = open_tab("/")
  (own, plain) = (own_table(tab), csv.rows(export(tab, "Results as CSV"), ','))
  expect own[0][..3] == ["number", "date", "locality"]
  expect own[1][..3] == ["H-101", "June 1854", "Three miles north of the mill"]
  expect own.map(row => row[3..].list()) == plain.map(row => row[3..].list())
  expect not tab.has_text(css(".toasts"), "formula")
}

test "old coordinates are kept, and each round of results has its own ending" {
  tab = open_tab("/")
  replace_labels(tab, "locality,decimalLatitude,decimalLongitude\nnear Ashcombe,52.1,-2.5")
  file = export(tab, "My table, with results")
  first = csv.rows(file, ',')
  expect first[0]
    == ["locality", "decimalLatitude", "decimalLongitude"] + result_headings.map(it => "{it}_2")
  expect first[1][..8]
    == ["near Ashcombe", "52.1", "-2.5", "52.3", "-2.9", "WGS84", "2107", "Placed"]

  replace_labels(tab, file)
  expect own_table(tab)
    == [first[0] + result_headings.map(it => "{it}_3"), first[1] + first[1][3..]]
}

test "two tables and a plain line come back as one, which Undo restores" {
  tab = open_tab("/")
  replace_labels(tab, "Species,locality\nPoa annua,Cold Ford")
  add_labels(tab, "locality,Sex,Species\nBlackmere,female,Carex nigra")
  add_labels(tab, "Ashcombe")
  rows = own_table(tab)
  expect rows.map(row => row[..6].list()) == [
    ["Species", "locality", "Sex", "number", "date", "decimalLatitude"],
    ["Poa annua", "Cold Ford", "", "", "", "52.2802"],
    ["Carex nigra", "Blackmere", "female", "", "", "52.3198"],
    ["", "Ashcombe", "", "", "", "52.3"],
  ]

  tab.click("Previous label")
  tab.click("Remove this label")
  expect own_table(tab)[0][..4] == ["Species", "locality", "number", "date"]
  tab.click("Undo")
  expect own_table(tab) == rows
}

test "a carried cell or a heading that starts like a formula is warned of, where it's exported" {
  tab = open_tab("/")
  replace_labels(tab, each("locality,Notes\nWyke,@home", "locality,+/-\nWyke,5"))
  _ = export(tab, "Results as CSV")
  expect not tab.has_text(css(".toasts"), "formula")
  _ = own_table(tab)
  expect tab.has_text(css(".toasts"), "A cell or a heading starts like a formula")
}
