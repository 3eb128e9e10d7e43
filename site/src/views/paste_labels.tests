import csv
import test_tabs { css, open_tab, wait }
import ../page_helpers { add_labels, choose_file, own_table, replace_labels, result_shown }

with test_tabs

test "a pasted label is shown, worked out and kept after a reload" {
  tab = open_tab("/")
  add_labels(tab, "near Cold Ford")

  // The ford's 30 m, 6.5 m for its four decimals, and 1,500 m for "near".
  expect result_shown(tab) == "1,537 m" and tab.is_visible("9 of 14 placed")
  tab.reload()
  expect tab.texts(css(".labels .result")).last() == "1,537 m"
}

test "a table is previewed, and can replace the labels that are there" {
  tab = open_tab("/")
  tab.click("Add labels")
  expect tab.is_disabled("Add 0 labels")
  tab.type("Paste them here", "number\tlocality\tdate\nB-1\tthe mill\t1950\nB-2\tthe mill\t1880")
  expect tab.texts(css(".preview small")) == ["B-1 · 1950", "B-2 · 1880"]
  tab.click("Replace the 13 labels already here")
  tab.click("Add 2 labels")
  expect tab.texts(css(".labels .result")) == ["57 m", "Ambiguous"]

  tab.click("Undo")
  expect tab.is_visible("8 of 13 placed") and tab.is_disabled("Undo")
  tab.click("Redo")
  expect tab.is_visible("1 of 2 placed")
}

test "each heading is shown as it's written, with a guess at its role" {
  tab = open_tab("/")
  tab.click("Add labels")
  tab.type("Paste them here", "verbatimLocality\tlocality\tCat. No.\tstateProvince\t\n\tNewton")
  headings: List<Text> = ["verbatimLocality", "locality", "Cat. No.", "stateProvince", "column 5"]
  expect tab.texts(css(".roles .heading")) == headings[..4] + ["No heading"]
  expect headings.map(it => tab.value("Role of {it}"))
    == ["wording", "carried", "number", "place", "carried"]
  expect tab.attribute("Kind of stateProvince", "placeholder") == "state or province"
}

test "the roles can be changed, and a table can't be added without a wording" {
  tab = open_tab("/")
  tab.click("Add labels")
  tab.type("Paste them here", "label,Notes,Notes\npinned,1850,the mill")
  tab.type("Role of label", "Number")
  expect tab.is_visible("Say which column has the wording.") and tab.is_disabled("Add 0 labels")
  tab.type("Role of Notes, column 2", "Wording")
  tab.type("Role of Notes, column 3", "Wording")
  expect tab.value("Role of Notes, column 2") == "carried"
  tab.type("Role of Notes, column 2", "Date")
  expect tab.texts(css(".preview small")) == ["pinned · 1850"]
  tab.click("Add 1 label")
  expect result_shown(tab) == "67 m"
}

test "the chosen roles outlast a change to the rows, but not to the headings" {
  tab = open_tab("/")
  tab.click("Add labels")
  tab.type("Paste them here", "locality,Reg\nWyke,1")
  tab.type("Role of Reg", "Number")
  tab.type("Paste them here", "locality,Reg\nWyke,2")
  expect tab.texts(css(".preview small")) == ["2"]
  tab.type("Paste them here", "Reg,locality\n3,Wyke")
  expect tab.texts(css(".preview .wording")) == ["Wyke"] and tab.value("Role of Reg") == "carried"
}

test "lines with no known heading can be declared a table, until they're added" {
  declare = "This is a table, and its first line has the headings"
  tab = open_tab("/")
  tab.click("Add labels")
  tab.type("Paste them here", "id\tlocality\n1\tCold Ford")
  expect not tab.is_visible(declare)
  tab.type("Paste them here", "Cat. No.\tWhere\nB-1\tCold Ford")
  expect tab.has_text(css("dialog [role=alert]"), "These look like columns")
  tab.click(declare)
  tab.type("Role of Where", "Wording")
  tab.click("Add 1 label")
  expect tab.texts(css(".label-card h2")) == ["B-1"] and result_shown(tab) == "37 m"

  add_labels(tab, "Blackmere\nWyke")
  expect tab.is_visible("11 of 16 placed")
}

test "a broken table is refused, and what was typed outlasts the dialog" {
  tab = open_tab("/")
  tab.click("Add labels")
  tab.type("Paste them here", "id,locality\n1,Ashcombe, 3 mi N")
  expect tab.has_text(css("dialog [role=alert]"), "Line 2 has more cells")
    and tab.is_disabled("Add 0 labels")
  tab.press("escape")
  tab.click("Add labels")
  expect tab.value("Paste them here") == "id,locality\n1,Ashcombe, 3 mi N"
}

test "a file that isn't UTF-8 is refused, and not guessed at" {
  tab = open_tab("/")
  tab.click("Add labels")
  tab.add_file("old.csv", "text/csv", [0x42, 0xe9, 0x7a])
  tab.drop_files(css("dialog form"), ["old.csv"])
  expect tab.has_text(css("dialog [role=alert]"), "isn't UTF-8")
}

// Opens a file in place of the labels that are there, and gives the wordings that the page lists.
fn wordings_from(name: Str, content: Str) -> List<Text> {
  tab = open_tab("/")
  tab.click("Add labels")
  tab.add_file(name, "text/plain", content.bytes)
  tab.drop_files(css("dialog form"), [name])
  tab.click("Replace the 13 labels already here")
  tab.click(css("dialog .primary"))
  tab.texts(css(".labels .wording"))
}

test "a CSV file of one column doesn't add its quotes to a label" {
  expect wordings_from("labels.csv", "locality\r\n\"Ashcombe, 3 mi N\"\r\nCold Ford\r\n")
    == ["Ashcombe, 3 mi N", "Cold Ford"]
}

test "a saved column gives back its wordings, with or without a heading" {
  separator: csv.Separator = each(',', ';')
  wordings: List<Text> = ["Ashcombe, 3 mi N", "Wyke; Newton", "\"The Gap\"", "Cold Ford"]
  var writer = csv.Writer.for_programs(separator)
  if each(true, false) { writer.write_row(["locality"]) }
  for wording in wordings { writer.write_row([wording]) }
  expect wordings_from("LABELS.CSV", writer.take_text()) == wordings
}

test "a file of plain lines keeps its own quotes" {
  expect wordings_from("labels.txt", "\"Ashcombe, 3 mi N\"") == ["\"Ashcombe, 3 mi N\""]
}

test "removing a label shows the next, and the last leaves an invitation" {
  tab = open_tab("/")
  tab.click("Show H-102")
  tab.click("Remove this label")
  expect tab.texts(css(".label-card h2")) == ["H-103"]
  for _ in 0..12 { tab.click("Remove this label") }
  expect tab.is_visible("Start with your labels")
  tab.press("ctrl+z")
  expect tab.texts(css(".label-card h2")) == ["H-101"]
}

test "a long list is worked out a batch at a time" {
  tab = open_tab("/")
  add_labels(tab, "Cold Ford\n".repeat(100))
  expect tab.has_text(css(".tally"), "Working out")
  wait(1s)
  expect tab.is_visible("108 of 113 placed")
}

test "two tabs add to one collection, and Undo can't erase the other's work" {
  (first, second) = (open_tab("/"), open_tab("/"))
  add_labels(first, "Cold Ford")
  expect not first.is_disabled("Undo")
  add_labels(second, "Blackmere")
  expect first.is_visible("10 of 15 placed") and first.is_disabled("Undo")
}

fn ditto_refusal(line: Int) -> Text {
  "Line {line} has a quote mark that could run several rows together. Save the table as CSV, and open that file."
}

test "ditto marks are refused under any headings, and between commas" {
  rows = "\n1\t1887\tAshcombe\n2\t\"\tFernley\n3\t\"\tBlackmere"
  (pasted, line) = each(
    ("No\tDate\tLocality{rows}", 3),
    ("No\t\"Date\ncollected\"\tLocality{rows}", 4),
    ("No\tHeight (\")\tLocality{rows}", 3),
    ("No,Date,Locality{rows.replace("\t", ",")}", 3),
  )
  tab = open_tab("/")
  tab.click("Add labels")
  tab.paste("Paste them here", pasted)
  expect tab.texts(css("dialog [role=alert]")) == [ditto_refusal(line)]
  expect tab.is_disabled("Add 0 labels")
}

test "a pasted wording keeps its quotes under a heading of two lines" {
  tab = open_tab("/")
  add_labels(tab, "No\t\"Date\ncollected\"\tLocality\n1\t1887\t\"Cold Ford\"")
  rows = own_table(tab)
  expect rows.size == 15 and rows[0][3..6] == ["No", "Date\ncollected", "Locality"]
  expect rows[14][3..6] == ["1", "1887", "\"Cold Ford\""]
}

test "a CSV file is cut at its commas, though its bars would give a known heading too" {
  tab = open_tab("/")
  replace_labels(tab, "locality,|label|\nAshcombe,a|b|c")
  expect tab.texts(css(".labels .wording")) == ["Ashcombe"] and result_shown(tab) == "607 m"
  expect own_table(tab).map(row => row[..2].list())
    == [["locality", "|label|"], ["Ashcombe", "a|b|c"]]
}

test "a CSV file's quotes are its own through an edit, but not once other text is in its place" {
  tab = open_tab("/")
  choose_file(tab, "locality\r\n\"Wyke, 1 mi N\"")
  tab.paste("Paste them here", "Blackmere")
  expect tab.texts(css(".preview .wording")) == ["Wyke, 1 mi N", "Blackmere"]
  tab.type("Paste them here", "\"label\"\n\"Wyke, 1 mi N\"")
  expect tab.texts(css(".preview .wording")) == ["\"Wyke, 1 mi N\""]
}

test "what would be ditto marks in a paste are only quotes in a CSV file that's unedited" {
  content = "No,Date,Locality\n2,\",Fernley\n3,\",Blackmere"
  tab = open_tab("/")
  choose_file(tab, content)
  expect tab.texts(css(".preview .wording")) == ["Blackmere"]
  tab.paste("Paste them here", "\n4,1887,Wyke")
  expect tab.texts(css("dialog [role=alert]")) == [ditto_refusal(2)]
}

test "a CSV file of one column is shown under “(no heading)”, which isn't a label" {
  tab = open_tab("/")
  choose_file(tab, "\"Ashcombe, 3 mi N\"\nCold Ford")
  expect tab.value("Paste them here").lines()
    == ["\"(no heading)\"", "\"Ashcombe, 3 mi N\"", "Cold Ford"]
  tab.click("Add 2 labels")
  expect tab.texts(css(".labels .wording")) == ["Ashcombe, 3 mi N", "Cold Ford"]
  expect tab.texts(css(".labels .result")) == ["5,000 m", "37 m"]
}
