test "a label comes back exactly from being saved" (label: Label, words: Text) {
  var collection = Collection()
  collection.add_labels([label])
  collection.set_evidence(1, words)
  collection.reword([1], label.wording, words)
  saved = json.decode<Collection>(json.encode(collection))
  expect saved == collection and saved.specimens[0].label() == label
}

test "a removed label's id isn't used again" {
  var collection = Collection()
  collection.add_labels([Label { wording: "a" }, Label { wording: "b" }])
  collection.remove_label(2)
  collection.add_labels([Label { wording: "c" }])
  expect collection.specimens.map(it => (it.id, it.wording)) == [(1, "a"), (3, "c")]
}

test "a rewording goes only on the chosen specimens, and replaces an earlier one" {
  var collection = Collection()
  collection.add_labels([Label { wording: "a" }, Label { wording: "a" }, Label { wording: "a" }])
  collection.reword([1, 2], "a", "first")
  collection.reword([1], "a", "second")
  expect collection.specimens.map(it => it.rewordings.map(c => c.meaning).join("+"))
    == ["second", "first", ""]
  collection.reword([1], "a", none)
  expect collection.specimens[0].rewordings == []
}

test "a landmark is added, changed in its place and removed" {
  (a, b, c) = (Entry { name: "a" }, Entry { name: "b" }, Entry { name: "c" })
  var collection = Collection()
  collection.replace_landmark(none, a)
  collection.replace_landmark(none, b)
  collection.replace_landmark(a, c)
  expect collection.landmarks == [c, b]
  collection.replace_landmark(c, none)
  expect collection.landmarks == [b]
}

test "clearing another collection's labels keeps a different label that has the same id" {
  var mine = Collection(), other = Collection()
  mine.add_labels([Label { wording: "a" }, Label { wording: "b" }])
  other.add_labels([Label { wording: "a" }, Label { wording: "c" }])
  mine.remove_all_of(other)
  expect mine.specimens.map(it => it.wording) == ["b"]
}

fn rows(collection: Collection) -> List<List<(Text, Text)>> {
  collection.specimens.map(
    it => collection.row_of(it).map(cell => (cell.column.heading, cell.text))
  )
}

test "a row comes back exactly from being saved, under its own table's headings" (
  first: List<Cell>,
  second: List<Cell>,
) {
  var collection = Collection()
  for row in [first, second] {
    label = Label { wording: "a", cells: row.map(it => it.text) }
    collection.add_labels([label, label], columns: row.map(it => it.column))
  }

  collection.remove_label(1)
  saved = json.decode<Collection>(json.encode(collection))
  expect saved.specimens.map(it => saved.row_of(it)) == [first, second, second]
}

test "a label that came without a table has a number, a date and a locality" {
  var collection = Collection()
  collection.add_labels([Label { wording: "a", cells: ["a"] }], columns: [
    Column { heading: "Where" },
  ])
  collection.add_labels([Label { number: "7", wording: "b", date: "1887" }])
  expect rows(collection)
    == [[("Where", "a")], [("number", "7"), ("date", "1887"), ("locality", "b")]]
}
