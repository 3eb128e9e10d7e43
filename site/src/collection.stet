// Everything that the curator has entered, which is what the page saves.
import json { Json }
import ./assumptions { Assumptions }
import ./columns { Cell, Column }
import ./geometry/globe { Decimals, most_decimals }
import ./landmarks { Entry, Landmark }
import ./reading/parse { Rewording }
import ./specimens { Label, Specimen }

// A table's columns are kept once, and not with each row, since a browser has little room.
pub type Collection {
  pub readonly specimens: List<Specimen> = [],
  tables: List<List<Column>> = [],
  pub landmarks: List<Entry> = [],
  pub assumed: Assumptions = Assumptions {},
  // This isn't one of the assumptions, which a preset replaces and an export lists.
  pub decimals: Decimals = most_decimals,
  next_id: Int = 1,
}

pub Collection is Json

pub fn Collection.new() -> Collection { Collection {} }

// Each label, with the table that has its headings.
spec fn labels_of(specimens: [Specimen]) -> [(Label, Size?)] {
  specimens.map(specimen => (specimen.label(), specimen.table))
}

// Labels that come without a table have no columns.
pub fn Collection.add_labels(edit self, labels: [Label], columns: List<Column>? = none) {
  spec added_table = if columns is none { none } else { Size.of((old @tables).size) }
  claim labels_of(@specimens) == labels_of(old @specimens) + labels.map(it => (it, added_table))
  claim @tables == if columns is some(added) { old @tables + [added] } else { old @tables }

  (first_id, table) = (@next_id, columns.map(_ => @tables.size))
  if columns is some(added) { @tables.push(added) }
  @specimens += List.filled_by(labels.size, i => Specimen(first_id + i, labels[i], table: table))
  @next_id += labels.size
}

// The whole of a label's row. One that came without a table has a number, a date and a locality.
pub fn Collection.row_of(self, specimen: Specimen) -> List<Cell> {
  claim if specimen.table is some(at) {
    result.size == specimen.cells.size and every i, cell in result {
      cell.text == specimen.cells[i] and cell.column == @tables[at][i]
    }
  } else {
    result.map(cell => cell.text) == [specimen.number, specimen.date, specimen.wording]
  }

  table = specimen.table else return [
    Cell { column: Column { heading: "number", role: :number }, text: specimen.number },
    Cell { column: Column { heading: "date", role: :date }, text: specimen.date },
    Cell { column: Column { heading: "locality", role: :wording }, text: specimen.wording },
  ]
  List.filled_by(specimen.cells.size, i => Cell {
    column: @tables[table][i],
    text: specimen.cells[i],
  })
}

pub fn Collection.remove_label(edit self, id: Int) {
  claim @specimens == (old @specimens).filter(specimen => specimen.id != id)
  claim @tables == old @tables

  @specimens.retain(specimen => specimen.id != id)
}

pub fn Collection.clear_labels(edit self) {
  @specimens.clear()
  @tables.clear()
}

// Says what a phrase means on each of these specimens. A meaning of none takes that back.
pub fn Collection.reword(edit self, ids: [Int], phrase: Str, meaning: Str?) {
  claim labels_of(@specimens) == labels_of(old @specimens) and @tables == old @tables

  for edit specimen in @specimens {
    if not ids.has(specimen.id) { continue }
    specimen.rewordings.retain(it => it.phrase != phrase)
    if meaning is some(words) {
      specimen.rewordings.push(Rewording { phrase, meaning: words })
    }
  }
}

pub fn Collection.set_evidence(edit self, id: Int, evidence: Str) {
  claim labels_of(@specimens) == labels_of(old @specimens) and @tables == old @tables

  for edit specimen in @specimens {
    if specimen.id == id { specimen.evidence = evidence }
  }
}

// A row that's already there isn't added again.
pub fn Collection.add_landmarks(edit self, entries: [Entry], replaces: Bool) {
  claim every entry: Entry {
    @landmarks.has(entry) == (entries.has(entry) or (not replaces and (old @landmarks).has(entry)))
  }

  if replaces { @landmarks.clear() }
  var present = Set.of(@landmarks)
  for entry in entries {
    if not present.has(entry) { @landmarks.push(entry) }
    present.add(entry)
  }
}

// Removes the labels and landmarks that came from another collection, and keeps the rest.
pub fn Collection.remove_all_of(edit self, other: Collection) {
  @specimens.retain(
    mine => not other.specimens.any(it => it.id == mine.id and it.label() == mine.label())
  )
  @landmarks.retain(entry => not other.landmarks.has(entry))
}

// Puts a landmark in place of another, or at the end if that isn't there. None removes it.
pub fn Collection.replace_landmark(edit self, before: Entry?, after: Entry?) {
  at = @landmarks.find_where(entry => entry == before) else @landmarks.size
  if at < @landmarks.size { _ = @landmarks.remove(at) }
  if after is some(entry) { @landmarks.insert(at, entry) }
}

// The page takes no entry that has a fault, but an earlier version may have saved one. It warns of
// those.
pub fn landmarks_in(entries: [Entry]) -> List<Landmark> {
  entries.filter_map(entry => entry.landmark() catch _ { none })
}
