// Everything that the curator has entered, which is what the page saves.
import json { Json }
import ./assumptions { Assumptions }
import ./landmarks { Entry, Landmark }
import ./reading/parse { Correction }
import ./specimens { Label, Specimen }

pub type Collection {
  pub readonly specimens: List<Specimen> = [],
  pub landmarks: List<Entry> = [],
  pub assumed: Assumptions = Assumptions {},
  next_id: Int = 1,
}

pub Collection is Json

pub fn Collection.new() -> Collection { Collection {} }

spec fn labels_of(specimens: [Specimen]) -> [Label] { specimens.map(specimen => specimen.label()) }

pub fn Collection.add_labels(edit self, labels: [Label]) {
  claim labels_of(@specimens) == labels_of(old @specimens) + labels

  first_id = @next_id
  @specimens += List.filled_by(labels.size, i => Specimen(first_id + i, labels[i]))
  @next_id += labels.size
}

pub fn Collection.remove_label(edit self, id: Int) {
  claim @specimens == (old @specimens).filter(specimen => specimen.id != id)

  @specimens.retain(specimen => specimen.id != id)
}

pub fn Collection.clear_labels(edit self) { @specimens.clear() }

// Says what a phrase means on each of these specimens. A meaning of none takes that back.
pub fn Collection.correct(edit self, ids: [Int], phrase: Str, meaning: Str?) {
  claim labels_of(@specimens) == labels_of(old @specimens)

  for edit specimen in @specimens {
    if not ids.has(specimen.id) { continue }
    specimen.corrections.retain(it => it.phrase != phrase)
    if meaning is some(words) {
      specimen.corrections.push(Correction { phrase, meaning: words })
    }
  }
}

pub fn Collection.add_clause(edit self, id: Int, clause: Str) {
  claim labels_of(@specimens) == labels_of(old @specimens)

  for edit specimen in @specimens {
    if specimen.id == id { specimen.added = clause }
  }
}

// A row that's already there isn't added again.
pub fn Collection.add_landmarks(edit self, entries: [Entry], replaces: Bool) {
  claim every entry: Entry {
    @landmarks.has(entry) == (entries.has(entry) or (not replaces and (old @landmarks).has(entry)))
  }

  if replaces { @landmarks.clear() }
  var present = Set.of(@landmarks)
  for entry in entries {
    if not present.has(entry) { @landmarks.push(entry) }
    present.add(entry)
  }
}

// Removes the labels and landmarks that came from another collection, and keeps the rest.
pub fn Collection.remove_all_of(edit self, other: Collection) {
  @specimens.retain(
    mine => not other.specimens.any(it => it.id == mine.id and it.label() == mine.label())
  )
  @landmarks.retain(entry => not other.landmarks.has(entry))
}

// Puts a landmark in place of another, or at the end if that isn't there. None removes it.
pub fn Collection.replace_landmark(edit self, before: Entry?, after: Entry?) {
  at = @landmarks.find_where(entry => entry == before) else @landmarks.size
  if at < @landmarks.size { _ = @landmarks.remove(at) }
  if after is some(entry) { @landmarks.insert(at, entry) }
}

// The page takes no entry that has a fault, but an earlier version may have saved one. It warns of
// those.
pub fn landmarks_in(entries: [Entry]) -> List<Landmark> {
  entries.filter_map(entry => entry.landmark() catch _ { none })
}
