// What the page knows: the saved collection, and what follows from it.
import storage
import extra/undo
import ./assumptions { Assumptions }
import ./collection { Collection, landmarks_in }
import ./columns { Cell, Column }
import ./gazetteer { Gazetteer }
import ./geometry/globe { Decimals }
import ./georeference { Status, examine }
import ./landmarks { Entry }
import ./pacing { for_each_paced }
import ./sample { sample }
import ./specimens { Label, Specimen }

// Undo would erase what another tab has saved, so its history ends there.
live saved = storage.slot("collection", sample, on.outside_change: forget_history())

var history = undo.History<Collection>.new(max_steps: 50)

// The assumptions while a slider is being dragged. They're saved, as one step, when it's let go.
var trial: Assumptions? = none

pub live can_undo = @history.can_undo()
pub live can_redo = @history.can_redo()

pub live has_lost_save = @saved.is_unreadable

pub live specimens = @saved.value.specimens
pub live entries = @saved.value.landmarks
pub live assumed = @trial else @saved.value.assumed
pub live decimals = @saved.value.decimals
pub live has_sample_landmarks = @entries.any(entry => sample.landmarks.has(entry))
pub live has_own_landmarks = @entries.any(entry => not sample.landmarks.has(entry))

pub live has_sample_labels = @specimens.any(
  mine => sample.specimens.any(it => it.label() == mine.label() and it.id == mine.id)
)

pub live known_landmarks = landmarks_in(@entries)
pub live has_unusable_landmarks = @known_landmarks.size < @entries.size
pub live places = Gazetteer(@known_landmarks)

pub fn row_of(specimen: Specimen) -> List<Cell> { @saved.value.row_of(specimen) }

var selected_id = 0

pub live selected = @specimens.first_where(it => it.id == @selected_id) else @specimens.first()

pub fn select(id: Int) { @selected_id = id }

// Moves along the labels, and round from the last to the first.
pub fn select_next(step: Int) {
  at = @specimens.find_where(it => it.id == @selected?.id) else return
  select(@specimens[(at + step).floor_mod(@specimens.size)].id)
}

fn forget_history() {
  @history.clear()
  @trial = none
}

// Makes a change, saves it, and lets Undo take it back.
pub fn change(make_change: pure fn(edit Collection)) {
  @trial = none
  before = copy @saved.value
  @saved.change(make_change)
  if @saved.value != before { @history.record(before) }
}

pub fn step_back() {
  @trial = none
  var collection = copy @saved.value
  if @history.undo(edit collection) { @saved.set(collection) }
}

pub fn step_forward() {
  @trial = none
  var collection = copy @saved.value
  if @history.redo(edit collection) { @saved.set(collection) }
}

pub fn try_out(chosen: Assumptions) { @trial = chosen }

pub fn assume(take chosen: Assumptions) { change(it => it.assumed = chosen) }

pub fn choose_decimals(chosen: Decimals) { change(it => it.decimals = chosen) }

pub fn reword(take ids: List<Int>, take phrase: Text, take meaning: Text?) {
  change(it => it.reword(ids, phrase, meaning))
}

pub fn set_evidence(id: Int, take evidence: Text) { change(it => it.set_evidence(id, evidence)) }

pub fn clear_sample() { change(it => it.remove_all_of(sample)) }

// Shows the first of the new labels.
pub fn add_labels(labels: [Label], columns: List<Column>?, replaces: Bool) {
  change(it => {
    if replaces { it.clear_labels() }
    it.add_labels(labels, columns: columns)
  })

  if not labels.is_empty() { select(@specimens[@specimens.size - labels.size].id) }
}

// Shows the label that takes its place.
pub fn remove_label(id: Int) {
  at = @specimens.find_where(it => it.id == id) else return
  change(it => it.remove_label(id))
  select((@specimens.get(at) else @specimens.last() else return).id)
}

// The radius is none unless the specimen is placed.
pub data Summary { specimen: Specimen, status: Status, radius: Int? }

// The summaries that have been worked out so far, and what they were worked out from.
var summaries = Map<Int, Summary>()
var basis: (List<Entry>, Assumptions, Decimals)? = none

live is_basis_current = @basis == (@entries, @assumed, @decimals)

// This is none until it has been worked out, so that an outdated result is never shown.
pub fn summary_of(specimen: Specimen) -> Summary? {
  summary = try @summaries.get(specimen.id)
  if @is_basis_current and summary.specimen == specimen { summary } else { none }
}

task summarize {
  restart on @specimens, @entries, @assumed, @decimals

  if not @is_basis_current { @summaries.clear() }
  @basis = (@entries, @assumed, @decimals)
  waiting = @specimens.filter(specimen => summary_of(specimen) is none)
  await for_each_paced(waiting, specimen => {
    finding = examine(specimen, @places, @assumed, decimals: @decimals)
    @summaries[specimen.id] = Summary {
      specimen,
      status: finding.status(),
      radius: finding.georeference()?.radius,
    }
  })
}
