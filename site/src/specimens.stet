// A specimen and its label, whose wording is kept exactly. No other file can write it, and whatever
// a curator adds is kept beside it.
import json { Json }
import ./atlas { PlaceCell }
import ./gazetteer { Gazetteer }
import ./reading/parse { Rewording, Parsed, full_text_of, parse_with_evidence }

// `evidence` has clauses or dates from other records, such as the collector's notebook. `table` is
// which of the collection's tables has the headings for its cells.
pub type Specimen {
  pub readonly id: Int,
  pub readonly number: Text,
  pub readonly wording: Text,
  pub readonly date: Text,
  pub readonly places: List<PlaceCell> = [],
  pub readonly cells: List<Text> = [],
  pub readonly table: Size? = none,
  pub evidence: Text = "",
  pub rewordings: List<Rewording> = [],
}

// These are their names in saved work.
pub Specimen is Json {
  evidence as "added"
  rewordings as "corrections"
}

// A label as it was pasted. Its catalogue number and its date may be blank. If it came in a table,
// `cells` has the whole of its row, and `places` those that are to be looked up.
pub data Label {
  number: Text = "",
  wording: Text,
  date: Text = "",
  places: List<PlaceCell> = [],
  cells: List<Text> = [],
}

pub fn Specimen.new(id: Int, label: Label, table: Size? = none) -> Specimen {
  claim result.id == id and result.label() == label and result.table == table

  Specimen {
    id,
    number: label.number,
    wording: label.wording,
    date: label.date,
    places: label.places,
    cells: label.cells,
    table,
  }
}

pub fn Specimen.label(self) -> Label {
  Label { number: @number, wording: @wording, date: @date, places: @places, cells: @cells }
}

pub fn Specimen.title(self) -> Text {
  if @number.is_blank() { "Label {@id}" } else { @number }
}

pub fn Specimen.full_text(self) -> Text { full_text_of(@wording, @evidence) }

pub fn Specimen.reading(self, gazetteer: Gazetteer) -> Parsed {
  parse_with_evidence(@wording, @evidence, @rewordings, gazetteer)
}
