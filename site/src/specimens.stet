// A specimen and its label. This is the page's third rule: the wording is kept exactly. No other
// file can write it, and whatever a curator adds is kept beside it.
import json { Json }
import ./atlas { PlaceCell }
import ./gazetteer { Gazetteer }
import ./reading/parse { Correction, Parsed, full_text_of, parse_with_evidence }

// `added` is a further clause from the curator, such as one from the collector's notebook. `table`
// is which of the collection's tables has the headings for its cells.
pub type Specimen {
  pub readonly id: Int,
  pub readonly number: Text,
  pub readonly wording: Text,
  pub readonly date: Text,
  pub readonly places: List<PlaceCell> = [],
  pub readonly cells: List<Text> = [],
  pub readonly table: Size? = none,
  pub added: Text = "",
  pub corrections: List<Correction> = [],
}

pub Specimen is Json

// A label as it was pasted. Its catalogue number and its date may be blank. If it came in a table,
// `cells` has the whole of its row, and `places` those that are to be looked up.
pub data Label {
  number: Text = "",
  wording: Text,
  date: Text = "",
  places: List<PlaceCell> = [],
  cells: List<Text> = [],
}

pub fn Specimen.new(id: Int, label: Label, table: Size? = none) -> Specimen {
  claim result.id == id and result.label() == label and result.table == table

  Specimen {
    id,
    number: label.number,
    wording: label.wording,
    date: label.date,
    places: label.places,
    cells: label.cells,
    table,
  }
}

pub fn Specimen.label(self) -> Label {
  Label { number: @number, wording: @wording, date: @date, places: @places, cells: @cells }
}

pub fn Specimen.title(self) -> Text {
  if @number.is_blank() { "Label {@id}" } else { @number }
}

pub fn Specimen.full_text(self) -> Text { full_text_of(@wording, @added) }

pub fn Specimen.reading(self, gazetteer: Gazetteer) -> Parsed {
  parse_with_evidence(@wording, @added, @corrections, gazetteer)
}
