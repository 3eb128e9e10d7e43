// What each column of a curator's table is for.
import json { Json }
import ./headings { is_one_of }
import ./sheets { Sheet }

pub const wording_headings = "verbatimlocality|locality|description|label|wording"

const number_headings =
  "catalognumber|cataloguenumber|catalog|catalogue|number|no|id|specimen|catno"

const date_headings = "verbatimeventdate|eventdate|date|datecollected|collected|year|collectiondate"

const place_headings = "country|state|province|stateprovince|county|parish|township"

// The one column that has two kinds.
pub const state_or_province = "state or province"

pub table Role | label: Str {
  wording      | "Wording"
  number       | "Number"
  date         | "Date"
  place        | "Place"
  carried      | "Only carried along"
}

pub Role is Json

// Whether a table has no more than one such column, whose cell is a field of the label.
pub fn Role.is_single(self) -> Bool { self is :wording | :number | :date }

// The heading is as it was written. `kind` is what the curator gave for a place, if anything.
pub data Column is Json { heading: Text, role: Role = :carried, kind: Text = "" }

// The kind of landmark that a place column's cells name.
pub fn Column.place_kind(self) -> Text {
  kind = if @kind.is_blank() { @heading.trim() } else { @kind.trim() }
  if is_one_of(kind, "stateprovince|stateorprovince") { state_or_province } else { kind }
}

pub data Cell { column: Column, text: Text }

// The columns of one table, in order.
pub type Columns { pub readonly all: List<Column> }
  claim every i, one in @all {
    every j, other in @all {
      if one.role.is_single() and one.role == other.role { i == j }
    }
  }

pub fn Columns.guessed(sheet: Sheet) -> Columns {
  claim result.headings() == sheet.headings

  headings = sheet.headings
  wording = sheet.column(wording_headings)
  number = sheet.column(number_headings)
  date = sheet.column(date_headings)
  all = List.filled_by(headings.size, i => Column {
    heading: headings[i],
    role: if i == wording {
      :wording
    } else if i == number {
      :number
    } else if i == date {
      :date
    } else if is_one_of(headings[i], place_headings) {
      :place
    } else {
      :carried
    },
  })

  Columns { all }
}

pub fn Columns.headings(self) -> List<Text> { @all.map(column => column.heading) }

pub fn Columns.find(self, role: Role) -> Size? { @all.find_where(column => column.role == role) }

// A column that had this role, and can't share it, is then only carried along.
pub fn Columns.set_role(edit self, at: Size, role: Role) {
  require at < @all.size
  claim @all[at].role == role and @headings() == old @headings()

  if role.is_single() and @find(role) is some(other) { @all[other].role = :carried }
  @all[at].role = role
}

pub fn Columns.set_kind(edit self, at: Size, kind: Str) {
  claim @headings() == old @headings()

  @all[at].kind = kind
}
