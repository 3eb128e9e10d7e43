import ./drafts { Draft }
import ./sheets { read_sheet }

fn roles(columns: Columns) -> List<Role> { columns.all.map(column => column.role) }

fn guess(headings: Str) -> Columns {
  Columns.guessed(
    read_sheet(Draft.pasted(headings), wording_headings) else panic("it has a wording")
  )
}

test "a catalogue's columns are guessed from their headings" {
  expect roles(guess("Cat. No.,Species,Collector,Collection date,County,Locality,Notes"))
    == [:number, :carried, :carried, :date, :place, :wording, :carried]
  expect roles(
    guess("country,STATE,Province,stateProvince,county,Parish,Township,countryCode,label")
  ) == List.filled(7, Role.place) + [:carried, :wording]
}

test "of two headings for one field, the one that was always taken still is" {
  expect roles(guess("locality,verbatimLocality,Cat. No.,id,id,Collection date,year"))
    == [:carried, :wording, :carried, :number, :carried, :carried, :date]
}

test "the wording, the number and the date move to a column, and places don't" {
  var columns = guess("locality,id,county,Where,Shire")
  columns.set_role(3, :wording)
  columns.set_role(4, :place)
  expect roles(columns) == [:carried, :number, :place, :wording, :place]
  columns.set_role(3, :number)
  expect roles(columns) == [:carried, :carried, :place, :number, :place]
}

test "a place's kind is its heading, unless the curator gives another" {
  var columns = guess(" County,stateProvince,Shire,Parish,locality")
  columns.set_kind(2, "county ")
  columns.set_kind(3, " ")
  expect columns.all[..4].map(it => it.place_kind())
    == ["County", "state or province", "county", "Parish"]
}
