import ./helpers { cell, gazetteer_of }

const shires = gazetteer_of("""
  name,other names,kind,lat,lon,size,from,to
  Marl County,Marlshire,county,1,1,5000,1974,
  Marl,,village,2,2,300,,
  Marl Hill County,,,3,3,5000,,
  Marlton,,county town,4,4,900,,
  Clare,,County,5,5,5000,,1700
  Clare (old),,county,5,5,5000,,
  "County Clare, West",,county,6,6,5000,,
  Mercia,,state,7,7,90000,,
  Mercia Province,,province,8,8,90000,,
  """).atlas

fn found(kind: Str, text: Str) -> List<Text> {
  shires.look_up(cell(kind, text)).matches.map(place => place.name)
}

test "a cell matches with or without the word for its kind" {
  text = each(
    "Marl",
    " MARL ",
    "Marl County",
    "Marl Co.",
    "Co. Marl",
    "County of Marl",
    "Marl (county)",
    "Marlshire",
  )
  expect found(each("County", "county:", "Co."), text) == ["Marl County"]
}

test "a cell matches in full, and only landmarks of its own kind" {
  expect found(
    "County",
    each("Marl Hill", "North Marl", "Marl?", "Marl, Clare", "Marlton", "County", "-", "Mercia"),
  ) == []
  expect found("Parish", "Marl County") == [] and found("village", "Marl") == ["Marl"]
  expect found("", "Marl Hill County") == [] and found("county town", "Marlton") == ["Marlton"]
}

test "every namesake matches, whatever its years, and rows at one site are one place" {
  expect found("County", "Clare") == ["Clare", "County Clare, West"]
}

test "a column of states or provinces matches both" {
  expect found(state_or_province, "Mercia") == ["Mercia", "Mercia Province"]
  expect found("State", "Mercia") == ["Mercia"]
}

test "cells that match nothing are counted by label, for each kind" {
  rows: List<List<PlaceCell>> = [
    [cell("County", "Wyke"), cell("Parish", "Wyke"), cell("Parish", "Wyke")],
    [cell("County", "Marl"), cell("parish", "WYKE ")],
    [],
  ]
  expect shires.unmatched(rows).map(it => (it.cell, it.labels))
    == [(cell("Parish", "Wyke"), 2), (cell("County", "Wyke"), 1)]
}
