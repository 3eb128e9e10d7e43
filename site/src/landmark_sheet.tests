import ./helpers { one_of }

test "a table is read by its headings, and says which it didn't use" {
  pasted = read_landmarks(
    Draft.pasted("Lon\tLat\tName\tRadius (km)\tUntil\tNotes\n-2.5\t52.1\tAshby\t1.5\t1890\tnice")
  )
  expect pasted.entries == [
    Entry {
      name: "Ashby",
      latitude: "52.1",
      longitude: "-2.5",
      radius: "1.5 km",
      last_year: "1890",
    },
  ]
  expect pasted.unused == ["notes"]
}

test "a bad row refuses the table, and is named" {
  expect read_landmarks(
    Draft.pasted("name,lat,lon,radius\nAshby,52,2,10\nNewton,52,2,")
  ) fails Problem { message: "Line 3: Give its radius, such as 250 m or 1.5 mi." }

  expect read_landmarks(Draft.pasted("Ashby,52,2,10")) fails Problem { .. }
}

test "a table that's written reads back the same" {
  entries = [
    Entry {
      name: "St. Mary's, Ashby",
      other_names: "a; b",
      kind: "church",
      latitude: "52.10",
      longitude: "-2.5",
      radius: "1 mi",
      first_year: "1700",
      last_year: "1890",
    },
  ]
  expect read_landmarks(Draft.pasted(write_landmarks(entries)))
    == FoundLandmarks { entries, unused: [] }
}

test "a second column of other names isn't dropped without a word" {
  pasted =
    read_landmarks(Draft.pasted("name,aliases,other names,lat,lon,radius\nSpa,Newton,Wells,1,1,1"))
  expect pasted.entries[0].other_names == "Wells" and pasted.unused == ["aliases"]
}

type Picks = List<u8> where it.size <= 6

const more_headings = [
  "place", "aliases", "variants", "kind", "type", "from", "since", "to", "until", "size",
  "radiuskm", "latitude", "long", "notes",
]

// Each cell is a number of its own, which suits every field but the name.
test "each column of a table is either read, or said to be unused" (picks: Picks) {
  extra = picks.map(pick => Text(one_of(more_headings, pick)))
  headings = (extra + ["lat", "lon", "radius"]).sorted_by(heading => heading is "to" | "until")
  cells = List.filled_by(headings.size, i => "{i + 11}")
  pasted = read_landmarks(Draft.pasted("{headings.join(",")},name\n{cells.join(",")},Ashby"))

  written = write_landmarks(pasted.entries)
  dropped = List.filled_by(headings.size, i => i).filter(i => not written.contains(cells[i]))
  expect pasted.unused == dropped.map(i => headings[i])
}

test "ditto marks don't give one landmark another's position" {
  text = "name\tkind\tlatitude\tlongitude\t\"radius\n(m)\"\nAshby\tvillage\t52.1000\t-2.1000\t400"
    + "\nNewton\t\"\t52.2000\t-2.2000\t400\nWick\t\"\t52.9000\t-2.9000\t400"
  expect read_landmarks(Draft.pasted(text)) fails Problem {
    message: "Line 4 has a quote mark that could run several rows together. Save the table as CSV, and open that file.",
  }
}
