test "a table is read by its headings, and says which it didn't use" {
  pasted =
    read_landmarks("Lon\tLat\tName\tRadius (km)\tUntil\tNotes\n-2.5\t52.1\tAshby\t1.5\t1890\tnice")
  expect pasted.entries == [
    Entry {
      name: "Ashby",
      latitude: "52.1",
      longitude: "-2.5",
      radius: "1.5 km",
      last_year: "1890",
    },
  ]
  expect pasted.unused == ["notes"]
}

test "a bad row refuses the table, and is named" {
  expect read_landmarks("name,lat,lon,radius\nAshby,52,2,10\nNewton,52,2,") fails Problem {
    message: "Line 3: Give its radius, such as 250 m or 1.5 mi.",
  }

  expect read_landmarks("Ashby,52,2,10") fails Problem { .. }
}

test "a table that's written reads back the same" {
  entries = [
    Entry {
      name: "St. Mary's, Ashby",
      other_names: "a; b",
      kind: "church",
      latitude: "52.10",
      longitude: "-2.5",
      radius: "1 mi",
      first_year: "1700",
      last_year: "1890",
    },
  ]
  expect read_landmarks(write_landmarks(entries)) == Pasted { entries, unused: [] }
}

test "a second column of other names isn't dropped without a word" {
  pasted = read_landmarks("name,aliases,other names,lat,lon,radius\nSpa,Newton,Wells,1,1,1")
  expect pasted.entries[0].other_names == "Wells" and pasted.unused == ["aliases"]
}
