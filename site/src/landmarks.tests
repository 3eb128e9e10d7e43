const mill = Entry { name: " Ashby Mill ", latitude: "60.00", longitude: "-2.50", radius: "40" }

test "an entry is read with its units, hemispheres and years" {
  entry = Entry {
    ..mill,
    other_names: "Old Mill; Tuck's",
    longitude: "2,50° W",
    radius: "½ mi",
    last_year: "1890",
  }

  landmark = entry.landmark()
  expect landmark.name == "Ashby Mill" and landmark.other_names == ["Old Mill", "Tuck's"]
  expect landmark.site.position == Position { latitude: 60.0, longitude: -2.5 }
  expect landmark.site.radius == 804.672 and landmark.years == Years { last: 1890 }
}

test "two decimals at 60° north leave 557 m north and 279 m east in doubt" {
  expect mill.landmark().site.rounding.is_near(557.0.hypot(279.0), 2.0)
}

test "an entry that could give a wrong circle is refused" {
  entry = each(
    Entry { ..mill, name: " " },
    Entry { ..mill, latitude: "91" },
    Entry { ..mill, latitude: "nan" },
    Entry { ..mill, latitude: "-60 S" },
    Entry { ..mill, longitude: "2°30'" },
    Entry { ..mill, radius: "" },
    Entry { ..mill, radius: "0" },
    Entry { ..mill, radius: "-40" },
    Entry { ..mill, radius: "40 acres" },
    Entry { ..mill, first_year: "1900", last_year: "1890" },
    Entry { ..mill, first_year: "long ago" },
  )
  expect entry.landmark() fails Fault { .. }
}

test "degrees and minutes aren't run together into one number" {
  expect Entry { ..mill, longitude: "0°07.5 W" }.landmark() fails Fault { .. }
}

type Whole = Int where 0 <= it <= 17
type Minutes = Int where 1 <= it < 60

test "a longitude with minutes is refused, however it's marked" (degrees: Whole, minutes: Minutes) {
  for between in ["°", "° ", " ", ":", "-", "d", "º"] {
    for after in ["", "'", "′", " E", "' E", ".0", "°"] {
      entry = Entry { ..mill, longitude: "{degrees}{between}{minutes}{after}" }
      expect entry.landmark() fails Fault { .. }
    }
  }

  longitude = each("{degrees}.5°", "{degrees}°.5", "{degrees}.5 ° E", "{degrees},5°E")
  expect Entry { ..mill, longitude }.landmark().site.position.longitude == F64(degrees) + 0.5
}
