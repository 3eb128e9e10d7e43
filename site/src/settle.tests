import ./helpers { equator, gazetteer_of }
import ./reading/parse { parse }

fn verdict(wording: Str, assumed: Assumptions = Assumptions {}) -> Text {
  parsed = parse(wording, [], equator)
  in_words(settle(Question(parsed, parsed.dated.years else Years {}, assumed)))
}

fn in_words(found: Verdict) -> Text {
  match found {
    :placed(choice, _) => "placed {choice.map(pick => "{pick}").join(" ")}"
    :several(fits) => "{fits.size} fit"
    :too_many => "too many"
    :too_wide(_) => "too wide"
    :guessed(_) => "guessed"
    :nothing_fits => "nothing fits"
  }
}

// The first mill had its name from 1800 to 1890, and the second from 1880.
test "the date settles a name only if it leaves one landmark" {
  expect verdict("3 mi N of the mill") == "2 fit"
  expect verdict("3 mi N of the mill, 1879") == "placed 0"
  expect verdict("3 mi N of the mill, 1880") == "2 fit"
  expect verdict("3 mi N of the mill, 1890") == "2 fit"
  expect verdict("3 mi N of the mill, 1891") == "placed 1"
  expect verdict("3 mi N of the mill, 1875-1895") == "2 fit"
  expect verdict("3 mi N of the mill, 1799") == "nothing fits"
}

test "a name may linger after its last year, but isn't used before its first" {
  lingering = Assumptions { lingering_years: 10 }
  expect verdict("the mill, 1900", lingering) == "2 fit"
  expect verdict("the mill, 1901", lingering) == "placed 1"
  expect verdict("the mill, 1879", lingering) == "placed 0"
}

test "another clause settles a name only if it rules the others out" {
  expect verdict("near Newton") == "2 fit"
  expect verdict("near Newton, 7 mi E of Ashby") == "placed 0 0"
  expect verdict("near Newton, 50 mi NE of Ashby") == "placed 1 0"
  expect verdict("near Newton, within 50 mi of Ashby") == "2 fit"
  expect verdict("near Newton, 7 mi W of Ashby") == "nothing fits"
  expect verdict("3 mi N of the mill at Ashby") == "placed 0 0"
}

test "a name that has given way rules out only what its landmark doesn't fit" {
  // The spot is 3 mi W of Newton, but Ashby isn't.
  expect verdict("4 mi E of Ashby, 3 mi W of the village") == "placed 0 1"
  expect verdict("Ashby, 4 mi E of Ashby, 3 mi W of the village") == "nothing fits"
  expect verdict("Ashby, 4 mi E of Ashby, 3 mi W of Newton") == "placed 0 0 0"
  expect verdict("the village, 4 mi E of Ashby, 3 mi W of the village") == "placed 1 0 1"
  expect verdict("the village, 1 mi E of Ashby, 7 mi W of the village") == "placed 0 0 1"
}

test "a kind means the landmark that's named beside it, even if only another would fit" {
  expect verdict("Ashby, 1 mi E of Ashby, 7 mi W of the village") == "nothing fits"
}

test "a name doesn't rule out a namesake in a year when its own landmark had another name" {
  table = gazetteer_of(
    "name,lat,lon,size,from,to\nNewton,0.0000,0.0000,300,,1850\nSpa,0.0000,0.0000,300,1850,"
      + "\nNewton,0.0000,0.1000,300,,"
  )
  parsed = parse("Spa, 4 mi E of Spa, 3 mi W of Newton", [], table)
  expect settle(Question(parsed, Years { first: 1900, last: 1900 }, Assumptions {}))
    is :placed([0, 0, 1], _)
}

test "the nearer of two landmarks isn't preferred" {
  expect verdict("between Ashby and Newton") == "2 fit"
}

test "a lone landmark is no answer in a year when it didn't have the name" {
  expect verdict("near St Mary's, 1900") == "nothing fits"
}

test "a label that's too much to work out stays unresolved" {
  expect verdict("3000 mi N of Ashby") == "too wide"
  expect verdict("near Newton, ".repeat(10)) == "too many"
}

test "just 1,000 choices are tried, and no more" {
  (mills, expected) = each((1000, "1000 fit"), (1001, "too many"))
  rows = List.filled_by(mills, i => "\nMill,0.000000,0.000000,{i + 1}")
  parsed = parse("the mill", [], gazetteer_of("name,lat,lon,size{rows.join("")}"))
  expect in_words(settle(Question(parsed, Years {}, Assumptions {}))) == expected
}
