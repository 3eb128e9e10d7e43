import ./helpers { equator, gazetteer_of }

fn names_for(words: Str) -> List<Text> {
  found = equator.match_start(tokens_of(words)) else return []
  found.candidates.map(candidate => candidate.name)
}

expect names_for("ASHBY, 1887") == ["Ashby"]
expect names_for("Ashby Mill") == ["Ashby Mill"]
expect names_for("Tucks mill") == ["Ashby Mill"]
expect names_for("Newton") == ["Newton", "Newton"]
expect names_for("N. Adams") == ["North Adams"]
expect names_for("Saint Marys") == ["St. Mary's (ruin)"]
expect names_for("Ashbey") == []

test "a name doesn't run on past a comma" { expect names_for("Ashby, Mill Pond") == ["Ashby"] }

test "a kind of landmark matches every one of that kind" {
  expect names_for("mill") == ["Ashby Mill", "Far Mill"]
  expect names_for("church") == ["St. Mary's (ruin)"]
}

test "a landmark that's called The Mill doesn't hide the other mills" {
  gazetteer = gazetteer_of("name,lat,lon,size\nThe Mill,1,1,10\nFar Mill,2,2,10")
  expect gazetteer.match_start(tokens_of("mill"))?.candidates.size == 2
}

test "a place that was renamed is one candidate, with both periods" {
  gazetteer =
    gazetteer_of("name,lat,lon,size,from,to\nOld Mill,1,1,10,,1850\nNew Mill,1,1,10,1870,")
  found = gazetteer.match_start(tokens_of("mill")) else panic("both rows are mills")
  expect found.candidates.map(it => it.periods) == [[Years { last: 1850 }, Years { first: 1870 }]]
}

test "a mill isn't missed for how its name or its kind is written" {
  row = each(
    "Tucks,corn mill",
    "Tucks,windmill",
    "Tucks,mill (disused)",
    "Geo. Tuck's Mill,",
    "Harrow Mills,",
    "Ashby Mill No. 2,",
  )
  gazetteer = gazetteer_of("name,kind,lat,lon,size\nOld Mill,,1,1,10\n{row},2,2,10")
  expect gazetteer.match_start(tokens_of("mill"))?.candidates.size == 2
}

type Column = name | other_name | kind

// What may stand before and after a kind without making it another kind.
const openings = ["", "Old ", "Geo. Tuck's ", "Ashby, ", "farm/", "inn and ", "Tucks ("]
const endings = ["", "s", " No. 2", " (ruin)", " at Cold Ford", "; inn", " and farm", " Ashby"]

test "a kind matches each landmark that's called one, anywhere in its names or its kind" (
  column: Column,
  is_listed_first: Bool,
) {
  kind = each("mill", "barn", "tithe barn")
  for opening in openings {
    for ending in endings {
      cell = "\"{opening}{kind}{ending}\""
      row = match column {
        :name => "{cell},,,2,2,10"
        :other_name => "Rival,{cell},,2,2,10"
        :kind => "Rival,,{cell},2,2,10"
      }

      rows = [row, "Plain,,{kind},1,1,10"]
      gazetteer = gazetteer_of(
        "name,other names,kind,lat,lon,size\n"
          + (if is_listed_first { rows.list() } else { rows.reversed() }).join("\n")
      )
      expect (row, gazetteer.match_start(tokens_of(kind))?.candidates.size) == (row, 2)
    }
  }
}

test "a kind that's only inside a name is no match by itself" {
  gazetteer = gazetteer_of("name,lat,lon,size\nOld Mill Lane,1,1,10")
  expect gazetteer.match_start(tokens_of("mill")) is none
}
