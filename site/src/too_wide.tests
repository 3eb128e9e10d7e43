// Tries clauses that reach over 2,000 km.
import ./assumptions { Preset }
import ./georeference { Status }
import ./helpers {
  filled, finding_for, gazetteer_of, one_of, outcome_of, reckonings, record_for, valley_with,
}

test "a clause that reaches over 2,000 km makes a label too vague, unless it's only a name" {
  expect finding_for("Wyke: 1500 miles east of Ashcombe").status() == :too_vague
  expect finding_for("Ashcombe, 1000 miles east of Fernley").status() == :too_vague

  rows = ["Canada,,country,60.0000,-96.0000,2800 km,,", "Banff,,town,51.1784,-115.5708,1500 m,,"]
  expect record_for("Canada, Banff", valley_with(rows)).coordinate_uncertainty_in_meters == 1507
  expect record_for("Canada", valley_with(rows)).status == "Too vague"
}

// The hamlet is in Wyke, and a spot a thousand miles from it isn't.
test "a parish that holds the landmark isn't taken for the place, however far the clause reaches" {
  (wording, status) = each(
    ("Wyke: 1000 miles east of the hamlet", Status.too_vague),
    ("1000 miles east of the hamlet, near Wyke", Status.too_vague),
    ("Wyke: Newton, 1000 miles east of the hamlet", Status.too_vague),
  )
  expect finding_for(wording).status() == status
  expect (finding_for(wording.replace("1000", "500")).georeference()?.radius else 0) > 500_000
}

test "a clause that's too wide to use can't rule out the other Newton" {
  expect finding_for("Wyke: Newton, 1000 miles east of the hamlet").remaining(1) == [0, 1]
}

type Miles = Int where 1 <= it <= 12

// Each clause reaches over 2,000 km from Vast, and those with a distance do from Home or a Twin.
test "any clause that's too wide makes a label too vague, whatever stands beside it" (
  picks: (u8, u8),
  miles: Miles,
  preset: Preset,
) {
  assumed = preset.assumptions()
  table = gazetteer_of(
    "name,lat,lon,size\nHome,50.0000,0.0000,300\nOther,50.0000,0.6000,300\nVast,50,10,4100 km"
      + "\nTwin,50.1000,0.0000,300\nTwin,50.2000,0.0000,300"
  )
  beside = one_of(["Other", "near Other", "2 mi N of Other", "Twin", "Home, Other"], picks.0)
  for reckoning in reckonings {
    from = if reckoning.contains("#") { one_of(["Vast", "Home", "Twin"], picks.1) } else { "Vast" }
    clause = filled(reckoning, from, "{1300 + miles} mi")
    for wording in ["{beside}: {clause}", "{clause}; {beside}"] {
      expect (wording, outcome_of(finding_for(wording, table, assumed)))
        == (wording, (:too_vague, none))
    }
  }

  for name in ["Vast", "at Vast", "in Vast"] {
    expect outcome_of(finding_for("{name}, {beside}", table, assumed))
      == outcome_of(finding_for(beside, table, assumed))
  }
}
