import ../helpers { equator, finding_for, one_of }
import ./clauses { Route }
import ./parse { parse }
import ./parse_helpers { Picks, clause_forms, has_unread, marked, unread_in }

test "a route applies to the distance, wherever it's written" {
  (wording, route) = each(
    ("3 mi N of Ashby", Route.unsaid),
    ("3 mi N of Ashby (by air)", Route.straight),
    ("3 mi N of Ashby along the river", Route.winding),
    ("on the road to Newton, 3 mi from Ashby", Route.winding),
  )
  expect parse(wording, [], equator).clauses.map(clause => clause.route) == [route]
}

test "a way that leads off is unread just if the last clause before it has no distance" (
  picks: Picks,
) {
  before = picks.map(pick => one_of(clause_forms, pick))
  leads_off = before.last()?.1 == false
  for between in ["", "in damp woods, 1887, "] {
    opening = before.map(it => "{it.0}, ").join("") + between
    for way in ["up the river", "Down stream", "along the road to Newton"] {
      wording = "{opening}{way}, 9 mi from Wessex"
      unread = parse(wording, [], equator).unread_phrases(wording).join("|")
      expect (wording, unread) == (wording, if leads_off { way } else { "" })
    }

    for way in ["by road,", "on the road to Newton,", "up the river"] {
      expect not has_unread("{opening}{way} 9 mi from Wessex")
    }
  }
}

test "a way between a name and its offset is the way that was measured" {
  expect marked("Ashby, up the river, 3 mi N")
    == ["clause 0: Ashby", "route: up the river", "clause 0: 3 mi N"]
}

test "a way that leads off isn't taken for the way that another distance was measured" {
  expect unread_in("Ashcombe, up the river, within 10 miles of Fernley") == ["up the river"]
  expect unread_in("Wyke, up the river, 1 mile from Newton") == ["up the river"]
  for wording in ["1 mile from Ashcombe, up the river", "up the river, 1 mile from Ashcombe"] {
    expect finding_for(wording).georeference()?.radius == 3263
  }
}
