// Decides what a way such as "by road" or "up the river" means, once all of the clauses are known.
import ./clauses { Clause, Relation, stays_put }
import ./phrases { Part, Phrase }

// "By road" may be meant of any distance on the label, so it's taken to be.
pub fn by_winding_ways(take clauses: List<Clause>) -> List<Clause> {
  for edit clause in clauses {
    if clause.route == :unsaid { clause.route = :winding }
  }

  clauses
}

// The parts of the phrases, with each way unread that leads away from a landmark by who knows how
// far. Any way does if there's nothing to measure. "Up the river" does after a clause with no
// distance too, which isn't known as it's read, since an offset may yet trail that clause.
// `earlier` is the relation of the last clause before all of these.
pub fn with_ways_off_unread(
  phrases: [Phrase],
  clauses: [Clause],
  earlier: Relation?,
) -> List<Part> {
  has_no_measure = clauses.all(stays_put)
  var parts = List<Part>()
  for phrase in phrases {
    leads_off = has_no_measure
      or (may_lead_off(phrase)
        and (clauses[..phrase.clauses_before].last()?.relation else earlier) is some(before)
        and not has_distance(before))
    for part in phrase.parts {
      parts.push(
        if leads_off and part.role == :route { Part { ..part, role: :unread } } else { part }
      )
    }
  }

  parts
}

fn may_lead_off(phrase: Phrase) -> Bool {
  phrase.first_word is "up" | "down" | "along" and phrase.parts.all(part => part.role == :route)
}

fn has_distance(relation: Relation) -> Bool {
  relation is :within(_) | :away(_) | :offset(_) | :square(_, _) | :toward(_)
}
