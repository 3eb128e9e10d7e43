// A name that doesn't narrow the area still helps to choose the other clauses' landmarks. So beside
// "Ashby", "the village" can't be just any village, nor "the mill" just any mill.
//
// A slip here could rule out a real choice, and so place a label that's ambiguous.
import ./geometry/area { Point }
import ./geometry/enclose { enclose }
import ./landmarks { Site }
import ./layout { Layout, is_region_of, lay_out, may_own }
import ./reading/clauses { Clause, Name }
import ./reading/parse { Parsed }
import ./settle { Question, had_name }
import ./vagueness { size_of }

const whole_landmark = Clause { relation: :inside, names: [] }

// Beside "Ashby", a clause about "the village" is reckoned from Ashby, wherever the others lie.
// This is whether a choice takes such a kind for some other landmark.
pub fn mistakes_a_kind(question: Question, sites: [List<Site>]) -> Bool {
  // A landmark is only lost where a clause doesn't give its own name, and the label names another
  // of its kind.
  claim if result {
    any j, clause in question.parsed.clauses {
      j < sites.size and clause.relation != :at and any k, site in sites[j] {
        k < clause.names.size and is_displaced(site, clause.names[k], question, sites)
      }
    }
  }

  for j, clause in question.parsed.clauses {
    if clause.relation == :at { continue }
    for k, site in sites[j] {
      if is_mistaken(site, clause.names[k], sites[j].get(1 - k), question, sites) { return true }
    }
  }

  false
}

spec fn is_displaced(site: Site, kind: Name, question: Question, sites: [List<Site>]) -> Bool {
  opaque
  not kind.is_name_of(site) and any i, clause in question.parsed.clauses {
    i < sites.size and any home in sites[i] {
      home != site and clause.is_name_of(home) and is_of_kind(home, kind, question)
    }
  }
}

// In "between the village and Ashby", the village isn't taken for the one at the other end.
fn is_mistaken(
  site: Site,
  kind: Name,
  other_end: Site?,
  question: Question,
  sites: [List<Site>],
) -> Bool {
  claim if result { is_displaced(site, kind, question, sites) }

  if kind.is_name_of(site) { return false }

  var is_another_meant = false
  for i, clause in question.parsed.clauses {
    home = sites[i][0]
    if home != other_end and clause.is_name_of(home) and is_of_kind(home, kind, question) {
      if home == site { return false }
      is_another_meant = true
    }
  }

  is_another_meant
}

fn is_of_kind(site: Site, kind: Name, question: Question) -> Bool {
  kind.candidates.any(it => it.site == site and question.could_be_in(it.sure_periods))
}

// A label, with one choice of landmarks laid out.
pub type Trial {
  question: read Question,
  pub readonly sites: List<List<Site>>,
  pub readonly layout: Layout,
}
  claim @layout.regions.size == @sites.size == @question.parsed.clauses.size
  claim every j, clause in @question.parsed.clauses { 0 < @sites[j].size == clause.names.size }
  claim every region in @layout.regions {
    if region.effect is :names(other) { other < @sites.size }
  }

// This is none if the choice is too wide to have an area, so that there's nothing to try.
pub fn Trial.of(question: Question, choice: [Size]) -> Trial? {
  claim (result is none) == (question.layout_for(choice).area is none)
  claim if result is some(trial) {
    identical(trial.question, question)
      and identical(trial.sites, question.sites_for(choice))
      and identical(trial.layout, question.layout_for(choice))
  }

  sites = question.sites_for(choice)
  layout = lay_out(question.parsed, sites, question.assumed)
  if layout.area is none { none } else { Trial { question, sites, layout } }
}

pub fn Trial.is_ruled_out_by_name(self) -> Bool {
  claim result == @is_contradicted()

  // No choice is lost unless a landmark that's named has no point in common with some clause.
  claim if result {
    any i in 0..@sites.size {
      @layout.regions[i].effect is :names(_) | :owns(_)
        and any j in 0..@sites.size { @misses(j, @sites[i][0]) }
    }
  }

  // If there was nothing else to choose, one is only lost for a mill that's too far from its owner.
  claim if @has_no_rival() and result {
    any i in 0..@sites.size { @is_disowning(i) }
  }

  named = List.filled_by(@sites.size, i => i).filter(i => @layout.regions[i].effect is :names(_))
  for j in 0..@sites.size {
    invariant every done in 0..j {
      not @is_passing_over(done) and not @is_wrong_of_its_kind(done) and not @is_disowning(done)
    }

    if @passes_over(j, named) or @means_another(j, named) or @disowns(j) { return true }
  }

  false
}

// A name speaks against a choice in just these three ways.
pub spec fn Trial.is_contradicted(self) -> Bool {
  opaque
  any i in 0..@sites.size {
    @is_passing_over(i) or @is_wrong_of_its_kind(i) or @is_disowning(i)
  }
}

// The clause is taken to be reckoned from a landmark that the label doesn't name. It could be from
// one that's named, and that one doesn't even lie where the clause then says.
spec fn Trial.is_passing_over(self, index: Size) -> Bool {
  opaque
  index < @sites.size
    and @layout.regions[index].effect == :limits
    and (every i, sites in @sites {
      if @has_given_way(i) { not @sites[index].has(sites[0]) }
    })
    and any i, sites in @sites {
      @has_given_way(i) and @is_one_meaning(index, sites[0]) and @misses(index, sites[0])
    }
}

// Only its kind names the landmark, and another of that kind lies where the clause says, though
// this one doesn't.
spec fn Trial.is_wrong_of_its_kind(self, index: Size) -> Bool {
  opaque
  clauses = @question.parsed.clauses
  index < @sites.size
    and @layout.regions[index].effect is :names(reckoned)
    and (every i, sites in @sites {
      if @has_given_way(i) and clauses[i].names[0].is_proper { sites[0] != @sites[index][0] }
    })
    and @misses(reckoned, @sites[index][0])
    and any other in clauses[index].names[0].candidates {
      had_name(other, @question) and not @misses(reckoned, other.site)
    }
}

// The name neither says whose mill this is, since that isn't near it, nor lies where the clause
// says.
spec fn Trial.is_disowning(self, index: Size) -> Bool {
  opaque
  clauses = @question.parsed.clauses
  index < @sites.size and @layout.regions[index].effect is :owns(_) and any j, other in clauses {
    any k, site in @sites[j] {
      may_own(clauses[index], @sites[index][0], other, k, site)
        and not @are_near(@sites[index][0], site)
        and @misses(j, @sites[index][0])
    }
  }
}

spec fn Trial.has_given_way(self, index: Int) -> Bool {
  0 <= index < @sites.size and @layout.regions[index].effect is :names(_)
}

spec fn Trial.lists_the_names(self, named: [Int]) -> Bool {
  (every i in named { @has_given_way(i) }) and every i in 0..@sites.size {
    if @has_given_way(i) { named.has(i) }
  }
}

// At the label's date, none of its names could have meant any landmark but the chosen one.
spec fn Trial.has_no_rival(self) -> Bool {
  every j, clause in @question.parsed.clauses {
    every i, name in clause.names {
      every candidate in name.candidates {
        if had_name(candidate, @question) { identical(candidate.site, @sites[j][i]) }
      }
    }
  }
}

spec fn Trial.is_one_meaning(self, index: Size, site: Site) -> Bool {
  any name in @question.parsed.clauses[index].names {
    any candidate in name.candidates { candidate.site == site and had_name(candidate, @question) }
  }
}

fn Trial.passes_over(self, index: Size, named: [Int]) -> Bool {
  proved require index < @sites.size and @lists_the_names(named)
  claim result == @is_passing_over(index)

  if @layout.regions[index].effect != :limits { return false }
  if named.any(i => @sites[index].has(@sites[i][0])) { return false }
  named.any(i => @could_mean(index, @sites[i][0]) and @misses(index, @sites[i][0]))
}

fn Trial.could_mean(self, index: Size, site: Site) -> Bool {
  claim result == @is_one_meaning(index, site)

  names = @question.parsed.clauses[index].names
  names.any(name => name.candidates.any(it => it.site == site and @question.is_current(it)))
}

// A kind alone doesn't say which landmark is meant. So "the village, 4 mi E of Ashby" isn't taken
// to name Ashby if another village is there, and Ashby isn't.
fn Trial.means_another(self, index: Size, named: [Int]) -> Bool {
  proved require index < @sites.size and @lists_the_names(named)
  claim result == @is_wrong_of_its_kind(index)

  :names(other) = @layout.regions[index].effect else return false
  (clauses, site) = (@question.parsed.clauses[..], @sites[index][0])
  if named.any(i => clauses[i].names[0].is_proper and @sites[i][0] == site) { return false }

  candidates = clauses[index].names[0].candidates
  @misses(other, site)
    and candidates.any(it => @question.is_current(it) and not @misses(other, it.site))
}

fn Trial.disowns(self, index: Size) -> Bool {
  proved require index < @sites.size
  claim result == @is_disowning(index)

  if @layout.regions[index].effect is not :owns(_) { return false }
  (clauses, home) = (@question.parsed.clauses[..], @sites[index][0])
  for j, other in clauses {
    for k, site in @sites[j] {
      is_far = may_own(clauses[index], home, other, k, site) and not @are_near(home, site)
      if is_far and @misses(j, home) { return true }
    }
  }

  false
}

// Whether any part of one landmark is near the other.
fn Trial.are_near(self, one: Site, other: Site) -> Bool {
  assumed = @question.assumed
  reach = size_of(one, assumed) + F64(assumed.near_metres) + size_of(other, assumed)
  one.position.offset_to(other.position).length() <= reach
}

// Whether no place in this landmark could fit the clause.
fn Trial.misses(self, index: Size, site: Site) -> Bool {
  claim if result {
    every point: Point { not @layout_beside(index, site).allows(point) }
  }

  @layout_beside(index, site).area is some(area) and enclose(area) is none
}

// Lays out the whole of a landmark, and just one of the label's clauses.
fn Trial.layout_beside(self, index: Size, site: Site) -> Layout {
  spec assumed = @question.assumed
  claim result.regions is [landmark, reckoned]
    and is_region_of(landmark, whole_landmark, [site], result.origin, assumed)
    and is_region_of(
      reckoned,
      @question.parsed.clauses[index],
      @sites[index],
      result.origin,
      assumed,
    )

  pair = Parsed { clauses: [whole_landmark, @question.parsed.clauses[index]] }
  lay_out(pair, [[site], @sites[index]], @question.assumed)
}
