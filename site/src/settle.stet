// Decides which landmark each name means. A name that matches several stays unresolved, unless the
// date, another clause or a place column rules out all but one.
import ./assumptions { Assumptions }
import ./atlas { Lookup }
import ./choices { all_choices, choice_count, is_drawn_from }
import ./gazetteer { Candidate }
import ./geometry/area { Circle, Point }
import ./geometry/enclose { comes_near, enclose }
import ./landmarks { Site }
import ./layout { Layout, lay_out }
import ./naming { Trial, mistakes_a_kind }
import ./reading/clauses { Name }
import ./reading/parse { Parsed }
import ./touching { is_borne_out, rules_out }
import ./years { Year, Years }

// Past this many choices, a label is left unresolved without trying them.
const most_choices = 1000

// `names` has those of all the clauses, in order. With no date, `collected` is all years. `lookups`
// has the cells of the label's place columns.
pub type Question {
  pub readonly parsed: Parsed,
  pub readonly names: List<Name>,
  pub readonly collected: Years,
  pub readonly assumed: Assumptions,
  pub readonly lookups: List<Lookup>,
}
  claim identical(@names, @parsed.clauses.flat_map(clause => clause.names))

// A choice that nothing rules out. It has no circle if it's too wide to draw one.
pub data Fit { choice: List<Size>, circle: Circle? }

pub type Verdict =
  | placed(choice: List<Size>, circle: Circle)
  | several(List<Fit>)
  | too_many
  | too_wide(choice: List<Size>)
  | guessed(choice: List<Size>)
  | nothing_fits

pub fn Question.new(
  take parsed: Parsed,
  collected: Years,
  assumed: Assumptions,
  take lookups: List<Lookup> = [],
) -> Question {
  claim identical(result.parsed, parsed)
    and result.collected == collected
    and result.assumed == assumed
    and identical(result.lookups, lookups)

  Question {
    names: parsed.clauses.flat_map(clause => clause.names),
    parsed,
    collected,
    assumed,
    lookups,
  }
}

pub fn settle(question: Question) -> Verdict {
  // A label is only placed if every other choice of landmarks is ruled out.
  claim if result is :placed(chosen, _) {
    is_left(question, chosen) and every other: List<Size> {
      if is_possible(question, other) { other == chosen }
    }
  }

  // Its circle then holds every point that its clauses allow.
  claim if result is :placed(chosen, circle) {
    is_enclosed(question, Fit { choice: chosen, circle })
  }

  // It's never placed on a guess at a landmark's kind, and is only refused for that if it's so.
  claim if result is :placed(chosen, _) { not rests_on_a_guess(question, chosen) }
  claim if result is :guessed(chosen) {
    is_left(question, chosen) and rests_on_a_guess(question, chosen) and every other: List<Size> {
      if is_possible(question, other) { other == chosen }
    }
  }

  // It's only said to fit nowhere if that's so, and to be too vague if its one choice has no area.
  claim if result is :nothing_fits {
    every choice: List<Size> { not is_possible(question, choice) }
  }

  claim if result is :too_wide(chosen) {
    is_in_date(question, chosen)
      and question.layout_for(chosen).area is none
      and every other: List<Size> {
        if is_possible(question, other) { other == chosen }
      }
  }

  // It's only ambiguous if different choices are left, and then it lists all that are possible.
  claim if result is :several(fits) {
    fits.size > 1
      and fits.all_distinct(fit => fit.choice)
      and (every fit in fits { is_left(question, fit.choice) and is_enclosed(question, fit) })
      and every choice: List<Size> {
        if is_possible(question, choice) {
          any fit in fits { fit.choice == choice }
        }
      }
  }

  // The limit is written out, so that the claim doesn't follow a change to the code's.
  claim (result is :too_many) == (choice_count(question.options()) > 1000)

  // So a label that has just one choice left is placed, unless it's too wide, a guess or too much
  // to try.
  claim every choice: List<Size> {
    if is_left(question, choice) and every other: List<Size> {
      if is_left(question, other) { other == choice }
    } {
      result is :placed(_, _) | :too_wide(_) | :guessed(_) | :too_many
    }
  }

  options = question.options()
  if options.any(picks => picks.is_empty()) { return :nothing_fits }
  if count_choices(options) > most_choices { return :too_many }

  fits = fits_among(all_choices(options), question)
  if fits.size > 1 {
    prove fits[0].choice != fits[1].choice
    return :several(fits)
  }

  only = fits.first() else return :nothing_fits
  circle = only.circle else return :too_wide(only.choice)
  if question.has_a_guess(only.choice) {
    :guessed(only.choice)
  } else {
    :placed(only.choice, circle)
  }
}

spec fn rests_on_a_guess(question: Question, choice: List<Size>) -> Bool {
  any i, name in question.names {
    i < choice.size
      and choice[i] < name.candidates.size
      and question.is_guess(name, name.candidates[choice[i]])
  }
}

fn Question.has_a_guess(self, choice: List<Size>) -> Bool {
  claim result == rests_on_a_guess(self, choice)

  for i, name in @names {
    if @is_guess(name, name.candidates[choice[i]]) { return true }
  }

  false
}

// At the label's date, the table says that it's of another kind, and has the word only in a name.
pub fn Question.is_guess(self, name: Name, candidate: Candidate) -> Bool {
  spec is_sure = had_name(Candidate { ..candidate, periods: candidate.sure_periods }, self)
  claim result == ((name.is_the_kind or not candidate.is_named) and not is_sure)

  name.may_be_kind_of(candidate) and not @could_be_in(candidate.sure_periods)
}

// A choice is possible if each of its landmarks could have had its name in a year when the specimen
// could have been collected, and its clauses have a point in common that no name or place cell
// speaks against.
spec fn is_possible(question: Question, choice: List<Size>) -> Bool {
  is_in_date(question, choice) and may_fit(question, choice)
}

spec fn may_fit(question: Question, choice: List<Size>) -> Bool {
  opaque
  not mistakes_a_kind(question, question.sites_for(choice)) and match Trial.of(question, choice) {
    some(trial) => not trial.is_contradicted()
      and agrees_with_cells(question, trial)
      and any point: Point { trial.layout.allows(point) }
    none => true
  }
}

spec fn agrees_with_cells(question: Question, trial: Trial) -> Bool {
  opaque
  every lookup in question.lookups {
    is_borne_out(lookup, trial.layout, trial.sites, question.assumed)
  }
}

// The search can't always tell clauses that just miss each other from those that just meet, so a
// choice may be left though it isn't possible. `fit_for` says how near it has to come.
spec fn is_left(question: Question, choice: List<Size>) -> Bool {
  is_in_date(question, choice) and question.fit_for(choice) is not none
}

spec fn is_in_date(question: Question, choice: List<Size>) -> Bool {
  choice.size == question.names.size and every i, name in question.names {
    choice[i] < name.candidates.size and had_name(name.candidates[choice[i]], question)
  }
}

pub spec fn had_name(candidate: Candidate, question: Question) -> Bool {
  any period in candidate.periods {
    period.first <= question.collected.last
      and question.collected.first <= period.last + question.assumed.lingering_years
  }
}

pub fn Question.is_current(self, candidate: Candidate) -> Bool {
  claim result == had_name(candidate, self)

  @could_be_in(candidate.periods)
}

pub fn Question.could_be_in(self, periods: [Years]) -> Bool {
  periods.any(period => period.lasting_longer(@assumed.lingering_years).overlaps(@collected))
}

// For each name, the candidates that the date leaves.
pub fn Question.options(self) -> List<List<Size>> {
  claim every choice: List<Size> { is_drawn_from(choice, result) == is_in_date(self, choice) }
  claim every picks in result { picks.all_distinct(pick => pick) }

  @names.map(name => @current_among(name.candidates))
}

fn Question.current_among(self, candidates: [Candidate]) -> List<Size> {
  claim every pick: Size {
    result.has(pick) == (pick < candidates.size and had_name(candidates[pick], self))
  }

  claim result.all_distinct(pick => pick)

  var picks = List<Size>()
  for at, candidate in candidates {
    if @is_current(candidate) { picks.push(at) }
  }

  picks
}

// Counts no higher than it takes to pass the limit.
fn count_choices(options: [List<Size>]) -> Int {
  claim result == min(choice_count(options), most_choices + 1)

  var count = 1
  for picks in options {
    count = min(count * min(picks.size, most_choices + 1), most_choices + 1)
  }

  count
}

fn fits_among(choices: [List<Size>], question: Question) -> List<Fit> {
  claim every choice in choices {
    if may_fit(question, choice) {
      any fit in result { fit.choice == choice }
    }
  }

  claim every fit in result { choices.has(fit.choice) and is_enclosed(question, fit) }
  claim every fit in result { question.fit_for(fit.choice) is not none }
  claim every choice in choices {
    if question.fit_for(choice) is not none {
      any fit in result { fit.choice == choice }
    }
  }

  claim if choices.all_distinct(choice => choice) { result.all_distinct(fit => fit.choice) }

  var fits = List<Fit>()
  for at, choice in choices {
    invariant every fit in fits { choices[..at].has(fit.choice) }

    if question.fit_for(choice) is some(fit) { fits.push(fit) }
  }

  fits
}

spec fn is_enclosed(question: Question, fit: Fit) -> Bool {
  layout = question.layout_for(fit.choice)
  match fit.circle {
    some(circle) => layout.area is not none and every point: Point {
      if layout.allows(point) { circle.has(point) }
    }
    none => layout.area is none
  }
}

// This is none if the choice is ruled out.
fn Question.fit_for(self, choice: List<Size>) -> Fit? {
  claim if may_fit(self, choice) { result is not none }
  claim if result is some(fit) { fit.choice == choice and is_enclosed(self, fit) }
  claim if result is not none { not mistakes_a_kind(self, @sites_for(choice)) }
  claim if result is not none and Trial.of(self, choice) is some(trial) {
    not trial.is_contradicted() and trial.layout.area is some(area) and comes_near(area)
  }

  claim if result is not none and Trial.of(self, choice) is some(trial) { not @is_misplaced(trial) }

  if mistakes_a_kind(self, @sites_for(choice)) { return none }
  trial = Trial.of(self, choice) else return Fit { choice, circle: none }
  if @is_misplaced(trial) { return none }
  Fit { choice, circle: some(try circle_of(trial)) }
}

fn Question.is_misplaced(self, trial: Trial) -> Bool {
  claim result == any lookup in @lookups { rules_out(lookup, trial.layout, trial.sites, @assumed) }
  claim if agrees_with_cells(self, trial) { not result }

  @lookups.any(lookup => rules_out(lookup, trial.layout, trial.sites, @assumed))
}

// This is none if the label's own words rule the choice out.
fn circle_of(trial: Trial) -> Circle? {
  if trial.is_ruled_out_by_name() { none } else { enclose(try trial.layout.area) }
}

// A choice that the label's date and words would leave, and the lookups that rule it out.
pub data Exclusion { choice: List<Size>, lookups: List<Size> }

// This is for telling what each cell did, and has no part in the verdict.
pub fn Question.exclusions(self) -> List<Exclusion> {
  if @lookups.all(it => it.matches.is_empty()) { return [] }
  options = @options()
  if not (0 < count_choices(options) <= most_choices) { return [] }

  all_choices(options).filter_map(choice => {
    if mistakes_a_kind(self, @sites_for(choice)) { return none }
    trial = try Trial.of(self, choice)
    lookups = List
      .filled_by(@lookups.size, i => Size(i))
      .filter(i => rules_out(@lookups[i], trial.layout, trial.sites, @assumed))
    if lookups.is_empty() or circle_of(trial) is none {
      none
    } else {
      Exclusion { choice, lookups }
    }
  })
}

pub fn Question.layout_for(self, choice: [Size]) -> Layout {
  lay_out(@parsed, @sites_for(choice), @assumed)
}

// The chosen landmarks, in a list for each clause.
pub fn Question.sites_for(self, choice: [Size]) -> List<List<Site>> {
  claim result.size == @parsed.clauses.size
    and every j, clause in @parsed.clauses { result[j].size == clause.names.size }

  // Taken in order, they're the candidates that the choice picks.
  claim are_picked(result.flat_map(part => part), @names, choice)

  var sites = List<List<Site>>(), next = 0
  for j, clause in @parsed.clauses {
    invariant next == sites.flat_map(part => part).size
    invariant are_picked(
      sites.flat_map(part => part),
      @parsed.clauses[..j].flat_map(done => done.names),
      choice,
    )

    sites.push(
      List.filled_by(clause.names.size, i => clause.names[i].candidates[choice[next + i]].site)
    )
    next += clause.names.size
  }

  sites
}

spec fn are_picked(sites: [Site], names: [Name], choice: [Size]) -> Bool {
  sites.size == names.size <= choice.size and every i, name in names {
    choice[i] < name.candidates.size and identical(sites[i], name.candidates[choice[i]].site)
  }
}
