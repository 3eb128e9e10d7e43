// Tells how a finding was reached, in steps that someone else could check.
import ./atlas { PlaceCell }
import ./clause_words { clause_in_words }
import ./gazetteer { Candidate }
import ./georeference { Finding }
import ./landmarks { Site }
import ./layout { Layout, Region, may_own, reckoned_from, widest_reach }
import ./reading/clauses { Clause }
import ./reading/phrases { PartRole }
import ./reading/dates/span { years_of }
import ./settle { Question }
import ./specimens { Specimen }
import ./vagueness { size_of }
import ./words { length_in_words, list_in_words, position_in_words }
import ./years { Years }

// A step about a clause has that clause's position on the label.
pub data Step { title: Text, sentences: List<Text>, clause: Size? = none }

pub fn reasoning(specimen: Specimen, finding: Finding) -> List<Step> {
  text = specimen.full_text()
  steps = [curator_step(specimen, finding), date_step(specimen, finding.question)]
    + (if finding.stand_in is some(at) {
      [stand_in_step(text, finding, at)]
    } else {
      clause_steps(text, finding)
    })
    + cell_steps(finding)
    + [aside_step(text, finding), Step { title: "Result", sentences: conclusion(text, finding) }]
  steps.filter(step => not step.sentences.is_empty())
}

fn curator_step(specimen: Specimen, finding: Finding) -> Step {
  var sentences = finding.question.parsed.rewordings.map(it => {
    if it.meaning.is_blank() {
      "“{it.phrase}” is set aside."
    } else {
      "“{it.phrase}” is read as “{it.meaning}”."
    }
  })

  if not specimen.evidence.is_blank() {
    sentences.push("“{specimen.evidence}” is added, and isn't on the label.")
  }

  Step { title: "From the curator", sentences }
}

fn date_step(specimen: Specimen, question: Question) -> Step {
  sentence = if question.collected != Years {} {
    "Collected: {question.collected.in_words()}."
  } else if question.parsed.dated.years is not none or years_of(specimen.date) is not none {
    "Its dates disagree, so a name may be from any time."
  } else if specimen.date.is_blank() {
    "There's no year, so a name may be from any time."
  } else {
    "No year can be read from “{specimen.date}”, so a name may be from any time."
  }

  Step { title: "Date", sentences: [sentence] }
}

fn clause_steps(text: Str, finding: Finding) -> List<Step> {
  question = finding.question
  layout = finding.chosen().map(choice => question.layout_for(choice))
  left = finding.remaining_sites()
  var steps = List<Step>(), next_name: Size = 0
  for index, clause in question.parsed.clauses {
    var sentences = List<Text>()
    for name in clause.names {
      sentences += name_in_words(text[name.start..name.end], finding, next_name)
      next_name += 1
    }

    sentences += if layout is some(known) {
      region_in_words(text, finding, known, index)
    } else if reckoned_from(index, question.parsed.clauses, left) is some(other) {
      unsettled_name_in_words(text, finding, index, other)
    } else if possibly_owned(index, question.parsed.clauses, left) is some(other) {
      unsettled_owner_in_words(text, finding, index, other)
    } else {
      clause_in_words(clause, question.assumed)
    }

    steps.push(Step { title: quote(text, finding, :clause(index)), sentences, clause: index })
  }

  steps
}

fn region_in_words(text: Str, finding: Finding, layout: Layout, index: Size) -> List<Text> {
  region = layout.regions[index]
  match region.effect {
    :limits => clause_in_words(finding.question.parsed.clauses[index], finding.question.assumed)
      + margin_in_words(region)
    :names(other) => [naming_in_words(text, finding, other)]
    :describes(other) => [
      "This may only say where the landmark of {quote(text, finding, :clause(other))} is, so it doesn't narrow the area.",
    ]
    :owns(other) => owning_in_words(text, finding, other)
    :too_wide => ["This reaches over {length_in_words(widest_reach)}, which is too far to use."]
  }
}

fn naming_in_words(text: Str, finding: Finding, other: Size) -> Text {
  "The name only says which landmark {quote(text, finding, :clause(other))} is reckoned from, so it doesn't narrow the area."
}

// Until the landmarks are settled, the other clause may or may not be reckoned from the name's.
fn unsettled_name_in_words(text: Str, finding: Finding, index: Size, other: Size) -> List<Text> {
  question = finding.question
  is_sure = finding.verdict is some(:several(fits))
    and fits.all(
      fit => reckoned_from(index, question.parsed.clauses, question.sites_for(fit.choice)) == other
    )
  if is_sure { return [naming_in_words(text, finding, other)] }
  [
    "If {quote(text, finding, :clause(other))} is reckoned from this same landmark, the name doesn't narrow the area.",
    "Otherwise the place may be anywhere in it.",
  ]
}

fn owning_in_words(text: Str, finding: Finding, other: Size) -> List<Text> {
  [
    "The name may only say whose landmark {quote(text, finding, :clause(other))} is reckoned from, so it doesn't narrow the area.",
    disowning_in_words(finding.question),
  ]
}

fn disowning_in_words(question: Question) -> Text {
  "It rules out a landmark that's over {length_in_words(F64(question.assumed.near_metres))} from its edge, if that clause then misses it too."
}

// Finds a clause whose landmark this name may own, for some of the landmarks that are left.
fn possibly_owned(index: Size, clauses: [Clause], left: [List<Site>]) -> Size? {
  for j, other in clauses {
    for k in 0..other.names.size {
      if left[index].any(home => left[j].any(it => may_own(clauses[index], home, other, k, it))) {
        return j
      }
    }
  }

  none
}

fn unsettled_owner_in_words(text: Str, finding: Finding, index: Size, other: Size) -> List<Text> {
  if finding.is_owner(index) { return owning_in_words(text, finding, other) }
  [
    "If {quote(text, finding, :clause(other))} is reckoned from a smaller landmark, the name may only say whose that is, and doesn't narrow the area.",
    disowning_in_words(finding.question),
  ]
}

fn margin_in_words(region: Region) -> List<Text> {
  if region.margin < 1.0 { return [] }
  ["Another {length_in_words(region.margin)} allows for the curve of the Earth."]
}

// Says what a name matches, what ruled any of those out, and what's left.
fn name_in_words(written: Str, finding: Finding, index: Size) -> List<Text> {
  question = finding.question
  name = question.names[index]
  all = name.candidates
  var sentences: List<Text> = ["“{written}” matches {all.size.with_noun("landmark", "landmarks")}."]

  outdated = all.filter(it => not question.is_current(it))
  if not outdated.is_empty() {
    dated = outdated.map(
      it => "{it.name} (named so {it.periods.map(years => years.in_words()).join(", ")})"
    )
    sentences.push("The date rules out {list_in_words(dated)}.")
  }

  current = question.options()[index]
  left = finding.remaining(index)
  unfit = current.filter(pick => not left.has(pick))
  misplaced = unfit.filter(pick => finding.exclusions.any(it => it.choice[index] == pick))
  if misplaced.size < unfit.size {
    rest = unfit.filter(pick => not misplaced.has(pick))
    sentences.push("The other clauses rule out {picks_in_words(rest, all)}.")
  }

  if not misplaced.is_empty() {
    sentences.push("A place column rules out {picks_in_words(misplaced, all)}.")
  }

  guesses = left.filter(pick => question.is_guess(name, all[pick]))
  match left {
    [] => {}
    [only] if guesses.is_empty() =>
      sentences.push(size_in_words(told_apart(all[only], all), all[only], question))
    else => sentences.push(
      "It could be {list_in_words(left.map(pick => told_apart(all[pick], all)), joiner: "or")}."
    )
  }

  if not guesses.is_empty() {
    sentences.push(
      "But the table gives another kind for {picks_in_words(guesses, all)}, and a word in a name isn't enough to place a label."
    )
  }

  sentences
}

fn size_in_words(name: Str, candidate: Candidate, question: Question) -> Text {
  size = size_of(candidate.site, question.assumed)
  rounding = size - candidate.site.radius
  why = if rounding < 1.0 {
    ""
  } else {
    ", counting {length_in_words(rounding)} for rounded coordinates"
  }

  "It's {name}, which reaches {length_in_words(size)} from its listed position{why}."
}

fn picks_in_words(picks: [Size], all: [Candidate]) -> Text {
  list_in_words(picks.map(pick => told_apart(all[pick], all)))
}

fn told_apart(candidate: Candidate, all: [Candidate]) -> Text {
  if all.count(other => other.name == candidate.name) == 1 { return candidate.name }
  position = candidate.site.position
  "{candidate.name} ({position.latitude.to_fixed(3)}, {position.longitude.to_fixed(3)})"
}

// The label has no clause, so the cell of its smallest place is told of as one.
fn stand_in_step(text: Str, finding: Finding, index: Size) -> Step {
  question = finding.question
  cell = question.lookups[index].cell
  var sentences: List<Text> = [
    "The label gives no locality, so only this is known. It's the smallest place in its row.",
  ]
  sentences += name_in_words(cell.text, finding, 0)
  sentences += if finding.chosen() is some(choice) {
    region_in_words(text, finding, question.layout_for(choice), 0)
  } else {
    clause_in_words(question.parsed.clauses[0], question.assumed)
  }

  Step { title: cell_in_words(cell), sentences, clause: 0 }
}

fn cell_steps(finding: Finding) -> List<Step> {
  indexes = List.filled_by(finding.question.lookups.size, i => i)
  indexes.filter(i => i != finding.stand_in).map(i => cell_step(finding, i))
}

fn cell_step(finding: Finding, index: Size) -> Step {
  lookup = finding.question.lookups[index]
  places = lookup.matches.map(place => told_apart(place, lookup.matches))
  sentences: List<Text> = if places.is_empty() {
    ["It matches no {lookup.cell.kind_in_words()}, so it settles nothing."]
  } else {
    ["It matches {list_in_words(places)}."] + ruling_in_words(finding, index)
  }

  Step { title: cell_in_words(lookup.cell), sentences }
}

fn cell_in_words(cell: PlaceCell) -> Text { "{cell.heading.trim()} “{cell.text}”".trim() }

fn ruling_in_words(finding: Finding, index: Size) -> List<Text> {
  has_wide_choice = match finding.verdict {
    none => return ["It isn't tried while some words are unread."]
    some(:too_many) => return ["It isn't tried, since there are too many choices."]
    some(:too_wide(_)) => true
    some(:several(fits)) => fits.any(fit => fit.circle is none)
    else => false
  }

  lost = finding.exclusions
    .filter(it => it.lookups.has(index))
    .map(it => choice_in_words(it.choice, finding.question))
  var sentences: List<Text> = if lost.is_empty() {
    ["It rules out no choice of landmarks, and doesn't narrow the area."]
  } else {
    [
      "It rules out {list_in_words(lost)}, where neither the area nor a smaller landmark touches it.",
      "It doesn't narrow the area.",
    ]
  }

  if has_wide_choice {
    sentences.push("It can't rule out a choice that's too wide.")
  }

  sentences
}

fn choice_in_words(choice: [Size], question: Question) -> Text {
  List
    .filled_by(choice.size, i => picks_in_words([choice[i]], question.names[i].candidates))
    .join(" with ")
}

fn aside_step(text: Str, finding: Finding) -> Step {
  has_asides = finding.question.parsed.parts.any(part => part.role == :aside)
  sentences: List<Text> = if has_asides {
    ["No limit on the place is taken from {quote(text, finding, :aside)}."]
  } else {
    []
  }

  Step { title: "Other words", sentences }
}

fn conclusion(text: Str, finding: Finding) -> List<Text> {
  found = finding.georeference() else return [why_unresolved(text, finding)]
  var sentences: List<Text> = [
    "A circle of radius {found.radius.with_commas()} m round {position_in_words(found.center, finding.decimals)} holds all of the possible area.",
  ]
  widening = finding.widening()
  if widening > 0 {
    sentences.push(
      "Rounding the center to {finding.decimals} decimals moves it, which adds {widening.with_commas()} m to the radius."
    )
  }

  if not finding.has_possible_center() {
    sentences.push("The center itself is outside that area, so the specimen isn't from there.")
  }

  sentences
}

pub fn why_unresolved(text: Str, finding: Finding) -> Text {
  match finding.verdict {
    some(:placed(_, _)) => ""
    some(:several(fits))
      if finding.status() == :ambiguous and not finding.question.lookups.is_empty() => "The label fits {fits.size} choices of landmark, and no date, clause or place column settles which."
    some(:several(fits)) if finding.status() == :ambiguous => "The label fits {fits.size} choices of landmark, and neither its date nor another clause settles which."
    some(:too_many) => "The names match too many landmarks to try every choice."
    some(:too_wide(_) | :several(_)) =>
      "The place could be anywhere for over {length_in_words(widest_reach)}."
    some(:guessed(_)) => "The only choice that's left is a guess from a landmark's name, and the table says that it's of another kind."
    some(:nothing_fits) if finding.question.options().any(picks => picks.is_empty()) =>
      "No landmark in the table had that name at that date."
    some(:nothing_fits) if not finding.exclusions.is_empty() =>
      "Each choice of landmarks that would fit is ruled out by {excluders_in_words(finding)}."
    some(:nothing_fits) => "No place fits all of the clauses at once, under these assumptions."
    none if finding.status() == :unread =>
      "{quote(text, finding, :unread)} couldn't be read, and might change the place."
    none => "The label names no landmark."
  }
}

fn excluders_in_words(finding: Finding) -> Text {
  indexes = Set.of(finding.exclusions.flat_map(it => it.lookups)).keys().sorted()
  list_in_words(indexes.map(i => cell_in_words(finding.question.lookups[i].cell)), joiner: "or")
}

// The words that have this role, in quotes.
fn quote(text: Str, finding: Finding, role: PartRole) -> Text {
  parts = finding.question.parsed.parts.filter(part => part.role == role)
  if role is :clause(_) { return "“{text[parts[0].start..parts[parts.size - 1].end]}”" }
  list_in_words(parts.map(part => "“{text[part.start..part.end]}”"))
}
