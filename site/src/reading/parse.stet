// Reads a whole label, a phrase at a time. A phrase is understood in full, or else left unread.
import json { Json }
import ../gazetteer { Gazetteer }
import ../years { Years }
import ./asides { read_aside }
import ./clauses { Clause, Measure, Name, Route, read_name, read_route, read_unmeasured, stays_put }
import ./cursor { Cursor }
import ./dates { clues_in, crosses_new_year, has_month, has_stray_word, is_day_of_year, years_in }
import ./offsets { NamesBefore, Offset }
import ./spans { Run, spans_in }
import ./tokens { Token, tokens_of }

pub type Role = clause(Size) | date | route | aside | unread

// A stretch of the wording, in bytes, and what it was read as.
pub data Part { start: Size, end: Size, role: Role }

// What a curator has said that an unread phrase means. A blank meaning sets the phrase aside.
pub data Correction is Json { phrase: Text, meaning: Text }

// `run_ons` has the clauses that follow another with no pause, as the second does in "1 mi E of the
// mill 2 mi N of Ashby". `year_clues` has what's known of the years of dates like "May 87".
// `lone_name` is a name at the end that an offset could still trail, and `is_winding` is whether a
// road or the like is mentioned.
pub data Parsed {
  clauses: List<Clause> = [],
  run_ons: List<Size> = [],
  years: Years? = none,
  year_clues: List<Text> = [],
  parts: List<Part> = [],
  corrected: List<Correction> = [],
  lone_name: Frozen<Name>? = none,
  is_winding: Bool = false,
}

pub fn parse(wording: Str, corrections: [Correction], gazetteer: Gazetteer) -> Parsed {
  parse_from(0, wording, corrections, gazetteer, Parsed {})
}

// Reads the evidence that follows a label's wording in `text`, from `start` on. It can only add to
// what the label's own words were read as.
pub fn Parsed.with_evidence(
  self,
  text: Str,
  start: Size,
  corrections: [Correction],
  gazetteer: Gazetteer,
) -> Parsed {
  claim @clauses.size <= result.clauses.size
    and identical(result.clauses[..@clauses.size], @clauses[..])
  claim @parts.size <= result.parts.size and result.parts[..@parts.size] == @parts

  added = parse_from(start, text, corrections, gazetteer, self)
  Parsed {
    clauses: @clauses + added.clauses,
    run_ons: @run_ons + added.run_ons.map(index => index + @clauses.size),
    years: joined(@years, added.years),
    year_clues: @year_clues + added.year_clues,
    parts: @parts + added.parts.map(part => match part.role {
      :clause(index) => Part { ..part, role: :clause(index + @clauses.size) }
      else => part
    }),
    corrected: @corrected + added.corrected,
  }
}

fn joined(one: Years?, other: Years?) -> Years? {
  first = try (one else other)
  first.joined_with(other else first)
}

// `earlier` is what the text before `start` was read as.
fn parse_from(
  start: Size,
  text: Str,
  corrections: [Correction],
  gazetteer: Gazetteer,
  earlier: Parsed,
) -> Parsed {
  var tokens =
    tokens_of(text[start..]).map(it => Token { ..it, start: it.start + start, end: it.end + start })
  var done = List<(Part, Correction)>()
  loop {
    var parsed = parse_tokens(tokens, gazetteer, earlier)
    waiting = parsed.parts.filter_map(part => {
      if part.role != :unread or done.any(it => it.0.start == part.start) { return none }
      (part, try corrections.first_where(it => it.phrase == text[part.start..part.end]))
    })

    (part, correction) = waiting.first() else {
      parsed.record(done)
      return parsed
    }

    tokens = reworded(tokens, part, correction.meaning)
    done.push((part, correction))
  }
}

// Each phrase is listed once, however often it's in the wording.
pub fn Parsed.unread_phrases(self, wording: Str) -> List<Text> {
  unread = @parts.filter(part => part.role == :unread)
  Set.of(unread.map(part => Text(wording[part.start..part.end]))).keys()
}

// The new tokens all stand where the old phrase does, so the wording itself is never touched.
// They keep the marks round it, since a dash there may leave a date open.
fn reworded(tokens: [Token], part: Part, meaning: Str) -> List<Token> {
  replaced = tokens.filter(token => part.start < token.end and token.start < part.end)
  var added = tokens_of(meaning).map(token => Token { ..token, start: part.start, end: part.end })
  if not added.is_empty() {
    added[0].before = replaced[0].before + added[0].before
    added[added.size - 1].after += replaced[replaced.size - 1].after
  }

  tokens.filter(token => token.end <= part.start)
    + added
    + tokens.filter(token => token.start >= part.end)
}

fn Parsed.record(edit self, done: [(Part, Correction)]) {
  for (part, correction) in done {
    @corrected.push(correction)
    if not @parts.any(other => other.start <= part.start < other.end) {
      @parts.push(Part { ..part, role: :aside })
    }
  }

  @parts.sort_by(part => part.start)
}

// `dates` has the phrases that were read as dates.
data Parser { parsed: Parsed, names: NamesBefore, dates: List<Run> = [] }

fn parse_tokens(tokens: [Token], gazetteer: Gazetteer, earlier: Parsed) -> Parsed {
  var parser = Parser {
    parsed: Parsed { is_winding: earlier.is_winding },
    names: NamesBefore(earlier.lone_name),
  }

  var cursor = Cursor { tokens }, parts = List<Part>()

  // The positions of each part that may lead off, and how many clauses come before it.
  var ways_off = List<(Size, Size)>()
  while cursor.rest().first() is some(first) {
    if first.kind == :pause {
      cursor.at += 1
      if first.text == ":" { parser.names.pass_colon(cursor, gazetteer) }
      continue
    }

    var attempt = copy parser, ahead = cursor
    if attempt.read_phrase(edit ahead, gazetteer) is some(found) {
      if may_lead_off(first, found) {
        ways_off += List.filled_by(found.size, i => (parts.size + i, parser.parsed.clauses.size))
      }

      parts += found
      (parser, cursor) = (attempt, ahead)
    } else {
      parts.push(part_of(cursor.phrase(), :unread))
      cursor.at += cursor.phrase().size
    }
  }

  // "By road" may be meant of any distance on the label, so it's taken to be.
  for edit clause in parser.parsed.clauses {
    if parser.parsed.is_winding and clause.route == :unsaid { clause.route = :winding }
  }

  // With nothing to measure, "up the river" leads away from the landmark by who knows how far.
  has_no_measure = parser.parsed.clauses.all(stays_put)
  for edit part in parts {
    if has_no_measure and part.role == :route { part.role = :unread }
  }

  // So it does after a clause with no distance. That's only known now, since an offset may trail.
  for (part, count) in ways_off {
    clause = parser.parsed.clauses[..count].last() else earlier.clauses.last() else continue
    if not has_distance(clause) { parts[part].role = :unread }
  }

  for span in spans_in(tokens, parser.dates) {
    parser.parsed.years = joined(parser.parsed.years, span)
  }

  Parsed { ..parser.parsed, parts, lone_name: parser.names.lone }
}

fn may_lead_off(first: Token, phrase: [Part]) -> Bool {
  first.text is "up" | "down" | "along" and phrase.all(part => part.role == :route)
}

fn has_distance(clause: Clause) -> Bool {
  clause.relation is :within(_) | :away(_) | :offset(_) | :square(_, _) | :toward(_)
}

fn Parser.read_phrase(edit self, edit cursor: Cursor, gazetteer: Gazetteer) -> List<Part>? {
  var parts = List<Part>()
  while not cursor.is_at_phrase_end() {
    (start, previous) = (cursor.at, parts.last()?.role)
    offset = @names.offset_at(cursor, gazetteer)
    if offset?.is_sure != true and @read_item(edit cursor, previous, gazetteer) is some(role) {
      parts.push(part_of(cursor.tokens[start..cursor.at], role))
    } else {
      parts += try @add_offset(try offset, edit cursor, is_run_on: previous is some(:clause(_)))
    }
  }

  parts
}

// Reads anything but an offset. `previous` is what came before in the same phrase.
fn Parser.read_item(
  edit self,
  edit cursor: Cursor,
  previous: Role?,
  gazetteer: Gazetteer,
) -> Role? {
  follows_clause = previous is some(:clause(_))
  if @read_closing_route(edit cursor) { return :route }
  if read_unmeasured(edit cursor, gazetteer) is some(clause) {
    return @add(clause, is_run_on: follows_clause)
  }

  if follows_clause and @read_joined_clause(edit cursor, gazetteer) is some(clause) {
    return @add(clause)
  }

  if previous is none and read_name(edit cursor, gazetteer) is some(name) { return @add_name(name) }
  if @read_date(edit cursor, follows_clause) { return :date }
  if @read_any_route(edit cursor, gazetteer) { return :route }
  if read_aside(edit cursor, follows_clause, gazetteer) { :aside } else { none }
}

// "N of Ashby and E of Newton" is one place, but "near Ashby and near Newton" may be two.
fn Parser.read_joined_clause(self, edit cursor: Cursor, gazetteer: Gazetteer) -> Clause? {
  var ahead = cursor
  if not ahead.accept("and") { return none }
  clause = try @names.read_clause(edit ahead, gazetteer)
  if stays_put(clause) { return none }

  cursor = ahead
  clause
}

fn Parser.add(
  edit self,
  take clause: Clause,
  is_run_on: Bool = false,
  is_bare_name: Bool = false,
) -> Role {
  index = @parsed.clauses.size
  if is_run_on { @parsed.run_ons.push(index) }
  @names.pass_clause(clause, is_bare_name)
  @parsed.clauses.push(clause)
  :clause(index)
}

fn Parser.add_name(edit self, take name: Name) -> Role {
  @add(Clause { relation: :at, names: [name] }, is_bare_name: true)
}

// Moves past the offset, and gives the parts that it was read as.
fn Parser.add_offset(
  edit self,
  take offset: Offset,
  edit cursor: Cursor,
  is_run_on: Bool,
) -> List<Part>? {
  (tokens, start, end) = (cursor.tokens, cursor.at, offset.end)
  cursor.at = end
  match take offset.from {
    :name_after(clause) => [part_of(tokens[start..end], @add(clause, is_run_on: is_run_on))]
    :name_before(measure) => [part_of(tokens[start..end], @trail(measure))]
    :name_before_division(measure, division) => [
      part_of(tokens[start..measure.end], @trail(measure)),
      part_of(tokens[measure.end..end], @add_name(division)),
    ]
    :either_name => [part_of(tokens[start..end], :unread)]
    :no_name => none
  }
}

// Reckons from the lone name. Evidence does that in a clause of its own, and leaves the label's be.
fn Parser.trail(edit self, measure: Measure) -> Role {
  (relation, route) = (measure.relation, measure.route)
  if @parsed.clauses.is_empty() {
    name = @names.lone else panic("an offset only trails a lone name")
    return @add(Clause { relation, names: [name], route })
  }

  index = @parsed.clauses.size - 1
  @parsed.clauses[index].relation = relation
  @parsed.clauses[index].route = route
  @names.start_over()
  :clause(index)
}

fn part_of(tokens: [Token], role: Role) -> Part {
  Part { start: tokens[0].start, end: tokens[tokens.size - 1].end, role }
}

fn Parser.read_date(edit self, edit cursor: Cursor, follows_name: Bool) -> Bool {
  phrase = cursor.phrase()
  if has_stray_word(phrase, follows_name) { return false }
  if years_in(phrase) is none
      and is_day_of_year(phrase)
      and not crosses_new_year(cursor.two_phrases()) {
    @parsed.year_clues += clues_in(phrase)
    @pass_date(edit cursor, phrase.size)
    return true
  }

  // The year of "before June 12, 1887" is in the next phrase.
  tokens = if has_month(phrase) and years_in(phrase) is none {
    cursor.two_phrases()
  } else {
    phrase
  }

  years = years_in(tokens) else return false
  if has_stray_word(tokens, follows_name) { return false }
  @parsed.years = joined(@parsed.years, years)
  @pass_date(edit cursor, tokens.size)
  true
}

fn Parser.pass_date(edit self, edit cursor: Cursor, size: Size) {
  @dates.push(Run { start: cursor.at, end: cursor.at + size })
  cursor.at += size
}

// At the end of a phrase, "on the river" says how a distance was measured, and names no river.
fn Parser.read_closing_route(edit self, edit cursor: Cursor) -> Bool {
  var ahead = cursor
  route = read_route(edit ahead) else return false
  if not ahead.is_at_phrase_end() { return false }

  @follow(route)
  cursor = ahead
  true
}

// The road to Newton may wind any way, so where it leads is passed over.
fn Parser.read_any_route(edit self, edit cursor: Cursor, gazetteer: Gazetteer) -> Bool {
  @follow(read_route(edit cursor) else return false)
  var ahead = cursor
  if ahead.accept("to") and read_name(edit ahead, gazetteer) is not none { cursor = ahead }
  true
}

fn Parser.follow(edit self, route: Route) {
  if route == :winding {
    @parsed.is_winding = true
  } else if edit @parsed.clauses.last() is some(clause) {
    clause.route = route
  }
}
