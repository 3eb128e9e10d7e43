// Reads a label's tokens a phrase at a time. A phrase is understood in full, or else left unread.
import ../gazetteer { Gazetteer }
import ./asides { read_aside }
import ./clauses { Clause, Measure, Name, Route, read_name, read_route, read_unmeasured, stays_put }
import ./cursor { Cursor }
import ./dates/in_wording { DatePhrases }
import ./offsets { NamesBefore, Offset }
import ./tokens { Token }

pub type PartRole = clause(Size) | date | route | aside | unread

// A stretch of the wording, in bytes, and what it was read as.
pub data Part { start: Size, end: Size, role: PartRole }

// The words between two pauses, as they were read, and how many clauses came before them.
pub data Phrase { first_word: Text, parts: List<Part>, clauses_before: Size }

// What the phrases so far have said. `is_winding` is whether one mentions a road or the like.
pub data Parser {
  names: NamesBefore,
  is_winding: Bool,
  clauses: List<Clause> = [],
  run_ons: List<Size> = [],
  dates: DatePhrases = DatePhrases(),
}

pub fn Parser.read_phrases(edit self, tokens: [Token], gazetteer: Gazetteer) -> List<Phrase> {
  var cursor = Cursor { tokens }, phrases = List<Phrase>()
  while cursor.rest().first() is some(first) {
    if first.kind == :pause {
      cursor.at += 1
      if first.text == ":" { @names.pass_colon(cursor, gazetteer) }
      continue
    }

    clauses_before = @clauses.size
    parts = @read_or_pass_phrase(edit cursor, gazetteer)
    phrases.push(Phrase { first_word: first.text, parts, clauses_before })
  }

  phrases
}

// A phrase that's only read in part leaves no trace of that.
fn Parser.read_or_pass_phrase(edit self, edit cursor: Cursor, gazetteer: Gazetteer) -> List<Part> {
  var attempt = copy self, ahead = cursor
  if attempt.read_phrase(edit ahead, gazetteer) is some(parts) {
    (self, cursor) = (attempt, ahead)
    return parts
  }

  unread = cursor.phrase()
  cursor.at += unread.size
  [part_of(unread, :unread)]
}

fn Parser.read_phrase(edit self, edit cursor: Cursor, gazetteer: Gazetteer) -> List<Part>? {
  var parts = List<Part>()
  while not cursor.is_at_phrase_end() {
    (start, previous) = (cursor.at, parts.last()?.role)
    offset = @names.offset_at(cursor, gazetteer)
    item = match offset {
      none => @read_item(edit cursor, previous, gazetteer)
      some(found) => if found.is_sure {
        none
      } else {
        @read_place(edit cursor, previous, gazetteer)
      }
    }

    if item is some(role) {
      parts.push(part_of(cursor.tokens[start..cursor.at], role))
    } else {
      parts += try @add_offset(try offset, edit cursor, is_run_on: previous is some(:clause(_)))
    }
  }

  parts
}

// Reads anything but an offset. `previous` is what came before in the same phrase.
fn Parser.read_item(
  edit self,
  edit cursor: Cursor,
  previous: PartRole?,
  gazetteer: Gazetteer,
) -> PartRole? {
  follows_clause = previous is some(:clause(_))
  if @read_closing_route(edit cursor) { return :route }
  if @read_place(edit cursor, previous, gazetteer) is some(role) { return role }
  if @dates.read(edit cursor, follows_clause) { return :date }
  if @read_any_route(edit cursor, gazetteer) { return :route }
  if read_aside(edit cursor, follows_clause, gazetteer) { :aside } else { none }
}

// Reads a clause that doesn't begin with a distance, or a name that begins its phrase.
fn Parser.read_place(
  edit self,
  edit cursor: Cursor,
  previous: PartRole?,
  gazetteer: Gazetteer,
) -> PartRole? {
  follows_clause = previous is some(:clause(_))
  if read_unmeasured(edit cursor, gazetteer) is some(clause) {
    return @add(clause, is_run_on: follows_clause)
  }

  if follows_clause and @read_joined_clause(edit cursor, gazetteer) is some(clause) {
    return @add(clause)
  }

  if previous is none { @add_name(try read_name(edit cursor, gazetteer)) } else { none }
}

// "N of Ashby and E of Newton" is one place, but "near Ashby and near Newton" may be two.
fn Parser.read_joined_clause(self, edit cursor: Cursor, gazetteer: Gazetteer) -> Clause? {
  var ahead = cursor
  if not ahead.accept("and") { return none }
  clause = try @names.read_clause(edit ahead, gazetteer)
  if stays_put(clause) { return none }

  cursor = ahead
  clause
}

fn Parser.add(
  edit self,
  take clause: Clause,
  is_run_on: Bool = false,
  is_bare_name: Bool = false,
) -> PartRole {
  index = @clauses.size
  if is_run_on { @run_ons.push(index) }
  @names.pass_clause(clause, is_bare_name)
  @clauses.push(clause)
  :clause(index)
}

fn Parser.add_name(edit self, take name: Name) -> PartRole {
  @add(Clause { relation: :at, names: [name] }, is_bare_name: true)
}

// Moves past the offset, and gives the parts that it was read as.
fn Parser.add_offset(
  edit self,
  take offset: Offset,
  edit cursor: Cursor,
  is_run_on: Bool,
) -> List<Part>? {
  (tokens, start, end) = (cursor.tokens, cursor.at, offset.end)
  cursor.at = end
  match take offset.from {
    :name_after(clause) => [part_of(tokens[start..end], @add(clause, is_run_on: is_run_on))]
    :name_before(measure) => [part_of(tokens[start..end], @trail(measure))]
    :name_before_division(measure, division) => [
      part_of(tokens[start..measure.end], @trail(measure)),
      part_of(tokens[measure.end..end], @add_name(division)),
    ]
    :either_name => [part_of(tokens[start..end], :unread)]
    :no_name => none
  }
}

// Reckons from the lone name. Evidence does that in a clause of its own, and leaves the label's be.
fn Parser.trail(edit self, measure: Measure) -> PartRole {
  (relation, route) = (measure.relation, measure.route)
  if @clauses.is_empty() {
    name = @names.lone else panic("an offset only trails a lone name")
    return @add(Clause { relation, names: [name], route })
  }

  index = @clauses.size - 1
  @clauses[index].relation = relation
  @clauses[index].route = route
  @names.start_over()
  :clause(index)
}

fn part_of(tokens: [Token], role: PartRole) -> Part {
  Part { start: tokens[0].start, end: tokens[tokens.size - 1].end, role }
}

// At the end of a phrase, "on the river" says how a distance was measured, and names no river.
fn Parser.read_closing_route(edit self, edit cursor: Cursor) -> Bool {
  var ahead = cursor
  route = read_route(edit ahead) else return false
  if not ahead.is_at_phrase_end() { return false }

  @follow(route)
  cursor = ahead
  true
}

// The road to Newton may wind any way, so where it leads is passed over.
fn Parser.read_any_route(edit self, edit cursor: Cursor, gazetteer: Gazetteer) -> Bool {
  @follow(read_route(edit cursor) else return false)
  var ahead = cursor
  if ahead.accept("to") and read_name(edit ahead, gazetteer) is not none { cursor = ahead }
  true
}

fn Parser.follow(edit self, route: Route) {
  if route == :winding {
    @is_winding = true
  } else if edit @clauses.last() is some(clause) {
    clause.route = route
  }
}
