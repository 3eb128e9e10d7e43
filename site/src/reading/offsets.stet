// Decides which name an offset is measured from: the one after it, the one before it, or neither.
import ../gazetteer { Gazetteer }
import ./clauses {
  Clause, Measure, Measures, Name, measures_at, read_clause, read_measured, read_name,
  read_unmeasured, stays_put,
}
import ./cursor { Cursor }

pub type Start =
  // "3 mi N of Ashby"
  | name_after(Clause)
  // "Ashby, 3 mi N" or "Ashby and vicinity"
  | name_before(Measure)
  // "Ashby, 3 mi N Marl Co.", where the county only says where Ashby is.
  | name_before_division(Measure, Name)
  // Two legs that could be from either name. They're unread together, so that one rewording can say
  // which was meant.
  | either_name
  // The offset runs into a county, and no name before it can take it. Its whole phrase is unread.
  | no_name

// `end` is the first token after the offset, and after any name that was read with it. It's sure if
// a name follows straight on. Otherwise its words may be a name themselves, as Two Mile North is.
pub data Offset { from: Start, end: Size, is_sure: Bool = false }

// What the clauses so far mean for the next offset. `places` counts those that stay put, since the
// last colon or trailing offset. After two, nobody could say which an offset is measured from, so
// `lone` is a name only if it's the one such clause, and the latest of all. It's shared, since a
// name may have a thousand namesakes, and the parser is copied for each phrase.
pub type NamesBefore {
  pub readonly lone: Frozen<Name>? = none,
  places: Size = 0,
  has_clause: Bool = false,
  has_landmark: Bool = false,
}

// Evidence starts with the lone name that its label ends in.
pub fn NamesBefore.new(take lone: Frozen<Name>?) -> NamesBefore { NamesBefore { lone } }

// `is_bare_name` is for a clause that has no word but its name, not even "at".
pub fn NamesBefore.pass_clause(edit self, clause: Clause, is_bare_name: Bool) {
  if stays_put(clause) { @places += 1 }
  @lone = if is_bare_name and @places == 1 { Frozen.of(clause.names[0]) } else { none }
  @has_clause = true
  if clause.names.any(name => name.rank.may_be_landmark()) { @has_landmark = true }
}

pub fn NamesBefore.start_over(edit self) { (@lone, @places) = (none, 0) }

// A colon makes a heading of the names before it, unless it parts a name from its offset, as in
// "Ashby: 3 mi N".
pub fn NamesBefore.pass_colon(edit self, after: Cursor, gazetteer: Gazetteer) {
  if not @has_clause { return }
  is_trailed = match measures_at(after) {
    some(measures) => @division_after(measures, after, gazetteer) is not none
      or @trailing(measures, after) is not none
    none => vicinity_at(after) is not none
  }

  if not is_trailed { @start_over() }
}

// The first of these rules that fits says what the offset at the cursor is measured from.
pub fn NamesBefore.offset_at(self, cursor: Cursor, gazetteer: Gazetteer) -> Offset? {
  measures = measures_at(cursor) else return @from_lone_name(try vicinity_at(cursor))
  measure = @measure_in(measures)
  if @division_after(measures, cursor, gazetteer) is some((division, end)) {
    return Offset { from: @start_before(measure, division), end, is_sure: true }
  }

  var ahead = copy cursor
  if read_measured(edit ahead, measure, gazetteer) is some(clause) {
    return Offset { from: :name_after(clause), end: ahead.at, is_sure: true }
  }

  // A name that may be a county never takes a leg from the landmark after it.
  if @lone?.rank.may_be_division() == true and measures.first_leg is some(leg) {
    ahead.at = leg.end + 1
    if read_clause(edit ahead, gazetteer) is not none {
      return Offset { from: :either_name, end: ahead.at }
    }
  }

  @from_lone_name(try @trailing(measures, cursor))
}

// Reads a clause that names its own landmarks, and takes none from before it.
pub fn NamesBefore.read_clause(self, edit cursor: Cursor, gazetteer: Gazetteer) -> Clause? {
  measures = measures_at(cursor) else return read_unmeasured(edit cursor, gazetteer)
  read_measured(edit cursor, @measure_in(measures), gazetteer)
    else read_unmeasured(edit cursor, gazetteer)
}

// In "Ashby, 2 mi N; 1 mi E of Newton", the first leg may be Ashby's alone. A county only says
// where the landmark is, so two legs after nothing but counties are read as if they came first.
fn NamesBefore.measure_in(self, measures: Measures) -> Measure {
  if @has_landmark { measures.parted() } else { measures.whole }
}

fn NamesBefore.from_lone_name(self, measure: Measure) -> Offset? {
  if @lone is none { none } else { Offset { from: :name_before(measure), end: measure.end } }
}

// A trailing offset ends its phrase, and a distance alone is none. In evidence, the label's name
// parts two legs that trail it, though it doesn't part those that name their own landmark.
fn NamesBefore.trailing(self, measures: Measures, cursor: Cursor) -> Measure? {
  is_from_landmark = @lone?.rank.may_be_landmark() == true
  measure = if is_from_landmark { measures.parted() } else { @measure_in(measures) }
  is_at_end = Cursor { ..cursor, at: measure.end }.is_at_phrase_end()
  if is_at_end and measure.relation is not :away(_) { measure } else { none }
}

// These words trail a name as an offset does.
fn vicinity_at(cursor: Cursor) -> Measure? {
  var ahead = copy cursor
  is_found = ahead.accept_any("and vicinity|vicinity|environs|outskirts|area|district")
  if is_found and ahead.is_at_phrase_end() {
    Measure { relation: :near, route: :unsaid, end: ahead.at }
  } else {
    none
  }
}

// Finds a county that an offset after some clause runs into with no "of", and where its name ends.
// Only the label's word for it counts, since "3 mi N Wyke" is the usual way to measure from Wyke,
// whatever its kind in the table.
fn NamesBefore.division_after(
  self,
  measures: Measures,
  cursor: Cursor,
  gazetteer: Gazetteer,
) -> (Name, Size)? {
  if not @has_clause { return none }
  var ahead = Cursor { ..cursor, at: @measure_in(measures).end }, whole = copy cursor
  name = try read_name(edit ahead, gazetteer, may_lack_the: true)
  if name.rank != :called_division or @read_clause(edit whole, gazetteer) is none { return none }
  (name, ahead.at)
}

// What an offset is measured from, if it runs into this county. After a place that the label calls
// a parish, it could be from either.
fn NamesBefore.start_before(self, measure: Measure, take division: Name) -> Start {
  before = @lone else return :no_name
  is_bare_kind = not division.is_proper and not division.is_the_kind
  if before.rank == :called_division or is_bare_kind { return :no_name }

  // A parish can't be saying where a state is, so two legs between them may be the parish's.
  if measure.relation is :square(_, _)
      and before.rank == :listed_division
      and may_be_smaller(division, before) {
    return :either_name
  }

  :name_before_division(measure, division)
}

fn may_be_smaller(name: Name, other: Name) -> Bool {
  name.candidates.any(one => other.candidates.any(it => one.site.radius < it.site.radius))
}
