// Reads the parts of a label that are known not to move the place: habitat, height and collector.
// Only listed words count, because an unknown one, such as "upstream", may change everything.
import unicode
import ../gazetteer { Gazetteer }
import ./clauses { read_name }
import ./compass { read_direction }
import ./cursor { Cursor }
import ./distances { read_distance }
import ./tokens { Token }

const habitat_words = Set.of(
  """
    alder ash bank banks bark beech birch bog boggy calcareous chalk clay common damp dead deep
    ditch ditches dry dunes elm fen field fields flowers forest grass grassland grassy gravel ground
    heath hedge hedgerow hedges hillside leaf leaves light limestone litter log logs marsh marshy
    meadow meadows moist moss mossy mud oak old open pasture pastures peat pine places rare rich
    roadside roadsides rock rocks rocky rotten sand sandy scrub shade shaded shady slope slopes soil
    stone stones stony swamp thicket thickets wall walls waste wet willow wood woodland woods
    """.words()
    .map(word => Text(word))
)

const habitat_openers = "in|on|at|under|among|amongst|beneath"

// "Coll." also stands for "collected", which these may follow.
const placing_words = Set.of(
  """
    above across along around at behind below beside between beyond by down downstream farther from
    further in near nr of off on opposite outside past to toward towards up upstream within
    """.words()
    .map(word => Text(word))
)

// A height under this many feet or metres could as well be a distance, as "3 m." often is.
const least_bare_height = 50.0

pub fn read_aside(edit cursor: Cursor, follows_clause: Bool, gazetteer: Gazetteer) -> Bool {
  read_height(edit cursor)
    or read_collector(edit cursor, gazetteer)
    or read_habitat(edit cursor, follows_clause)
}

// Straight after a clause it takes a word like "in", since Ashby Woods isn't Ashby.
fn read_habitat(edit cursor: Cursor, follows_clause: Bool) -> Bool {
  var ahead = cursor
  if not ahead.accept_any(habitat_openers) and follows_clause { return false }
  ahead.accept_any("a|an|the")
  if not habitat_words.has(ahead.word()) { return false }

  while habitat_words.has(ahead.word()) { ahead.at += 1 }

  // Capitals, as in Oak Wood, make it a place that the table should have.
  if cursor.tokens[cursor.at + 1..ahead.at].any(has_capital) { return false }

  cursor = ahead
  true
}

fn read_height(edit cursor: Cursor) -> Bool {
  var ahead = cursor
  ahead.accept("at")
  is_marked = ahead.accept_any("altitude|alt|elevation|elev|el")
  height = read_distance(edit ahead) else return false
  is_sure = ahead.accept_any("above sea level|asl|a s l|altitude|alt|elevation|elev") or is_marked
  is_likely = height.unit is :foot | :bare_m and height.least.value >= least_bare_height
  if not (is_sure or (is_likely and ahead.is_at_phrase_end())) { return false }

  cursor = ahead
  true
}

// "Coll. J. Smith" runs to the end of its phrase, as long as each word could be part of a name.
fn read_collector(edit cursor: Cursor, gazetteer: Gazetteer) -> Bool {
  var ahead = cursor
  if not ahead.accept_any("collected by|collector|coll|legit|leg") { return false }
  if ahead.is_at_phrase_end() or is_landmark_name(ahead.phrase(), gazetteer) { return false }

  var follows_initial = false
  while not ahead.is_at_phrase_end() {
    if not is_at_name_part(ahead, follows_initial) { return false }
    follows_initial = is_initial(ahead.rest()[0])
    ahead.at += 1
  }

  cursor = ahead
  true
}

// A kind isn't enough, since Wood and Marsh are people too.
fn is_landmark_name(tokens: [Token], gazetteer: Gazetteer) -> Bool {
  var cursor = Cursor { tokens }
  read_name(edit cursor, gazetteer)?.is_proper == true and cursor.is_at_phrase_end()
}

// A capital alone doesn't make a name, since a whole label may be typed with them.
fn is_at_name_part(cursor: Cursor, follows_initial: Bool) -> Bool {
  token = cursor.rest()[0]
  var ahead = copy cursor
  if token.text == "and" { return true }
  if not has_capital(token) or placing_words.has(token.text) { return false }
  if read_distance(edit ahead) is not none { return false }
  if is_initial(token) or follows_initial { return true }
  token.written.char_list().any(unicode.is_lower) and read_direction(edit ahead) is none
}

fn is_initial(token: Token) -> Bool { token.text.char_count() == 1 }

fn has_capital(token: Token) -> Bool {
  token.written.first_chars(1).char_list().all(unicode.is_upper)
}
