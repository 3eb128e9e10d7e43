// Finds the landmarks that a name on a label could mean.
import ./landmarks { Landmark, Site }
import ./reading/tokens { Token, tokens_of }
import ./years { Years }

// "The mill" may be any landmark whose name ends in Mill, even if the table gives it no kind.
const features = Set.of(
  """
    abbey bay beach bog bridge brook camp castle cave chapel church common creek crossing dam falls
    farm fen ferry ford forest fort forge hall harbor harbour heath hill inn island junction lake
    lighthouse lock marsh mere mill mine moor mount mountain park peak pit point pond pool quarry
    ranch reservoir ridge river school spring springs station swamp tower valley well wood woods
    """.words()
    .map(word => Text(word))
)

table written_out(word: Str) -> Literal? {
  "mt"           => "mount"
  "mtn"          => "mountain"
  "st"           => "saint"
  "ft"           => "fort"
  "pt"           => "point"
  "r"            => "river"
  "l" or "lk"    => "lake"
  "cr" or "crk"  => "creek"
  "sta" or "stn" => "station"
  "isl"          => "island"
  "co"           => "county"
  "n"            => "north"
  "e"            => "east"
  "s"            => "south"
  "w"            => "west"
  else           => none
}

// One place that a name could mean. Rows with the same position and size are the same place, and
// `periods` has the years of each such row that goes by the name.
pub data Candidate { name: Text, site: Site, periods: List<Years> }

// `size` is how many tokens the name took up. A name is proper unless it's only a kind of landmark.
pub data Match { size: Size, is_proper: Bool, candidates: List<Candidate> }

data Listing { is_proper: Bool = false, candidates: List<Candidate> = [] }

pub type Gazetteer { listings: Map<List<Text>, Listing> = Map(), most_words: Size = 0 }

pub fn Gazetteer.new(landmarks: [Landmark]) -> Gazetteer {
  var gazetteer = Gazetteer {}
  for landmark in landmarks {
    gazetteer.list(key_of(landmark.kind), landmark, is_proper: false)
    for name in [landmark.name] + landmark.other_names {
      gazetteer.list_name(key_of(name), landmark)
    }
  }

  gazetteer
}

fn Gazetteer.list_name(edit self, key: [Text], landmark: Landmark) {
  @list(key, landmark, is_proper: true)

  // "Newton (East)" and "Newton, Kent" also answer to plain "Newton".
  plain = key[..key.find(",") else key.size]
  @list(plain, landmark, is_proper: true)

  // The kind comes last in Mill Pond, and first in Lake Ashby.
  ends = [plain.last() else return, plain[0]]
  feature = ends.first_where(word => features.has(word)) else return
  @list([feature], landmark, is_proper: false)
}

fn Gazetteer.list(edit self, key: [Text], landmark: Landmark, is_proper: Bool = false) {
  if key.is_empty() { return }
  @most_words = max(@most_words, key.size)

  edit listing = @listings.get_or_insert(key.list(), Listing {})
  if is_proper { listing.is_proper = true }
  if listing.candidates.find_where(other => other.site == landmark.site) is some(at) {
    edit periods = listing.candidates[at].periods
    if not periods.has(landmark.years) { periods.push(landmark.years) }
  } else {
    listing.candidates.push(Candidate {
      name: landmark.name,
      site: landmark.site,
      periods: [landmark.years],
    })
  }
}

// The longest name that the tokens begin with, so that Ashby Mill isn't taken for Ashby.
pub fn Gazetteer.match_start(self, tokens: [Token]) -> Match? {
  words = tokens[..min(tokens.size, @most_words)].map(word_of)
  for size in reverse 1..=words.size {
    listing = @listings.get(words[..size].list()) else continue
    return Match { size, is_proper: listing.is_proper, candidates: listing.candidates }
  }

  none
}

fn key_of(name: Str) -> List<Text> {
  var words = tokens_of(name).map(word_of)
  while words.last() == "," { _ = words.pop() }
  if words.size > 1 and words[0] == "the" { words[1..].list() } else { words }
}

fn word_of(token: Token) -> Text { written_out(token.text) else token.text }
