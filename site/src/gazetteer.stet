// Finds the landmarks that a name on a label could mean.
import ./atlas { Atlas }
import ./landmarks { Landmark, Site }
import ./reading/tokens { Token, tokens_of }
import ./years { Years }

// "The mill" may be any landmark whose name ends in Mill, even if the table gives it no kind.
const features = Set.of(
  """
    abbey bay beach bog bridge brook camp castle cave chapel church common creek crossing dam falls
    farm fen ferry ford forest fort forge hall harbor harbour heath hill inn island junction lake
    lighthouse lock marsh mere mill mine moor mount mountain park peak pit point pond pool quarry
    ranch reservoir ridge river school spring springs station swamp tower valley well wood woods
    """.words()
    .map(word => Text(word))
)

// What a label or a table may call a place that's only there to say where a landmark is.
const divisions = Set.of(
  """
    barony borough canton commune country county department dept dist district division hundred
    municipality par parish prefecture prov province region state territory township twp
    """.words()
    .map(word => Text(word))
)

table written_out(word: Str) -> Literal? {
  "mt"           => "mount"
  "mtn"          => "mountain"
  "st"           => "saint"
  "ft"           => "fort"
  "pt"           => "point"
  "r"            => "river"
  "l" or "lk"    => "lake"
  "cr" or "crk"  => "creek"
  "sta" or "stn" => "station"
  "isl"          => "island"
  "co"           => "county"
  "n"            => "north"
  "e"            => "east"
  "s"            => "south"
  "w"            => "west"
  else           => none
}

// One place that a name could mean. Rows with the same position and size are the same place, and
// `periods` has the years of each such row that goes by the name.
//
// `is_named` is whether the words are the whole of one of its names. If they're read as a kind,
// it's only a guess outside its `sure_periods`, as Castle Combe is for "the castle".
pub data Candidate {
  name: Text,
  site: Site,
  periods: List<Years>,
  is_named: Bool,
  sure_periods: List<Years>,
}

// Whether a name stands for a county or the like, and who says so. The label calls it one, as in
// "Marl Co.", or else the table lists it as one, as another landmark, or as either.
pub type Rank = called_division | listed_division | landmark | either

pub fn Rank.may_be_division(self) -> Bool { self != :landmark }

pub fn Rank.may_be_landmark(self) -> Bool { self is :landmark | :either }

fn Rank.joined_with(self, other: Rank) -> Rank {
  if self == other { self } else { :either }
}

// `size` is how many tokens the name took up. A name is proper unless it's only a kind of landmark.
// Its rank goes by the kinds of all the rows that it matches.
pub data Match {
  size: Size,
  is_proper: Bool,
  is_kind: Bool,
  rank: Rank,
  candidates: List<Candidate>,
}

// Words may be both a name and a kind, as "The Mill" is.
data Listing {
  is_proper: Bool = false,
  is_kind: Bool = false,
  rank: Rank,
  candidates: List<Candidate> = [],
}

// `atlas` has the same landmarks, for the cells of place columns.
pub type Gazetteer {
  listings: Map<List<Text>, Listing> = Map(),
  most_words: Size = 0,
  pub readonly atlas: Atlas,
}

pub fn Gazetteer.new(landmarks: [Landmark]) -> Gazetteer {
  // No landmark is missed, since that could make a shared name look like one landmark's alone.
  claim every landmark in landmarks { result.knows(landmark) }

  var gazetteer = Gazetteer { atlas: Atlas(landmarks) }
  for at, landmark in landmarks {
    gazetteer.list(key_of(landmark.kind), landmark, is_stated: true)
    gazetteer.list_name(landmark.name, landmark)
    for name in landmark.other_names {
      invariant every done in landmarks[..at] { gazetteer.knows(done) }
      invariant gazetteer.answers_to(landmark.kind, landmark)
        and gazetteer.answers_to(landmark.name, landmark)

      gazetteer.list_name(name, landmark)
    }
  }

  for landmark in landmarks { gazetteer.list_as_rival(landmark) }

  gazetteer
}

spec fn Gazetteer.knows(self, landmark: Landmark) -> Bool {
  @answers_to(landmark.name, landmark)
    and @answers_to(landmark.kind, landmark)
    and every name in landmark.other_names { @answers_to(name, landmark) }
}

spec fn Gazetteer.answers_to(self, name: Str, landmark: Landmark) -> Bool {
  if key_of(name) returns key { key.is_empty() or @lists(key, landmark.site, landmark.years) }
}

spec fn Gazetteer.lists(self, key: List<Text>, site: Site, years: Years) -> Bool {
  opaque
  key.size <= @most_words
    and @listings.get(key) is some(listing)
    and any candidate in listing.candidates {
      (candidate.site == site or identical(candidate.site, site)) and candidate.periods.has(years)
    }
}

spec fn Gazetteer.keeps_all_of(self, earlier: Gazetteer) -> Bool {
  every key: List<Text> {
    every site: Site {
      every years: Years {
        if earlier.lists(key, site, years) { @lists(key, site, years) }
      }
    }
  }
}

fn Gazetteer.list_name(edit self, name: Str, landmark: Landmark) {
  claim @keeps_all_of(old self) and @answers_to(name, landmark)

  // "The castle" is no guess at an inn that's called The Castle.
  (key, has_the) = (key_of(name), tokens_of(name).first()?.text == "the")
  @list(key, landmark, is_proper: true, is_stated: has_the)

  plain = plain_part(key)
  @list(plain, landmark, is_proper: true, is_stated: has_the)

  // The kind comes last in Mill Pond, and first in Lake Ashby.
  ends = [plain.last() else return, plain[0]]
  feature = ends.first_where(word => features.has(word)) else return
  @list([feature], landmark, is_proper: false)
}

// Once "the mill" means some landmark, it could as well mean a corn mill, or Ashby Mills No. 2.
fn Gazetteer.list_as_rival(edit self, landmark: Landmark) {
  claim @keeps_all_of(old self)

  for name in [landmark.name, landmark.kind].list() + landmark.other_names {
    for key in kinds_within(key_of(name), @most_words) {
      if @listings.get(key)?.is_kind == true {
        @list(key, landmark, is_stated: name == landmark.kind)
      }
    }
  }
}

// Each run of words that could be a kind. In Mill Pond, "mill" only says which pond.
fn kinds_within(words: [Text], most_words: Size) -> List<List<Text>> {
  var kinds = List<List<Text>>()
  for last, word in words {
    if words.get(last + 1) is some(next) and features.has(next) { continue }
    for first in max(last + 1 - most_words, 0)..=last {
      kinds += forms_of(word).map(form => words[first..last] + [form])
    }
  }

  kinds
}

// A word in the singular and the plural. Windmills and sawmills are mills too.
fn forms_of(word: Str) -> List<Text> {
  singular = word.trim_suffix("s")
  stems: List<Text> = if singular.ends_with("mill") { [singular, "mill"] } else { [singular] }
  stems + stems.map(stem => "{stem}s")
}

// `is_stated` is whether the row itself says that "the" and this key can mean it.
fn Gazetteer.list(
  edit self,
  key: List<Text>,
  landmark: Landmark,
  is_proper: Bool = false,
  is_stated: Bool = false,
) {
  claim @keeps_all_of(old self)
  claim key.is_empty() or @lists(key, landmark.site, landmark.years)

  if key.is_empty() { return }
  @most_words = max(@most_words, key.size)

  is_sure = is_stated or key_of(landmark.kind).is_empty()
  rank = rank_of(landmark.kind)
  edit listing = @listings.get_or_insert(key, Listing { rank })
  listing.rank = listing.rank.joined_with(rank)
  if is_proper { listing.is_proper = true } else { listing.is_kind = true }
  if listing.candidates.find_where(other => other.site == landmark.site) is some(at) {
    edit known = listing.candidates[at]
    if not known.periods.has(landmark.years) { known.periods.push(landmark.years) }
    if is_sure and not known.sure_periods.has(landmark.years) {
      known.sure_periods.push(landmark.years)
    }

    if is_proper { known.is_named = true }
  } else {
    listing.candidates.push(Candidate {
      name: landmark.name,
      site: landmark.site,
      periods: [landmark.years],
      is_named: is_proper,
      sure_periods: if is_sure { [landmark.years] } else { [] },
    })
  }
}

// The longest name that the tokens begin with, so that Ashby Mill isn't taken for Ashby.
pub fn Gazetteer.match_start(self, tokens: [Token]) -> Match? {
  claim if result is some(found) {
    0 < found.size <= tokens.size
      and @listings.get(tokens[..found.size].map(word_of)) is some(listing)
      and identical(found.candidates, listing.candidates)
  }

  claim every length in 1..=min(tokens.size, @most_words) {
    if @listings.has(tokens[..length].map(word_of)) {
      result is some(found) and found.size >= length
    }
  }

  words = tokens[..min(tokens.size, @most_words)].map(word_of)
  for size in reverse 1..=words.size {
    listing = @listings.get(words[..size].list()) else continue
    return Match {
      size,
      is_proper: listing.is_proper,
      is_kind: listing.is_kind,
      rank: listing.rank,
      candidates: listing.candidates,
    }
  }

  none
}

// Whether the words call a place a county or the like, as Marl Co., Marlshire, Co. Marl and Parish
// of Wyke do. Parish Church and County Bridge don't.
pub fn is_called_division(tokens: [Token]) -> Bool {
  words = tokens.map(word_of)
  last = words.last() else return false
  ends = [last, plain_part(words).last() else last]
  ends.any(is_division_word)
    or (divisions.has(words[0]) and words.get(1) == "of")
    or (words[0] == "county" and not features.has(last))
}

fn is_division_word(word: Str) -> Bool { divisions.has(word) or word.ends_with("shire") }

// A kind goes by its last word before any bracket, "of" or "in", so a civil parish is a division
// and a county town isn't. A cell may list several kinds, as "village and parish" does.
fn rank_of(kind: Str) -> Rank {
  tokens = tokens_of(kind.cut('(').0)
  var rank: Rank? = none
  for at, token in tokens {
    if token.text is "of" | "in" { break }
    if not is_in_kind(token) or tokens.get(at + 1) is some(next) and is_in_kind(next) { continue }
    own: Rank = if is_division_word(word_of(token)) { :listed_division } else { :landmark }
    rank = own.joined_with(rank else own)
  }

  rank else :landmark
}

fn is_in_kind(token: Token) -> Bool {
  token.kind == :word and token.text is not "and" | "or" | "of" | "in"
}

// "Newton (East)" and "Newton, Kent" also answer to plain "Newton".
pub fn plain_part(key: [Text]) -> List<Text> { key[..key.find(",") else key.size].list() }

pub fn key_of(name: Str) -> List<Text> {
  var words = tokens_of(name).map(word_of)
  while words.last() == "," { _ = words.pop() }
  if words.size > 1 and words[0] == "the" { words[1..].list() } else { words }
}

pub fn word_of(token: Token) -> Text { written_out(token.text) else token.text }
