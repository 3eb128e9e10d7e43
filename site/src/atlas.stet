// Finds the places that a cell under a heading such as County could mean. Unlike a name on a label,
// it only means landmarks of its column's kind, and their years don't count.
import json { Json }
import unicode
import ./columns { state_or_province }
import ./gazetteer { Candidate, key_of, plain_part, word_of }
import ./landmarks { Landmark }
import ./reading/tokens { tokens_of }
import ./years { Years }

// A cell of a place column that isn't blank.
pub data PlaceCell is Json { heading: Text, kind: Text, text: Text }

// Rows with the same position and size are one place, so each match has its own site.
pub data Lookup { cell: PlaceCell, matches: List<Candidate> }

type Words = List<Text>

// The landmarks under each kind and name.
pub type Atlas { listings: Map<(Words, Words), List<Candidate>> = Map() }

pub fn Atlas.new(landmarks: [Landmark]) -> Atlas {
  var atlas = Atlas {}
  for landmark in landmarks {
    kind = words_of_kind(landmark.kind)
    if kind.is_empty() { continue }

    keys = ([landmark.name] + landmark.other_names).map(name => key_of(name))
    for form in Set.of(
      keys.flat_map(key => forms_of(key, kind) + forms_of(plain_part(key), kind))
    ) {
      atlas.listings.get_or_insert((copy kind, form), []).push(timeless(landmark))
    }
  }

  atlas
}

// Catalogues give today's counties for old specimens.
fn timeless(landmark: Landmark) -> Candidate {
  Candidate {
    name: landmark.name,
    site: landmark.site,
    periods: [Years {}],
    is_named: true,
    sure_periods: [Years {}],
  }
}

pub fn Atlas.look_up(self, cell: PlaceCell) -> Lookup {
  claim result.cell == cell

  var matches = List<Candidate>()
  for kind in kinds_in(cell.kind) {
    for form in forms_of(key_of(cell.text), kind) {
      for place in @listings.get((kind, form)) else continue {
        if not matches.any(it => it.site == place.site) { matches.push(place) }
      }
    }
  }

  Lookup { cell, matches }
}

fn kinds_in(kind: Str) -> List<Words> {
  if kind == state_or_province { [["state"], ["province"]] } else { [words_of_kind(kind)] }
}

// A heading may have marks that are no part of the kind, as "County:" does.
fn words_of_kind(kind: Str) -> Words {
  tokens_of(kind).filter(token => token.kind is :word | :number).map(word_of)
}

// A name as it is, and without its kind, as in Marl County, Marl (county) or County of Marl.
fn forms_of(name: Words, kind: Words) -> List<Words> {
  var forms: List<Words> = [name]
  if name.size > kind.size {
    (start, end) = (name[..name.size - kind.size], name[kind.size..])
    if name[start.size..] == kind {
      forms.push(if start.last() == "," { start[..start.size - 1] } else { start })
    }

    if name[..kind.size] == kind {
      forms.push(if end[0] == "of" { end[1..] } else { end })
    }
  }

  forms.filter(form => not form.is_empty())
}

// The kind as it's written in a sentence.
pub fn PlaceCell.kind_in_words(self) -> Text {
  if @kind.is_blank() { "landmark of its kind" } else { unicode.lower(@kind) }
}

pub data Unmatched { cell: PlaceCell, labels: Int }

// `rows` has each label's place cells. Those that read the same count as one, and the commonest
// come first.
pub fn Atlas.unmatched(self, rows: [List<PlaceCell>]) -> List<Unmatched> {
  // A catalogue repeats its places, so each is only looked up once.
  var labels_with = Map<PlaceCell, List<Size>>()
  for label, cells in rows {
    for cell in cells { labels_with.get_or_insert(cell, []).push(label) }
  }

  var groups = Map<(List<Words>, Words), (PlaceCell, List<Size>)>()
  for cell, labels in labels_with {
    if not @look_up(cell).matches.is_empty() { continue }
    groups.get_or_insert((kinds_in(cell.kind), key_of(cell.text)), (cell, [])).1 += labels
  }

  found = groups.values().map(((cell, labels)) => Unmatched { cell, labels: Set.of(labels).size })
  found.sorted_by(it => -it.labels)
}
