// Finds the places that a cell under a heading such as County could mean. Unlike a name on a label,
// it only means landmarks of its column's kind, and their years don't count.
import json { Json }
import unicode
import ./columns { state_or_province }
import ./gazetteer { Candidate, key_of, plain_part, word_of }
import ./landmarks { Landmark, Site }
import ./reading/tokens { tokens_of }
import ./years { Years }

// A cell of a place column that isn't blank.
pub data PlaceCell is Json { heading: Text, kind: Text, text: Text }

// Rows with the same position and size are one place, so each match has its own site.
pub data Lookup { cell: PlaceCell, matches: List<Candidate> }

type Words = List<Text>

data Key { kind: Words, name: Words }

pub type Atlas { listings: Map<Key, List<Candidate>> = Map() }

pub fn Atlas.new(landmarks: [Landmark]) -> Atlas {
  // No landmark is missed, since a cell could then rule out the very place that it means.
  claim every landmark in landmarks {
    if keys_of(landmark) returns keys {
      every key in keys { result.lists(key, landmark.site) }
    }
  }

  // Nor is one listed under any kind or name but its own.
  claim every key: Key {
    every site: Site {
      if result.lists(key, site) {
        any landmark in landmarks {
          identical(site, landmark.site) and if keys_of(landmark) returns keys { keys.has(key) }
        }
      }
    }
  }

  var atlas = Atlas {}
  for landmark in landmarks { atlas.list(keys_of(landmark), landmark) }
  atlas
}

spec fn Atlas.lists(self, key: Key, site: Site) -> Bool {
  opaque
  @listings.get(key) is some(places) and any place in places { identical(place.site, site) }
}

fn Atlas.list(edit self, keys: [Key], landmark: Landmark) {
  claim every key: Key {
    every site: Site {
      @lists(key, site)
        == (old @lists(key, site) or (keys.has(key) and identical(site, landmark.site)))
    }
  }

  for key in keys { @listings.get_or_insert(key, []).push(timeless(landmark)) }
}

// A landmark with no kind isn't listed.
fn keys_of(landmark: Landmark) -> List<Key> {
  kind = words_of_kind(landmark.kind)
  if kind.is_empty() { return [] }

  names = ([landmark.name] + landmark.other_names).map(name => key_of(name))
  forms = names.flat_map(name => forms_of(name, kind) + forms_of(plain_part(name), kind))
  Set.of(forms).keys().map(name => Key { kind, name })
}

// Catalogues give today's counties for old specimens.
fn timeless(landmark: Landmark) -> Candidate {
  Candidate {
    name: landmark.name,
    site: landmark.site,
    periods: [Years {}],
    is_named: true,
    sure_periods: [Years {}],
  }
}

pub fn Atlas.look_up(self, cell: PlaceCell) -> Lookup {
  spec wanted = keys_for(cell)
  claim result.cell == cell
  claim every place in result.matches {
    any key in wanted { @lists(key, place.site) }
  }

  claim every key in wanted {
    every site: Site {
      if @lists(key, site) {
        any place in result.matches { place.site == site or identical(place.site, site) }
      }
    }
  }

  Lookup {
    cell,
    matches: one_for_each_site(keys_for(cell).flat_map(key => @listings.get(key) else [])),
  }
}

fn one_for_each_site(places: [Candidate]) -> List<Candidate> {
  claim every kept in result {
    any place in places { identical(place.site, kept.site) }
  }

  claim every place in places {
    any kept in result { kept.site == place.site or identical(kept.site, place.site) }
  }

  var kept = List<Candidate>()
  for place in places {
    if not kept.any(it => it.site == place.site) { kept.push(place) }
  }

  kept
}

fn keys_for(cell: PlaceCell) -> List<Key> {
  written = key_of(cell.text)
  kinds_in(cell.kind).flat_map(kind => forms_of(written, kind).map(name => Key { kind, name }))
}

fn kinds_in(kind: Str) -> List<Words> {
  if kind == state_or_province { [["state"], ["province"]] } else { [words_of_kind(kind)] }
}

// A heading may have marks that are no part of the kind, as "County:" does.
fn words_of_kind(kind: Str) -> Words {
  tokens_of(kind).filter(token => token.kind is :word | :number).map(word_of)
}

// A name as it is, and without its kind, as in Marl County, Marl (county) or County of Marl.
fn forms_of(name: Words, kind: Words) -> List<Words> {
  var forms: List<Words> = [name]
  if name.size > kind.size {
    (start, end) = (name[..name.size - kind.size], name[kind.size..])
    if name[start.size..] == kind {
      forms.push(if start.last() == "," { start[..start.size - 1] } else { start })
    }

    if name[..kind.size] == kind {
      forms.push(if end[0] == "of" { end[1..] } else { end })
    }
  }

  forms.filter(form => not form.is_empty())
}

// The kind as it's written in a sentence.
pub fn PlaceCell.kind_in_words(self) -> Text {
  if @kind.is_blank() { "landmark of its kind" } else { unicode.lower(@kind) }
}

pub data Unmatched { cell: PlaceCell, labels: Int }

// `rows` has each label's place cells. Those that read the same count as one, and the commonest
// come first.
pub fn Atlas.unmatched(self, rows: [List<PlaceCell>]) -> List<Unmatched> {
  // A catalogue repeats its places, so each is only looked up once.
  var labels_with = Map<PlaceCell, List<Size>>()
  for label, cells in rows {
    for cell in cells { labels_with.get_or_insert(cell, []).push(label) }
  }

  var groups = Map<(List<Words>, Words), (PlaceCell, List<Size>)>()
  for cell, labels in labels_with {
    if not @look_up(cell).matches.is_empty() { continue }
    groups.get_or_insert((kinds_in(cell.kind), key_of(cell.text)), (cell, [])).1 += labels
  }

  found = groups.values().map(((cell, labels)) => Unmatched { cell, labels: Set.of(labels).size })
  found.sorted_by(it => -it.labels)
}
