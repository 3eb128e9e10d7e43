// Compares a table's headings with those that are known, which have a bar between them.
import text_search

pub fn is_one_of(heading: Str, choices: Str) -> Bool {
  choices.split('|').list().has(heading_key(heading))
}

// Headings are compared by their letters and digits, so "Radius (m)" is "radiusm".
pub fn heading_key(heading: Str) -> Text {
  text_search.fold(heading).split_in(ascii_set_where(c => c is not 'a'..='z' | '0'..='9')).join("")
}
