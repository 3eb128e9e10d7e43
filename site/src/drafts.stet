// The text in a dialog's box, and what's known of how it was written.
import ./rows { first_line_of }

// Whose the quotes round a cell are, between tabs or in a single column. A spreadsheet that copies
// cells leaves most quotes bare, so those are the cell's own, unlike those of a file that it saves.
pub type Quotes = cell | file

// A .csv file no longer counts as one once it's edited, since ditto marks may have been added.
pub data Draft { text: Text = "", quotes: Quotes = :cell, is_csv_file: Bool = false }

pub fn Draft.pasted(text: Str) -> Draft { Draft { text } }

// A file with no quote in its first line shows no sign of quoting its cells.
pub fn Draft.of_file(text: Str, is_csv: Bool) -> Draft {
  has_quote = first_line_of(without_mark(text))?.has('"') == true
  Draft { text, quotes: if has_quote { :file } else { :cell }, is_csv_file: is_csv }
}

// Its quotes are still a file's for as long as it has that file's first line.
pub fn Draft.edited(self, text: Str) -> Draft {
  is_same_file = first_line_of(text) == first_line_of(@text)
  Draft { text, quotes: if is_same_file { @quotes } else { :cell } }
}

// Takes off a byte order mark.
pub fn without_mark(text: Str) -> Str { text.trim_prefix("\u{feff}") }
