// Decides when a specimen may have been collected, from its date column, wording and evidence.
import ../../years { Year, Years, joined }
import ../tokens { tokens_of }
import ./short_years { clues_in }
import ./span { years_of }

// What the dates in some words say. `clues` has the last digits of the years of those that can't be
// read in full, such as "May 87".
pub data Dated { years: Years? = none, clues: List<Text> = [] }

pub fn Dated.add(edit self, other: Dated) {
  @years = joined(@years, other.years)
  @clues += other.clues
}

// A date that can't be read in full, such as "1890?" or "May 87", may still disagree with one that
// can. Then neither rules anything out.
pub fn years_to_go_by(date: Str, in_wording: Dated) -> Years {
  spec given = collecting_years(years_of(date), in_wording.years)
  spec is_agreed = every digits in clues_in(tokens_of(date)) + in_wording.clues {
    given.has_one_ending(digits)
  }

  claim result == if is_agreed { given } else { Years {} }

  years = collecting_years(years_of(date), in_wording.years)
  clues = clues_in(tokens_of(date)) + in_wording.clues
  if clues.all(digits => years.has_one_ending(digits)) { years } else { Years {} }
}

// If the date column and the wording disagree, either may be right.
fn collecting_years(in_column: Years?, in_wording: Years?) -> Years {
  // No year that either gives is lost, and with no date it may be any year.
  claim every year: Year {
    if in_column?.has(year) == true
        or in_wording?.has(year) == true
        or (in_column is none and in_wording is none) {
      result.has(year)
    }
  }

  // Nor is a year added, but for those between the two.
  claim if in_column is not none or in_wording is not none {
    (result.first == in_column?.first or result.first == in_wording?.first)
      and (result.last == in_column?.last or result.last == in_wording?.last)
  }

  joined(in_column, in_wording) else Years {}
}
