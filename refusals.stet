// How each reader refuses a text, and the message that a user sees.

import ./reference { max_precision, zone_count }

// What can be wrong with a plain reference, whether it's in text or in words.
pub type ParseProblem = bad_zone | bad_letter | bad_pair | too_many_pairs

// `offset` counts the bytes before the zone, letter or pair that's wrong or missing.
pub data ParseError { problem: ParseProblem, offset: Int }

pub ParseError is Shown {
  fn text(self) -> Text {
    message(@offset, match @problem {
      :bad_zone => a_zone
      :bad_letter => a_grid_letter
      :bad_pair => "a pair of digits"
      :too_many_pairs => no_more_pairs
    })
  }
}

// `offset` counts the bytes before the first part that's wrong, or all of them if one is missing.
pub data WordsError { problem: ParseProblem, offset: Int }

pub WordsError is Shown {
  fn text(self) -> Text {
    message(@offset, match @problem {
      :bad_zone => words_for_a_zone
      :bad_letter => "the words for two grid letters, which are never India or Oscar"
      :bad_pair => "the words for a whole pair of digits"
      :too_many_pairs => no_more_pairs
    })
  }
}

pub type CheckedProblem = bad_zone | bad_letter | bad_check_letter | mismatch

// `offset` counts the bytes before the zone or letter that's invalid or missing. For a `mismatch`
// of the first check letter it's the zone's, since any mark from there on may be the wrong one.
pub data CheckedError { problem: CheckedProblem, offset: Int }

pub CheckedError is Shown {
  fn text(self) -> Text {
    message(@offset, match @problem {
      :bad_zone => a_zone
      :bad_letter => a_grid_letter
      :bad_check_letter => "a check letter, which is never I or O"
      :mismatch => "a zone and grid letters that match their check letter"
    })
  }
}

const a_zone = "a zone from 01 to {zone_count}"
const words_for_a_zone = "the words for {a_zone}"
const a_grid_letter = "a grid letter, which is never I or O"
const no_more_pairs = "no more than {max_precision} pairs of digits"

fn message(offset: Int, expected: Str) -> Text { "at offset {offset}, expected {expected}" }
