// Helpers for tests that make mistakes in a checked call.

import ./gridref { Reference, checked_text, parse_checked }

pub const letters = "ABCDEFGHJKLMNPQRSTUVWXYZ"

// Returns the checked form without its spaces, as in "14BFY49J75T".
pub fn marks_said(named: Reference) -> Text { checked_text(named).replace(" ", "") }

// Where each part is in those marks. Groups are counted from 0.
pub const zone_start = 0
pub const easting_letter_at = 2
pub const northing_letter_at = 3
pub const group_marks = 3

pub fn group_start(group: Int) -> Int { "14BFY".size + group_marks * group }

// Returns the reference that the app gets, if that isn't the caller's own, whole or shortened.
pub fn wrong_place(heard: Str, named: Reference) -> Reference? {
  reading = parse_checked(heard) catch _ { return none }
  found = reading.reference
  if found == named.shortened(found.precision()) { none } else { found }
}

// Puts `heard` in place of the `count` marks that start at `at`.
pub fn replaced(said: Str, at: Int, count: Int, heard: Str) -> Text {
  "{said[..at]}{heard}{said[at + count..]}"
}

// Swaps the mark at `at` with the next.
pub fn swapped(said: Str, at: Int) -> Text {
  replaced(said, at, 2, "{Char(said[at + 1])}{Char(said[at])}")
}
