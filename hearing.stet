// Reads a checked reference, as far as its check letters bear it out.
//
// Spaces mean nothing here, so the reader works on the other bytes, which are called marks.

import ./checked { check_letter }
import ./parsing { read_letter, read_zone, spaces, two_digits }
import ./reference { Pair, Reference, max_precision, zone_count }

// `reference` has every pair before the first group that isn't whole and right.
pub data Reading { reference: Reference, ending: Ending }

// Says what was left over: nothing, the digits of an unfinished group, or anything else. The number
// counts the bytes before the first mark that was dropped.
pub type Ending = clean | cut_off(Int) | doubtful(Int)

pub type Problem = bad_zone | bad_letter | bad_check_letter | mismatch

// `offset` counts the bytes before the zone or letter that's invalid or missing. For a `mismatch`
// of the first check letter it's the zone's, since any mark from there on may be the wrong one.
pub data CheckedError { problem: Problem, offset: Int }

pub CheckedError is Shown {
  fn text(self) -> Text {
    expected = match @problem {
      :bad_zone => "a zone from 01 to {zone_count}"
      :bad_letter => "a grid letter, which is never I or O"
      :bad_check_letter => "a check letter, which is never I or O"
      :mismatch => "a zone and grid letters that match their check letter"
    }

    "at offset {@offset}, expected {expected}"
  }
}

pub fn parse(text: Str) -> Reading fails CheckedError {
  marks = text.bytes.filter(byte => not spaces.has(byte))
  zone = read_zone(marks, 0) catch _ { fail refusal(:bad_zone, text, 0) }
  easting_letter = read_letter(marks, 2) catch _ { fail refusal(:bad_letter, text, 2) }
  northing_letter = read_letter(marks, 3) catch _ { fail refusal(:bad_letter, text, 3) }
  check = read_letter(marks, 4) catch _ { fail refusal(:bad_check_letter, text, 4) }
  var named = Reference { zone, easting_letter, northing_letter, pairs: [] }
  if check != check_letter(named, 0) { fail refusal(:mismatch, text, 0) }

  while named.precision() < max_precision { named = with_next_group(named, marks) else break }

  used = marks_in(named)
  ending: Ending = if used == marks.size {
    :clean
  } else if named.precision() < max_precision and is_unfinished_group(marks[used..]) {
    :cut_off(offset_of_mark(text, used))
  } else {
    :doubtful(offset_of_mark(text, used))
  }

  Reading { reference: named, ending }
}

// Returns none unless the group that follows `named` in the marks is whole and right.
fn with_next_group(named: Reference, marks: [u8]) -> Reference? {
  require named.precision() < max_precision

  at = marks_in(named)
  (easting, northing) = try two_digits(marks, at)
  check = read_letter(marks, at + 2) catch _ { return none }
  longer = Reference { ..named, pairs: named.pairs + [Pair { easting, northing }] }
  if check == check_letter(longer, longer.precision()) { longer } else { none }
}

fn marks_in(named: Reference) -> Size { 5 + 3 * named.precision() }

fn is_unfinished_group(marks: [u8]) -> Bool { marks.size <= 2 and marks.all(u8.is_digit) }

fn refusal(problem: Problem, text: [u8], mark: Size) -> CheckedError {
  CheckedError { problem, offset: offset_of_mark(text, mark) }
}

// Counts marks from 0. A mark that's missing is at the end of the text.
fn offset_of_mark(text: [u8], mark: Size) -> Size {
  var seen = 0
  for offset, byte in text {
    if spaces.has(byte) { continue }
    if seen == mark { return offset }
    seen += 1
  }

  text.size
}
