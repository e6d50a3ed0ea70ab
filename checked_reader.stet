// Reads a checked reference, as far as its check letters bear it out.
//
// Spaces mean nothing here, so the reader works on the other bytes, which are called marks.

import ./checked { check_letter }
import ./checked_grammar {
  bears_out, begins_with, check_after, has_zone, is_digit_at, is_letter_at, points_at, starts_again,
}
import ./marks { marks_of }
import ./reference { Reference, is_start_of, max_precision }
import ./refusals { CheckedError, CheckedProblem }
import ./scanning { scan_letter, scan_pair, scan_zone, spaces }

// The zone's two digits and the two grid letters.
const square_marks = 4

// A pair's two digits and its check letter.
const group_marks = 3

// `reference` has every pair before the first group that isn't whole and right, or is a fresh
// start.
pub data Reading { reference: Reference, ending: Ending }

// Says what was left over: nothing, the digits of an unfinished group, or anything else. The number
// counts the bytes before the first mark that was dropped.
pub type Ending = clean | cut_off(Int) | doubtful(Int)

// The ending says what's left after the reference's marks, and where that starts.
pub spec fn tells_what_is_left(reading: Reading, text: [u8]) -> Bool {
  marks = marks_of(text)
  used = 5 + 3 * reading.reference.pairs.size
  is_cut_off = reading.reference.pairs.size < 5
    and is_digit_at(marks, used)
    and (marks.size == used + 1 or (marks.size == used + 2 and is_digit_at(marks, used + 1)))

  match reading.ending {
    :clean => marks.size == used
    :cut_off(offset) => is_cut_off and points_at(offset, text, used)
    :doubtful(offset) => marks.size > used and not is_cut_off and points_at(offset, text, used)
  }
}

// A refusal is for the first part that's missing or invalid. If there's none, it's a mismatch.
pub spec fn names_the_first_fault(error: CheckedError, text: [u8]) -> Bool {
  marks = marks_of(text)
  if not has_zone(marks) {
    return error.problem == :bad_zone and points_at(error.offset, text, 0)
  }

  if not is_letter_at(marks, 2) {
    return error.problem == :bad_letter and points_at(error.offset, text, 2)
  }

  if not is_letter_at(marks, 3) {
    return error.problem == :bad_letter and points_at(error.offset, text, 3)
  }

  if not is_letter_at(marks, 4) {
    return error.problem == :bad_check_letter and points_at(error.offset, text, 4)
  }

  error.problem == :mismatch and points_at(error.offset, text, 0)
}

pub fn read_checked(text: Str) -> Reading fails CheckedError {
  claim never panics
  claim terminates
  claim if succeeds { bears_out(marks_of(text), result.reference) }
  claim every said: Reference {
    if bears_out(marks_of(text), said) { succeeds and is_start_of(said, result.reference) }
  }

  claim if succeeds { tells_what_is_left(result, text) }
  claim if fails error { names_the_first_fault(error, text) }

  marks = without_spaces(text)
  named = with_groups(read_square(marks, text), marks)
  Reading { reference: named, ending: ending_after(named, marks, text) }
}

fn without_spaces(text: [u8]) -> List<u8> {
  claim result == marks_of(text)

  text.filter(byte => not spaces.has(byte))
}

// Reads the zone, the grid letters and their check letter. `text` gives a refusal its offset.
fn read_square(marks: [u8], text: [u8]) -> Reference fails CheckedError {
  proved require marks == marks_of(text)

  claim if succeeds { result.pairs.is_empty() and begins_with(marks, result) }
  claim every said: Reference {
    if begins_with(marks, said) { succeeds }
  }

  claim if fails error { names_the_first_fault(error, text) }

  zone = scan_zone(marks, 0) else fail refusal(:bad_zone, text, 0)
  easting_letter = scan_letter(marks, 2) else fail refusal(:bad_letter, text, 2)
  northing_letter = scan_letter(marks, 3) else fail refusal(:bad_letter, text, 3)
  check = scan_letter(marks, 4) else fail refusal(:bad_check_letter, text, 4)
  square = Reference { zone, easting_letter, northing_letter, pairs: [] }
  if check != check_letter(square, 0) { fail refusal(:mismatch, text, 0) }
  square
}

// Adds a pair for each group, until one isn't whole and right, or the caller starts again.
fn with_groups(take square: Reference, marks: [u8]) -> Reference {
  proved require square.pairs.is_empty() and begins_with(marks, square)

  claim bears_out(marks, result)
  claim every said: Reference {
    if bears_out(marks, said) { is_start_of(said, result) }
  } by {
    checked_grammar.the_marks_fix_the_reference(marks, said, result)
  }

  var named = square
  while named.precision() < max_precision and not is_fresh_start(marks, named) {
    // Every group so far is whole and right, and none of them is a fresh start.
    invariant bears_out(marks, named)
    decreases max_precision - named.precision()

    named = with_next_group(named, marks) else break
  }

  named
}

// Whether the zone and grid letters are said again after `named`. The zone and the first letter can
// pass for a group, but a group is never followed by a letter.
fn is_fresh_start(marks: [u8], named: Reference) -> Bool {
  require marks_used_by(named) <= marks.size

  claim result == starts_again(marks, named.pairs.size)

  next = marks[marks_used_by(named)..].first_items(square_marks)
  next.equals_no_case_ascii(marks[..square_marks])
}

// Returns none unless the group that follows `named` in the marks is whole and right.
fn with_next_group(named: Reference, marks: [u8]) -> Reference? {
  require named.precision() < max_precision
  proved require begins_with(marks, named)

  claim if result is some(longer) {
    begins_with(marks, longer) and longer.pairs.size == named.pairs.size + 1
  }

  claim every said: Reference {
    if result is none and begins_with(marks, said) { said.pairs.size <= named.pairs.size }
  }

  at = marks_used_by(named)
  pair = try scan_pair(marks, at)
  check = try scan_letter(marks, at + 2)
  longer = Reference { ..named, pairs: copy named.pairs + [pair] }
  proof checked_grammar.later_pairs_change_no_check(named, longer)
  prove every said: Reference {
    if begins_with(marks, said) and said.pairs.size > named.pairs.size {
      is_start_of(longer, said)
        and check_after(longer, longer.pairs.size) == check_after(said, longer.pairs.size)
    }
  }

  if check == check_letter(longer, longer.precision()) { longer } else { none }
}

// Says what's left of the marks after `named`, and where that starts in `text`.
fn ending_after(named: Reference, marks: [u8], text: [u8]) -> Ending {
  require marks_used_by(named) <= marks.size
  proved require marks == marks_of(text)

  claim tells_what_is_left(Reading { reference: named, ending: result }, text)

  used = marks_used_by(named)
  if used == marks.size { return :clean }

  offset = offset_of_mark(text, used)
  is_cut_off = named.precision() < max_precision and is_unfinished_group(marks[used..])
  if is_cut_off { :cut_off(offset) } else { :doubtful(offset) }
}

fn is_unfinished_group(marks: [u8]) -> Bool { marks.size < group_marks and marks.all(u8.is_digit) }

// Counts the square, its check letter and a group for each pair.
fn marks_used_by(named: Reference) -> Size { square_marks + 1 + group_marks * named.precision() }

fn refusal(problem: CheckedProblem, text: [u8], mark: Size) -> CheckedError {
  CheckedError { problem, offset: offset_of_mark(text, mark) }
}

// Counts marks from 0. A mark that's missing is at the end of the text.
fn offset_of_mark(text: [u8], mark: Size) -> Size {
  claim points_at(result, text, mark)

  var seen = 0
  for offset, byte in text {
    invariant seen == marks_of(text[..offset]).size and seen <= mark

    if spaces.has(byte) { continue }
    if seen == mark { return offset }
    seen += 1
  }

  text.size
}
