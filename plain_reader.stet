// Reads a plain reference from text, as in "14 BF 49 75".

part proofs/spaces

import ./marks { is_space, marks_of }
import ./plain_grammar { may_pause, says, says_from }
import ./reference { Letter, Pair, Reference, Zone, max_precision }
import ./refusals { ParseError }
import ./scanning { scan_letter, scan_pair, scan_zone, spaces }

// A refusal asks for what comes after the marks that were read. After 14, nothing does.
pub spec fn asks_for_what_is_next(error: ParseError, text: [u8]) -> Bool {
  0 <= error.offset <= text.size and match marks_of(text[..error.offset]).size {
    0 => error.problem == :bad_zone
    2 | 3 => error.problem == :bad_letter
    4 | 6 | 8 | 10 | 12 => error.problem == :bad_pair
    14 => error.problem == :too_many_pairs
    else => false
  }
}

// Reads a reference, in either case. Spaces are optional, and may go around the zone, each letter
// and each pair.
pub fn read_plain(text: Str) -> Reference fails ParseError {
  claim never panics
  claim terminates
  claim every named: Reference { says(text, named) == (succeeds and result == named) }
  claim if fails error { asks_for_what_is_next(error, text) }

  zone_at = skip_spaces(text, 0)
  zone = read_zone(text, zone_at)
  easting_at = skip_spaces(text, zone_at + 2)
  easting_letter = read_letter(text, easting_at)
  northing_at = skip_spaces(text, easting_at + 1)
  northing_letter = read_letter(text, northing_at)
  Reference { zone, easting_letter, northing_letter, pairs: read_pairs(text, northing_at + 1) }
}

fn read_zone(text: [u8], offset: Size) -> Zone fails ParseError {
  claim every named: Reference {
    if starts_a_mark(text, offset) {
      says_from(text, offset, named, 0)
        == (succeeds and result == named.zone and says_from(text, offset + 2, named, 2))
    }
  }

  scan_zone(text, offset) else fail ParseError { problem: :bad_zone, offset }
}

fn read_letter(text: [u8], offset: Size) -> Letter fails ParseError {
  claim every named: Reference {
    if starts_a_mark(text, offset) {
      says_from(text, offset, named, 2)
          == (succeeds and result == named.easting_letter and says_from(text, offset + 1, named, 3))
        and says_from(text, offset, named, 3)
          == (succeeds
            and result == named.northing_letter
            and says_from(text, offset + 1, named, 4))
    }
  }

  scan_letter(text, offset) else fail ParseError { problem: :bad_letter, offset }
}

// A pair can't be split by a space. If a digit was lost, or the eastings were written first as in
// "123 678", pairing up what's there would name some other place. That only catches groups of an
// odd size, so "1234 5678" is read as four pairs.
fn read_pairs(text: [u8], from: Size) -> List<Pair> fails ParseError {
  claim every named: Reference {
    says_from(text, from, named, 4) == (succeeds and result == named.pairs)
  }

  claim if fails error {
    if marks_of(text[..from]).size == 4 { asks_for_what_is_next(error, text) }
  }

  var pairs = List<Pair>(), offset = skip_spaces(text, from)
  while offset < text.size {
    invariant offset <= text.size and pairs.size <= max_precision and starts_a_mark(text, offset)
    invariant marks_of(text[..offset]).size == marks_of(text[..from]).size + 2 * pairs.size
    invariant every named: Reference {
      says_from(text, from, named, 4)
        == (pairs.is_prefix_of(named.pairs) and says_from(text, offset, named, 4 + 2 * pairs.size))
    }

    if pairs.size == max_precision { fail ParseError { problem: :too_many_pairs, offset } }
    pairs.push(scan_pair(text, offset) else fail ParseError { problem: :bad_pair, offset })
    offset = skip_spaces(text, offset + 2)
  }

  pairs
}

fn skip_spaces(text: [u8], from: Size) -> Size {
  require from <= text.size

  claim starts_a_mark(text, result)
  claim marks_of(text[..result]).size == marks_of(text[..from]).size
  claim every named: Reference, done: Int {
    if may_pause(done) {
      says_from(text, from, named, done) == says_from(text, result, named, done)
    }
  }

  proof spaces_say_nothing(text, from)
  text.skip(from, spaces)
}

// There's a mark at `at`, or the text has ended.
spec fn starts_a_mark(text: [u8], at: Int) -> Bool {
  not (text.get(at) is some(byte) and is_space(byte))
}
