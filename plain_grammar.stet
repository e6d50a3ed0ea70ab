// The ways that a plain reference may be spelled, for claims to use. It shares no code with the
// reader.
//
// A mark is a byte that isn't a space. A reference's marks are the two digits of its zone, its two
// letters in either case, and the two digits of each pair.

import ./reference { Letter, Reference, spells }

// The text has the reference's marks in order, and otherwise only spaces that split nothing.
pub spec fn says(text: [u8], named: Reference) -> Bool { says_from(text, 0, named, 0) }

// The same for the text from `at` on, when `done` marks came before it.
pub spec fn says_from(text: [u8], at: Int, named: Reference, done: Int) -> Bool {
  decreases text.size - at

  byte = text.get(at) else return done == 4 + 2 * named.pairs.size
  if is_space(byte) {
    may_pause(done) and says_from(text, at + 1, named, done)
  } else {
    is_mark(byte, named, done) and says_from(text, at + 1, named, done + 1)
  }
}

pub spec fn is_space(byte: u8) -> Bool { byte is ' ' | '\t' | '\r' | '\n' }

// A space may come between the letters, but not between the digits of the zone or of a pair.
pub spec fn may_pause(done: Int) -> Bool { done % 2 == 0 or done == 3 }

// In ASCII, 48 is the digit 0.
spec fn is_mark(byte: u8, named: Reference, index: Int) -> Bool {
  match index {
    0 => byte == 48 + named.zone / 10
    1 => byte == 48 + named.zone % 10
    2 => is_either_case(byte, named.easting_letter)
    3 => is_either_case(byte, named.northing_letter)
    else => {
      pair = named.pairs.get(index / 2 - 2) else return false
      byte == 48 + if index % 2 == 0 { pair.easting } else { pair.northing }
    }
  }
}

// A small letter is 32 after its capital.
spec fn is_either_case(byte: u8, letter: Letter) -> Bool {
  byte == Int(letter) or byte == Int(letter) + 32
}

pub spec fn mark_count(text: [u8]) -> Int { text.count(byte => not is_space(byte)) }

pub proof fn the_written_form_says_it(text: [u8], named: Reference) {
  require spells(text, named)

  claim says(text, named)
}

// Every third byte of the written form is a space.
pub proof fn written_marks(text: [u8], named: Reference, size: Int) {
  require spells(text, named), 0 <= size <= text.size
  decreases size

  claim mark_count(text[..size]) == size - size / 3

  if size > 0 { written_marks(text, named, size - 1) }
}

pub proof fn no_mark_is_skipped(text: [u8], at: Int, named: Reference, done: Int) {
  require 0 <= at <= text.size, says_from(text, at, named, done)
  decreases text.size - at

  claim done + mark_count(text[at..]) == 4 + 2 * named.pairs.size

  if at < text.size {
    no_mark_is_skipped(text, at + 1, named, if is_space(text[at]) { done } else { done + 1 })
  }
}

// A spelling's beginning, if it ends with a whole pair, spells the reference of those pairs.
pub proof fn a_beginning_says_less(
  whole: [u8],
  heard: [u8],
  at: Int,
  named: Reference,
  short: Reference,
  done: Int,
) {
  require heard.is_prefix_of(whole), 0 <= at <= heard.size, says_from(whole, at, named, done)
  require short == named.shortened(short.precision())
  require done + mark_count(heard[at..]) == 4 + 2 * short.pairs.size
  decreases heard.size - at

  claim says_from(heard, at, short, done)

  if at < heard.size {
    spec next = if is_space(heard[at]) { done } else { done + 1 }
    a_beginning_says_less(whole, heard, at + 1, named, short, next)
  }
}
