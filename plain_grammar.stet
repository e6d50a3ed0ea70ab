// The ways that a plain reference may be spelled, for claims to use. It shares no code with the
// reader.
//
// A reference's marks are the two digits of its zone, its two letters in either case, and the two
// digits of each pair.

part proofs/spellings

import ./marks { is_space, marks_of }
import ./reference { Letter, Reference, is_start_of, spells }

// The text has the reference's marks in order, and otherwise only spaces that split nothing.
pub spec fn says(text: [u8], named: Reference) -> Bool { says_from(text, 0, named, 0) }

// The same for the text from `at` on, when `done` marks came before it.
pub spec fn says_from(text: [u8], at: Int, named: Reference, done: Int) -> Bool {
  decreases text.size - at

  byte = text.get(at) else return done == 4 + 2 * named.pairs.size
  if is_space(byte) {
    may_pause(done) and says_from(text, at + 1, named, done)
  } else {
    fits_at(byte, named, done) and says_from(text, at + 1, named, done + 1)
  }
}

// A space may come between the letters, but not between the digits of the zone or of a pair.
pub spec fn may_pause(done: Int) -> Bool { done % 2 == 0 or done == 3 }

// The byte is the reference's mark at this index. In ASCII, 48 is the digit 0.
spec fn fits_at(byte: u8, named: Reference, index: Int) -> Bool {
  match index {
    0 => byte == 48 + named.zone / 10
    1 => byte == 48 + named.zone % 10
    2 => is_either_case(byte, named.easting_letter)
    3 => is_either_case(byte, named.northing_letter)
    else => {
      pair = named.pairs.get(index / 2 - 2) else return false
      byte == 48 + if index % 2 == 0 { pair.easting } else { pair.northing }
    }
  }
}

// A small letter is 32 after its capital.
spec fn is_either_case(byte: u8, letter: Letter) -> Bool {
  byte == Int(letter) or byte == Int(letter) + 32
}
