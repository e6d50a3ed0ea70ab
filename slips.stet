// What a slip on the radio is, for claims to use.

part proofs/catching

import ./checked_grammar { bears_out, begins_with, capital, check_after, is_letter_at, is_digit_at }
import ./reference { Reference, is_start_of }

// Each case starts with the number of marks before the slip.
pub spec type Slip = wrong(Int, [u8]) | swapped(Int) | lost(Int, Int) | repeated(Int)

pub spec fn can_happen(slip: Slip, said: [u8]) -> Bool {
  match slip {
    // A character is one byte, or several that aren't ASCII.
    :wrong(at, bytes) =>
      0 <= at < said.size and (bytes.size == 1 or (bytes.size > 1 and bytes[0] >= 128))
    :swapped(at) => at == 0 or starts_a_group(at, said)
    // Losing none leaves the call as it was said.
    :lost(at, count) => 0 <= count <= 5 and 0 <= at <= said.size - count
    :repeated(at) => starts_a_group(at, said)
  }
}

spec fn starts_a_group(at: Int, said: [u8]) -> Bool { 5 <= at <= said.size - 3 and at % 3 == 2 }

pub spec fn slipped(said: [u8], slip: Slip) -> [u8] {
  match slip {
    :wrong(at, bytes) => said[..at] + bytes + said[at + 1..]
    :swapped(at) => said[..at] + [said[at + 1], said[at]] + said[at + 2..]
    :lost(at, count) => said[..at] + said[at + count..]
    :repeated(at) => said[..at + 3] + said[at..]
  }
}

// The marks that were heard are these, in either case, and may be cut off anywhere.
pub spec fn is_heard_of(heard: [u8], marks: [u8]) -> Bool {
  heard.size <= marks.size and every i, mark in heard { capital(mark) == capital(marks[i]) }
}
