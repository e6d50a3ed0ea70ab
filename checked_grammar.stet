// The checked form, for claims to use. It shares no code with the writer or the reader.

import ./grammar { is_space }
import ./reference { Letter, Reference }

pub spec fn marks_of(text: [u8]) -> [u8] { text.filter(byte => not is_space(byte)) }

// Letters are numbered from A as 0, skipping I and O. In ASCII, those are 65, 73 and 79.
spec fn number_of(letter: Letter) -> Int {
  match Int(letter) {
    65..=72 => Int(letter) - 65
    74..=78 => Int(letter) - 66
    else => Int(letter) - 67
  }
}

spec fn capital_numbered(number: Int) -> Int {
  if number < 8 { 65 + number } else if number < 13 { 66 + number } else { 67 + number }
}

spec fn total(named: Reference, pair_count: Int) -> Int {
  2 * (named.zone / 10)
    + named.zone % 10
    + 5 * number_of(named.easting_letter)
    + 7 * number_of(named.northing_letter)
    + named.pairs[..pair_count].sum(pair => 2 * pair.easting + pair.northing)
}

// The capital that follows this many pairs.
pub spec fn check_after(named: Reference, pair_count: Int) -> Int {
  capital_numbered(match pair_count {
    0 => total(named, 0) % 24
    2 | 4 => total(named, pair_count) % 11 + 12
    else => total(named, pair_count) % 11
  })
}

// The written form, byte by byte. In ASCII, 48 is the digit 0.
pub spec fn spells_checked(text: [u8], named: Reference) -> Bool {
  text.size == 6 + 4 * named.pairs.size
    and text[0] == 48 + named.zone / 10
    and text[1] == 48 + named.zone % 10
    and text[2] == ' '
    and text[3] == Int(named.easting_letter)
    and text[4] == Int(named.northing_letter)
    and text[5] == check_after(named, 0)
    and every i, pair in named.pairs {
      text[6 + 4 * i] == ' '
        and text[7 + 4 * i] == 48 + pair.easting
        and text[8 + 4 * i] == 48 + pair.northing
        and text[9 + 4 * i] == check_after(named, i + 1)
    }
}
