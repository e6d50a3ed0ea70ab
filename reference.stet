// A grid reference, and how it's written.

pub const zone_count = 96
pub const letter_count = 24
pub const max_precision = 5

pub type Zone = Int where 1 <= it <= zone_count

// I and O are left out, since they're mistaken for 1 and 0.
pub type Letter = Char where 'A' <= it <= 'Z' and it != 'I' and it != 'O'

pub const alphabet = "ABCDEFGHJKLMNPQRSTUVWXYZ"

// Numbers the letters from A as 0 to Z as 23.
pub fn letter_index(letter: Letter) -> Int {
  skipped = if letter > 'O' { 2 } else if letter > 'I' { 1 } else { 0 }
  Int(letter) - Int('A') - skipped
}

// The inverse of `letter_index`.
pub fn letter_at_index(index: Int) -> Letter {
  require 0 <= index < letter_count

  claim letter_index(result) == index

  Char(alphabet[index])
}

pub type Digit = Int where 0 <= it <= 9

// The number of digit pairs. With none a cell is about 100 km across, and with five about 1 m.
pub type Precision = Int where 0 <= it <= max_precision

// Picks one of the 10 by 10 smaller cells inside a cell.
pub data Pair { easting: Digit, northing: Digit }

// Names one cell of the grid. The letters pick a square of the zone, and each pair narrows it down.
pub data Reference {
  zone: Zone,
  easting_letter: Letter,
  northing_letter: Letter,
  pairs: List<Pair>,
} where pairs.size <= max_precision

pub fn Reference.precision(self) -> Precision { @pairs.size }

// Returns the reference of the larger cell around this one that has at most `precision` pairs.
pub fn Reference.shortened(self, precision: Precision) -> Reference {
  claim result.zone == @zone
  claim result.easting_letter == @easting_letter and result.northing_letter == @northing_letter
  claim result.pairs == @pairs[..min(precision, @pairs.size)]

  Reference { ..self, pairs: @pairs.first_items(precision) }
}

// It's the same reference, whole or shortened.
pub spec fn is_start_of(short: Reference, long: Reference) -> Bool {
  short.zone == long.zone
    and short.easting_letter == long.easting_letter
    and short.northing_letter == long.northing_letter
    and short.pairs.is_prefix_of(long.pairs)
}

// Writes the reference in groups of two characters, as in "07 KD 16 27 38".
pub Reference is Shown {
  fn text(self) -> Text { format(self) }
}

pub fn format(reference: Reference) -> Text {
  claim spells(result, reference)

  var text = ""
  text.push(digit_byte(reference.zone / 10))
  text.push(digit_byte(reference.zone % 10))
  text.push(' ')
  push_letter(edit text, reference.easting_letter)
  push_letter(edit text, reference.northing_letter)
  for pair in reference.pairs { push_pair(edit text, pair) }
  text
}

pub fn push_letter(edit text: Text, letter: Letter) { text.push(u8(Int(letter))) }

// Writes the space before the pair too.
pub fn push_pair(edit text: Text, pair: Pair) {
  text.push(' ')
  text.push(digit_byte(pair.easting))
  text.push(digit_byte(pair.northing))
}

fn digit_byte(digit: Digit) -> u8 { '0' + u8(digit) }

// The written form, byte by byte. In ASCII, 48 is the digit 0.
pub spec fn spells(text: [u8], reference: Reference) -> Bool {
  text.size == 5 + 3 * reference.pairs.size
    and text[0] == 48 + reference.zone / 10
    and text[1] == 48 + reference.zone % 10
    and text[2] == ' '
    and text[3] == Int(reference.easting_letter)
    and text[4] == Int(reference.northing_letter)
    and every i, pair in reference.pairs {
      text[5 + 3 * i] == ' '
        and text[6 + 3 * i] == 48 + pair.easting
        and text[7 + 3 * i] == 48 + pair.northing
    }
}
