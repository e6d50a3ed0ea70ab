// Reads a reference from text.

import ./reference { Digit, Letter, Pair, Reference, Zone, max_precision, spells, zone_count }

pub type Problem = bad_zone | bad_letter | bad_pair | too_many_pairs

// `offset` counts the bytes before the zone, letter or pair that's wrong or missing.
pub data ParseError { problem: Problem, offset: Int }

pub ParseError is Shown {
  fn text(self) -> Text {
    expected = match @problem {
      :bad_zone => "a zone from 01 to {zone_count}"
      :bad_letter => "a grid letter, which is never I or O"
      :bad_pair => "a pair of digits"
      :too_many_pairs => "no more than {max_precision} pairs of digits"
    }

    "at offset {@offset}, expected {expected}"
  }
}

// Reads a reference, in either case. Spaces are optional, and may go around the zone, each letter
// and each pair.
pub fn parse(text: Str) -> Reference fails ParseError {
  claim never panics
  claim terminates
  claim every written: Reference {
    if spells(text, written) { succeeds and result == written }
  }

  // Text that's cut off is refused if it ends before the second letter or inside a pair.
  // Otherwise it's read as the same reference, with the pairs that got through.
  claim every written: Reference, whole: Text {
    if spells(whole, written) and whole.starts_with(text) {
      if text.size < 5 or text.size % 3 == 1 {
        fails
      } else {
        succeeds and result == written.shortened((text.size - 5) / 3)
      }
    }
  }

  zone_at = skip_spaces(text, 0)
  zone = read_zone(text, zone_at)
  easting_at = skip_spaces(text, zone_at + 2)
  easting_letter = read_letter(text, easting_at)
  northing_at = skip_spaces(text, easting_at + 1)
  northing_letter = read_letter(text, northing_at)
  Reference { zone, easting_letter, northing_letter, pairs: read_pairs(text, northing_at + 1) }
}

// A zone needs both digits, since "7" may be what was heard of "37".
fn read_zone(text: [u8], offset: Size) -> Zone fails ParseError {
  (tens, units) = two_digits(text, offset) else fail ParseError { problem: :bad_zone, offset }
  Zone.of(10 * tens + units) else fail ParseError { problem: :bad_zone, offset }
}

fn read_letter(text: [u8], offset: Size) -> Letter fails ParseError {
  byte = text.get(offset) else fail ParseError { problem: :bad_letter, offset }
  Letter.of(Char(byte.upper_ascii())) else fail ParseError { problem: :bad_letter, offset }
}

// A pair can't be split by a space. If a digit was lost, or the eastings were written first as in
// "123 678", pairing up what's there would name some other place.
fn read_pairs(text: [u8], from: Size) -> List<Pair> fails ParseError {
  var pairs = List<Pair>(), offset = skip_spaces(text, from)
  while offset < text.size {
    (easting, northing) = two_digits(text, offset)
      else fail ParseError { problem: :bad_pair, offset }
    if pairs.size == max_precision { fail ParseError { problem: :too_many_pairs, offset } }
    pairs.push(Pair { easting, northing })
    offset = skip_spaces(text, offset + 2)
  }

  pairs
}

fn two_digits(text: [u8], offset: Size) -> (Digit, Digit)? {
  (try digit_at(text, offset), try digit_at(text, offset + 1))
}

fn digit_at(text: [u8], offset: Int) -> Digit? { Digit.of(Int(try text.get(offset)) - Int('0')) }

const spaces = ascii_set(" \t\r\n")

fn skip_spaces(text: [u8], from: Size) -> Size { text.skip(from, spaces) }
