// What the readers share: which bytes are spaces, and how a zone, a letter and a pair are spelled.
//
// Each function returns none if what's at `offset` is missing or invalid, and leaves it to the
// reader to say what that means in its form.

import ./reference { Digit, Letter, Pair, Zone }

pub const spaces = ascii_set(" \t\r\n")

// A zone needs both digits, since "7" may be what was heard of "37".
pub fn scan_zone(text: [u8], offset: Size) -> Zone? {
  Zone.of(10 * try scan_digit(text, offset) + try scan_digit(text, offset + 1))
}

// Takes either case.
pub fn scan_letter(text: [u8], offset: Size) -> Letter? {
  byte = try text.get(offset)
  Letter.of(Char(byte.upper_ascii()))
}

pub fn scan_pair(text: [u8], offset: Size) -> Pair? {
  Pair { easting: try scan_digit(text, offset), northing: try scan_digit(text, offset + 1) }
}

fn scan_digit(text: [u8], offset: Int) -> Digit? { Digit.of(Int(try text.get(offset)) - Int('0')) }
