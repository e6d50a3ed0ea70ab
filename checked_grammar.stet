// The checked form, for claims to use. It shares no code with the writer or the reader.

part proofs/groups

import ./marks { is_space, marks_of }
import ./plain_grammar
import ./reference { Letter, Reference, is_start_of }

// Letters are numbered from A as 0, skipping I and O. In ASCII, those are 65, 73 and 79.
spec fn number_of(letter: Letter) -> Int {
  match Int(letter) {
    65..=72 => Int(letter) - 65
    74..=78 => Int(letter) - 66
    else => Int(letter) - 67
  }
}

spec fn capital_numbered(number: Int) -> Int {
  if number < 8 { 65 + number } else if number < 13 { 66 + number } else { 67 + number }
}

spec fn total(named: Reference, pair_count: Int) -> Int {
  2 * (named.zone / 10)
    + named.zone % 10
    + 5 * number_of(named.easting_letter)
    + 7 * number_of(named.northing_letter)
    + named.pairs[..pair_count].sum(pair => 2 * pair.easting + pair.northing)
}

// The capital that follows this many pairs.
pub spec fn check_after(named: Reference, pair_count: Int) -> Int {
  capital_numbered(match pair_count {
    0 => total(named, 0) % 24
    2 | 4 => total(named, pair_count) % 11 + 12
    else => total(named, pair_count) % 11
  })
}

// The written form, byte by byte. In ASCII, 48 is the digit 0.
pub spec fn spells_checked(text: [u8], named: Reference) -> Bool {
  text.size == 6 + 4 * named.pairs.size
    and text[0] == 48 + named.zone / 10
    and text[1] == 48 + named.zone % 10
    and text[2] == ' '
    and text[3] == Int(named.easting_letter)
    and text[4] == Int(named.northing_letter)
    and text[5] == check_after(named, 0)
    and every i, pair in named.pairs {
      text[6 + 4 * i] == ' '
        and text[7 + 4 * i] == 48 + pair.easting
        and text[8 + 4 * i] == 48 + pair.northing
        and text[9 + 4 * i] == check_after(named, i + 1)
    }
}

// The marks start with those of the reference's checked form, in either case.
pub spec fn begins_with(marks: [u8], named: Reference) -> Bool {
  marks.size >= 5 + 3 * named.pairs.size
    and has_square(marks, named)
    and capital(marks[4]) == check_after(named, 0)
    and every i in 0..named.pairs.size { has_group(marks, named, i) }
}

spec fn has_square(marks: [u8], named: Reference) -> Bool {
  marks.size >= 4
    and marks[0] == 48 + named.zone / 10
    and marks[1] == 48 + named.zone % 10
    and capital(marks[2]) == Int(named.easting_letter)
    and capital(marks[3]) == Int(named.northing_letter)
}

spec fn has_group(marks: [u8], named: Reference, i: Int) -> Bool {
  0 <= i < named.pairs.size
    and marks.size >= 8 + 3 * i
    and marks[5 + 3 * i] == 48 + named.pairs[i].easting
    and marks[6 + 3 * i] == 48 + named.pairs[i].northing
    and capital(marks[7 + 3 * i]) == check_after(named, i + 1)
}

// After this many groups, the marks go on with their own zone and grid letters, in either case.
pub spec fn starts_again(marks: [u8], group_count: Int) -> Bool {
  at = 5 + 3 * group_count
  0 <= at <= marks.size - 4 and every i in 0..4 { capital(marks[at + i]) == capital(marks[i]) }
}

// The marks start with the reference's checked form, and none of its groups is a fresh start.
pub spec fn bears_out(marks: [u8], named: Reference) -> Bool {
  begins_with(marks, named) and every i in 0..named.pairs.size { not starts_again(marks, i) }
}

// A small letter is 32 after its capital.
pub spec fn capital(byte: u8) -> Int {
  if 97 <= byte <= 122 { byte - 32 } else { byte }
}

// The offset is that of this mark, counting from 0, or the text's end if there's no such mark.
pub spec fn points_at(offset: Int, text: [u8], mark: Int) -> Bool {
  if mark >= marks_of(text).size { return offset == text.size }
  0 <= offset < text.size and not is_space(text[offset]) and marks_of(text[..offset]).size == mark
}

pub spec fn is_digit_at(marks: [u8], at: Int) -> Bool {
  0 <= at < marks.size and 48 <= marks[at] <= 57
}

pub spec fn is_letter_at(marks: [u8], at: Int) -> Bool {
  0 <= at < marks.size and 65 <= capital(marks[at]) <= 90 and capital(marks[at]) is not 73 | 79
}

pub spec fn has_zone(marks: [u8]) -> Bool {
  is_digit_at(marks, 0)
    and is_digit_at(marks, 1)
    and 1 <= 10 * (marks[0] - 48) + marks[1] - 48 <= 96
}
