// Why each kind of slip is caught, as a fresh start is.

part of slips

spec fn is_call_of(said: [u8], named: Reference) -> Bool {
  begins_with(said, named) and said.size == 5 + 3 * named.pairs.size
}

spec fn is_same_square(a: Reference, b: Reference) -> Bool {
  a.zone == b.zone
    and a.easting_letter == b.easting_letter
    and a.northing_letter == b.northing_letter
}

pub proof fn a_slip_only_shortens(
  said: [u8],
  named: Reference,
  slip: Slip,
  heard: [u8],
  found: Reference,
) {
  require is_call_of(said, named), can_happen(slip, said)
  require is_heard_of(heard, slipped(said, slip)), begins_with(heard, found)

  claim is_start_of(found, named)

  prove begins_with(slipped(said, slip), found)

  match slip {
    :wrong(at, bytes) => wrong_mark(said, named, at, bytes, slipped(said, slip), found)
    :swapped(at) => swapped_digits(said, named, at, slipped(said, slip), found)
    :lost(at, count) => lost_marks(said, named, at, count, slipped(said, slip), found)
    :repeated(at) => repeated_group(said, named, at, slipped(said, slip), found)
  }
}

// Which marks are digits and which are letters, and from which half of the alphabet. M is 77.
proof fn digits_and_letters(marks: [u8], named: Reference) {
  require begins_with(marks, named)

  claim every i in 0..5 + 3 * named.pairs.size {
    if i < 2 or (i >= 5 and i % 3 != 1) {
      is_digit_at(marks, i)
    } else {
      is_letter_at(marks, i) and (i < 5 or (capital(marks[i]) < 77) == (i % 6 == 1))
    }
  }
}

// Two calls that agree up to some mark agree on the parts before it.
proof fn same_before(said: [u8], named: Reference, heard: [u8], found: Reference, at: Int) {
  require is_call_of(said, named), begins_with(heard, found), 0 <= at <= said.size
  require every i in 0..min(at, heard.size) { heard[i] == said[i] }

  claim if at >= 4 { is_same_square(found, named) }
  claim every i in 0..found.pairs.size {
    if 7 + 3 * i <= at { i < named.pairs.size and found.pairs[i] == named.pairs[i] }
  }
}

// One wrong mark changes the total by no multiple of 24, or in a group, of 11.
proof fn wrong_mark(
  said: [u8],
  named: Reference,
  at: Int,
  bytes: [u8],
  heard: [u8],
  found: Reference,
) {
  require is_call_of(said, named), can_happen(:wrong(at, bytes), said)
  require heard == slipped(said, :wrong(at, bytes)), begins_with(heard, found)

  claim is_start_of(found, named)

  digits_and_letters(heard, found)
  same_before(said, named, heard, found, at)
}

// Swapping two digits changes the total by their difference, which is at most 9.
proof fn swapped_digits(said: [u8], named: Reference, at: Int, heard: [u8], found: Reference) {
  require is_call_of(said, named), can_happen(:swapped(at), said)
  require heard == slipped(said, :swapped(at)), begins_with(heard, found)

  claim is_start_of(found, named)

  same_before(said, named, heard, found, at)
}

// Losing three marks brings a check letter from the wrong half of the alphabet into the next group.
// Losing one, two, four or five mixes up digits and letters.
proof fn lost_marks(
  said: [u8],
  named: Reference,
  at: Int,
  count: Int,
  heard: [u8],
  found: Reference,
) {
  require is_call_of(said, named), can_happen(:lost(at, count), said)
  require heard == slipped(said, :lost(at, count)), begins_with(heard, found)

  claim is_start_of(found, named)

  digits_and_letters(said, named)
  digits_and_letters(heard, found)
  same_before(said, named, heard, found, at)
}

// The second time, its check letter is from the wrong half of the alphabet.
proof fn repeated_group(said: [u8], named: Reference, at: Int, heard: [u8], found: Reference) {
  require is_call_of(said, named), can_happen(:repeated(at), said)
  require heard == slipped(said, :repeated(at)), begins_with(heard, found)

  claim is_start_of(found, named)

  digits_and_letters(said, named)
  digits_and_letters(heard, found)
  same_before(said, named, heard, found, at + 3)
}

// Where a group is due, the reader sees the fresh start. Anywhere else, it puts a digit in place of
// a letter.
pub proof fn a_fresh_start_only_shortens(
  said: [u8],
  named: Reference,
  at: Int,
  heard: [u8],
  found: Reference,
) {
  require is_call_of(said, named), 1 <= at <= said.size, at + 4 <= heard.size
  require is_heard_of(heard[..at + 4], said[..at] + said[..4]), bears_out(heard, found)

  claim is_start_of(found, named)

  digits_and_letters(heard, found)
  prove at >= 5
  prove if at % 3 == 2 { checked_grammar.starts_again(heard, (at - 5) / 3) }

  // So nothing is read from beyond the break.
  prove 5 + 3 * found.pairs.size <= at
}
