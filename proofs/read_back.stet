// Why the words that are written for a reference are read as that reference.

part of words_reader

pub proof fn what_is_said_reads_back(text: [u8], written: [u8], named: Reference) {
  require spells(written, named), text == words.said(written)

  claim reads_as(text, named)

  // A plain reference is parts of two marks, and each is said as two words before a comma.
  prove has_parts_of_two(written)

  said_from(text, written, 0)
  said_number(from_part(text, 0), named.zone / 10, named.zone % 10)
  said_from(text, written, 1)
  said_letters(from_part(text, 1), named.easting_letter, named.northing_letter)
  said_from(text, written, 1 + named.pairs.size)
  prove every i, pair in named.pairs { first_pair(from_part(text, 2 + i)) == pair } by {
    said_from(text, written, 2 + i)
    said_number(from_part(text, 2 + i), pair.easting, pair.northing)
  }
}

// It's digits and grid letters, two at a time, with a space between.
spec fn has_parts_of_two(written: [u8]) -> Bool {
  written.size % 3 == 2 and every i, byte in written {
    if i % 3 == 2 { byte == ' ' } else { is_digit_or_grid_letter(byte) }
  }
}

spec fn is_digit_or_grid_letter(byte: u8) -> Bool {
  '0' <= byte <= '9' or ('A' <= byte <= 'Z' and byte is not 'I' | 'O')
}

spec fn two_words(first: u8, second: u8) -> [u8] {
  words.word_of(first) + " " + words.word_of(second)
}

// The text's first part is just the words for these two marks.
spec fn starts_with_part(rest: [u8], first: u8, second: u8) -> Bool {
  rest.cut(',').0 == two_words(first, second)
}

proof fn said_from(text: [u8], written: [u8], index: Int) {
  require has_parts_of_two(written), text == words.said(written), 0 <= 3 * index < written.size
  decreases index

  claim from_part(text, index) == words.said(written[3 * index..])
  claim starts_with_part(from_part(text, index), written[3 * index], written[3 * index + 1])
  claim if 3 * index + 2 == written.size { from_part(text, index + 1).is_empty() }

  spec rest = written[3 * index..]
  said_first(rest)
  if index > 0 {
    said_from(text, written, index - 1)
    said_first(written[3 * index - 3..])
  }
}

proof fn said_first(written: [u8]) {
  require has_parts_of_two(written)

  spec said = words.said(written)

  claim said.size > 0 and not spaces.has(said[0])
  claim starts_with_part(said, written[0], written[1])
  claim if written.size == 2 {
    said.cut(',').1 is none
  } else {
    said.cut(',').1 == some([' '] + words.said(written[3..]))
  }

  spec first = two_words(written[0], written[1])
  mark_has_a_word(written[0])
  mark_has_a_word(written[1])
  prove words.said_part(written[..2]) == first
  prove not first.has(',')
  if written.size > 2 {
    spec later = written[3..].parts(' ').map(words.said_part)
    prove written.parts(' ').map(words.said_part) == [first] + later
    join_first(first, later)
    prove said == first + [','] + ([' '] + words.said(written[3..]))
    cut_join(first, ',', [' '] + words.said(written[3..]))
  }
}

proof fn join_first(first: [u8], later: [[u8]]) {
  require later.size > 0
  decreases later.size

  claim ([first] + later).join(", ") == first + ", " + later.join(", ")

  if later.size > 1 { join_first(first, later[..later.size - 1]) }
}

proof fn mark_has_a_word(mark: u8) {
  require is_digit_or_grid_letter(mark)

  claim words.is_plain_word(words.word_of(mark))
}

proof fn split_words(rest: [u8], first: [u8], second: [u8]) {
  require words.is_plain_word(first), words.is_plain_word(second)
  require rest.cut(',').0 == first + " " + second

  spec part = first + " " + second

  claim first_part(rest) == part
  claim part.find_in(spaces) == first.size
  claim if not first.has('-') { part.find_in(spaces_and_hyphen) == first.size }
  claim part[..first.size] == first and part[first.size..].trim_start_chars(spaces) == second
  claim rest.trim_end_chars(spaces).has(' ')
}

proof fn said_number(rest: [u8], tens: Digit, units: Digit) {
  require starts_with_part(rest, u8(48 + tens), u8(48 + units))

  claim number_in(first_part(rest)) == 10 * tens + units
  claim first_pair(rest) == Pair { easting: tens, northing: units }

  words.a_digit_reads_back(tens)
  words.a_digit_reads_back(units)
  split_words(rest, words.word_of(u8(48 + tens)), words.word_of(u8(48 + units)))
  words.no_tens_word_has_a_space(rest.trim_end_chars(spaces))
}

proof fn said_letters(rest: [u8], easting: Letter, northing: Letter) {
  require starts_with_part(rest, u8(Int(easting)), u8(Int(northing)))

  claim letters_in(first_part(rest)) == (easting, northing)

  words.a_letter_reads_back(easting)
  words.a_letter_reads_back(northing)
  split_words(rest, words.word_of(u8(Int(easting))), words.word_of(u8(Int(northing))))
}
