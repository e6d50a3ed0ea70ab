// What happens to the parts of a call when the line drops.

part of words_reader

pub proof fn a_beginning_reads_as_less(
  whole: [u8],
  heard: [u8],
  named: Reference,
  short: Reference,
) {
  require heard.is_prefix_of(whole), reads_as(whole, named), reads_as(heard, short)

  claim is_start_of(short, named)

  cut_parts(whole, heard, 0)
  cut_parts(whole, heard, 1)
  cut_first_part(from_part(whole, 0), from_part(heard, 0))
  cut_first_part(from_part(whole, 1), from_part(heard, 1))
  cut_letters(first_part(from_part(whole, 1)), first_part(from_part(heard, 1)))
  cut_parts(whole, heard, 2 + named.pairs.size)
  prove short.pairs.size <= named.pairs.size
  prove every i, pair in short.pairs { pair == named.pairs[i] } by {
    cut_parts(whole, heard, 2 + i)
    cut_pair(from_part(whole, 2 + i), from_part(heard, 2 + i))
  }
}

proof fn cut_parts(whole: [u8], heard: [u8], index: Int) {
  require heard.is_prefix_of(whole), index >= 0
  decreases index

  claim from_part(heard, index).is_prefix_of(from_part(whole, index))

  if index > 0 { cut_parts(whole, heard, index - 1) }
}

// A part that's cut off is what's left of the text, spaces aside, unless a full stop ended it. Then
// the whole part had a full stop inside it.
proof fn cut_first_part(whole: [u8], heard: [u8]) {
  require heard.is_prefix_of(whole)

  claim first_part(heard).is_prefix_of(first_part(whole))
  claim first_part(heard) == first_part(whole)
    or (not heard.has(',')
      and (first_part(heard) == heard.trim_end_chars(spaces) or first_part(whole).has('.')))
}

proof fn cut_letters(whole: [u8], heard: [u8]) {
  require heard.is_prefix_of(whole)

  claim if letters_in(heard) is some(a) and letters_in(whole) is some(b) { a == b }

  if heard.find_in(spaces) is some(gap) {
    words.a_cut_word_keeps_its_meaning(
      heard[gap..].trim_start_chars(spaces),
      whole[gap..].trim_start_chars(spaces),
    )
  }
}

proof fn cut_pair(whole: [u8], heard: [u8]) {
  require heard.is_prefix_of(whole)

  claim if first_pair(heard) is some(a) and first_pair(whole) is some(b) { a == b }

  cut_first_part(whole, heard)
  cut_number(first_part(whole), first_part(heard))
  if first_part(whole).has('.') { a_full_stop_spoils_a_number(first_part(whole)) }
}

// Only a bare "twenty" to "ninety" can be the beginning of some other number.
proof fn cut_number(whole: [u8], heard: [u8]) {
  require heard.is_prefix_of(whole)

  claim if number_in(heard) is some(a) and number_in(whole) is some(b) {
    a == b or tens_for(heard) is not none
  }

  if heard.find_in(spaces_and_hyphen) is some(gap) {
    words.a_cut_word_keeps_its_meaning(
      heard[gap..].trim_start_chars(spaces),
      whole[gap..].trim_start_chars(spaces),
    )
    words.a_cut_word_keeps_its_meaning(heard[gap + 1..], whole[gap + 1..])
  } else if whole.find_in(spaces_and_hyphen) is some(gap) {
    words.a_cut_word_keeps_its_meaning(heard, whole[..gap])
  } else {
    words.a_cut_word_keeps_its_meaning(heard, whole)
  }
}

proof fn a_full_stop_spoils_a_number(part: [u8]) {
  require part.has('.')

  claim number_in(part) is none

  if part.find_in(spaces_and_hyphen) is some(gap) {
    if not part[..gap].has('.') {
      words.no_number_has_a_full_stop(part[gap + 1..])
      words.no_number_has_a_full_stop(part[gap..].trim_start_chars(spaces))
    }
  }
}
