// Why no word is mistaken for another, whether it's whole or cut off.

part of words

// A word that's cut off is never another word of the same kind. It may be one of another kind, as
// "six" is of "sixty", but never a number from ten to nineteen.
pub proof fn a_cut_word_keeps_its_meaning(short: [u8], long: [u8]) {
  require short.is_prefix_of(long)

  claim if digit_for(short) is some(a) and digit_for(long) is some(b) { a == b }
  claim if letter_for(short) is some(a) and letter_for(long) is some(b) { a == b }
  claim if teen_for(short) is some(a) and teen_for(long) is some(b) { a == b }
  claim if teen_for(short) is not none { digit_for(long) is none and tens_for(long) is none }
}

pub proof fn no_number_has_a_full_stop(word: [u8]) {
  require word.has('.')

  claim digit_for(word) is none and teen_for(word) is none and tens_for(word) is none
}

// It has no space, comma or full stop.
pub spec fn is_plain_word(word: [u8]) -> Bool {
  word.size > 0 and word.size < 10 and every byte in word { byte >= 'A' or byte == '-' }
}

pub proof fn a_digit_reads_back(digit: Digit) {
  spec word = word_of(u8(48 + digit))

  claim is_plain_word(word) and not word.has('-')
  claim digit_for(word) == digit and tens_for(word) is none
}

pub proof fn a_letter_reads_back(letter: Letter) {
  spec word = word_of(u8(Int(letter)))

  claim is_plain_word(word)
  claim letter_for(word) == letter
}

pub proof fn no_tens_word_has_a_space(word: [u8]) {
  require word.has(' ')

  claim tens_for(word) is none
}
