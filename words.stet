// Says a reference in words, for a caller to read out, and looks up the words that a caller says.

import ./reference { Digit, Letter, alphabet, letter_at_index, letter_index }

const digit_words = [
  "zero", "one", "two", "three", "four", "five", "six", "seven", "eight", "niner",
]

const letter_words = [
  "Alfa", "Bravo", "Charlie", "Delta", "Echo", "Foxtrot", "Golf", "Hotel", "Juliett", "Kilo",
  "Lima", "Mike", "November", "Papa", "Quebec", "Romeo", "Sierra", "Tango", "Uniform", "Victor",
  "Whiskey", "X-ray", "Yankee", "Zulu",
]

// These are only read, and never written.
const teen_words = [
  "ten", "eleven", "twelve", "thirteen", "fourteen", "fifteen", "sixteen", "seventeen", "eighteen",
  "nineteen",
]

const tens_words = ["twenty", "thirty", "forty", "fifty", "sixty", "seventy", "eighty", "ninety"]

// Takes either written form. Each of its spaces becomes a comma.
pub fn say(written: Str) -> Text {
  require written.bytes.all(byte => byte == ' ' or byte.is_digit() or alphabet.has(byte))

  claim result == said(written)

  written.split(' ').map(part => part.bytes.map(word_for).join(" ")).join(", ")
}

// What `say` writes, for claims to use.
pub spec fn said(written: [u8]) -> [u8] { written.parts(' ').map(said_part).join(", ") }

pub spec fn said_part(part: [u8]) -> [u8] { part.map(word_of).join(" ") }

pub spec fn word_of(mark: u8) -> [u8] {
  if '0' <= mark <= '9' { return digit_words[mark - '0'] }
  letter = Letter.of(Char(mark)) else return []
  letter_words[letter_index(letter)]
}

fn word_for(mark: u8) -> Str {
  claim result == word_of(mark)

  if Digit.of(Int(mark) - Int('0')) is some(digit) { return digit_words[digit] }
  letter = Letter.of(Char(mark)) else panic("only digits and grid letters are written")
  letter_words[letter_index(letter)]
}

pub fn digit_for(word: [u8]) -> Digit? {
  if word.equals_no_case_ascii("nine") { return 9 }
  try index_of(word, digit_words)
}

// From ten to nineteen.
pub fn teen_for(word: [u8]) -> Int? { 10 + try index_of(word, teen_words) }

// From twenty to ninety.
pub fn tens_for(word: [u8]) -> Int? { 20 + 10 * try index_of(word, tens_words) }

pub fn letter_for(word: [u8]) -> Letter? {
  if word.equals_no_case_ascii("Alpha") { return 'A' }
  if word.equals_no_case_ascii("Juliet") { return 'J' }
  letter_at_index(try index_of(word, letter_words))
}

fn index_of(word: [u8], known: [Str]) -> Int? {
  known.find_where(candidate => word.equals_no_case_ascii(candidate))
}

// A word that's cut off is never another word of the same kind. It may be one of another kind, as
// "six" is of "sixty", but never a number from ten to nineteen.
pub proof fn a_cut_word_keeps_its_meaning(short: [u8], long: [u8]) {
  require short.is_prefix_of(long)

  claim if digit_for(short) is some(a) and digit_for(long) is some(b) { a == b }
  claim if letter_for(short) is some(a) and letter_for(long) is some(b) { a == b }
  claim if teen_for(short) is some(a) and teen_for(long) is some(b) { a == b }
  claim if teen_for(short) is not none { digit_for(long) is none and tens_for(long) is none }
}

pub proof fn no_number_has_a_full_stop(word: [u8]) {
  require word.has('.')

  claim digit_for(word) is none and teen_for(word) is none and tens_for(word) is none
}

// It has no space, comma or full stop.
pub spec fn is_plain_word(word: [u8]) -> Bool {
  word.size > 0 and word.size < 10 and every byte in word { byte >= 'A' or byte == '-' }
}

pub proof fn a_digit_reads_back(digit: Digit) {
  spec word = word_of(u8(48 + digit))

  claim is_plain_word(word) and not word.has('-')
  claim digit_for(word) == digit and tens_for(word) is none
}

pub proof fn a_letter_reads_back(letter: Letter) {
  spec word = word_of(u8(Int(letter)))

  claim is_plain_word(word)
  claim letter_for(word) == letter
}

pub proof fn no_tens_word_has_a_space(word: [u8]) {
  require word.has(' ')

  claim tens_for(word) is none
}
