// Says a reference in words, for a caller to read out, and looks up the words that a caller says.

part proofs/vocabulary

import ./reference { Digit, Letter, alphabet, letter_at_index, letter_index }

const digit_words = [
  "zero", "one", "two", "three", "four", "five", "six", "seven", "eight", "niner",
]

const letter_words = [
  "Alfa", "Bravo", "Charlie", "Delta", "Echo", "Foxtrot", "Golf", "Hotel", "Juliett", "Kilo",
  "Lima", "Mike", "November", "Papa", "Quebec", "Romeo", "Sierra", "Tango", "Uniform", "Victor",
  "Whiskey", "X-ray", "Yankee", "Zulu",
]

// These are only read, and never written.
const teen_words = [
  "ten", "eleven", "twelve", "thirteen", "fourteen", "fifteen", "sixteen", "seventeen", "eighteen",
  "nineteen",
]

const tens_words = ["twenty", "thirty", "forty", "fifty", "sixty", "seventy", "eighty", "ninety"]

// Takes either written form. Each of its spaces becomes a comma.
pub fn say(written: Str) -> Text {
  require written.bytes.all(byte => byte == ' ' or byte.is_digit() or alphabet.has(byte))

  claim result == said(written)

  written.split(' ').map(part => part.bytes.map(word_for).join(" ")).join(", ")
}

// What `say` writes, for claims to use.
pub spec fn said(written: [u8]) -> [u8] { written.parts(' ').map(said_part).join(", ") }

pub spec fn said_part(part: [u8]) -> [u8] { part.map(word_of).join(" ") }

pub spec fn word_of(mark: u8) -> [u8] {
  if '0' <= mark <= '9' { return digit_words[mark - '0'] }
  letter = Letter.of(Char(mark)) else return []
  letter_words[letter_index(letter)]
}

fn word_for(mark: u8) -> Str {
  claim result == word_of(mark)

  if Digit.of(Int(mark) - Int('0')) is some(digit) { return digit_words[digit] }
  letter = Letter.of(Char(mark)) else panic("only digits and grid letters are written")
  letter_words[letter_index(letter)]
}

pub fn digit_for(word: [u8]) -> Digit? {
  if word.equals_no_case_ascii("nine") { return 9 }
  try index_of(word, digit_words)
}

// From ten to nineteen.
pub fn teen_for(word: [u8]) -> Int? { 10 + try index_of(word, teen_words) }

// From twenty to ninety.
pub fn tens_for(word: [u8]) -> Int? { 20 + 10 * try index_of(word, tens_words) }

pub fn letter_for(word: [u8]) -> Letter? {
  if word.equals_no_case_ascii("Alpha") { return 'A' }
  if word.equals_no_case_ascii("Juliet") { return 'J' }
  letter_at_index(try index_of(word, letter_words))
}

fn index_of(word: [u8], known: [Str]) -> Int? {
  known.find_where(candidate => word.equals_no_case_ascii(candidate))
}
