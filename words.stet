// Says a reference in words, for a caller to read out, and looks up the words that a caller says.

import ./reference { Digit, Letter, alphabet, letter_index }

const digit_words = [
  "zero", "one", "two", "three", "four", "five", "six", "seven", "eight", "niner",
]

const letter_words = [
  "Alfa", "Bravo", "Charlie", "Delta", "Echo", "Foxtrot", "Golf", "Hotel", "Juliett", "Kilo",
  "Lima", "Mike", "November", "Papa", "Quebec", "Romeo", "Sierra", "Tango", "Uniform", "Victor",
  "Whiskey", "X-ray", "Yankee", "Zulu",
]

// These are only read, and never written.
const teen_words = [
  "ten", "eleven", "twelve", "thirteen", "fourteen", "fifteen", "sixteen", "seventeen", "eighteen",
  "nineteen",
]

const tens_words = ["twenty", "thirty", "forty", "fifty", "sixty", "seventy", "eighty", "ninety"]

// Takes either written form. Each of its spaces becomes a comma.
pub fn say(written: Str) -> Text {
  require written.bytes.all(byte => byte == ' ' or byte.is_digit() or alphabet.has(byte))

  written.split(' ').map(part => part.bytes.map(word_for).join(" ")).join(", ")
}

fn word_for(mark: u8) -> Str {
  if Digit.of(Int(mark) - Int('0')) is some(digit) { return digit_words[digit] }
  letter = Letter.of(Char(mark)) else panic("only digits and grid letters are written")
  letter_words[letter_index(letter)]
}

pub fn digit_for(word: [u8]) -> Digit? {
  if word.equals_no_case_ascii("nine") { return 9 }
  try position_of(word, digit_words)
}

// From ten to nineteen.
pub fn teen_for(word: [u8]) -> Int? { 10 + try position_of(word, teen_words) }

// From twenty to ninety.
pub fn tens_for(word: [u8]) -> Int? { 20 + 10 * try position_of(word, tens_words) }

pub fn letter_for(word: [u8]) -> Letter? {
  if word.equals_no_case_ascii("Alpha") { return 'A' }
  if word.equals_no_case_ascii("Juliet") { return 'J' }
  Char(alphabet[try position_of(word, letter_words)])
}

fn position_of(word: [u8], known: [Str]) -> Int? {
  known.find_where(candidate => word.equals_no_case_ascii(candidate))
}
