// Says a reference in words, for a caller to read out.

import ./reference { Digit, Letter, alphabet, letter_index }

const digit_words = [
  "zero", "one", "two", "three", "four", "five", "six", "seven", "eight", "niner",
]

const letter_words = [
  "Alfa", "Bravo", "Charlie", "Delta", "Echo", "Foxtrot", "Golf", "Hotel", "Juliett", "Kilo",
  "Lima", "Mike", "November", "Papa", "Quebec", "Romeo", "Sierra", "Tango", "Uniform", "Victor",
  "Whiskey", "X-ray", "Yankee", "Zulu",
]

// Takes either written form. Each of its spaces becomes a comma.
pub fn say(written: Str) -> Text {
  require written.bytes.all(byte => byte == ' ' or byte.is_digit() or alphabet.has(byte))

  written.split(' ').map(part => part.bytes.map(word_for).join(" ")).join(", ")
}

fn word_for(mark: u8) -> Str {
  if Digit.of(Int(mark) - Int('0')) is some(digit) { return digit_words[digit] }
  letter = Letter.of(Char(mark)) else panic("only digits and grid letters are written")
  letter_words[letter_index(letter)]
}
