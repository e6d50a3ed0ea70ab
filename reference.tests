fn sample() -> Reference {
  pairs: List<Pair> = [
    Pair { easting: 1, northing: 6 },
    Pair { easting: 0, northing: 0 },
    Pair { easting: 3, northing: 9 },
  ]

  Reference { zone: 7, easting_letter: 'K', northing_letter: 'D', pairs }
}

test "a reference is written in groups of two" { expect "{sample()}" == "07 KD 16 00 39" }

test "shortening drops pairs from the end, and never adds any" {
  expect "{sample().shortened(2)}" == "07 KD 16 00"
  expect "{sample().shortened(0)}" == "07 KD"
  expect sample().shortened(5) == sample()
}

test "the letters are the capitals other than I and O" {
  var letters = ""
  for byte in 0..256 {
    if Letter.of(Char(u8(byte))) is some(letter) { letters.push_char(letter) }
  }

  expect letters == "ABCDEFGHJKLMNPQRSTUVWXYZ"
  expect letters.size == letter_count
}

test "letters are numbered from A as 0 to Z as 23, in both directions" {
  for index, letter in "ABCDEFGHJKLMNPQRSTUVWXYZ".char_list() {
    expect letter_index(letter) == index and letter_at_index(index) == letter
  }
}
