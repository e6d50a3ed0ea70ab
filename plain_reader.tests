import ./refusals { ParseProblem, refusal_by }

test "a reference is read as its zone, letters and digits" {
  pairs: List<Pair> = [Pair { easting: 1, northing: 6 }, Pair { easting: 0, northing: 9 }]
  expected = Reference { zone: 7, easting_letter: 'K', northing_letter: 'D', pairs }
  expect read_plain("07 KD 16 09") == expected
}

test "case and spacing don't matter in plain text" {
  text = each("07KD1609", "07 kd 16 09", "  07 K d\t16  09\r\n")
  expect "{read_plain(text)}" == "07 KD 16 09"
}

test "plain text that's written is read back" (written: Reference) {
  expect read_plain("{written}") == written
}

test "a plain zone is two digits, from 01 to 96" {
  expect refusal_by(read_plain, each("", "0", "7 KD", "0 7 KD", "00 KD", "97 KD", "-7 KD", "KD"))
    == (:bad_zone, 0)
  expect refusal_by(read_plain, each("01 AA", "96 ZZ")) is none
}

test "plain text needs both grid letters, and neither is I or O" {
  letter = each("I", "O", "i", "o", "1", "@", "[", "é", "")
  expect refusal_by(read_plain, "07 {letter}") == (:bad_letter, 3)
  expect refusal_by(read_plain, "07 K{letter}") == (:bad_letter, 4)
}

test "digits that aren't in pairs are refused" {
  expect refusal_by(read_plain, "07 KD 16 2") == (:bad_pair, 9)
  expect refusal_by(read_plain, "07 KD 16 2 3 49") == (:bad_pair, 9)
  expect refusal_by(read_plain, "07 KD 123 678") == (:bad_pair, 8)
  expect refusal_by(read_plain, each("07 KD 1O", "07 KD /1", "07 KD 1:", "07 KD x"))
    == (:bad_pair, 6)
}

// README.md warns of this.
test "digits in groups of four are read as pairs, and not as eastings and then northings" {
  expect "{read_plain("14 BF 4782 9503")}" == "14 BF 47 82 95 03"
}

// README.md warns of this too.
test "ordinary text can be a plain reference" {
  expect "{read_plain("10 km")}" == "10 KM"
  expect "{read_plain("14th 10 30")}" == "14 TH 10 30"
}

test "a plain call that starts again is refused at its repeated letters" {
  expect refusal_by(read_plain, "14 BF 49 14 BF 49") == (:bad_pair, 12)
}

test "a sixth pair is refused" {
  expect refusal_by(read_plain, "07 KD 11 22 33 44 55") is none
  expect refusal_by(read_plain, "07 KD 11 22 33 44 55 66") == (:too_many_pairs, 21)
}

test "after the fifth pair, a refusal doesn't ask for another" {
  expect refusal_by(read_plain, "07 KD 11 22 33 44 55.") == (:too_many_pairs, 20)
  expect refusal_by(read_plain, "07 KD 11 22 33 44 55 {each("6", "6 6", "over")}")
    == (:too_many_pairs, 21)
}

test "nothing but spaces is ever skipped" (written: Reference, at: u8, stray: Char) {
  var text = "{written}"
  text.insert(Int(at) % (text.size + 1), "{stray}")
  parsed = read_plain(text) catch _ { return }
  expect stray.is_space() and parsed == written
}

// What comes before a zone, a letter or a pair, and whether that's in lower case.
data Style { gap: [Gap; 2], is_lower: Bool }

table Gap  | text: Str {
  nothing  | ""
  space    | " "
  tab      | "\t"
  line_end | "\r\n"
}

// Splits a reference into its zone, each letter and each pair, each with spaces before it.
fn respelled(named: Reference, styles: [Style; 8]) -> List<Text> {
  written = "{named}"
  var parts: List<Text> = [written[..2], written[3..4], written[4..5]]
  for pair in written[5..].words() { parts.push(pair) }
  List.filled_by(parts.size, i => {
    Style { gap, is_lower } = styles[i]
    "{gap[0].text}{gap[1].text}" + if is_lower { parts[i].lower_ascii() } else { parts[i] }
  })
}

test "plain text is read in any mix of case and spacing" (
  named: Reference,
  styles: [Style; 8],
  end: Gap,
) {
  expect read_plain(respelled(named, styles).join("") + end.text) == named
}

test "a refusal points at the part that's wrong, however the text is spaced" (
  named: Reference,
  styles: [Style; 8],
) {
  parts = respelled(named, styles)
  for i, part in parts {
    var damaged = copy parts
    damaged[i] = "{part[..part.size - 1]}?"
    problem: ParseProblem = match i {
      0 => :bad_zone
      1 | 2 => :bad_letter
      else => :bad_pair
    }

    offset = parts[..=i].join("").size - part.trim().size
    expect refusal_by(read_plain, damaged.join("")) == (problem, offset)
  }
}

// Returns text that gives a refusal what it asks for.
table remedy(problem: ParseProblem) -> Str {
  :bad_zone       => "37"
  :bad_letter     => "K"
  :bad_pair       => "16"
  :too_many_pairs => ""
}

test "giving a refusal what it asks for always gets past it" (
  named: Reference,
  styles: [Style; 8],
  stray: Char,
) {
  parts = respelled(named, styles)
  for count in 0..=parts.size {
    for ending in ["", "{stray}", " {stray}", "6", " 66", " 6{stray}"] {
      text = parts[..count].join("") + ending
      (problem, offset) = refusal_by(read_plain, text) else continue
      mended = text[..offset] + remedy(problem)
      if refusal_by(read_plain, mended) is some((_, next_offset)) {
        expect next_offset == mended.size > offset
      }
    }
  }
}

test "only spaces, tabs and line ends separate the parts of plain text" {
  separator = each("-", ",", ".", "/", "\u{0}", "\u{b}", "\u{c}", "\u{a0}", "\u{2003}")
  expect refusal_by(read_plain, "07{separator}KD") == (:bad_letter, 2)
  expect refusal_by(read_plain, "07 KD 16{separator}27") == (:bad_pair, 8)
}

test "a reference that's cut off keeps its whole pairs, or is refused" {
  heard = "37 KD 16 27 38 49 50".first_bytes(each(0..=20))
  match heard.size {
    0 | 1 => expect read_plain(heard) fails ParseError { problem: :bad_zone, .. }
    2..=4 => expect read_plain(heard) fails ParseError { problem: :bad_letter, .. }
    7 | 10 | 13 | 16 | 19 => expect read_plain(heard) fails ParseError { problem: :bad_pair, .. }
    else => expect "{read_plain(heard)}" == heard.trim()
  }
}
