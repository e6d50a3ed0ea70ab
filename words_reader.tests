import random
import ./gridref { checked_words, parse_words, plain_words }
import ./refusals { refusal_by }
import ./words_model { Answer, numbers, squares }

fn heard(text: Str) -> Text { "{parse_words(text)}" }

test heard {
  "one four, Bravo Foxtrot, four niner, seven five"            => "14 BF 49 75"
  "fourteen, bravo foxtrot, forty nine, seventy-five"          => "14 BF 49 75"
  "zero seven,X-RAY  JULIET , zero nine,"                      => "07 XJ 09"
  "ninety, Alpha Zulu"                                         => "90 AZ"
  "ten, Alfa Alfa, eleven, nineteen"                           => "10 AA 11 19"
  "ninety-six, Zulu Zulu, ninety-niner, nine niner, zero zero" => "96 ZZ 99 99 00"
  " \tone\r\nfour\n,\tBravo \t Foxtrot,forty\nnine \n. \r\n"   => "14 BF 49"
}

test "five pairs are read, with a comma, a full stop or neither at the end" {
  call = "Fourteen, Bravo Foxtrot, forty niner, seven five, eighty, twenty three, seventy four"
  expect heard(call + each(".", ",", "", " , ", " . ")) == "14 BF 49 75 80 23 74"
}

test "the words that are written are read back" (named: Reference) {
  expect parse_words(plain_words(named)) == named
}

test "the words of the checked form are refused" (named: Reference) {
  expect parse_words(checked_words(named)) fails WordsError { problem: :bad_letter, .. }
}

test "a zone is from 01 to 96, in words" {
  zone = each("seven", "ninety seven", "14", "zero zero", "oh seven", "fourteen.", "one-four", "")
  expect refusal_by(parse_words, "{zone}, Kilo Delta") == (:bad_zone, 0)
  expect refusal_by(parse_words, each("", "14, Bravo Foxtrot", "fourteen Bravo Foxtrot"))
    == (:bad_zone, 0)
  expect refusal_by(parse_words, " \t seven, Kilo Delta") == (:bad_zone, 3)
}

test "the grid letters are two of the words for letters" {
  letters = each(
    "Bravo Oscar",
    "India Bravo",
    "Bravo",
    "B F",
    "BravoFoxtrot",
    "Bravo-Foxtrot",
    "Bravo, Foxtrot",
    "X ray Bravo",
    "Bravo Foxtrot Yankee, four niner Juliett",
    "Bravo Foxtrot forty nine",
  )

  expect refusal_by(parse_words, "{each("fourteen", "one four")}, {letters}") == (:bad_letter, 10)
}

test "a part that's missing is refused at the text's end" {
  text = each("fourteen", "fourteen,", "fourteen.", "fourteen , \n", "fourteen . ", "forty")
  expect refusal_by(parse_words, text) == (:bad_letter, text.size)
  expect refusal_by(parse_words, "  ") == (:bad_zone, 2)
}

test "a pair is two digits, or a number from ten to ninety nine" {
  pair = each(
    "four",
    "oh five",
    "four-nine",
    "forty nine seventy five",
    "49",
    "forty 9",
    "fortynine",
    "forty zero",
    "forty-zero",
    "forty ten",
    "ten four",
    "four forty",
    "four nine seven",
    "forty-",
    "forty -nine",
    "forty- nine",
    "forty--nine",
    "-nine",
    "one hundred",
    "four niner Juliett",
  )

  expect refusal_by(parse_words, "fourteen, Bravo Foxtrot, {pair}{each("", ".", ", ten")}")
    == (:bad_pair, 25)
}

test "words that start again are refused at their repeated letters" {
  expect refusal_by(parse_words, "fourteen, Bravo Foxtrot, fourteen, Bravo Foxtrot")
    == (:bad_pair, 35)
}

test "anything after a fifth pair and its comma is refused as too many pairs" {
  five = "ten, Alfa Alfa, eleven, twelve, thirteen, fifteen, sixteen"
  expect refusal_by(parse_words, "{five}, {each("seventeen", "forty", "over", ",", ".")}")
    == (:too_many_pairs, 60)
  expect refusal_by(parse_words, "{five}{each(" seventeen", ". seventeen", "..")}")
    == (:bad_pair, 51)
}

test "a full stop that doesn't end the text makes its part wrong" {
  expect refusal_by(
    parse_words,
    "fourteen, Bravo Foxtrot{each(". ten", "., ten", ".,", "..", ". .")}",
  ) == (:bad_letter, 10)
  expect refusal_by(
    parse_words,
    "fourteen, Bravo Foxtrot, {each("forty. nine", ".ten", "ten., ten")}",
  ) == (:bad_pair, 25)
}

test "an empty part is refused at the comma or full stop that ends it" {
  expect refusal_by(parse_words, each(",", ".", ", fourteen, Bravo Foxtrot")) == (:bad_zone, 0)
  expect refusal_by(parse_words, "fourteen, {each(",", ".", ", Bravo Foxtrot")}")
    == (:bad_letter, 10)
  expect refusal_by(parse_words, "fourteen, Bravo Foxtrot, {each(",", ".", ", ten")}")
    == (:bad_pair, 25)
}

test "only spaces, tabs and line ends are spaces" {
  other = each("\u{0}", "\u{b}", "\u{c}", "\u{a0}", "\u{2011}", ";")
  expect refusal_by(parse_words, "{other}fourteen, Bravo Foxtrot") == (:bad_zone, 0)
  expect refusal_by(parse_words, "forty{other}nine, Bravo Foxtrot") == (:bad_zone, 0)
  expect refusal_by(parse_words, "fourteen, Bravo{other}Foxtrot") == (:bad_letter, 10)
  expect refusal_by(parse_words, "fourteen, Bravo Foxtrot, ten{other}") == (:bad_pair, 25)
}

test "a last pair that may have lost its units needs a comma or a full stop" {
  tens = each(2..=9)
  word = "twenty thirty forty fifty sixty seventy eighty ninety".words().list()[tens - 2]
  call = "fourteen, Bravo Foxtrot, {word}"
  expect refusal_by(parse_words, call + each("", " ", "\r\n")) == (:bad_pair, 25)
  expect heard(call + each(",", ".", " . ")) == "14 BF {tens}0"
}

test "a last pair that can't go on needs no comma or full stop" {
  expect heard("fourteen, Bravo Foxtrot, ten") == "14 BF 10"
  expect heard("fourteen, Bravo Foxtrot, four zero") == "14 BF 40"
}

// The tests below compare the reader with its plain model.

fn answer(text: Str) -> Answer {
  named = parse_words(text) catch error { return :refused(error.problem, error.offset) }
  :written("{named}")
}

test "any one or two words are read as the model reads them, in each kind of part" {
  vocabulary = words_model.vocabulary.words().list()
  before = each("", "ten, ", "ten, Alfa Alfa, ")
  after = each("", ", Alfa Alfa", ", ten")
  for first in vocabulary {
    var parts: List<Text> = [first]
    for second in vocabulary { parts.append(["{first} {second}", "{first}-{second}"]) }
    for part in parts {
      expect answer(before + part + after) == words_model.answer(before + part + after)
    }
  }
}

// Says the reference in any wording, case and spacing, with a comma or a full stop after.
fn spoken(named: Reference, edit rng: random.Rng) -> Text {
  gaps = ["", "", " ", "\t", "\r\n", "  "]
  written = "{named}"
  parts = written.words().list()
  var text = ""
  for i, marks in parts {
    ways = (if i == 1 { squares.entry_list() } else { numbers.entry_list() }).filter(
      way => way.value == marks
    )
    said = ways[rng.below(ways.size)].key.replace(" ", gaps[2 + rng.below(4)])
    text.add(gaps[rng.below(6)])
    for byte in said.bytes {
      text.add("{Char(if rng.below(3) == 0 { byte.upper_ascii() } else { byte })}")
    }

    text.add(gaps[rng.below(6)])
    text.add(if i == parts.size - 1 and rng.below(2) == 0 { "." } else { "," })
  }

  text + gaps[rng.below(6)]
}

test "any mix of wording, case and spacing is read" (named: Reference, seed: u32) {
  var rng = random.new(seed)
  expect parse_words(spoken(named, edit rng)) == named
}

test "words that are cut off anywhere never give another place" (named: Reference, seed: u32) {
  var rng = random.new(seed)
  whole = spoken(named, edit rng)
  for size in 0..=whole.size {
    expect answer(whole[..size]) == words_model.answer(whole[..size])
    found = parse_words(whole[..size]) catch _ { continue }
    expect found == named.shortened(found.precision())
  }
}

test "no way of saying a pair gives another pair, wherever it's cut" {
  for said, marks in numbers {
    for size in 0..=said.size {
      heard = answer("ten, Alfa Alfa, {said[..size]}")
      if size > 0 and heard is :written(written) { expect written == "10 AA {marks}" }
    }
  }
}

test "damaged words are read or refused as the model says" (named: Reference, seed: u32) {
  var rng = random.new(seed)
  whole = spoken(named, edit rng)
  strays = ["", " ", ",", ".", "-", "r", "ty", "teen", " nine", ", forty", "é", "\u{c}"]
  for at in 0..=whole.size {
    resumes = min(at + rng.below(3), whole.size)
    text = "{whole[..at]}{strays[rng.below(strays.size)]}{whole[resumes..]}"
    expect answer(text) == words_model.answer(text)
  }
}
