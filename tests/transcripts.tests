// Compares `parse_words` with a plain model, which lists every way to say each part.

import gridref { ParseProblem, Reference, parse_words }
import random

const units = "zero one two three four five six seven eight nine"
const teens = "ten eleven twelve thirteen fourteen fifteen sixteen seventeen eighteen nineteen"
const tens = "twenty thirty forty fifty sixty seventy eighty ninety"

const nato = "alfa alpha bravo charlie delta echo foxtrot golf hotel juliett juliet kilo lima mike "
  + "november papa quebec romeo sierra tango uniform victor whiskey x-ray yankee zulu"

// Each way to say a part, in lower case and with single spaces, and how that's written.
const numbers: Map<Text, Text> = listed_numbers()
const squares: Map<Text, Text> = listed_squares()

fn listed_numbers() -> Map<Text, Text> {
  var digits: List<(Text, Int)> = [("niner", 9)], ways = Map<Text, Text>()
  for digit, word in units.words().list() { digits.push((word, digit)) }
  for (first, a) in digits {
    for (second, b) in digits { ways["{first} {second}"] = "{a}{b}" }
  }

  for b, word in teens.words().list() { ways[word] = "1{b}" }
  for i, first in tens.words().list() {
    ways[first] = "{i + 2}0"
    for (second, b) in digits {
      if b == 0 { continue }
      ways["{first} {second}"] = "{i + 2}{b}"
      ways["{first}-{second}"] = "{i + 2}{b}"
    }
  }

  ways
}

fn listed_squares() -> Map<Text, Text> {
  var ways = Map<Text, Text>()
  for first in nato.words() {
    for second in nato.words() {
      ways["{first} {second}"] = "{first[..1]}{second[..1]}".upper_ascii()
    }
  }

  ways
}

type Answer = written(Text) | refused(ParseProblem, Int)

fn answer(text: Str) -> Answer {
  named = parse_words(text) catch error { return :refused(error.problem, error.offset) }
  :written("{named}")
}

table problem_at(index: Int) -> ParseProblem {
  0     => :bad_zone
  1     => :bad_letter
  2..=6 => :bad_pair
  else  => :too_many_pairs
}

fn model(text: Str) -> Answer {
  spaced = text.lower_ascii().replace("\t", " ").replace("\r", " ").replace("\n", " ")
  trimmed = spaced.trim_end_chars(" ")
  is_ended = trimmed.ends_with(",") or trimmed.ends_with(".")
  parts = trimmed[..trimmed.size - if is_ended { 1 } else { 0 }].split(',').list()
  if trimmed.is_empty() { return :refused(:bad_zone, text.size) }

  var written = List<Text>(), start = 0
  for i, part in parts {
    said = part.split(' ').filter(word => not word.is_empty()).join(" ")
    wrong: Answer = :refused(problem_at(i), start + part.size - part.trim_start_chars(" ").size)
    marks = (if i == 1 { squares.get(said) } else { numbers.get(said) }) else return wrong
    may_be_cut_off = i >= 2 and i == parts.size - 1 and not is_ended and tens.words().has(said)
    if i > 6 or may_be_cut_off or (i == 0 and (marks == "00" or marks > "96")) { return wrong }
    written.push(marks)
    start += part.size + 1
  }

  if parts.size == 1 { :refused(:bad_letter, text.size) } else { :written(written.join(" ")) }
}

test "any one or two words are read as the model reads them, in each kind of part" {
  vocabulary = "{units} niner {teens} {tens} {nato} oh india oscar".words().list()
  before = each("", "ten, ", "ten, Alfa Alfa, ")
  after = each("", ", Alfa Alfa", ", ten")
  for first in vocabulary {
    var parts: List<Text> = [first]
    for second in vocabulary { parts.append(["{first} {second}", "{first}-{second}"]) }
    for part in parts {
      expect answer(before + part + after) == model(before + part + after)
    }
  }
}

// Says the reference in one of the ways that the ticket allows, with a comma or a full stop after.
fn spoken(named: Reference, edit rng: random.Rng) -> Text {
  gaps = ["", "", " ", "\t", "\r\n", "  "]
  written = "{named}"
  parts = written.words().list()
  var text = ""
  for i, marks in parts {
    ways = (if i == 1 { squares.entry_list() } else { numbers.entry_list() }).filter(
      way => way.value == marks
    )
    said = ways[rng.below(ways.size)].key.replace(" ", gaps[2 + rng.below(4)])
    text.add(gaps[rng.below(6)])
    for byte in said.bytes {
      text.add("{Char(if rng.below(3) == 0 { byte.upper_ascii() } else { byte })}")
    }

    text.add(gaps[rng.below(6)])
    text.add(if i == parts.size - 1 and rng.below(2) == 0 { "." } else { "," })
  }

  text + gaps[rng.below(6)]
}

test "any mix of wording, case and spacing is read" (named: Reference, seed: u32) {
  var rng = random.new(seed)
  expect parse_words(spoken(named, edit rng)) == named
}

test "words that are cut off anywhere never give another place" (named: Reference, seed: u32) {
  var rng = random.new(seed)
  whole = spoken(named, edit rng)
  for size in 0..=whole.size {
    expect answer(whole[..size]) == model(whole[..size])
    found = parse_words(whole[..size]) catch _ { continue }
    expect found == named.shortened(found.precision())
  }
}

test "nor does any way of saying a pair, wherever it's cut" {
  for said, marks in numbers {
    for size in 0..=said.size {
      heard = answer("ten, Alfa Alfa, {said[..size]}")
      if size > 0 and heard is :written(written) { expect written == "10 AA {marks}" }
    }
  }
}

test "damaged words are read or refused as the model says" (named: Reference, seed: u32) {
  var rng = random.new(seed)
  whole = spoken(named, edit rng)
  strays = ["", " ", ",", ".", "-", "r", "ty", "teen", " nine", ", forty", "é", "\u{c}"]
  for at in 0..=whole.size {
    resumes = min(at + rng.below(3), whole.size)
    text = "{whole[..at]}{strays[rng.below(strays.size)]}{whole[resumes..]}"
    expect answer(text) == model(text)
  }
}
