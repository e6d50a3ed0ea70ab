// A plain model of reading words, which lists every way to say each part. It shares no code or
// constants with the package.

import ./gridref { ParseProblem }

const units = "zero one two three four five six seven eight nine"
const teens = "ten eleven twelve thirteen fourteen fifteen sixteen seventeen eighteen nineteen"
const tens = "twenty thirty forty fifty sixty seventy eighty ninety"

const nato = "alfa alpha bravo charlie delta echo foxtrot golf hotel juliett juliet kilo lima mike "
  + "november papa quebec romeo sierra tango uniform victor whiskey x-ray yankee zulu"

// Every word that's read, and three that a caller might try.
pub const vocabulary = "{units} niner {teens} {tens} {nato} oh india oscar"

// Each way to say a part, in lower case and with single spaces, and how that's written.
pub const numbers: Map<Text, Text> = listed_numbers()
pub const squares: Map<Text, Text> = listed_squares()

fn listed_numbers() -> Map<Text, Text> {
  var digits: List<(Text, Int)> = [("niner", 9)], ways = Map<Text, Text>()
  for digit, word in units.words().list() { digits.push((word, digit)) }
  for (first, a) in digits {
    for (second, b) in digits { ways["{first} {second}"] = "{a}{b}" }
  }

  for b, word in teens.words().list() { ways[word] = "1{b}" }
  for i, first in tens.words().list() {
    ways[first] = "{i + 2}0"
    for (second, b) in digits {
      if b == 0 { continue }
      ways["{first} {second}"] = "{i + 2}{b}"
      ways["{first}-{second}"] = "{i + 2}{b}"
    }
  }

  ways
}

fn listed_squares() -> Map<Text, Text> {
  var ways = Map<Text, Text>()
  for first in nato.words() {
    for second in nato.words() {
      ways["{first} {second}"] = "{first[..1]}{second[..1]}".upper_ascii()
    }
  }

  ways
}

pub type Answer = written(Text) | refused(ParseProblem, Int)

table problem_at(index: Int) -> ParseProblem {
  0     => :bad_zone
  1     => :bad_letter
  2..=6 => :bad_pair
  else  => :too_many_pairs
}

// Says how the words should be read.
pub fn answer(text: Str) -> Answer {
  spaced = text.lower_ascii().replace("\t", " ").replace("\r", " ").replace("\n", " ")
  trimmed = spaced.trim_end_chars(" ")
  is_ended = trimmed.ends_with(",") or trimmed.ends_with(".")
  parts = trimmed[..trimmed.size - if is_ended { 1 } else { 0 }].split(',').list()
  if trimmed.is_empty() { return :refused(:bad_zone, text.size) }

  var written = List<Text>(), start = 0
  for i, part in parts {
    said = part.split(' ').filter(word => not word.is_empty()).join(" ")
    wrong: Answer = :refused(problem_at(i), start + part.size - part.trim_start_chars(" ").size)
    marks = (if i == 1 { squares.get(said) } else { numbers.get(said) }) else return wrong
    may_be_cut_off = i >= 2 and i == parts.size - 1 and not is_ended and tens.words().has(said)
    if i > 6 or may_be_cut_off or (i == 0 and (marks == "00" or marks > "96")) { return wrong }
    written.push(marks)
    start += part.size + 1
  }

  if parts.size == 1 { :refused(:bad_letter, text.size) } else { :written(written.join(" ")) }
}
