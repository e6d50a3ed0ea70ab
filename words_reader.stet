// Reads a plain reference from the words of a call, as in "fourteen, Bravo Foxtrot, forty nine".

part proofs/parts, proofs/read_back

import ./reference { Digit, Letter, Pair, Reference, Zone, is_start_of, max_precision, spells }
import ./refusals { ParseProblem, WordsError }
import ./scanning { spaces }
import ./words { digit_for, letter_for, teen_for, tens_for }

// Each part of the text is read as that part of the reference, and there are no more.
pub spec fn reads_as(text: [u8], named: Reference) -> Bool {
  zone_in(first_part(from_part(text, 0))) == named.zone
    and letters_in(first_part(from_part(text, 1))) == (named.easting_letter, named.northing_letter)
    and from_part(text, 2 + named.pairs.size).is_empty()
    and every i, pair in named.pairs { first_pair(from_part(text, 2 + i)) == pair }
}

// The text from the start of this part on, counting from 0.
spec fn from_part(text: [u8], index: Int) -> [u8] {
  claim result.size <= text.size

  if index <= 0 { return text.trim_start_chars(spaces) }
  after = from_part(text, index - 1).cut(',').1 else return []
  after.trim_start_chars(spaces)
}

pub fn read_words(text: [u8]) -> Reference fails WordsError {
  claim never panics
  claim terminates
  claim if succeeds { reads_as(text, result) }
  claim every named: Reference {
    if reads_as(text, named) { succeeds and result == named }
  }

  from_zone = text.trim_start_chars(spaces)
  zone = zone_in(first_part(from_zone)) else fail refusal(:bad_zone, text, from_zone)
  from_letters = later_parts(from_zone)
  (easting_letter, northing_letter) =
    letters_in(first_part(from_letters)) else fail refusal(:bad_letter, text, from_letters)

  var pairs = List<Pair>(), rest = later_parts(from_letters)
  while not rest.is_empty() {
    invariant pairs.size <= max_precision and rest == from_part(text, 2 + pairs.size)
    invariant every i, pair in pairs { first_pair(from_part(text, 2 + i)) == pair }
    decreases max_precision - pairs.size

    if pairs.size == max_precision { fail refusal(:too_many_pairs, text, rest) }
    pairs.push(first_pair(rest) else fail refusal(:bad_pair, text, rest))
    rest = later_parts(rest)
  }

  Reference { zone, easting_letter, northing_letter, pairs }
}

// `rest` is the text from the part that's wrong to the end.
fn refusal(problem: ParseProblem, text: [u8], rest: [u8]) -> WordsError {
  WordsError { problem, offset: text.size - rest.size }
}

// Leaves out the spaces after the part, and a full stop that ends the text. Any other full stop
// stays in its part, where it matches no word.
fn first_part(rest: [u8]) -> [u8] {
  (before, after) = rest.cut(',')
  part = before.trim_end_chars(spaces)
  if after is none and part.strip_suffix(".") is some(ended) { return ended.trim_end_chars(spaces) }
  part
}

// Returns what follows the first part, its comma and any spaces.
fn later_parts(rest: [u8]) -> [u8] {
  after = rest.cut(',').1 else return []
  after.trim_start_chars(spaces)
}

fn zone_in(part: [u8]) -> Zone? { Zone.of(try number_in(part)) }

fn letters_in(part: [u8]) -> (Letter, Letter)? {
  gap = try part.find_in(spaces)
  (try letter_for(part[..gap]), try letter_for(part[gap..].trim_start_chars(spaces)))
}

fn first_pair(rest: [u8]) -> Pair? {
  // If nothing follows "forty", it may be all that was heard of "forty nine", and 40 would name
  // some other place. A comma or a full stop shows that the number is whole.
  if tens_for(rest.trim_end_chars(spaces)) is not none { return none }

  number = try number_in(first_part(rest))
  Pair { easting: number / 10, northing: number % 10 }
}

const spaces_and_hyphen = ascii_set_where(byte => spaces.has(byte) or byte == '-')

// Reads two digits, as in "four nine", or a number from ten up, as in "forty nine" or "forty-nine".
fn number_in(part: [u8]) -> Int? {
  gap = part.find_in(spaces_and_hyphen) else return teen_for(part) else tens_for(part)
  has_hyphen = part[gap] == '-'
  units =
    try digit_for(if has_hyphen { part[gap + 1..] } else { part[gap..].trim_start_chars(spaces) })
  if tens_for(part[..gap]) is some(tens) {
    return if units == 0 { none } else { tens + units }
  }

  if has_hyphen { none } else { 10 * try digit_for(part[..gap]) + units }
}
