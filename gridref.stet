// Turns positions into lettered grid references, such as "37 KD 16 27 38", and back.

pub module

import ./checked
import ./checked_grammar { bears_out, spells_checked }
import ./checked_reader
import ./grid { GridPoint }
import ./marks { marks_of }
import ./placing { has_sound_trigonometry, is_middle }
import ./plain_grammar { says }
import ./plain_reader
import ./position
import ./projection
import ./reference { is_start_of }
import ./refusals
import ./words
import ./words_reader

pub type Position = position.Position
pub type Latitude = position.Latitude
pub type Longitude = position.Longitude
pub type PositionError = position.PositionError

pub type Reference = reference.Reference
pub type Zone = reference.Zone
pub type Letter = reference.Letter
pub type Pair = reference.Pair
pub type Digit = reference.Digit
pub type Precision = reference.Precision

pub type ParseError = refusals.ParseError
pub type ParseProblem = refusals.ParseProblem

pub type Reading = checked_reader.Reading
pub type Ending = checked_reader.Ending
pub type CheckedError = refusals.CheckedError
pub type CheckedProblem = refusals.CheckedProblem

pub type WordsError = refusals.WordsError

// Returns the reference of the cell that contains `place`, with `precision` pairs of digits.
pub fn encode(place: Position, precision: Precision) -> Reference {
  claim result.zone == zone_of(place)
  claim result.precision() == precision
  claim placing.point_at(projection.project(place)) is some(point)
    and result.zone == grid.zone_at(point)
    and grid.cell_of(result).contains(point)

  grid.reference_at(locate(place), precision)
}

pub fn zone_of(place: Position) -> Zone { grid.zone_at(locate(place)) }

// Reads a reference, in either case. Spaces are optional, but can't split the zone or a pair.
pub fn parse(text: Str) -> Reference fails ParseError {
  claim never panics
  claim terminates

  // Every spelling of a reference is read as that reference, and any other text is refused.
  claim every named: Reference { says(text, named) == (succeeds and result == named) }
  claim if fails error { plain_reader.asks_for_what_is_next(error, text) }

  plain_reader.read_plain(text)
}

// Reads a reference, and returns the centre of the cell that it names. A shortened reference names
// a larger cell. To learn how large, use `parse` and `centre`.
pub fn decode(text: Str) -> Position fails ParseError {
  claim never panics except [centre, position.position_of]
  claim terminates
  claim succeeds == parse(text) succeeds
  claim if parse(text) fails error { fails error }
  claim if succeeds { identical(result, centre(parse(text))) }
  claim every named: Reference {
    if says(text, named) { succeeds and identical(result, centre(named)) }
  }

  centre(parse(text))
}

// Returns the position at the centre of the cell that a reference names.
pub fn centre(named: Reference) -> Position {
  claim encode(result, named.precision()) == named
  claim zone_of(result) == named.zone

  // It's the very centre, to a millionth of the smallest cell.
  claim if has_sound_trigonometry(grid.cell_of(named)) {
    is_middle(projection.project(result), grid.cell_of(named), 1e-6)
  }

  // The prover can't follow `sin`, `cos`, `tan` and `atan2`.
  tested claim has_sound_trigonometry(grid.cell_of(named))

  // This is what `centre_of` requires.
  proof grid.cell_is_on_its_face(named)

  // Only faulty trigonometry can fail here, and a panic is better than a team in the wrong place.
  place = placing.centre_of(grid.cell_of(named)) else panic("a cell's centre is inside it")
  proof grid.cell_holds_only_its_own_points(named, locate(place))
  place
}

// Writes a reference for a call, with a check letter after its grid letters and after each pair,
// as in "14 BFY 49J 75T".
pub fn checked_text(named: Reference) -> Text {
  claim never panics
  claim spells_checked(result, named)

  checked.format(named)
}

// Reads a checked reference, in either case and with spaces anywhere. It keeps the pairs before the
// first group that isn't whole and right, or before a fresh start. Its ending says what's left.
pub fn parse_checked(text: Str) -> Reading fails CheckedError {
  claim never panics
  claim terminates

  // It gives the longest reference that the text bears out, or else fails.
  claim if succeeds { bears_out(marks_of(text), result.reference) }
  claim every said: Reference {
    if bears_out(marks_of(text), said) { succeeds and is_start_of(said, result.reference) }
  }

  claim if succeeds { checked_reader.tells_what_is_left(result, text) }
  claim if fails error { checked_reader.names_the_first_fault(error, text) }

  checked_reader.read_checked(text)
}

// Writes a reference for a caller to read out, as in "zero seven, X-ray Juliett, zero niner".
pub fn plain_words(named: Reference) -> Text {
  claim never panics

  words.say(named.text())
}

// The same for its checked form, as in "zero seven, X-ray Juliett Alfa, zero niner Bravo".
pub fn checked_words(named: Reference) -> Text { words.say(checked_text(named)) }

// Reads a plain reference from the words of a call, as in "fourteen, Bravo Foxtrot, four niner". A
// last pair such as "forty" needs a comma or a full stop, since it may have been cut off.
pub fn parse_words(text: Str) -> Reference fails WordsError {
  claim never panics
  claim terminates

  words_reader.read_words(text)
}

fn locate(place: Position) -> GridPoint {
  placing.point_at(projection.project(place)) else panic("a projected point is on its face")
}
