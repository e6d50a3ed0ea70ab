// Laws about the calls that the package's users make. Users can't import this file.

import ./checked_grammar
import ./grid
import ./gridref { Position, Precision, Reference }
import ./marks { marks_of }
import ./placing { has_sound_trigonometry }
import ./plain_grammar { says }
import ./position { direction_of }
import ./reference { is_start_of, spells }
import ./slips { Slip, can_happen, is_heard_of, slipped }
import ./words_reader

pub proof fn what_is_written_reads_back(named: Reference) {
  claim gridref.parse(named.text()) == named

  plain_grammar.the_written_form_says_it(named.text(), named)
}

// The written form has one easting digit and one northing digit for each pair.
pub proof fn what_is_shown_is_the_written_form(named: Reference) {
  claim spells(named.text(), named)
}

// However a reference is spelled, text that's cut off is refused if it ends before the second
// letter or inside a pair. Otherwise it's read as the same reference, with the pairs that got
// through.
pub proof fn cut_off_text_is_never_misread(named: Reference, whole: Str, heard: Str) {
  require says(whole, named), whole.starts_with(heard)

  spec count = marks_of(heard).size

  claim if count < 4 or count % 2 == 1 {
    gridref.parse(heard) fails
  } else {
    gridref.parse(heard) returns short
      and is_start_of(short, named)
      and short.precision() == count / 2 - 2
  }

  plain_grammar.no_mark_is_skipped(whole, 0, named, 0)
  if gridref.parse(heard) returns parsed { plain_grammar.no_mark_is_skipped(heard, 0, parsed, 0) }
  if count >= 4 and count % 2 == 0 {
    plain_grammar.a_beginning_says_less(whole, heard, 0, named, named.shortened(count / 2 - 2), 0)
  }
}

pub proof fn i_and_o_are_never_written(named: Reference) {
  claim not named.text().has('I') and not named.text().has('O')
}

pub proof fn what_is_written_checked_reads_back_clean(named: Reference) {
  claim gridref.parse_checked(gridref.checked_text(named)).reference == named
  claim gridref.parse_checked(gridref.checked_text(named)).ending == :clean

  checked_grammar.the_written_marks(gridref.checked_text(named), named)
}

pub proof fn no_text_is_both_plain_and_checked(text: Str) {
  claim gridref.parse(text) fails or gridref.parse_checked(text) fails

  if gridref.parse(text) returns named { checked_grammar.plain_marks(text, 0, named, 0) }
}

// A caller reads out a checked reference. It's taken down with one slip, in any case and spacing,
// and the line may drop anywhere. If that's read at all, it's as the caller's own reference, whole
// or shortened.
pub proof fn a_slip_is_never_misread(named: Reference, slip: Slip, heard: Str) {
  spec said = marks_of(gridref.checked_text(named))

  require can_happen(slip, said), is_heard_of(marks_of(heard), slipped(said, slip))

  claim if gridref.parse_checked(heard) returns reading { is_start_of(reading.reference, named) }

  checked_grammar.the_written_marks(gridref.checked_text(named), named)
  if gridref.parse_checked(heard) returns reading {
    slips.a_slip_only_shortens(said, named, slip, marks_of(heard), reading.reference)
  }
}

// A caller breaks off a checked reference after any of its marks, and starts again. The new start
// gets as far as the second grid letter, and anything may follow. If that's read at all, it's as
// the caller's own reference, whole or shortened.
pub proof fn a_fresh_start_is_never_misread(named: Reference, broken_at: Int, heard: Str) {
  spec said = marks_of(gridref.checked_text(named))

  require 1 <= broken_at <= said.size, broken_at + 4 <= marks_of(heard).size
  require is_heard_of(marks_of(heard)[..broken_at + 4], said[..broken_at] + said[..4])

  claim if gridref.parse_checked(heard) returns reading { is_start_of(reading.reference, named) }

  checked_grammar.the_written_marks(gridref.checked_text(named), named)
  if gridref.parse_checked(heard) returns reading {
    slips.a_fresh_start_only_shortens(said, named, broken_at, marks_of(heard), reading.reference)
  }
}

pub proof fn the_plain_words_read_back(named: Reference) {
  claim if gridref.plain_words(named) returns said { gridref.parse_words(said) == named }

  if gridref.plain_words(named) returns said {
    words_reader.what_is_said_reads_back(said, named.text(), named)
  }
}

// A caller says a reference in any words that are read, and the line may drop anywhere. If what was
// heard is read at all, it's as the caller's own reference, whole or shortened.
pub proof fn cut_off_words_are_never_misread(whole: Str, heard: Str) {
  require whole.starts_with(heard)

  claim if gridref.parse_words(whole) returns named {
    if gridref.parse_words(heard) returns short { is_start_of(short, named) }
  }

  if gridref.parse_words(whole) returns named {
    if gridref.parse_words(heard) returns short {
      words_reader.a_beginning_reads_as_less(whole, heard, named, short)
    }
  }
}

// That `sin` and `cos` give every position a usable direction is only tested.
pub fn encoding_never_panics(place: Position, precision: Precision) {
  require direction_of(place).is_usable()

  claim never panics
  claim terminates

  _ = gridref.encode(place, precision)
  _ = gridref.zone_of(place)
}

// That a ray's position is sighted along the same ray again is only tested. So is the range of
// `atan2`, which `position_of` checks. `decode` claims that it has no panics but those of `centre`.
pub fn centre_never_panics(named: Reference) {
  proved require has_sound_trigonometry(grid.cell_of(named))

  claim never panics except [position.position_of]
  claim terminates

  _ = gridref.centre(named)
}

// The laws below are about calls that return.

pub proof fn decoding_then_encoding_changes_nothing(named: Reference) {
  claim if gridref.decode(named.text()) returns place {
    if gridref.encode(place, named.precision()) returns again { again == named }
  }

  what_is_written_reads_back(named)
}

// A caller reads out the reference of `place`, in any spelling, and the line may drop anywhere. If
// what was heard decodes at all, the team is sent into the same cell as the caller, at the
// precision that got through.
pub proof fn a_dropped_line_never_sends_a_team_elsewhere(
  place: Position,
  precision: Precision,
  whole: Str,
  heard: Str,
) {
  require gridref.encode(place, precision) returns _
  require says(whole, gridref.encode(place, precision)), whole.starts_with(heard)

  claim if gridref.decode(heard) returns found {
    spec got_through = marks_of(heard).size / 2 - 2
    0 <= got_through <= precision
      and gridref.encode(found, got_through) == gridref.encode(place, got_through)
      and gridref.zone_of(found) == gridref.zone_of(place)
  }

  spec sent = gridref.encode(place, precision)
  cut_off_text_is_never_misread(sent, whole, heard)
  plain_grammar.no_mark_is_skipped(whole, 0, sent, 0)
  if marks_of(heard).size >= 4 {
    shortening_is_encoding_less_precisely(place, precision, marks_of(heard).size / 2 - 2)
  }
}

pub proof fn shortening_is_encoding_less_precisely(
  place: Position,
  fine: Precision,
  coarse: Precision,
) {
  require coarse <= fine

  claim if gridref.encode(place, fine) returns long {
    if gridref.encode(place, coarse) returns short { long.shortened(coarse) == short }
  }
}
