// Laws about the calls that the package's users make. Users can't import this file.

import ./gridref { Position, Precision, Reference }

pub proof fn what_is_written_reads_back(named: Reference) {
  claim gridref.parse(named.text()) == named
}

pub proof fn i_and_o_are_never_written(named: Reference) {
  claim not named.text().has('I') and not named.text().has('O')
}

// The laws below are about calls that return. That the trigonometry never leads to a panic is only
// tested.

pub proof fn decoding_then_encoding_changes_nothing(named: Reference) {
  claim if gridref.decode(named.text()) returns place {
    if gridref.encode(place, named.precision()) returns again { again == named }
  }
}

pub proof fn shortening_is_encoding_less_precisely(
  place: Position,
  fine: Precision,
  coarse: Precision,
) {
  require coarse <= fine

  claim if gridref.encode(place, fine) returns long {
    if gridref.encode(place, coarse) returns short { long.shortened(coarse) == short }
  }
}
