// Writes a reference with check letters, as in "14 BFY 49J 75T".

import ./checked_grammar { check_after, spells_checked }
import ./reference {
  Letter, Precision, Reference, letter_at_index, letter_count, letter_index, push_letter, push_pair,
}

pub fn format(named: Reference) -> Text {
  claim spells_checked(result, named)

  var text = "{named.shortened(0)}"
  push_letter(edit text, check_letter(named, 0))
  for i, pair in named.pairs {
    push_pair(edit text, pair)
    push_letter(edit text, check_letter(named, i + 1))
  }

  text
}

// Returns the check letter that follows this many pairs. Other apps must get the same letters.
pub fn check_letter(named: Reference, pair_count: Precision) -> Letter {
  require pair_count <= named.pairs.size

  claim Int(result) == check_after(named, pair_count)

  var total = 2 * (named.zone / 10) + named.zone % 10
  total += 5 * letter_index(named.easting_letter) + 7 * letter_index(named.northing_letter)
  if pair_count == 0 { return letter_at_index(total % letter_count) }

  for pair in named.pairs[..pair_count] { total += 2 * pair.easting + pair.northing }

  // Groups take turns at the two halves of the alphabet, so one that's lost or repeated shows.
  letter_at_index(total % 11 + if pair_count % 2 == 0 { 12 } else { 0 })
}
