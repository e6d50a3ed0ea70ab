import ./gridref { Reference, parse_checked }

// Returns the problem and offset with which a reader of plain text or of words refuses `text`.
pub fn refusal_by(
  reader: fn(Str) -> Reference fails ParseError | WordsError,
  text: Str,
) -> (ParseProblem, Int)? {
  _ = reader(text) catch ParseError { problem, offset } | WordsError { problem, offset } {
    return (problem, offset)
  }

  none
}

test "a refusal of plain text says what was expected, and where" {
  (problem, offset, expected): (ParseProblem, Int, Str) = each(
    (:bad_zone, 2, "a zone from 01 to 96"),
    (:bad_letter, 4, "a grid letter, which is never I or O"),
    (:bad_pair, 9, "a pair of digits"),
    (:too_many_pairs, 21, "no more than 5 pairs of digits"),
  )

  expect "{ParseError { problem, offset }}" == "at offset {offset}, expected {expected}"
}

test "a refusal of words says what was expected, and where" {
  (problem, expected): (ParseProblem, Str) = each(
    (:bad_zone, "the words for a zone from 01 to 96"),
    (:bad_letter, "the words for two grid letters, which are never India or Oscar"),
    (:bad_pair, "the words for a whole pair of digits"),
    (:too_many_pairs, "no more than 5 pairs of digits"),
  )

  expect "{WordsError { problem, offset: 3 }}" == "at offset 3, expected {expected}"
}

fn checked_message(text: Str) -> Text {
  _ = parse_checked(text) catch error { return "{error}" }
  ""
}

test checked_message {
  " 97 BFY" => "at offset 1, expected a zone from 01 to 96"
  "14 BOY"  => "at offset 4, expected a grid letter, which is never I or O"
  "14 BF"   => "at offset 5, expected a check letter, which is never I or O"
  "14 BSY"  => "at offset 0, expected a zone and grid letters that match their check letter"
}
