// What mistakes on the radio do to a checked reference.

import gridref { Reference, checked_text, parse, parse_checked }

const digits = "0123456789"
const letters = "ABCDEFGHJKLMNPQRSTUVWXYZ"

fn marks_of(named: Reference) -> Text { checked_text(named).replace(" ", "") }

// Returns the reference that the app gets, if that isn't the caller's own, whole or shortened.
fn wrong_place(heard: Str, named: Reference) -> Reference? {
  reading = parse_checked(heard) catch _ { return none }
  found = reading.reference
  if found == named.shortened(found.precision()) { none } else { found }
}

fn replaced(said: Str, at: Int, count: Int, heard: Str) -> Text {
  "{said[..at]}{heard}{said[at + count..]}"
}

fn swapped(said: Str, at: Int) -> Text {
  replaced(said, at, 2, "{Char(said[at + 1])}{Char(said[at])}")
}

// Returns all that one slip can make of a call. Three characters stand for those that are never
// written.
fn slips(said: Str) -> List<Text> {
  var heard: List<Text> = [swapped(said, 0)]
  for at in 0..said.size {
    for wrong in "{digits}{letters}O?é".chars { heard.push(replaced(said, at, 1, "{wrong}")) }
    for count in 1..=min(5, said.size - at) { heard.push(replaced(said, at, count, "")) }
  }

  for at in 5..said.size by 3 {
    heard.push(swapped(said, at))
    heard.push(replaced(said, at, 0, said[at..at + 3]))
  }

  heard
}

fn expect_no_slip_misleads(named: Reference) {
  for heard in slips(marks_of(named)) {
    for size in 0..=heard.size { expect wrong_place(heard.first_bytes(size), named) is none }
  }
}

test "no slip gives another place, wherever the call is cut off" (named: Reference) {
  expect_no_slip_misleads(named)
}

test "nor does one where groups are alike, or add nothing to the total" {
  pair = each(" 00", " 19", " 49", " 99")
  expect_no_slip_misleads(parse(each("01 AA", "14 BF", "96 ZZ") + pair.repeat(5)))
}

test "a slip keeps the pairs before it, and the offset is at the group that has it" (
  named: Reference,
) {
  written = checked_text(named)
  for group in 0..named.precision() {
    start = 7 + 4 * group
    for at in start..start + 3 {
      wrong = if written[at] == '0' { "1" } else { "0" }
      reading = parse_checked(replaced(written, at, 1, wrong))
      expect reading.reference == named.shortened(group)
      expect reading.ending == :doubtful(start)
    }
  }
}

test "a group that's lost along with the first check letter doesn't move the next one up" {
  // The first two check letters are both B, so the grid letters still have a right one.
  expect checked_text(parse("01 AA 00 12")) == "01 AAB 00B 12T"
  reading = parse_checked("01 AAB 12T")
  expect reading.reference == parse("01 AA") and reading.ending == :doubtful(7)
}

test "no fresh start gives another place, wherever the call broke off" (named: Reference) {
  said = marks_of(named)
  for broken_at in 0..=said.size {
    for again in 4..=said.size {
      expect wrong_place("{said[..broken_at]}{said[..again]}", named) is none
    }
  }
}

// The tests below count the worse mistakes that get through, for the table in README.md.

// `unnoticed` counts the wrong places that are read as clean, and `doubted` the rest.
data Tally { tried: Int = 0, unnoticed: Int = 0, doubted: Int = 0, most_pairs_doubted: Int = 0 }

fn Tally.hear(edit self, heard: Str, named: Reference) {
  @tried += 1
  found = wrong_place(heard, named) else return
  if parse_checked(heard).ending == :clean {
    @unnoticed += 1
  } else {
    @doubted += 1
    @most_pairs_doubted = max(@most_pairs_doubted, found.precision())
  }
}

// Tries each of `choices` between `before` and `after`, misheard as each that differs in both of
// its characters.
fn two_wrong(before: Str, choices: [Text], after: Str) -> Tally {
  var tally = Tally {}
  for right in choices {
    named = parse("{before}{right}{after}")
    said = marks_of(named)
    at = if before.size < 4 { before.size } else { before.size + 1 }
    for wrong in choices {
      if wrong[0] == right[0] or wrong[1] == right[1] { continue }
      tally.hear(replaced(said, at, 2, wrong), named)
    }
  }

  tally
}

fn numbers(from: Int, to: Int) -> List<Text> {
  List.filled_by(to - from + 1, i => (from + i).zero_pad(2))
}

fn squares() -> List<Text> {
  letters.char_list().flat_map(east => letters.char_list().map(north => "{east}{north}"))
}

test "two wrong digits in one pair go unnoticed 1 time in 10" {
  expect two_wrong("14BF", numbers(0, 99), "75") == Tally { tried: 8_100, unnoticed: 810 }
}

test "two wrong digits in the zone get through 1 time in 23, nearly always unnoticed" {
  expect two_wrong("", numbers(1, 96), "BF49") == Tally { tried: 7_458, unnoticed: 318, doubted: 2 }
}

test "two wrong grid letters get through 1 time in 23, and go unnoticed 1 time in 308" {
  expect two_wrong("14", squares(), "49")
    == Tally { tried: 304_704, unnoticed: 988, doubted: 12_260 }
}

// Tries a mistake in every lettered square, leaving out those where it changes nothing.
fn in_every_square(pairs: Str, mistake: fn(Str) -> Text) -> Tally {
  var tally = Tally {}
  for zone in numbers(1, 96) {
    for square in squares() {
      named = parse("{zone}{square}{pairs}")
      said = marks_of(named)
      heard = mistake(said)
      if heard != said { tally.hear(heard, named) }
    }
  }

  tally
}

test "swapped grid letters get through 1 time in 23, unnoticed only if there are no pairs" {
  expect in_every_square("49", said => swapped(said, 2)) == Tally { tried: 52_992, doubted: 2_304 }
  expect in_every_square("", said => swapped(said, 2)) == Tally { tried: 52_992, unnoticed: 2_304 }
}

test "a check letter that's swapped with the grid letter before it gets through 3 times in 10" {
  expect in_every_square("49", said => swapped(said, 3)) == Tally { tried: 52_992, doubted: 16_128 }
}

test "a first grid letter that's said twice gets through 1 time in 25" {
  expect in_every_square("49", said => replaced(said, 2, 0, said[2..3]))
    == Tally { tried: 55_296, doubted: 2_208 }
}

test "a fresh start that drops after its first grid letter goes unnoticed 1 time in 24" {
  expect in_every_square("", said => "{said}{said[..3]}")
    == Tally { tried: 55_296, unnoticed: 2_304 }
  expect in_every_square("", said => "{said}{said[..4]}") == Tally { tried: 55_296 }
}

test "a wrong digit and a wrong check letter in one group get through 1 time in 23" {
  named = parse("14 BF 49 75")
  said = marks_of(named)
  var tally = Tally {}
  for pair in numbers(0, 99).filter(pair => (pair[0] == '4') != (pair[1] == '9')) {
    for check in letters.replace("J", "").chars {
      tally.hear(replaced(said, 5, 3, "{pair}{check}"), named)
    }
  }

  expect tally == Tally { tried: 18 * 23, doubted: 18, most_pairs_doubted: 1 }
}

test "two groups that are lost together go unnoticed 1 time in 11" {
  var tally = Tally {}
  for first in numbers(0, 99) {
    for second in numbers(0, 99) {
      named = parse("14 BF {first} {second} 80")
      tally.hear(replaced(marks_of(named), 5, 6, ""), named)
    }
  }

  // Another 9 pass, but give the right place, since their first pair is 80 too.
  expect tally == Tally { tried: 10_000, unnoticed: 900 }
}

// Tries every first two groups, said again before the pairs in `after`.
fn two_said_again(after: Str) -> Tally {
  var tally = Tally {}
  for first in numbers(0, 99) {
    for second in numbers(0, 99) {
      named = parse("14 BF {first} {second} {after}")
      said = marks_of(named)
      tally.hear(replaced(said, 5, 0, said[5..11]), named)
    }
  }

  tally
}

test "two groups that are said again get through 1 time in 11, unnoticed in five groups or fewer" {
  expect parse_checked("14 BFY 49J 05Q 49J 05Q 80H")
    == gridref.Reading { reference: parse("14 BF 49 05 49 05 80"), ending: :clean }
  expect two_said_again(each("", "80")) == Tally { tried: 10_000, unnoticed: 909 }
  expect two_said_again("80 23") == Tally { tried: 10_000, doubted: 909, most_pairs_doubted: 5 }
}

test "twelve heard as twenty always goes unnoticed, and so does the reverse" (named: Reference) {
  expect parse_checked("20 BFW 49G 75R")
    == gridref.Reading { reference: parse("20 BF 49 75"), ending: :clean }

  // The zone is part 0, and the grid letters are part 1.
  (right, wrong) = each(("12", "20"), ("20", "12"))
  for part in 0..2 + named.precision() {
    if part == 1 { continue }
    own = parse(replaced("{named}", 3 * part, 2, right))
    var tally = Tally {}
    tally.hear(replaced(marks_of(own), max(3 * part - 1, 0), 2, wrong), own)
    expect tally == Tally { tried: 1, unnoticed: 1 }
  }
}

test "checked text that has lost a letter can pass for a plain reference to another place" {
  named = parse("14 BF")
  heard = replaced(marks_of(named), 3, 1, "")
  expect parse_checked(heard) fails gridref.CheckedError { problem: :bad_check_letter, .. }
  expect "{parse(heard)}" == "14 BY"
}
