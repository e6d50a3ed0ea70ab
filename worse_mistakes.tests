// Counts how often each mistake that's worse than a slip gets through, for README.md's warnings.

import ./gridref { Pair, Reference, parse, parse_checked }
import ./mishearing {
  easting_letter_at, group_marks, group_start, letters, marks_said, northing_letter_at, replaced,
  swapped, wrong_place, zone_start,
}

// `unnoticed` counts the wrong places that are read as clean, and `doubted` the rest.
data Tally { tried: Int = 0, unnoticed: Int = 0, doubted: Int = 0, most_pairs_doubted: Int = 0 }

fn Tally.hear(edit self, heard: Str, named: Reference) {
  @tried += 1
  found = wrong_place(heard, named) else return
  if parse_checked(heard).ending == :clean {
    @unnoticed += 1
  } else {
    @doubted += 1
    @most_pairs_doubted = max(@most_pairs_doubted, found.precision())
  }
}

// Tries each of `choices` between `before` and `after`, misheard as each that differs in both of
// its characters. `at` is where the choice comes in the call's marks.
fn two_wrong(before: Str, choices: [Text], after: Str, at: Int) -> Tally {
  var tally = Tally {}
  for right in choices {
    named = parse("{before}{right}{after}")
    said = marks_said(named)
    for wrong in choices {
      if wrong[0] == right[0] or wrong[1] == right[1] { continue }
      tally.hear(replaced(said, at, 2, wrong), named)
    }
  }

  tally
}

fn numbers(from: Int, to: Int) -> List<Text> {
  List.filled_by(to - from + 1, i => (from + i).zero_pad(2))
}

fn squares() -> List<Text> {
  letters.char_list().flat_map(east => letters.char_list().map(north => "{east}{north}"))
}

test "two wrong digits in one pair go unnoticed 1 time in 10" {
  expect two_wrong("14BF", numbers(0, 99), "75", group_start(0))
    == Tally { tried: 8_100, unnoticed: 810 }
}

test "two wrong digits in the zone get through 1 time in 23, nearly always unnoticed" {
  expect two_wrong("", numbers(1, 96), "BF49", zone_start)
    == Tally { tried: 7_458, unnoticed: 318, doubted: 2 }
}

test "two wrong grid letters get through 1 time in 23, and go unnoticed 1 time in 308" {
  expect two_wrong("14", squares(), "49", easting_letter_at)
    == Tally { tried: 304_704, unnoticed: 988, doubted: 12_260 }
}

// Repeats the `count` marks that start at `at`.
fn said_twice(said: Str, at: Int, count: Int) -> Text {
  replaced(said, at, 0, said[at..at + count])
}

// Tries a mistake in every lettered square, leaving out those where it changes nothing.
fn in_every_square(pairs: Str, mistake: fn(Str) -> Text) -> Tally {
  var tally = Tally {}
  for zone in numbers(1, 96) {
    for square in squares() {
      named = parse("{zone}{square}{pairs}")
      said = marks_said(named)
      heard = mistake(said)
      if heard != said { tally.hear(heard, named) }
    }
  }

  tally
}

test "swapped grid letters get through 1 time in 23, unnoticed only if there are no pairs" {
  expect in_every_square("49", said => swapped(said, easting_letter_at))
    == Tally { tried: 52_992, doubted: 2_304 }
  expect in_every_square("", said => swapped(said, easting_letter_at))
    == Tally { tried: 52_992, unnoticed: 2_304 }
}

test "a check letter that's swapped with the grid letter before it gets through 3 times in 10" {
  expect in_every_square("49", said => swapped(said, northing_letter_at))
    == Tally { tried: 52_992, doubted: 16_128 }
}

test "a first grid letter that's said twice gets through 1 time in 25" {
  expect in_every_square("49", said => said_twice(said, easting_letter_at, 1))
    == Tally { tried: 55_296, doubted: 2_208 }
}

test "a fresh start that drops after its first grid letter goes unnoticed 1 time in 24" {
  expect in_every_square("", said => "{said}{said[..=easting_letter_at]}")
    == Tally { tried: 55_296, unnoticed: 2_304 }
  expect in_every_square("", said => "{said}{said[..=northing_letter_at]}")
    == Tally { tried: 55_296 }
}

test "a wrong digit and a wrong check letter in one group get through 1 time in 23" {
  named = parse("14 BF 49 75")
  said = marks_said(named)
  var tally = Tally {}
  for pair in numbers(0, 99).filter(pair => (pair[0] == '4') != (pair[1] == '9')) {
    for check in letters.replace("J", "").chars {
      tally.hear(replaced(said, group_start(0), group_marks, "{pair}{check}"), named)
    }
  }

  // 18 pairs differ from 49 in one digit, and one of the 23 wrong letters is right for each.
  expect tally == Tally { tried: 18 * 23, doubted: 18, most_pairs_doubted: 1 }
}

test "two groups that are lost together go unnoticed 1 time in 11" {
  var tally = Tally {}
  for first in numbers(0, 99) {
    for second in numbers(0, 99) {
      named = parse("14 BF {first} {second} 80")
      tally.hear(replaced(marks_said(named), group_start(0), 2 * group_marks, ""), named)
    }
  }

  // Another 9 pass, but give the right place, since their first pair is 80 too.
  expect tally == Tally { tried: 10_000, unnoticed: 900 }
}

// Tries every first two groups, said again before the pairs in `after`.
fn two_said_again(after: Str) -> Tally {
  var tally = Tally {}
  for first in numbers(0, 99) {
    for second in numbers(0, 99) {
      named = parse("14 BF {first} {second} {after}")
      said = marks_said(named)
      tally.hear(said_twice(said, group_start(0), 2 * group_marks), named)
    }
  }

  tally
}

test "two groups that are said again get through 1 time in 11, unnoticed in five groups or fewer" {
  expect parse_checked("14 BFY 49J 05Q 49J 05Q 80H")
    == gridref.Reading { reference: parse("14 BF 49 05 49 05 80"), ending: :clean }
  expect two_said_again(each("", "80")) == Tally { tried: 10_000, unnoticed: 909 }
  expect two_said_again("80 23") == Tally { tried: 10_000, doubted: 909, most_pairs_doubted: 5 }
}

// `wrong` is heard in place of the two digits at `at`.
fn expect_unnoticed(named: Reference, at: Int, wrong: Int) {
  var tally = Tally {}
  tally.hear(replaced(marks_said(named), at, 2, "{wrong}"), named)
  expect tally == Tally { tried: 1, unnoticed: 1 }
}

test "twelve heard as twenty always goes unnoticed, and so does the reverse" (named: Reference) {
  expect parse_checked("20 BFW 49G 75R")
    == gridref.Reading { reference: parse("20 BF 49 75"), ending: :clean }

  (right, wrong) = each((12, 20), (20, 12))
  expect_unnoticed(Reference { ..named, zone: right }, zone_start, wrong)
  for group in 0..named.precision() {
    var own = copy named
    own.pairs[group] = Pair { easting: right / 10, northing: right % 10 }
    expect_unnoticed(own, group_start(group), wrong)
  }
}

// MGRS has a zone, a latitude band, a column and a row. Its zones take turns at three sets of eight
// columns.
test "an MGRS reference passes for a checked one about 1 time in 24" {
  var tried = 0, passed = 0
  for zone in 1..=60 {
    first_column = 8 * ((zone - 1) % 3)
    for band in "CDEFGHJKLMNPQRSTUVWX".chars {
      for column in letters[first_column..first_column + 8].chars {
        for row in "ABCDEFGHJKLMNPQRSTUV".chars {
          tried += 1
          _ = parse_checked("{zone.zero_pad(2)}{band} {column}{row} 12345 67890") catch _ {
            continue
          }

          passed += 1
        }
      }
    }
  }

  expect (tried, passed) == (192_000, 8_002)
}
