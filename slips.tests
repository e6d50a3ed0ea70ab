// A slip on the radio never gives another place. worse_mistakes.tests counts the mistakes that can.

import ./gridref { checked_text, parse, parse_checked }
import ./mishearing {
  group_marks, group_start, letters, marks_said, northing_letter_at, replaced, swapped, wrong_place,
  zone_start,
}

// Returns all that one slip can make of a call. Three characters stand for those that are never
// written.
fn with_each_slip(said: Str) -> List<Text> {
  var heard: List<Text> = [swapped(said, zone_start)]
  for at in 0..said.size {
    for wrong in "0123456789{letters}O?é".chars { heard.push(replaced(said, at, 1, "{wrong}")) }
    for count in 1..=min(5, said.size - at) { heard.push(replaced(said, at, count, "")) }
  }

  for at in group_start(0)..said.size by group_marks {
    heard.push(swapped(said, at))
    heard.push(replaced(said, at, 0, said[at..at + group_marks]))
  }

  heard
}

fn expect_no_slip_misleads(named: Reference) {
  for heard in with_each_slip(marks_said(named)) {
    for size in 0..=heard.size { expect wrong_place(heard.first_bytes(size), named) is none }
  }
}

test "no slip gives another place, wherever the call is cut off" (named: Reference) {
  expect_no_slip_misleads(named)
}

test "no slip gives another place where groups are alike, or add nothing to the total" {
  pair = each(" 00", " 19", " 49", " 99")
  expect_no_slip_misleads(parse(each("01 AA", "14 BF", "96 ZZ") + pair.repeat(5)))
}

test "a slip keeps the pairs before it, and the offset is at the group that has it" (
  named: Reference,
) {
  written = checked_text(named)
  for group in 0..named.precision() {
    // Offsets count spaces too, so a group starts just after the text before it and one space.
    start = checked_text(named.shortened(group)).size + 1
    for at in start..start + group_marks {
      wrong = if written[at] == '0' { "1" } else { "0" }
      reading = parse_checked(replaced(written, at, 1, wrong))
      expect reading.reference == named.shortened(group)
      expect reading.ending == :doubtful(start)
    }
  }
}

test "a group that's lost along with the first check letter doesn't move the next one up" {
  // The first two check letters are both B, so the grid letters still have a right one.
  expect checked_text(parse("01 AA 00 12")) == "01 AAB 00B 12T"
  reading = parse_checked("01 AAB 12T")
  expect reading.reference == parse("01 AA") and reading.ending == :doubtful(7)
}

test "checked text that has lost a letter can pass for a plain reference to another place" {
  named = parse("14 BF")
  heard = replaced(marks_said(named), northing_letter_at, 1, "")
  expect parse_checked(heard) fails gridref.CheckedError { problem: :bad_check_letter, .. }
  expect "{parse(heard)}" == "14 BY"
}
