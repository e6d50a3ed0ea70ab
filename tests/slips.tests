// What mistakes on the radio do to a checked reference.

import gridref { Reference, checked_text, parse, parse_checked }

const digits = "0123456789"
const letters = "ABCDEFGHJKLMNPQRSTUVWXYZ"

fn marks_of(named: Reference) -> Text { checked_text(named).replace(" ", "") }

// Returns the reference that the app gets, if that isn't the caller's own, whole or shortened.
fn wrong_place(heard: Str, named: Reference) -> Reference? {
  reading = parse_checked(heard) catch _ { return none }
  found = reading.reference
  if found == named.shortened(found.precision()) { none } else { found }
}

fn replaced(said: Str, at: Int, count: Int, heard: Str) -> Text {
  "{said[..at]}{heard}{said[at + count..]}"
}

fn swapped(said: Str, at: Int) -> Text {
  replaced(said, at, 2, "{Char(said[at + 1])}{Char(said[at])}")
}

// Returns all that one slip can make of a call. Three characters stand for those that are never
// written.
fn slips(said: Str) -> List<Text> {
  var heard: List<Text> = [swapped(said, 0)]
  for at in 0..said.size {
    for wrong in "{digits}{letters}O?é".chars { heard.push(replaced(said, at, 1, "{wrong}")) }
    for count in 1..=min(5, said.size - at) { heard.push(replaced(said, at, count, "")) }
  }

  for at in 5..said.size by 3 {
    heard.push(swapped(said, at))
    heard.push(replaced(said, at, 0, said[at..at + 3]))
  }

  heard
}

fn expect_no_slip_misleads(named: Reference) {
  for heard in slips(marks_of(named)) {
    for size in 0..=heard.size { expect wrong_place(heard.first_bytes(size), named) is none }
  }
}

test "no slip gives another place, wherever the call is cut off" (named: Reference) {
  expect_no_slip_misleads(named)
}

test "nor does one where groups are alike, or add nothing to the total" {
  pair = each(" 00", " 19", " 49", " 99")
  expect_no_slip_misleads(parse(each("01 AA", "14 BF", "96 ZZ") + pair.repeat(5)))
}

test "a slip keeps the pairs before it, and the offset is at the group to ask for" (
  named: Reference,
) {
  written = checked_text(named)
  for group in 0..named.precision() {
    start = 7 + 4 * group
    for at in start..start + 3 {
      wrong = if written[at] == '0' { "1" } else { "0" }
      reading = parse_checked(replaced(written, at, 1, wrong))
      expect reading.reference == named.shortened(group)
      expect reading.ending == :doubtful(start)
    }
  }
}

test "a group that's lost along with the first check letter doesn't move the next one up" {
  // The first two check letters are both B, so the grid letters still have a right one.
  expect checked_text(parse("01 AA 00 12")) == "01 AAB 00B 12T"
  reading = parse_checked("01 AAB 12T")
  expect reading.reference == parse("01 AA") and reading.ending == :doubtful(7)
}
