import ./checked_model
import ./gridref { checked_text, parse_checked }
import ./mishearing { marks_said, wrong_place }

fn read(text: Str) -> Text {
  reading = parse_checked(text) catch error { return "{error.problem} at {error.offset}" }
  match reading.ending {
    :clean => "{reading.reference}, clean"
    :cut_off(offset) => "{reading.reference}, cut_off at {offset}"
    :doubtful(offset) => "{reading.reference}, doubtful at {offset}"
  }
}

test "checked text that's written is read back, clean" (named: Reference) {
  expect parse_checked(checked_text(named)) == Reading { reference: named, ending: :clean }
}

test "case and spacing don't matter in checked text" {
  text = each("14bfy49j75t", "1 4 B F Y 4 9 J 7 5 T ", "\r\n1\t4 bFy\n4\r9j  75T\r\n")
  expect read(text) == "14 BF 49 75, clean"
  expect read("14 BFY") == "14 BF, clean"
}

test "one or two digits of a group are a call that was cut off" {
  expect read(each("14 BFY 49J 7", "14 BFY 49J 75 ", "14 BFY 49J 7 5")) == "14 BF 49, cut_off at 11"
  expect read("14 BFY 4") == "14 BF, cut_off at 7"
  expect read("14 BFY 49J 75T 80L 23U 74") == "14 BF 49 75 80 23, cut_off at 23"
}

test "a group that isn't whole and right is dropped, with all that follow it" {
  text = each(
    "14 BFY 49J 79T 80L 23U 74C",  // a wrong digit
    "14 BFY 49J 57T 80L",          // swapped digits
    "14 BFY 49J 80L 23U 74C",      // a lost group
    "14 BFY 49J 49J 75T",          // a repeated group
    "14 BFY 49J 75 80L",           // a lost check letter
    "14 BFY 49J 758",
    "14 BFY 49J 7T",
    "14 BFY 49J T",
  )

  expect read(text) == "14 BF 49, doubtful at 11"
}

test "a call that starts again keeps the pairs before that, and is doubtful at the zone" {
  expect read("14 ADD 14 ADD 49A 75W") == "14 AD, doubtful at 7"
  expect read("14add14ad") == "14 AD, doubtful at 5"
  expect read(each("14 ADD 1 4\ta d", "14 add 14 AD roger")) == "14 AD, doubtful at 7"
  expect read("14 ABP 49J 75T 14 ABP 49J 75T") == "14 AB 49 75, doubtful at 15"
  expect read("14 BFY 49J 14 BFY 49J 75T") == "14 BF 49, doubtful at 11"
}

test "a call that starts again inside a group, or after its fifth, is doubtful there" {
  expect read("14 BFY 4 14 BFY 49J") == "14 BF, doubtful at 7"
  expect read("14 BFY 49J 75T 80L 23U 74C 14 BFY") == "14 BF 49 75 80 23 74, doubtful at 27"
}

test "a call that starts again before its first check letter is refused" {
  expect read("14 BF 14 BFY 49J") == "bad_check_letter at 6"
  expect read("1 14 BFY 49J") == "bad_letter at 3"
}

test "no fresh start gives another place, wherever the call broke off" (named: Reference) {
  said = marks_said(named)
  for broken_at in 0..=said.size {
    for again in "14BF".size..=said.size {
      expect wrong_place("{said[..broken_at]}{said[..again]}", named) is none
    }
  }
}

test "without the second grid letter, what looks like the call's start is a group" {
  expect read(each("14 ADD 14A", "14 ADD 14 A")) == "14 AD 14, clean"
  expect read("14 ADD 14A 75W") == "14 AD 14 75, clean"
  expect read(each("14 ADD 14A roger", "14 ADD 14A E", "14 ADD 14A 14 AD"))
    == "14 AD 14, doubtful at 11"
}

// README.md warns of this.
test "an MGRS reference can pass for a checked one" {
  expect read("30V UM 12345 67890") == "30 VU, doubtful at 7"
}

test "anything after the fifth group is doubtful" {
  // 00P would be right for a sixth group.
  extra = each("1", "12", "00P", ".")
  expect read("14 BFY 49J 75T 80L 23U 74C {extra}") == "14 BF 49 75 80 23 74, doubtful at 27"
}

test "only spaces, tabs and line ends are ignored in checked text" {
  stray = each(".", "-", ",", "/", ":", "\u{0}", "\u{b}", "\u{c}", "\u{a0}", "\u{2003}")
  expect read("14 BFY 49J{stray}") == "14 BF 49, doubtful at 10"
  expect read("14 BFY 49J{stray}75T") == "14 BF 49, doubtful at 10"
  expect read("14{stray}BFY") == "bad_letter at 2"
}

test "a first check letter that doesn't match is refused at the zone" {
  expect read(each("14 BSY 49J", "41 BFY 49J", "14 BFZ 49J")) == "mismatch at 0"
  expect read(" \t1 4 BSY 49J") == "mismatch at 2"
}

test "a checked zone is two digits, from 01 to 96" {
  expect read(each("97 BFY", "00 BFY", "", "1", "1 BFY", "BFY")) == "bad_zone at 0"
  expect read(each("  97 BFY", "  1 ", "  ")) == "bad_zone at 2"
}

test "both grid letters and their check letter are needed, and none is I or O" {
  expect read("14 BOY") == "bad_letter at 4"
  expect read("14 BF") == "bad_check_letter at 5"
  expect read("14 BF 49 75") == "bad_check_letter at 6"

  letter = each("I", "O", "i", "o", "1", "@", "[", "é", "")
  expect read("14 {letter}") == "bad_letter at 3"
  expect read("14 B {letter}") == "bad_letter at 5"
  expect read("14 BF  {letter}") == "bad_check_letter at 7"
}

test "the checked reader refuses plain text, for want of a check letter" (named: Reference) {
  expect parse_checked("{named}") fails CheckedError { problem: :bad_check_letter, .. }
}

type Change =
  | space
  | tab
  | line_end
  | lower
  | digit(reference.Digit)
  | other(Char)
  | drop
  | cut
  | again

test "reading agrees with the plain model, however the text is spaced or damaged" (
  named: Reference,
  changes: List<(u8, Change)>,
) {
  var parts = checked_text(named).char_list().map(mark => "{mark}")
  for (place, change) in changes {
    at = Int(place) % parts.size
    match change {
      :space => parts[at].add(" ")
      :tab => parts[at].insert(0, "\t")
      :line_end => parts[at].add("\r\n")
      :lower => parts[at] = parts[at].lower_ascii()
      :digit(digit) => parts[at] = "{digit}"
      :other(mark) => parts[at].add("{mark}")
      :drop => parts[at].clear()
      :cut => parts.truncate(at + 1)
      :again => parts[at].add("{named.shortened(0)}")
    }

    text = parts.join("")
    expect read(text) == checked_model.answer(text)
  }
}

test "offsets are right after a million spaces, and a long tail is dropped" {
  gap = " ".repeat(1_000_000)
  expect read("{gap}14 BFY{gap}49J {"7".repeat(1_000_000)}") == "14 BF 49, doubtful at 2000010"
}
