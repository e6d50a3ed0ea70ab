// A plain model of writing and reading the checked form. It shares no code or constants with the
// package.

import ./encoding_model { letters }

// Adds the check letters to a written reference.
pub fn with_checks(written: Str) -> Text {
  var total = 2 * value(written[0]) + value(written[1])
  total += 5 * value(written[3]) + 7 * value(written[4])
  var text = "{written[..5]}{letters()[total % 24]}"
  for i, pair in written[5..].words().list() {
    total += 2 * value(pair[0]) + value(pair[1])
    text.add(" {pair}{letters()[total % 11 + [0, 12, 0, 12, 0][i]]}")
  }

  text
}

// Describes how checked text should be read, as "REFERENCE, ENDING at OFFSET" or "PROBLEM at
// OFFSET".
pub fn answer(text: Str) -> Text {
  var marks = "", offsets = List<Int>()
  for offset, byte in text.bytes {
    if " \t\r\n".has(byte) { continue }
    marks.push(if byte < 128 { byte.upper_ascii() } else { '?' })
    offsets.push(offset)
  }

  // What's missing is at the end.
  marks_end = marks.size
  marks.add("?????")
  offsets.grow_by(5, text.size)

  if not (marks[..2].parse_digits(10) is some(zone) and 1 <= zone <= 96) {
    return "bad_zone at {offsets[0]}"
  }

  for (i, problem) in [(2, "bad_letter"), (3, "bad_letter"), (4, "bad_check_letter")] {
    if not letters().has(Char(marks[i])) { return "{problem} at {offsets[i]}" }
  }

  var written = "{marks[..2]} {marks[2..4]}", used = 5
  if not marks.starts_with(with_checks(written).replace(" ", "")) {
    return "mismatch at {offsets[0]}"
  }

  while used < 20 and marks[used..used + 2].parse_digits(10) is not none {
    if marks[used..].starts_with(marks[..4]) { break }
    longer = "{written} {marks[used..used + 2]}"
    if not marks.starts_with(with_checks(longer).replace(" ", "")) { break }
    written = longer
    used += 3
  }

  left = marks[used..marks_end]
  if left.is_empty() { return "{written}, clean" }
  is_cut_off = used < 20 and left.size <= 2 and left.parse_digits(10) is not none
  "{written}, {if is_cut_off { "cut_off" } else { "doubtful" }} at {offsets[used]}"
}

fn value(mark: u8) -> Int {
  "0123456789".find(mark) else letters().find(Char(mark)) else panic("it's a digit or a letter")
}
