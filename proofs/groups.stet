// Why the marks of a checked call name just one reference, and are never those of a plain one.

part of checked_grammar

pub proof fn later_pairs_change_no_check(short: Reference, long: Reference) {
  require is_start_of(short, long)

  claim every count in 0..=short.pairs.size {
    check_after(short, count) == check_after(long, count)
  }
}

pub proof fn the_marks_fix_the_reference(marks: [u8], short: Reference, long: Reference) {
  require begins_with(marks, short), begins_with(marks, long), short.pairs.size <= long.pairs.size

  claim is_start_of(short, long)
}

pub proof fn the_written_marks(text: [u8], named: Reference) {
  require spells_checked(text, named)

  claim begins_with(marks_of(text), named) and marks_of(text).size == 5 + 3 * named.pairs.size

  written_groups(text, named, named.pairs.size)
}

proof fn written_groups(text: [u8], named: Reference, count: Int) {
  require spells_checked(text, named), 0 <= count <= named.pairs.size
  decreases count

  spec marks = marks_of(text[..6 + 4 * count])

  claim marks.size == 5 + 3 * count
  claim has_square(marks, named) and capital(marks[4]) == check_after(named, 0)
  claim every i in 0..count { has_group(marks, named, i) }

  if count == 0 {
    prove text[..6] == [text[0], text[1], text[2], text[3], text[4], text[5]]
    prove marks == [text[0], text[1], text[3], text[4], text[5]]
  } else {
    spec at = 2 + 4 * count
    written_groups(text, named, count - 1)
    prove text[..at + 4] == text[..at] + [text[at], text[at + 1], text[at + 2], text[at + 3]]
    prove marks == marks_of(text[..at]) + [text[at + 1], text[at + 2], text[at + 3]]
  }
}

// A plain reference has a digit, or nothing, where a checked one has its first check letter.
pub proof fn plain_marks(text: [u8], at: Int, named: Reference, done: Int) {
  require 0 <= at <= text.size, 0 <= done <= 4, plain_grammar.says_from(text, at, named, done)
  decreases text.size - at

  claim not is_letter_at(marks_of(text[at..]), 4 - done)

  if at < text.size {
    if is_space(text[at]) {
      plain_marks(text, at + 1, named, done)
    } else if done < 4 {
      plain_marks(text, at + 1, named, done + 1)
    }
  }
}
