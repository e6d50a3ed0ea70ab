// Why skipping spaces changes nothing that a plain text says.

part of plain_reader

proof fn spaces_say_nothing(text: [u8], from: Int) {
  require 0 <= from <= text.size
  decreases text.size - from

  claim marks_of(text[..text.skip(from, spaces)]).size == marks_of(text[..from]).size
  claim every named: Reference, done: Int {
    if may_pause(done) {
      says_from(text, from, named, done) == says_from(text, text.skip(from, spaces), named, done)
    }
  }

  if from < text.size { spaces_say_nothing(text, from + 1) }
}
