// Why the written form spells its reference, and what's left of a spelling that's cut off.

part of plain_grammar

pub proof fn the_written_form_says_it(text: [u8], named: Reference) {
  require spells(text, named)

  claim says(text, named)
}

pub proof fn no_mark_is_skipped(text: [u8], at: Int, named: Reference, done: Int) {
  require 0 <= at <= text.size, says_from(text, at, named, done)
  decreases text.size - at

  claim done + marks_of(text[at..]).size == 4 + 2 * named.pairs.size

  if at < text.size {
    no_mark_is_skipped(text, at + 1, named, if is_space(text[at]) { done } else { done + 1 })
  }
}

// A spelling's beginning, if it ends with a whole pair, spells the reference of those pairs.
pub proof fn a_beginning_says_less(
  whole: [u8],
  heard: [u8],
  at: Int,
  named: Reference,
  short: Reference,
  done: Int,
) {
  require heard.is_prefix_of(whole), 0 <= at <= heard.size, says_from(whole, at, named, done)
  require is_start_of(short, named)
  require done + marks_of(heard[at..]).size == 4 + 2 * short.pairs.size
  decreases heard.size - at

  claim says_from(heard, at, short, done)

  if at < heard.size {
    spec next = if is_space(heard[at]) { done } else { done + 1 }
    a_beginning_says_less(whole, heard, at + 1, named, short, next)
  }
}
