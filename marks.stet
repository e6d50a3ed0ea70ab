// What a mark is, for claims about plain and checked text to use. It shares no code with the
// readers.

pub spec fn is_space(byte: u8) -> Bool { byte is ' ' | '\t' | '\r' | '\n' }

// A mark is a byte that isn't a space.
pub spec fn marks_of(text: [u8]) -> [u8] { text.filter(byte => not is_space(byte)) }
