// Finds the encoding in <?xml version="1.0" encoding="…"?>.

part proofs/xml_declaration

import ./attributes { spaces }
import ./evidence { Declaration }

const opening = "<?xml"

// Returns where the text's XML declaration begins, if it has one. XML allows no whitespace before
// it, but templates often leave some, and the meaning is still clear.
pub fn start_of(text: [u8]) -> Size? {
  claim if result is some(start) { start + opening.size < text.size }

  start = text.skip(0, spaces)
  next = try text.get(start + opening.size)
  if text[start..].starts_with(opening) and spaces.has(next) { start } else { none }
}

pub fn find(text: [u8]) -> Declaration? {
  at = try start_of(text)
  rest = text[at + opening.size..]
  inside = rest[..try rest.find('>')]
  label = try attributes.value_of(inside.strip_suffix("?") else inside, "encoding")
  Declaration { source: :xml_declaration, at, label: label.utf8_lossy() }
}

// Follows text as it arrives, to tell when no more of it could change what `find` returns.
pub type Stage = before | after_bracket | inside | done

pub fn Stage.after(self, char: u8) -> Stage {
  match self {
    :before if spaces.has(char) => :before
    :before if char == '<' => :after_bracket
    :after_bracket if char == '?' => :inside
    :inside if char != '>' => :inside
    :before | :after_bracket | :inside | :done => :done
  }
}
