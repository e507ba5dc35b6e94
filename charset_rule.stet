// Finds the encoding in a stylesheet's @charset "…";

import ./evidence { Declaration }

const opening = `@charset "`

// CSS allows no other spelling, and nothing before it.
pub fn find(text: [u8]) -> Declaration? {
  rest = try text.strip_prefix(opening)
  closing = try rest.find('"')
  if rest.get(closing + 1) != ';' { return none }
  Declaration { source: :charset_rule, at: 0, label: rest[..closing].utf8_lossy() }
}

// How many characters of the opening have arrived.
pub type Matched = u8 where it < opening.size

// Follows text as it arrives, to tell when no more of it could change what `find` returns.
pub type Stage = opening(Matched) | label | after_label | done

pub fn Stage.after(self, char: u8) -> Stage {
  match self {
    :opening(matched) if char != opening[matched] => :done
    :opening(matched) if matched + 1 < opening.size => :opening(matched + 1)
    :label if char == '"' => :after_label
    :opening(_) | :label => :label
    :after_label | :done => :done
  }
}
