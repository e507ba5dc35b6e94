// Defines where a tag ends, by reading one character at a time.

part of attributes

// The states of HTML's tokenizer after a tag's name, as the standard gives them.
pub type Place = between | name | after_name | before_value | quoted(u8) | unquoted

// Where that tokenizer ends the tag, if it's in `place` at `at`, or -1 if it never does.
pub spec fn tokenized_end(text: [u8], at: Int, place: Place) -> Int {
  decreases text.size - at
  claim result == -1 or 0 <= at < result

  if at < 0 or at >= text.size { return -1 }
  if text[at] == '>' and place is not :quoted(_) { return at + 1 }
  tokenized_end(text, at + 1, next_place(place, text[at]))
}

pub spec fn next_place(place: Place, char: u8) -> Place {
  is_space = char is ' ' | '\t' | '\n' | '\r' | 0x0c
  match place {
    :quoted(quote) => if char == quote { :between } else { place }
    :unquoted => if is_space { :between } else { :unquoted }
    :before_value if is_space => :before_value
    :before_value => if char is '"' | '\'' { :quoted(char) } else { :unquoted }
    :between => if is_space or char == '/' { :between } else { :name }
    :name | :after_name if is_space => :after_name
    :name | :after_name if char == '=' => :before_value
    :name | :after_name => if char == '/' { :between } else { :name }
  }
}

// The tokenizer can jump over a run of characters that leave it in the same place.
proof fn stays_put(text: [u8], from: Int, to: Int, place: Place) {
  require 0 <= from <= to <= text.size
  require every at in from..to {
    next_place(place, text[at]) == place and (text[at] != '>' or place is :quoted(_))
  }

  claim tokenized_end(text, from, place) == tokenized_end(text, to, place)
  decreases to - from

  if from < to { stays_put(text, from + 1, to, place) }
}
