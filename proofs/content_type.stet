// Defines what's inside a quoted value, one character at a time, for the claims about headers.

part of content_type

// `rest` is a value with no quotes, or whatever follows a closing quote.
type Place = media_type | name | before_value | quoted | escaped | rest

spec fn next_place(place: Place, char: u8) -> Place {
  match place {
    :escaped => :quoted
    :quoted if char == '\\' => :escaped
    :quoted => if char == '"' { :rest } else { :quoted }
    _ if char == ',' => :media_type
    _ if char == ';' => :name
    _ if char == '=' => :before_value
    :before_value if char == '"' => :quoted
    :before_value if char is not ' ' | '\t' | '\r' | '\n' => :rest
    else => place
  }
}

// Where a reader is just before the character at `at`.
spec fn place_at(text: [u8], at: Int) -> Place {
  decreases at

  if at <= 0 or at > text.size { return :media_type }
  next_place(place_at(text, at - 1), text[at - 1])
}

// Whether there's a ";" or a "," at `at` that isn't inside a quoted value.
spec fn is_separator(text: [u8], at: Int) -> Bool {
  0 <= at < text.size and text[at] is ';' | ',' and place_at(text, at) is not :quoted | :escaped
}

// Whether a media type or a parameter that begins at `start` ends at `end`.
spec fn runs_to(text: [u8], start: Int, end: Int) -> Bool {
  0 <= start <= end <= text.size
    and (end == text.size or is_separator(text, end))
    and every at in start..end { not is_separator(text, at) }
}

spec fn begins_header(text: [u8], at: Int) -> Bool {
  at == 0 or (is_separator(text, at - 1) and text[at - 1] == ',')
}

spec fn begins_parameter(text: [u8], at: Int) -> Bool {
  is_separator(text, at - 1) and text[at - 1] == ';'
}

// Whether some header of the text has this media type.
spec fn has_media_type(text: [u8], media_type: [u8]) -> Bool {
  opaque

  any start in 0..=text.size {
    any end in start..=text.size {
      begins_header(text, start)
        and runs_to(text, start, end)
        and media_type == text[start..end].trim_chars(blanks)
    }
  }
}

// Whether some parameter of the text is a charset with this label. That runs to the parameter's
// end, or else to where a quoted value opens or its own closes.
spec fn has_charset(text: [u8], label: Text) -> Bool {
  opaque

  any start in 0..=text.size {
    any end in start..=text.size {
      begins_name(text, start)
        and is_mention(text, start, end)
        and is_whole(text, start, end)
        and charset_in(text[start..end]) == label
    }
  }
}

spec fn begins_name(text: [u8], at: Int) -> Bool {
  any start in 0..=min(at, text.size) {
    begins_parameter(text, start) and at == text.skip(start, blanks)
  }
}

spec fn is_whole(text: [u8], start: Int, end: Int) -> Bool {
  (end == text.size
    or is_separator(text, end)
    or opens_value(text, end)
    or closes_value(text, end - 1))
    and every at in start..end { not is_separator(text, at) }
}

spec fn Header.is_in(self, text: [u8]) -> Bool {
  has_media_type(text, @media_type) and every label in @charsets { has_charset(text, label) }
}

spec fn is_unquoted(text: [u8], from: Int, to: Int) -> Bool {
  every at in from..to { place_at(text, at) is not :quoted | :escaped }
}

// Whether the quote that opens a parameter's value is at `at`.
spec fn opens_value(text: [u8], at: Int) -> Bool {
  0 <= at < text.size and text[at] == '"' and place_at(text, at) is :before_value
}

spec fn closes_value(text: [u8], at: Int) -> Bool {
  0 <= at < text.size and text[at] == '"' and place_at(text, at) is :quoted
}

// Whether there's nothing here but what joins a name to its value.
spec fn only_joins(text: [u8], from: Int, to: Int) -> Bool {
  every at in from..to { text.get(at) is some(' ' | '\t' | '\r' | '\n' | '=') }
}

// Whether this stretch begins with the word "charset", outside any quoted value, and enters none
// but the one that's joined to that word.
spec fn is_mention(text: [u8], start: Int, end: Int) -> Bool {
  0 <= start < end <= text.size <= 1 << 48
    and text[start..].starts_with_no_case_ascii("charset")
    and place_at(text, start) is not :quoted | :escaped
    and every at in start..end {
      if opens_value(text, at) { only_joins(text, start + "charset".size, at) }
    }
}

spec fn has_mention(text: [u8], mention: [u8]) -> Bool {
  opaque

  any start in 0..=text.size {
    any end in start..=text.size { is_mention(text, start, end) and mention == text[start..end] }
  }
}

// Whether some such stretch of the text has this label.
spec fn has_sloppy_charset(text: [u8], label: Text) -> Bool {
  opaque

  any mention: List<u8> { has_mention(text, mention) and charset_in(mention) == label }
}

// A run of characters that leave the place as it is can be jumped over.
proof fn stays_put(text: [u8], from: Int, to: Int, place: Place) {
  require 0 <= from <= to <= text.size and place_at(text, from) == place
  require every at in from..to { next_place(place, text[at]) == place }
  claim every at in from..=to { place_at(text, at) == place }
  decreases to - from

  if from < to { stays_put(text, from + 1, to, place) }
}

// Only a ";" begins a parameter's name.
proof fn begins_no_name(text: [u8], from: Int, to: Int) {
  require 0 <= from <= to <= text.size and place_at(text, from) is not :name
  require every at in from..to { text[at] != ';' }
  claim every at in from..=to { place_at(text, at) is not :name }
  decreases to - from

  if from < to { begins_no_name(text, from + 1, to) }
}
