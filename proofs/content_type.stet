// Defines what's inside a quoted value, one character at a time, for the claims about headers.

part of content_type

import ./bounds { max_list_size }

// The strict reading by itself, for the claims that compare `parse` with it.
pub fn parse_strictly(text: [u8]) -> ContentType {
  // Nothing inside another parameter's quoted value gives the media type or a charset.
  claim if result.media_type is some(name) {
    any written: List<u8> {
      has_media_type(text, written)
        and not written.has('"')
        and name == written.utf8_lossy().lower_ascii()
    }
  }

  claim every label in result.charsets { has_charset(text, label) }

  combine(sound_headers(text))
}

// The sets are written out again here, so that a slip in the code's can't go unnoticed.
const whitespace = ascii_set(" \t\r\n")
const parameter_stops = ascii_set(";,")

// `before_value` is after an "=" and any blanks, where a quote would open a value.
type Place = plain | before_value | quoted | escaped

spec fn next_place(place: Place, char: u8) -> Place {
  match place {
    :escaped => :quoted
    :quoted if char == '\\' => :escaped
    :quoted => if char == '"' { :plain } else { :quoted }
    :before_value if char == '"' => :quoted
    _ if char == '=' => :before_value
    _ if char is ' ' | '\t' | '\r' | '\n' => place
    else => :plain
  }
}

// Where a reader is just before the character at `at`.
spec fn place_at(text: [u8], at: Int) -> Place {
  decreases at

  if at <= 0 or at > text.size { return :plain }
  next_place(place_at(text, at - 1), text[at - 1])
}

spec fn is_outside(text: [u8], at: Int) -> Bool { place_at(text, at) is not :quoted | :escaped }

// Whether there's a ";" or a "," at `at` that isn't inside a quoted value.
spec fn is_separator(text: [u8], at: Int) -> Bool {
  0 <= at < text.size and text[at] is ';' | ',' and is_outside(text, at)
}

// Whether a media type or a parameter that begins at `start` ends at `end`.
spec fn runs_to(text: [u8], start: Int, end: Int) -> Bool {
  0 <= start <= end <= text.size
    and (end == text.size or is_separator(text, end))
    and every at in start..end { not is_separator(text, at) }
}

spec fn begins_header(text: [u8], at: Int) -> Bool {
  at == 0 or (is_separator(text, at - 1) and text[at - 1] == ',')
}

spec fn begins_parameter(text: [u8], at: Int) -> Bool {
  is_separator(text, at - 1) and text[at - 1] == ';'
}

// Whether some header of the text has this media type.
spec fn has_media_type(text: [u8], media_type: [u8]) -> Bool {
  opaque

  any start in 0..=text.size {
    any end in start..=text.size {
      begins_header(text, start)
        and runs_to(text, start, end)
        and media_type == text[start..end].trim_chars(whitespace)
    }
  }
}

// Whether some parameter of the text is a charset with this label.
spec fn has_charset(text: [u8], label: Text) -> Bool {
  opaque

  any start in 0..=text.size {
    any end in start..=text.size {
      begins_name(text, start)
        and is_mention(text, start, end)
        and is_whole(text, start, end, parameter_stops)
        and gives_label(text, start, end, label)
    }
  }
}

spec fn begins_name(text: [u8], at: Int) -> Bool {
  any start in 0..=min(at, text.size) {
    begins_parameter(text, start) and at == text.skip(start, whitespace)
  }
}

// Whether this stretch is within one parameter, and runs to one of `stops`, to the text's end, or
// else to where a quoted value opens or closes.
spec fn is_whole(text: [u8], start: Int, end: Int, stops: AsciiSet) -> Bool {
  (end == text.size
      or (text.get(end) is some(char) and stops.has(char) and is_outside(text, end))
      or opens_value(text, end)
      or closes_value(text, end - 1))
    and every at in start..end { not is_separator(text, at) }
}

spec fn Header.is_in(self, text: [u8]) -> Bool {
  @start <= @end <= text.size
    and (@end == text.size or begins_header(text, @end + 1))
    and has_media_type(text, @media_type)
    and every label in @charsets { has_charset(text, label) }
}

// Whether the quote that opens a parameter's value is at `at`.
spec fn opens_value(text: [u8], at: Int) -> Bool {
  0 <= at < text.size and text[at] == '"' and place_at(text, at) is :before_value
}

spec fn closes_value(text: [u8], at: Int) -> Bool {
  0 <= at < text.size and text[at] == '"' and place_at(text, at) is :quoted
}

// Whether there's nothing here but one "=" and blanks, which join a name to its own value.
spec fn only_joins(text: [u8], from: Int, to: Int) -> Bool {
  any equals in from..to {
    text.get(equals) == '=' and every at in from..to {
      at == equals or text.get(at) is some(' ' | '\t' | '\r' | '\n')
    }
  }
}

// Whether a word at `at` stands apart, and so isn't part of a longer name or of a URL.
spec fn begins_word(text: [u8], at: Int) -> Bool {
  at == 0
    or text.get(at - 1) is some(' ' | '\t' | '\r' | '\n' | ';' | ',' | ':')
    or closes_value(text, at - 1)
}

// Whether this stretch begins with the word "charset", outside any quoted value, and enters none
// but the one that's joined to that word.
spec fn is_mention(text: [u8], start: Int, end: Int) -> Bool {
  0 <= start < end <= text.size <= max_list_size
    and text[start..].starts_with_no_case_ascii("charset")
    and is_outside(text, start)
    and every at in start..end {
      if opens_value(text, at) { only_joins(text, start + "charset".size, at) }
    }
}

// Whether this label is what such a stretch has after its word and one "=". It leaves taking off
// escapes to the code's `unescape`, which is only tested.
spec fn gives_label(text: [u8], start: Int, end: Int, label: Text) -> Bool {
  word_end = start + "charset".size
  if start < 0 or word_end > end or end > text.size or text.size > max_list_size { return false }
  equals = text.skip(word_end, whitespace)
  if text.get(equals) != '=' or label.is_empty() { return false }
  first = text.skip(equals + 1, whitespace)
  if first >= end { return false }
  if text[first] != '"' {
    return label == text[first..end].trim_end_chars(whitespace).utf8_lossy()
  }

  first < end - 1
    and closes_value(text, end - 1)
    and every at in first + 1..end { not is_outside(text, at) }
    and label == unescape(text[first + 1..end - 1]).utf8_lossy()
}

// Whether some such stretch of the text, whose word stands apart, has this label.
spec fn has_sloppy_charset(text: [u8], label: Text) -> Bool {
  opaque

  any start in 0..=text.size {
    any end in start..=text.size {
      begins_word(text, start)
        and is_mention(text, start, end)
        and gives_label(text, start, end, label)
    }
  }
}

// Only a quote opens a value.
proof fn stays_outside(text: [u8], from: Int, to: Int) {
  require 0 <= from <= to <= text.size and is_outside(text, from)
  require every at in from..to { text[at] != '"' }
  claim is_outside(text, to)
  decreases to - from

  if from < to { stays_outside(text, from + 1, to) }
}

// Blanks never enter or leave a quoted value, and outside one they can be jumped over.
proof fn blanks_change_nothing(text: [u8], from: Int, to: Int) {
  require 0 <= from <= to <= text.size
  require every at in from..to { whitespace.has(text[at]) }
  claim if is_outside(text, from) or is_outside(text, to) {
    place_at(text, from) == place_at(text, to)
  }

  decreases to - from

  if from < to { blanks_change_nothing(text, from + 1, to) }
}
