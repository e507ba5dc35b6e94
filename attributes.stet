// Reads the attributes of a tag, by the rules of HTML's tokenizer. Those also cover XML's.

pub const spaces = ascii_set(" \t\n\r\u{c}")

const separators = ascii_set(" \t\n\r\u{c}/")
const name_stops = ascii_set(" \t\n\r\u{c}/>=")
const unquoted_stops = ascii_set(" \t\n\r\u{c}>")

// `end` is the position just after the attribute.
data Attribute { name: [u8], value: [u8], end: Size }

// Returns the position just after a tag's ">", or none if the text ends first. `from` is where the
// tag's name ends.
pub fn tag_end(text: [u8], from: Size) -> Size? {
  require from <= text.size
  claim if result is some(end) { from < end <= text.size }

  var at = text.skip(from, separators)
  while at < text.size {
    if text[at] == '>' { return at + 1 }
    at = text.skip((try read_attribute(text, at)).end, separators)
  }

  none
}

// Returns the value of the first attribute with this name, in the part of a tag after its own name.
pub fn value_of(attributes: [u8], name: Str) -> [u8]? {
  var at = attributes.skip(0, separators)
  while at < attributes.size and attributes[at] != '>' {
    attribute = try read_attribute(attributes, at)
    if attribute.name.equals_no_case_ascii(name) { return attribute.value }
    at = attributes.skip(attribute.end, separators)
  }

  none
}

// Returns the position of the first of `stops` at or after `from`, or the end of the text.
pub fn skip_to(text: [u8], from: Size, stops: AsciiSet) -> Size {
  require from <= text.size
  claim from <= result <= text.size

  from + text[from..].find_in_or_end(stops)
}

pub fn is_quote(byte: u8) -> Bool { byte is '"' | '\'' }

// Returns the position of the quote that closes the one at `opening`, or none if the text ends
// first.
pub fn closing_quote(text: [u8], opening: Size) -> Size? {
  require opening < text.size
  claim if result is some(closing) { opening < closing < text.size }

  opening + 1 + try text[opening + 1..].find(text[opening])
}

// Returns none if the text ends inside a quoted value.
fn read_attribute(text: [u8], start: Size) -> Attribute? {
  require start < text.size
  claim if result is some(attribute) { start < attribute.end <= text.size }

  // A name's first character can be anything, even an equals sign.
  name_end = skip_to(text, start + 1, name_stops)
  name = text[start..name_end]
  equals = text.skip(name_end, spaces)
  if text.get(equals) != '=' { return Attribute { name, value: [], end: name_end } }

  value_start = text.skip(equals + 1, spaces)
  if value_start < text.size and is_quote(text[value_start]) {
    closing = try closing_quote(text, value_start)
    return Attribute { name, value: text[value_start + 1..closing], end: closing + 1 }
  }

  end = skip_to(text, value_start, unquoted_stops)
  Attribute { name, value: text[value_start..end], end }
}
