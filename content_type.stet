// Reads the media type and the charsets in the value of a Content-Type header.

import ./attributes { skip_to }

const blanks = ascii_set(" \t")
const separators = ascii_set(";,")
const name_stops = ascii_set(";,=")

const media_name_chars =
  ascii_set_where(c => c is 'a'..='z' | 'A'..='Z' | '0'..='9' or "!#$&^_.+-".has(c))

// The media type is in lowercase, and the charsets are strongest first.
pub data ContentType { media_type: Text?, charsets: List<Text> }

// One of the headers that were joined by commas. `end` is at the next comma, or the text's end.
data Header { media_type: [u8], charsets: List<Text>, end: Size }

pub fn parse(text: [u8]) -> ContentType {
  headers = sound_headers(text)
  last = headers.last() else return ContentType { media_type: none, charsets: [] }

  var charsets = List<Text>()
  for header in reverse headers {
    if header.media_type.equals_no_case_ascii(last.media_type) { charsets.extend(header.charsets) }
  }

  ContentType { media_type: last.media_type.utf8_lossy().lower_ascii(), charsets }
}

fn is_sound(media_type: [u8]) -> Bool {
  (first, rest) = media_type.cut('/')
  is_media_name(first) and rest is some(second) and is_media_name(second)
}

fn is_media_name(name: [u8]) -> Bool {
  not name.is_empty() and name.all(char => media_name_chars.has(char))
}

fn sound_headers(text: [u8]) -> List<Header> {
  var headers = List<Header>(), start = 0
  while start < text.size {
    header = read_header(text, start)
    start = header.end + 1
    if is_sound(header.media_type) { headers.push(header) }
  }

  headers
}

fn read_header(text: [u8], start: Size) -> Header {
  require start <= text.size
  claim start <= result.end <= text.size

  var end = skip_to(text, start, separators), charsets = List<Text>()
  media_type = text[start..end].trim_chars(blanks)
  while end < text.size and text[end] == ';' {
    from = end + 1
    end = parameter_end(text, from)
    if charset_in(text[from..end]) is some(label) { charsets.push(label) }
  }

  Header { media_type, charsets, end }
}

// Returns the position of the ";" or "," after the parameter at `start`, or the end of the text.
fn parameter_end(text: [u8], start: Size) -> Size {
  require start <= text.size
  claim start <= result <= text.size

  name_end = skip_to(text, start, name_stops)
  if text.get(name_end) != '=' { return name_end }
  value_start = text.skip(name_end + 1, blanks)
  if text.get(value_start) != '"' { return skip_to(text, value_start, separators) }
  closing = closing_quote(text, value_start) else return text.size
  skip_to(text, closing + 1, separators)
}

// Returns the position of the quote that closes the one at `opening`, or none if the text ends
// first.
fn closing_quote(text: [u8], opening: Size) -> Size? {
  require opening < text.size
  claim if result is some(closing) { opening < closing < text.size }

  var at = opening + 1
  while at < text.size {
    if text[at] == '"' { return at }
    at += if text[at] == '\\' { 2 } else { 1 }
  }

  none
}

// Returns a parameter's value, if its name is "charset" and the value isn't empty.
fn charset_in(parameter: [u8]) -> Text? {
  (name, rest) = parameter.cut('=')
  if not name.trim_chars(blanks).equals_no_case_ascii("charset") { return none }
  value = (try rest).trim_chars(blanks)
  label = if value.first() == '"' {
    unescape(value[1..try closing_quote(value, 0)]).utf8_lossy()
  } else {
    value.utf8_lossy()
  }

  if label.is_empty() { none } else { label }
}

fn unescape(quoted: [u8]) -> List<u8> {
  var value = List<u8>(), is_escaped = false
  for char in quoted {
    is_escaped = char == '\\' and not is_escaped
    if not is_escaped { value.push(char) }
  }

  value
}
