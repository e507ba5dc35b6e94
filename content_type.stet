// Reads the media type and the charsets in the value of a Content-Type header.

part proofs/content_type

import ./attributes { skip_to }

const blanks = ascii_set(" \t\r\n")
const separators = ascii_set(";,")
const name_stops = ascii_set(";,=")
const label_stops = ascii_set(" \t\r\n;,")
const word_chars = ascii_set_where(c => c is 'a'..='z' | 'A'..='Z' | '0'..='9' | '-' | '_')

const media_name_chars =
  ascii_set_where(c => c is 'a'..='z' | 'A'..='Z' | '0'..='9' or "!#$&^_.+-".has(c))

// The media type is in lowercase, and the charsets are strongest first.
pub data ContentType { media_type: Text?, charsets: List<Text> }

// One of the headers that were joined by commas. `end` is at the next comma, or the text's end.
data Header { media_type: [u8], charsets: List<Text>, end: Size }

// A parameter's name runs up to `name_end`. From `rest` to `end` is its value, or if that's quoted,
// whatever follows it. `end` is at the next ";" or ",", or the text's end.
data Parameter { name_end: Size, rest: Size, end: Size }

// Reads the text strictly, and if that gives no charset, looks again more loosely.
pub fn parse(text: [u8]) -> ContentType {
  // The looser reading can only add one charset, and only where there was none.
  spec strict = parse_strictly(text)
  claim result.media_type == strict.media_type
  claim if strict.charsets.is_empty() { result.charsets.size <= 1 } else { result == strict }

  // Nor does it take that from inside another parameter's quoted value.
  claim every label in result.charsets {
    has_charset(text, label) or has_sloppy_charset(text, label)
  }

  var reading = parse_strictly(text)
  if reading.charsets.is_empty() and sloppy_charset(text, reading.media_type) is some(label) {
    reading.charsets.push(label)
  }

  reading
}

pub fn parse_strictly(text: [u8]) -> ContentType {
  // Nothing inside another parameter's quoted value gives the media type or a charset.
  claim if result.media_type is some(name) {
    any written: List<u8> {
      has_media_type(text, written) and not written.has('"') and name == written.utf8_lossy().lower_ascii()
    }
  }

  claim every label in result.charsets { has_charset(text, label) }

  headers = sound_headers(text)
  last = headers.last() else return ContentType { media_type: none, charsets: [] }

  var charsets = List<Text>()
  for header in reverse headers {
    if header.media_type.equals_no_case_ascii(last.media_type) { charsets.extend(header.charsets) }
  }

  ContentType { media_type: last.media_type.utf8_lossy().lower_ascii(), charsets }
}

fn is_sound(media_type: [u8]) -> Bool {
  (first, rest) = media_type.cut('/')
  is_media_name(first) and rest is some(second) and is_media_name(second)
}

fn is_media_name(name: [u8]) -> Bool {
  not name.is_empty() and name.all(char => media_name_chars.has(char))
}

fn sound_headers(text: [u8]) -> List<Header> {
  claim every header in result { header.is_in(text) }

  var headers = List<Header>(), start = 0
  while start < text.size {
    header = read_header(text, start)
    start = header.end + 1
    if is_sound(header.media_type) { headers.push(header) }
  }

  headers
}

fn read_header(text: [u8], start: Size) -> Header {
  require start <= text.size
  proved require begins_header(text, start)
  claim start <= result.end <= text.size
  claim result.is_in(text) and (result.end == text.size or begins_header(text, result.end + 1))

  var end = skip_to(text, start, separators), charsets = List<Text>()
  media_type = text[start..end].trim_chars(blanks)
  proof stays_put(text, start, end, :media_type)
  prove runs_to(text, start, end)
  while end < text.size and text[end] == ';' {
    invariant end == text.size or is_separator(text, end)
    invariant every label in charsets { has_charset(text, label) }

    from = end + 1
    end = read_parameter(text, from).end
    if charset_in(text[from..end]) is some(label) { charsets.push(label) }
  }

  Header { media_type, charsets, end }
}

fn read_parameter(text: [u8], start: Size) -> Parameter {
  require start <= text.size
  proved require begins_parameter(text, start)
  claim start <= result.name_end <= result.rest <= result.end <= text.size
  claim runs_to(text, start, result.end)
  claim is_unquoted(text, start, result.name_end) and is_unquoted(text, result.rest, result.end)

  name_end = skip_to(text, start, name_stops)
  proof stays_put(text, start, name_end, :name)
  if text.get(name_end) != '=' { return Parameter { name_end, rest: name_end, end: name_end } }
  var rest = text.skip(name_end + 1, blanks)
  proof stays_put(text, name_end + 1, rest, :before_value)
  if text.get(rest) == '"' { rest = quoted_end(text, rest) }
  end = skip_to(text, rest, separators)
  if rest < end {
    proof stays_put(text, rest + 1, end, :rest)
  }

  Parameter { name_end, rest, end }
}

// A quote that's never closed takes all the rest of the text.
fn quoted_end(text: [u8], opening: Size) -> Size {
  require opening < text.size

  1 + (closing_quote(text, opening) else return text.size)
}

// Returns the position of the quote that closes the one at `opening`, or none if the text ends
// first.
fn closing_quote(text: [u8], opening: Size) -> Size? {
  require opening < text.size
  claim if result is some(closing) { opening < closing < text.size }
  claim every inside in opening + 1..(result else text.size) {
    if text[inside] == '"' { text[inside - 1] == '\\' }
  }

  claim if place_at(text, opening + 1) is :quoted {
    every inside in opening + 1..(result else text.size) {
      place_at(text, inside) is :quoted | :escaped
    }
      and (result is not some(closing)
        or (place_at(text, closing) is :quoted and text[closing] == '"'))
  }

  var at = opening + 1
  while at < text.size {
    invariant if place_at(text, opening + 1) is :quoted {
      (at > text.size or place_at(text, at) is :quoted)
        and every inside in opening + 1..min(at, text.size) {
          place_at(text, inside) is :quoted | :escaped
        }
    }

    if text[at] == '"' { return at }
    at += if text[at] == '\\' { 2 } else { 1 }
  }

  none
}

// Returns a parameter's value, if its name is "charset" and the value isn't empty.
fn charset_in(parameter: [u8]) -> Text? {
  claim result is none or parameter.cut('=').0.trim_chars(blanks).equals_no_case_ascii("charset")

  (name, rest) = parameter.cut('=')
  if not name.trim_chars(blanks).equals_no_case_ascii("charset") { return none }
  value = (try rest).trim_chars(blanks)
  label = if value.first() == '"' {
    unescape(value[1..try closing_quote(value, 0)]).utf8_lossy()
  } else {
    value.utf8_lossy()
  }

  if label.is_empty() { none } else { label }
}

fn unescape(quoted: [u8]) -> List<u8> {
  var value = List<u8>(), is_escaped = false
  for char in quoted {
    is_escaped = char == '\\' and not is_escaped
    if not is_escaped { value.push(char) }
  }

  value
}

// Returns the first label that follows "charset=", even if it has no ";" or media type before it.
fn sloppy_charset(text: [u8], media_type: Str?) -> Text? {
  claim if result is some(label) { has_sloppy_charset(text, label) }

  var start = 0
  while start < text.size {
    header = read_header(text, start)
    is_ignored = is_sound(header.media_type)
      and media_type is some(name)
      and not header.media_type.equals_no_case_ascii(name)
    if not is_ignored and mention_in_header(text, start) is some(mention) {
      return charset_in(mention)
    }

    start = header.end + 1
  }

  none
}

// Returns the first mention in the header at `start`. Quoted values aren't searched, or a file's
// name could choose the encoding.
fn mention_in_header(text: [u8], start: Size) -> [u8]? {
  require start <= text.size
  proved require begins_header(text, start)
  claim if result is some(mention) { has_mention(text, mention) }

  var end = skip_to(text, start, separators)
  proof stays_put(text, start, end, :media_type)
  var found = first_mention(text, start, end)
  while found is none and text.get(end) == ';' {
    from = end + 1
    parameter = read_parameter(text, from)
    end = parameter.end
    found =
      first_mention(text, from, parameter.name_end) else first_mention(text, parameter.rest, end)
  }

  found
}

// A mention is the word "charset", an "=" and a label that isn't empty. It has to begin before
// `to`, but may end after it.
fn first_mention(text: [u8], from: Size, to: Size) -> [u8]? {
  require from <= to <= text.size
  proved require is_unquoted(text, from, to)
  claim if result is some(mention) { has_mention(text, mention) }

  for at in from..to {
    start = label_start(text, at) else continue
    end = label_end(text, start)
    prove is_mention(text, at, end)
    if start < end and text[start..end] != `""` { return text[at..end] }
  }

  none
}

// Returns where the label begins, if the word "charset" is at `at` and an "=" follows it.
fn label_start(text: [u8], at: Size) -> Size? {
  require at <= text.size
  claim if result is some(start) {
    at + "charset".size < start <= text.size
      and text[at..].starts_with_no_case_ascii("charset")
      and only_joins(text, at + "charset".size, start)
      and place_at(text, start) is not :name
  }

  if not text[at..].starts_with_no_case_ascii("charset") { return none }
  if at > 0 and word_chars.has(text[at - 1]) { return none }
  equals = text.skip(at + "charset".size, blanks)
  if text.get(equals) != '=' { return none }
  start = text.skip(equals + 1, blanks)
  proof begins_no_name(text, equals + 1, start)
  start
}

fn label_end(text: [u8], start: Size) -> Size {
  require start <= text.size
  proved require place_at(text, start) is not :name
  claim start <= result <= text.size
  claim every at in start + 1..result - 1 { not opens_value(text, at) }

  if text.get(start) == '"' { return quoted_end(text, start) }
  end = skip_to(text, start, label_stops)
  proof begins_no_name(text, start, end)
  end
}
