// Reads the media type and the charsets in the value of a Content-Type header.

part proofs/content_type

const blanks = ascii_set(" \t\r\n")
const separators = ascii_set(";,")
const label_stops = ascii_set(" \t\r\n;,")
const word_breaks = ascii_set(" \t\r\n;,:")

const media_name_chars =
  ascii_set_where(c => c is 'a'..='z' | 'A'..='Z' | '0'..='9' or "!#$&^_.+-".has(c))

// The media type is in lowercase, and the charsets are strongest first.
pub data ContentType { media_type: Text?, charsets: List<Text> }

// One of the headers that were joined by commas. `end` is at the next comma, or the text's end.
data Header { media_type: [u8], charsets: List<Text>, start: Size, end: Size }

// The word "charset", an "=" and a label that isn't empty. `end` is just after all that.
data Mention { label: Text, end: Size }

// Reads the text strictly, and if that gives no charset, looks again more loosely.
pub fn parse(text: [u8]) -> ContentType {
  // The looser reading can only add one charset, and only where there was none.
  spec strict = parse_strictly(text)
  claim result.media_type == strict.media_type
  claim if strict.charsets.is_empty() { result.charsets.size <= 1 } else { result == strict }

  // Nor does it take that from inside another parameter's quoted value, or from a longer word.
  claim every label in result.charsets {
    has_charset(text, label) or has_sloppy_charset(text, label)
  }

  headers = sound_headers(text)
  var reading = combine(headers)
  if reading.charsets.is_empty() and sloppy_charset(text, headers) is some(label) {
    reading.charsets.push(label)
  }

  reading
}

// The last header gives the media type, and only the headers that have that one give charsets.
fn combine(headers: [Header]) -> ContentType {
  last = headers.last() else return ContentType { media_type: none, charsets: [] }

  var charsets = List<Text>()
  for header in reverse headers {
    if header.has_type_of(last) { charsets.extend(header.charsets) }
  }

  ContentType { media_type: last.media_type.utf8_lossy().lower_ascii(), charsets }
}

fn Header.has_type_of(self, other: Header) -> Bool {
  @media_type.equals_no_case_ascii(other.media_type)
}

fn is_sound(media_type: [u8]) -> Bool {
  claim if result { not media_type.has('"') }

  (first, rest) = media_type.cut('/')
  is_media_name(first) and rest is some(second) and is_media_name(second)
}

fn is_media_name(name: [u8]) -> Bool {
  not name.is_empty() and name.all(char => media_name_chars.has(char))
}

fn sound_headers(text: [u8]) -> List<Header> {
  claim every header in result { header.is_in(text) and not header.media_type.has('"') }

  var headers = List<Header>(), start = 0
  while start < text.size {
    header = read_header(text, start)
    start = header.end + 1
    if is_sound(header.media_type) { headers.push(header) }
  }

  headers
}

fn read_header(text: [u8], start: Size) -> Header {
  require start <= text.size
  proved require begins_header(text, start)
  claim result.start == start and result.is_in(text)

  var end = part_end(text, start), charsets = List<Text>()
  media_type = text[start..end].trim_chars(blanks)
  while end < text.size and text[end] == ';' {
    invariant end == text.size or is_separator(text, end)
    invariant every label in charsets { has_charset(text, label) }

    name = text.skip(end + 1, blanks)
    proof blanks_change_nothing(text, end + 1, name)
    if read_mention(text, name, separators) is some(mention) {
      end = part_end(text, mention.end)
      charsets.push(mention.label)
    } else {
      end = part_end(text, name)
    }
  }

  Header { media_type, charsets, start, end }
}

// Returns where a media type or a parameter ends: at the next ";" or "," that isn't inside a quoted
// value, or the text's end.
fn part_end(text: [u8], start: Size) -> Size {
  require start <= text.size
  proved require start == text.size or is_outside(text, start)
  claim runs_to(text, start, result)

  var end = unquoted_end(text, start, separators)
  while text.get(end) == '"' {
    invariant end == text.size or is_separator(text, end) or opens_value(text, end)

    end = unquoted_end(text, quoted_end(text, end), separators)
  }

  end
}

// Returns the position of the first of `stops`, or of a quote that opens a value if that's sooner,
// or else the text's end.
fn unquoted_end(text: [u8], from: Size, stops: AsciiSet) -> Size {
  require from <= text.size
  proved require from == text.size or is_outside(text, from)
  claim from <= result <= text.size
  claim result == text.size
    or (is_outside(text, result) and (stops.has(text[result]) or opens_value(text, result)))
  claim every at in from..result {
    is_outside(text, at) and not stops.has(text[at]) and not opens_value(text, at)
  }

  for at in from..text.size {
    invariant at == text.size or is_outside(text, at)

    if stops.has(text[at]) or is_opening_quote(text, at) { return at }
  }

  text.size
}

// A quote opens a value if an "=" comes before it, with only blanks between.
fn is_opening_quote(text: [u8], at: Size) -> Bool {
  require at < text.size
  proved require is_outside(text, at)
  claim result == opens_value(text, at)

  if text[at] != '"' { return false }
  before = text[..at].trim_end_chars(blanks)
  proof blanks_change_nothing(text, before.size, at)
  before.last() == '='
}

// A quote that's never closed takes all the rest of the text.
fn quoted_end(text: [u8], opening: Size) -> Size {
  require opening < text.size
  proved require opens_value(text, opening)
  claim opening < result <= text.size
  claim result == text.size or closes_value(text, result - 1)
  claim every at in opening + 1..result { not is_outside(text, at) }

  1 + (closing_quote(text, opening) else return text.size)
}

// Returns the position of the quote that closes the one at `opening`, or none if the text ends
// first.
fn closing_quote(text: [u8], opening: Size) -> Size? {
  require opening < text.size
  proved require opens_value(text, opening)
  claim if result is some(closing) {
    opening < closing < text.size and closes_value(text, closing)
  }

  claim every inside in opening + 1..(result else text.size) {
    not is_outside(text, inside) and (text[inside] != '"' or text[inside - 1] == '\\')
  }

  var at = opening + 1
  while at < text.size {
    invariant at > text.size or place_at(text, at) is :quoted

    if text[at] == '"' { return at }
    at += if text[at] == '\\' { 2 } else { 1 }
  }

  none
}

// Reads the mention at `at`, if there is one. A label with no quotes ends at one of `stops`, or
// before a quoted value.
fn read_mention(text: [u8], at: Size, stops: AsciiSet) -> Mention? {
  require at <= text.size
  proved require is_outside(text, at)
  proved require stops.has(';') and stops.has(',')
  claim if result is some(mention) {
    is_mention(text, at, mention.end)
      and is_whole(text, at, mention.end, stops)
      and gives_label(text, at, mention.end, mention.label)
  }

  start = try label_start(text, at)
  mention = if text.get(start) == '"' {
    closing = try closing_quote(text, start)
    Mention { label: unescape(text[start + 1..closing]).utf8_lossy(), end: closing + 1 }
  } else {
    end = unquoted_end(text, start, stops)
    Mention { label: text[start..end].trim_end_chars(blanks).utf8_lossy(), end }
  }

  if mention.label.is_empty() { none } else { mention }
}

// Returns where the label begins, if the word "charset" is at `at` and an "=" follows it.
fn label_start(text: [u8], at: Size) -> Size? {
  require at <= text.size
  proved require is_outside(text, at)
  claim if result is some(start) {
    at + "charset".size < start <= text.size
      and text[at..].starts_with_no_case_ascii("charset")
      and only_joins(text, at + "charset".size, start)
      and place_at(text, start) is :before_value
  }

  if not text[at..].starts_with_no_case_ascii("charset") { return none }
  equals = text.skip(at + "charset".size, blanks)
  if text.get(equals) != '=' { return none }
  start = text.skip(equals + 1, blanks)
  proof stays_outside(text, at, equals)
  proof blanks_change_nothing(text, equals + 1, start)
  start
}

fn unescape(quoted: [u8]) -> List<u8> {
  var value = List<u8>(), is_escaped = false
  for char in quoted {
    is_escaped = char == '\\' and not is_escaped
    if not is_escaped { value.push(char) }
  }

  value
}

// Returns the first label that follows "charset=", even if it has no ";" or media type before it.
// `headers` are the sound ones. All the text is searched, but for those of another media type.
fn sloppy_charset(text: [u8], headers: [Header]) -> Text? {
  proved require every header in headers { header.is_in(text) }
  claim if result is some(label) { has_sloppy_charset(text, label) }

  var start = 0
  for header in headers {
    if header.has_type_of(headers[headers.size - 1]) { continue }
    if first_sloppy_label(text, start, header.start) is some(label) { return label }
    start = header.end + 1
  }

  first_sloppy_label(text, start, text.size)
}

// Quoted values are passed over, or a file's name could choose the encoding.
fn first_sloppy_label(text: [u8], start: Size, end: Size) -> Text? {
  require end <= text.size
  proved require start >= text.size or begins_header(text, start)
  claim if result is some(label) { has_sloppy_charset(text, label) }

  // The word has to stand apart, or part of a URL or of another name could be taken for it.
  var at = start, stands_apart = true
  while at < end {
    invariant at >= text.size or is_outside(text, at)
    invariant if stands_apart { at >= text.size or begins_word(text, at) }

    if stands_apart and read_mention(text, at, label_stops) is some(mention) {
      return mention.label
    }

    is_quoted = is_opening_quote(text, at)
    stands_apart = is_quoted or word_breaks.has(text[at])
    at = if is_quoted { quoted_end(text, at) } else { at + 1 }
  }

  none
}
