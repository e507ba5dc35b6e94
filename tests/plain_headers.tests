// A slow, plain reader of Content-Type headers, to compare the package with. It follows README.md
// and NOTES.md one character at a time, and shares no code with the package.

type State = media_type | name | before_value | bare | dropping

// `word_starts` has each position in it where the word "charset" would count.
data Header { media_type: Text = "", charsets: List<Text> = [], word_starts: List<Int> = [] }

const spaces = ascii_set(" \t\r\n")

fn trimmed(text: Str) -> Str { text.trim_chars(spaces) }

// A whole quoted value, or one character that's outside them all.
type Token = char(Char) | quoted(Text) | unclosed

// Returns each token, and the position where it begins.
fn tokenize(text: Str) -> List<(Int, Token)> {
  var tokens = List<(Int, Token)>(), last_visible = ' '
  var opening: Int? = none, value: Text = "", is_escaped = false
  for at, char in text.char_list() {
    if opening is some(start) {
      if char == '"' and not is_escaped {
        tokens.push((start, :quoted(replace(edit value, ""))))
        opening = none
      } else {
        is_escaped = char == '\\' and not is_escaped
        if not is_escaped { value.push_char(char) }
      }
    } else if char == '"' and last_visible == '=' {
      opening = at
    } else {
      tokens.push((at, :char(char)))
    }

    if char is not ' ' | '\t' | '\r' | '\n' { last_visible = char }
  }

  if opening is some(start) { tokens.push((start, :unclosed)) }
  tokens
}

fn split_headers(text: Str) -> List<Header> {
  var headers = List<Header>(), header = Header {}, state = State.media_type
  var name: Text = "", value: Text = "", may_begin_word = true
  for (at, token) in tokenize(text) + [(text.char_count(), Token.char(','))] {
    if may_begin_word { header.word_starts.push(at) }
    may_begin_word = token is :quoted(_) | :char(' ' | '\t' | '\r' | '\n' | ';' | ',' | ':')
    :char(char) = token else {
      match state {
        :media_type => header.media_type.add("(quoted)")
        :before_value if token is :quoted(quoted) => value = copy quoted
        :bare => value = copy trimmed(value)
        else => {}
      }

      if state is not :media_type { state = :dropping }
      continue
    }

    match state {
      _ if char is ';' | ',' => {
        label = if state is :bare { trimmed(value) } else { value[..] }
        if trimmed(name).lower_ascii() == "charset" and label != "" { header.charsets.push(label) }
        if char == ',' { headers.push(replace(edit header, Header {})) }
        state = if char == ',' { :media_type } else { :name }
        name.clear()
        value.clear()
      }
      :media_type => header.media_type.push_char(char)
      :name => if char == '=' { state = :before_value } else { name.push_char(char) }
      :before_value if char is ' ' | '\t' | '\r' | '\n' => {}
      :before_value | :bare => {
        value.push_char(char)
        state = :bare
      }
      :dropping => {}
    }
  }

  headers
}

fn is_sound(media_type: Str) -> Bool {
  names = media_type.split('/').list()
  names.size == 2 and names.all(name => {
    name != "" and name.bytes.all(c => c.is_letter() or c.is_digit() or "!#$&^_.+-".has(c))
  })
}

// Returns what follows "charset=", if that's at `at`.
fn after_charset(chars: [Char], at: Int) -> Text? {
  (name, rest) = chars[at..].map(char => "{char}").join("").cut('=')
  if name.trim_end_chars(spaces).lower_ascii() != "charset" { return none }
  (try rest).trim_start_chars(spaces)
}

// Reads the text after an "=" and any spaces. Returns none if it's a value that's never closed.
fn leading_label(text: Str) -> Text? {
  var label: Text = ""
  for (_, token) in tokenize("={text}")[1..] {
    match token {
      :quoted(value) if label == "" => return value
      :unclosed if label == "" => return none
      :char(char) if char is not ' ' | '\t' | '\r' | '\n' | ';' | ',' => label.push_char(char)
      else => break
    }
  }

  label
}

fn sloppy_label(text: Str, media_type: Str?) -> Text? {
  chars = text.char_list()
  for header in split_headers(text) {
    name = trimmed(header.media_type).lower_ascii()
    if is_sound(name) and media_type != name { continue }
    for at in header.word_starts {
      label = try leading_label(after_charset(chars, at) else continue)
      if label != "" { return label }
    }
  }

  none
}

pub data Reading { media_type: Text?, charsets: List<Text> }

pub fn read(text: Str) -> Reading {
  var charsets = List<Text>(), media_type: Text? = none
  for header in reverse split_headers(text) {
    name = trimmed(header.media_type).lower_ascii()
    if media_type is none and is_sound(name) { media_type = name }
    if media_type == name { charsets.extend(header.charsets) }
  }

  if charsets.is_empty() and sloppy_label(text, media_type) is some(label) { charsets.push(label) }
  Reading { media_type, charsets }
}
