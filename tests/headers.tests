// Compares what `find` makes of a Content-Type with a plain reading of it, which follows NOTES.md
// one character at a time and shares no code with the package.

import prescan { Aliases, Options }
import random
import ./helpers { jumble, one_byte_edits, pick, sightings }

type State = media_type | name | before_value | bare | dropping

// `word_starts` has each position in it where the word "charset" would count.
data Header { media_type: Text = "", charsets: List<Text> = [], word_starts: List<Int> = [] }

const spaces = ascii_set(" \t\r\n")

fn trimmed(text: Str) -> Str { text.trim_chars(spaces) }

// A whole quoted value, or one character that's outside them all.
type Token = char(Char) | quoted(Text) | unclosed

// Returns each token, and the position where it begins.
fn tokenize(text: Str) -> List<(Int, Token)> {
  var tokens = List<(Int, Token)>(), last_visible = ' '
  var opening: Int? = none, value: Text = "", is_escaped = false
  for at, char in text.char_list() {
    if opening is some(start) {
      if char == '"' and not is_escaped {
        tokens.push((start, :quoted(replace(edit value, ""))))
        opening = none
      } else {
        is_escaped = char == '\\' and not is_escaped
        if not is_escaped { value.push_char(char) }
      }
    } else if char == '"' and last_visible == '=' {
      opening = at
    } else {
      tokens.push((at, :char(char)))
    }

    if char is not ' ' | '\t' | '\r' | '\n' { last_visible = char }
  }

  if opening is some(start) { tokens.push((start, :unclosed)) }
  tokens
}

fn plain_headers(text: Str) -> List<Header> {
  var headers = List<Header>(), header = Header {}, state = State.media_type
  var name: Text = "", value: Text = "", may_begin_word = true
  for (at, token) in tokenize(text) + [(text.char_count(), Token.char(','))] {
    if may_begin_word { header.word_starts.push(at) }
    may_begin_word = token is :quoted(_) | :char(' ' | '\t' | '\r' | '\n' | ';' | ',' | ':')
    :char(char) = token else {
      match state {
        :media_type => header.media_type.add("(quoted)")
        :before_value if token is :quoted(quoted) => value = copy quoted
        :bare => value = copy trimmed(value)
        else => {}
      }

      if state is not :media_type { state = :dropping }
      continue
    }

    match state {
      _ if char is ';' | ',' => {
        label = if state is :bare { trimmed(value) } else { value[..] }
        if trimmed(name).lower_ascii() == "charset" and label != "" { header.charsets.push(label) }
        if char == ',' { headers.push(replace(edit header, Header {})) }
        state = if char == ',' { :media_type } else { :name }
        name.clear()
        value.clear()
      }
      :media_type => header.media_type.push_char(char)
      :name => if char == '=' { state = :before_value } else { name.push_char(char) }
      :before_value if char is ' ' | '\t' | '\r' | '\n' => {}
      :before_value | :bare => {
        value.push_char(char)
        state = :bare
      }
      :dropping => {}
    }
  }

  headers
}

fn is_sound(media_type: Str) -> Bool {
  names = media_type.split('/').list()
  names.size == 2 and names.all(name => {
    name != "" and name.bytes.all(c => c.is_letter() or c.is_digit() or "!#$&^_.+-".has(c))
  })
}

// Returns what follows "charset=", if that's at `at`.
fn after_charset(chars: [Char], at: Int) -> Text? {
  (name, rest) = chars[at..].map(char => "{char}").join("").cut('=')
  if name.trim_end_chars(spaces).lower_ascii() != "charset" { return none }
  (try rest).trim_start_chars(spaces)
}

// Reads the text after an "=" and any spaces. Returns none if it's a value that's never closed.
fn leading_label(text: Str) -> Text? {
  var label: Text = ""
  for (_, token) in tokenize("={text}")[1..] {
    match token {
      :quoted(value) if label == "" => return value
      :unclosed if label == "" => return none
      :char(char) if char is not ' ' | '\t' | '\r' | '\n' | ';' | ',' => label.push_char(char)
      else => break
    }
  }

  label
}

fn sloppy_label(text: Str, media_type: Str?) -> Text? {
  chars = text.char_list()
  for header in plain_headers(text) {
    name = trimmed(header.media_type).lower_ascii()
    if is_sound(name) and media_type != name { continue }
    for at in header.word_starts {
      label = try leading_label(after_charset(chars, at) else continue)
      if label != "" { return label }
    }
  }

  none
}

// Only a document that's served as HTML has this tag read.
const document = "a<meta charset=tag>"

fn expected_labels(text: Str) -> List<Text> {
  var labels = List<Text>(), media_type: Text? = none
  for header in reverse plain_headers(text) {
    name = trimmed(header.media_type).lower_ascii()
    if media_type is none and is_sound(name) { media_type = name }
    if media_type == name { labels.extend(header.charsets) }
  }

  if labels.is_empty() and sloppy_label(text, media_type) is some(label) { labels.push(label) }
  if media_type == "text/html" { labels.push("tag") }
  labels
}

// The header is in the comparison so that a failure shows it.
fn expect_as_plain(content_type: Str) {
  labels = sightings(document, Options { content_type }).map(found => found.label)
  expect (content_type, labels) == (content_type, expected_labels(content_type))
}

const ascii: List<u8> = List.filled_by(0x80, index => u8(index))

test "a header with one byte wrong is read by the rules" {
  sample = each(
    " text/html ; charset = a ;b;charset=c",
    `text/html;a="\";charset=b,c/d" e;charset="\f"`,
    "a/b;charset=c,text/html;charset=d,A/b",
    "text/html charset = a charset=b",
    `charset="",charset="\a;b" charset=c`,
    `a/b;c charset=d,text/html;e="f charset=g" charset=h`,
    `text/html;charset=a b= "c;charset=d" e="f,g/h";charset=i`,
    `a/b c="d charset=e,text/html" charset=f="g"`,
  )
  for header in one_byte_edits(sample, ascii) { expect_as_plain(header.utf8_lossy()) }
}

const fragments: List<Text> = [
  ",text/html",
  ",Text/HTML",
  ",a/b",
  ";charset=",
  ";CHARSET ",
  ";name=",
  `;name="`,
  ` name="`,
  `;charset="`,
  ";",
  ",",
  "=",
  `"`,
  `"`,
  `\`,
  " ",
  "\t",
  "\r",
  "\n",
  "/",
  "x",
  "м",
]

test "a jumbled header is read by the rules" {
  var rng = random.new(1)
  for _ in 0..20_000 {
    expect_as_plain("text/html" + jumble(edit rng, fragments, 12))
  }
}

const sloppy_fragments: List<Text> = [
  " charset=",
  "CharSet",
  `charset="`,
  "-",
  ":",
  "\n",
  "charset=",
]

test "so is a sloppy one" {
  pieces = fragments + sloppy_fragments + sloppy_fragments
  var rng = random.new(1)
  for _ in 0..20_000 { expect_as_plain(jumble(edit rng, pieces, 12)) }
}

test "so is any text at all" (content_type: Text) { expect_as_plain(content_type) }

test "whatever another parameter quotes, the answer is as it would be without it" {
  aliases = Aliases([("X", [])])
  pieces = fragments + sloppy_fragments
  var rng = random.new(1)
  for _ in 0..5_000 {
    before = pick(edit rng, ["", "text/html", "a/b;charset=y", `a/b;charset="y"`, "*/*"])
    quoted = jumble(edit rng, pieces, 8).replace(`\`, `\\`).replace(`"`, `\"`)
    after = pick(edit rng, [";", ","]) + jumble(edit rng, pieces, 4)
    content_type = "{before}; name = \"{quoted}\"{after}"
    expect (content_type, prescan.find(document, aliases, Options { content_type }))
      == (content_type, prescan.find(document, aliases, Options { content_type: before + after }))
  }
}

test "nor does it matter what's quoted if the parameter has lost its semicolon" {
  aliases = Aliases([("X", [])])
  pieces = fragments + sloppy_fragments
  openings = ["", "text/html", "text/html;a=b", `text/html;a="b"`, "a/b;charset=y", "charset=y"]
  var rng = random.new(1)
  for _ in 0..10_000 {
    before = pick(edit rng, openings)
      + pick(edit rng, [" name", "name", "\r\nname ", ",name"])
      + pick(edit rng, ["=", "= ", "=\t\r\n"])
    quoted = jumble(edit rng, pieces, 8).replace(`\`, `\\`).replace(`"`, `\"`)
    after: Text = if rng.below(4) == 0 { "" } else { `"` + jumble(edit rng, pieces, 4) }
    (content_type, emptied) = ("{before}\"{quoted}{after}", "{before}\"{after}")
    expect (content_type, prescan.find(document, aliases, Options { content_type }))
      == (content_type, prescan.find(document, aliases, Options { content_type: emptied }))
  }
}

test "a line ending after a header never changes the answer" {
  ending = each("\r\n", "\n", "\r")
  aliases = Aliases([("X", [])])
  pieces = fragments + sloppy_fragments
  var rng = random.new(1)
  for _ in 0..10_000 {
    header = pick(edit rng, ["", "text/html"]) + jumble(edit rng, pieces, 6)

    // Another header may be joined to it. That has no quote, which could close one of the first's.
    next = pick(edit rng, ["", "", ", text/html", ", a/b;charset=y", ",charset=y"])
    content_type = header + ending + next
    expect (content_type, prescan.find(document, aliases, Options { content_type }))
      == (content_type, prescan.find(document, aliases, Options { content_type: header + next }))
  }
}
