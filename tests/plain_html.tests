// A slow, plain reader of meta tags, to compare the package with. It follows the tokenizer in the
// HTML standard state by state, and shares no code with the package. It leaves out character
// references, and the states that only tell one parse error from another.

import ./helpers { Sighting }
import ./plain_headers { read }
import ./plain_tree { Tree }

type State =
  | data
  | tag_open
  | end_tag_open
  | tag_name
  | before_attribute_name
  | attribute_name
  | after_attribute_name
  | before_attribute_value
  | self_closing
  | quoted_value(u8)
  | unquoted_value
  | bogus_comment
  | declaration_open
  | declaration_dash
  | cdata_open
  | cdata
  | comment_start
  | comment_start_dash
  | comment
  | comment_end_dash
  | comment_end
  | comment_end_bang
  | plaintext
  | raw_text
  | raw_text_less_than
  | raw_end_tag_name(State)  // It goes back to this state if the name is the wrong one.
  | script
  | script_less_than
  | escape_start
  | escape_start_dash
  | escaped(Dashes)
  | escaped_less_than
  | double_escape_start
  | double_escaped(Dashes)
  | double_escaped_less_than
  | double_escape_end

type Dashes = Int where 0 <= it <= 2

data Attribute { name: List<u8> = [], value: List<u8> = [] }

data Tag {
  start: Int = 0,
  is_end_tag: Bool = false,
  is_self_closing: Bool = false,
  name: List<u8> = [],
  attributes: List<Attribute> = [],
}

type Tokenizer {
  at: Int = 0,
  tag: Tag = Tag {},
  buffer: List<u8> = [],
  start_tags: List<Tag> = [],
  tree: Tree = Tree(),
}

fn is_white(char: u8) -> Bool { char is '\t' | '\n' | 0x0c | '\r' | ' ' }

fn ends_name(char: u8) -> Bool { is_white(char) or char is '/' | '>' }

// Returns the next state. Where the standard says to reconsume the character, it calls itself.
fn Tokenizer.read(edit self, state: State, char: u8) -> State {
  match state {
    :data if char == '<' => {
      @tag = Tag { start: @at }
      :tag_open
    }
    :data => :data
    :tag_open if char == '!' => :declaration_open
    :tag_open if char == '/' => :end_tag_open
    :tag_open if char == '?' => :bogus_comment
    :tag_open => @read(if char.is_letter() { :tag_name } else { :data }, char)
    :end_tag_open => {
      @tag.is_end_tag = true
      @read(if char.is_letter() { :tag_name } else { :bogus_comment }, char)
    }

    :quoted_value(quote) if char == quote => :before_attribute_name
    :tag_name | :before_attribute_name | :attribute_name | :after_attribute_name
        | :before_attribute_value | :unquoted_value if char == '>' => @emit_tag()
    :tag_name | :before_attribute_name if char == '/' => :self_closing
    :self_closing => {
      @tag.is_self_closing = char == '>'
      @read(:before_attribute_name, char)
    }
    :tag_name | :before_attribute_name if ends_name(char) => :before_attribute_name
    :tag_name => {
      @tag.name.push(char.lower_ascii())
      :tag_name
    }
    :before_attribute_name => {
      @tag.attributes.push(Attribute { name: [char.lower_ascii()] })
      :attribute_name
    }
    :attribute_name if ends_name(char) or char == '=' => @read(:after_attribute_name, char)
    :attribute_name => {
      @tag.attributes[@tag.attributes.size - 1].name.push(char.lower_ascii())
      :attribute_name
    }
    :after_attribute_name | :before_attribute_value if is_white(char) => state
    :after_attribute_name if char == '=' => :before_attribute_value
    :after_attribute_name => @read(:before_attribute_name, char)
    :before_attribute_value if char is '"' | '\'' => :quoted_value(char)
    :before_attribute_value => @read(:unquoted_value, char)
    :unquoted_value if is_white(char) => :before_attribute_name
    :quoted_value(_) | :unquoted_value => {
      @tag.attributes[@tag.attributes.size - 1].value.push(char)
      state
    }

    // A DOCTYPE ends at its first ">", just as a bogus comment does.
    :bogus_comment => if char == '>' { :data } else { :bogus_comment }
    :declaration_open if char == '-' => :declaration_dash
    :declaration_open if char == '[' and @tree.is_in_foreign_element() => @start_buffer(:cdata_open)
    :cdata_open => {
      @buffer.push(char)
      if not "CDATA[".bytes.starts_with(@buffer) { return @read(:bogus_comment, char) }
      if char == '[' { :cdata } else { :cdata_open }
    }
    :cdata => {
      @buffer.push(char)
      if @buffer.ends_with("]]>") { :data } else { :cdata }
    }
    :declaration_dash if char == '-' => :comment_start
    :declaration_open | :declaration_dash => @read(:bogus_comment, char)
    :comment_start | :comment_start_dash | :comment_end | :comment_end_bang if char == '>' => :data
    :comment_start if char == '-' => :comment_start_dash
    :comment | :comment_end_bang if char == '-' => :comment_end_dash
    :comment_start_dash | :comment_end_dash | :comment_end if char == '-' => :comment_end
    :comment_end if char == '!' => :comment_end_bang
    :comment_start | :comment_start_dash | :comment | :comment_end_dash | :comment_end
      | :comment_end_bang => :comment

    :plaintext => :plaintext
    :raw_text => if char == '<' { :raw_text_less_than } else { :raw_text }
    :raw_text_less_than if char == '/' => @start_buffer(:raw_end_tag_name(:raw_text))
    :raw_text_less_than => @read(:raw_text, char)
    :raw_end_tag_name(_) | :double_escape_start | :double_escape_end if char.is_letter() => {
      @buffer.push(char.lower_ascii())
      state
    }
    :raw_end_tag_name(_) if ends_name(char) and @buffer == @tag.name => {
      @tag.is_end_tag = true
      @read(:tag_name, char)
    }
    :raw_end_tag_name(outer) => @read(outer, char)

    :script => if char == '<' { :script_less_than } else { :script }
    :script_less_than if char == '/' => @start_buffer(:raw_end_tag_name(:script))
    :script_less_than if char == '!' => :escape_start
    :escape_start if char == '-' => :escape_start_dash
    :escape_start_dash if char == '-' => :escaped(2)
    :script_less_than | :escape_start | :escape_start_dash => @read(:script, char)
    :escaped(2) | :double_escaped(2) if char == '>' => :script
    :escaped(dashes) if char == '-' => :escaped(min(dashes + 1, 2))
    :escaped(_) => if char == '<' { :escaped_less_than } else { :escaped(0) }
    :escaped_less_than if char == '/' => @start_buffer(:raw_end_tag_name(:escaped(0)))
    :escaped_less_than => @read(@start_buffer(:double_escape_start), char)
    :double_escape_start if ends_name(char) and @buffer == "script" => :double_escaped(0)
    :double_escape_start => @read(:escaped(0), char)
    :double_escaped(dashes) if char == '-' => :double_escaped(min(dashes + 1, 2))
    :double_escaped(_) => if char == '<' { :double_escaped_less_than } else { :double_escaped(0) }
    :double_escaped_less_than if char == '/' => @start_buffer(:double_escape_end)
    :double_escape_end if ends_name(char) and @buffer == "script" => :escaped(0)
    :double_escaped_less_than | :double_escape_end => @read(:double_escaped(0), char)
  }
}

fn Tokenizer.start_buffer(edit self, take next: State) -> State {
  @buffer.clear()
  next
}

// Returns the state that the tree builder puts the tokenizer in after this tag.
fn Tokenizer.emit_tag(edit self) -> State {
  name = @tag.name.utf8_lossy()
  if @tag.is_end_tag {
    @tree.end(name)
    return :data
  }

  @start_tags.push(@tag)
  has_color = ["color", "face", "size"].any(attribute => @tag.value(attribute) is not none)
  if not @tree.start(name, @tag.is_self_closing, has_color) { return :data }
  match name {
    "title" | "textarea" | "style" | "xmp" | "iframe" | "noembed" | "noframes" => :raw_text
    "script" => :script
    "plaintext" => :plaintext
    else => :data
  }
}

// The first of two attributes with the same name wins.
fn Tag.value(self, name: Str) -> List<u8>? {
  (try @attributes.first_where(attribute => attribute.name == name.bytes)).value
}

// The standard's "algorithm for extracting a character encoding from a meta element".
fn extract_label(content: [u8]) -> List<u8>? {
  var rest = content
  loop {
    rest = rest[(try rest.lower_ascii().find_bytes("charset")) + 7..].trim_start()
    if rest.starts_with("=") { break }
  }

  value = rest[1..].trim_start()
  first = try value.first()
  if first is '"' | '\'' { return copy value[1..][..try value[1..].find(first)] }
  copy value[..value.find_where(char => is_white(char) or char == ';') else value.size]
}

fn tokenize(page: [u8]) -> (Tokenizer, State) {
  var tokenizer = Tokenizer {}, state = State.data
  for at, char in page {
    tokenizer.at = at
    state = tokenizer.read(state, char)
  }

  (tokenizer, state)
}

// Reads `attributes` as the inside of a tag. A value whose quote is never closed doesn't count.
pub fn attribute_value(attributes: [u8], name: Str) -> List<u8>? {
  (tokenizer, state) = tokenize(concat(["<a ", attributes]))
  var tag = copy tokenizer.tag
  if state is :quoted_value(_) { _ = tag.attributes.pop() }
  tag.value(name)
}

pub fn is_tidy(page: [u8]) -> Bool { tokenize(page).0.tree.is_tidy }

pub fn meta_declarations(page: [u8]) -> List<Sighting> {
  var found = List<Sighting>()
  for tag in tokenize(page).0.start_tags {
    if tag.name != "meta" { continue }
    var labels = [tag.value("charset"), none]
    if tag.value("http-equiv") is some(header) and header.lower_ascii() == "content-type" {
      if tag.value("content") is some(content) { labels[1] = extract_label(content) }
    }

    for label in labels {
      if label is some(bytes) {
        found.push(Sighting { source: :meta_tag, offset: tag.start, label: bytes.utf8_lossy() })
      }
    }
  }

  found
}
