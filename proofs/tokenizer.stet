// Says what each character of a page is part of, by reading them one at a time from the start. It
// spells out its own names and sets, so that a slip in the code can't change it. But it relies on
// nesting.stet to say which rules apply where.

part tokenizer_lemmas

import ../attributes { Place, next_place, tokenized_end }
import ../markup { ScriptPlace }
import ../nesting { Dialect, Nesting }
import ./bounds { max_list_size }

// What a character is in. An Int is the position where that began.
pub spec type Mode =
  | text
  | tag_name(Int)
  | attributes([u8], Place)  // It has the tag's name, which for an end tag begins with "/".
  | comment(Int)
  | until(Int, [u8])  // A bogus comment, a processing instruction or CDATA, and what closes it.
  | section_name(Int)
  | unsure_cdata
  | doctype
  | doctype_string(u8)
  | raw_text([u8])
  | script(Int, ScriptPlace)
  | plaintext  // Nothing more is markup.
  | undecided  // What follows may be markup or not, depending on which rules apply.

// `nesting` accounts for all that's before `opened_at`, which is the last "<" seen as markup.
pub spec data Reading { mode: Mode, opened_at: Int, nesting: Nesting }

// What reading all the characters before `at` leads to, in a text that begins in `dialect`.
pub spec fn reading_at(text: [u8], at: Int, dialect: Dialect) -> Reading {
  decreases at
  claim 0 <= result.opened_at <= max(at, 0)

  if at <= 0 or at > text.size or at > max_list_size {
    return Reading { mode: :text, opened_at: 0, nesting: Nesting(dialect) }
  }

  last = at - 1
  before = reading_at(text, last, dialect)
  if text[last] != '<' or not sees_markup(text, last, before.mode) {
    return Reading { ..before, mode: next_mode(text, last, before.mode, before.nesting.dialect()) }
  }

  nesting = before.nesting.after(text[before.opened_at..last])
  Reading { mode: opened(text, last, nesting.dialect()), opened_at: last, nesting }
}

pub spec fn mode_at(text: [u8], at: Int, dialect: Dialect) -> Mode {
  reading_at(text, at, dialect).mode
}

// Whether a whole meta tag begins at `at`, in ordinary text and so outside every comment and tag.
pub spec fn is_meta_tag(text: [u8], at: Int, dialect: Dialect) -> Bool {
  mode_at(text, at, dialect) is :text
    and is_named(text, at, "<meta")
    and tokenized_end(text, at + "<meta".size, :between) != -1
}

// Whether the text has a place from which it's unknown what's hidden.
pub spec fn is_undecided(text: [u8], dialect: Dialect) -> Bool {
  mode_at(text, text.size, dialect) is :undecided
}

// Whether a start tag begins at `at`, in ordinary text.
pub spec fn is_start_tag(text: [u8], at: Int, dialect: Dialect) -> Bool {
  mode_at(text, at, dialect) is :text
    and appears_at(text, "<", at)
    and begins_name(text, at + 1, dialect)
}

// Where the first of those at or after `from` begins, or -1 if there's none.
pub spec fn next_start_tag(text: [u8], from: Int, dialect: Dialect) -> Int {
  decreases text.size - from
  claim result == -1 or (from <= result < text.size and is_start_tag(text, result, dialect))
  claim from < 0 or every at in from..if result == -1 { text.size } else { result } {
    not is_start_tag(text, at, dialect)
  }

  if from < 0 or from >= text.size { return -1 }
  if is_start_tag(text, from, dialect) { from } else { next_start_tag(text, from + 1, dialect) }
}

pub spec fn next_mode(text: [u8], at: Int, mode: Mode, dialect: Dialect) -> Mode {
  if at < 0 or at >= text.size { return mode }
  char = text[at]
  if sees_markup(text, at, mode) {
    return if char == '<' { opened(text, at, dialect) } else { :text }
  }

  match mode {
    :tag_name(start) if start >= 0 and at >= start + 2 and ends_name(char) =>
      in_tag(text[start + 1..at], :between, char, at, dialect)
    :attributes(name, place) => in_tag(name, place, char, at, dialect)
    :comment(_) | :until(_, _) if is_closed_at(text, at + 1, mode, dialect) => :text
    :section_name(from) if at >= from and char == '>' => :text
    :section_name(from) if at >= from and char == '[' => :until(at + 1, "]]>")
    :unsure_cdata if char == '>' => if ends_with(text, 0, at, "]]") { :text } else { :undecided }
    :raw_text(name) if dialect is :unsure and char == '<' and not may_close(text, at, name) =>
      :undecided
    :doctype if char is '>' | '[' => :text
    :doctype if char is '"' | '\'' => :doctype_string(char)
    :doctype_string(quote) if char == quote => :doctype
    :script(from, place) => :script(from, next_script_place(text, from, at, place))
    else => mode
  }
}

// Whether a "<" here would open something. In an element of plain text, only its end tag does.
pub spec fn sees_markup(text: [u8], at: Int, mode: Mode) -> Bool {
  match mode {
    :text => true
    :raw_text(name) => appears_at(text, "</", at) and is_named(text, at + 2, name)
    :script(_, place) => place is not :inner_script and is_named(text, at, "</script")
    else => false
  }
}

// Whether the text ends partway through what could be an end tag with this name, from its "<" at
// `at`.
pub spec fn may_close(text: [u8], at: Int, name: [u8]) -> Bool {
  if at < 0 or at + 2 > text.size { return at + 1 == text.size }
  seen = text[at + 2..]
  text[at + 1] == '/' and seen.size <= name.size and seen.equals_no_case_ascii(name[..seen.size])
}

// What the "<" at `at` opens.
pub spec fn opened(text: [u8], at: Int, dialect: Dialect) -> Mode {
  if appears_at(text, "<!--", at) { return :comment(at) }
  is_end_tag = appears_at(text, "</", at)
  if begins_name(text, if is_end_tag { at + 2 } else { at + 1 }, dialect) { return :tag_name(at) }
  if dialect is :xml {
    if is_named(text, at, "<?xml") { return :tag_name(at) }
    if appears_at(text, "<?", at) { return :until(at + 2, "?>") }
    if appears_at(text, "<![", at) { return :section_name(at + 3) }
    if appears_at(text, "<!", at) { return :doctype }
  }

  if appears_at(text, "<![CDATA[", at) {
    if dialect is :foreign { return :until(at + 9, "]]>") }
    if dialect is :unsure { return :unsure_cdata }
  }

  is_bogus = is_end_tag or appears_at(text, "<!", at) or appears_at(text, "<?", at)
  if is_bogus { :until(at + 2, ">") } else { :text }
}

spec fn in_tag(name: [u8], place: Place, char: u8, at: Int, dialect: Dialect) -> Mode {
  if char == '>' and place is not :quoted(_) { return content_of(name, at + 1, dialect) }
  :attributes(name, next_place(place, char))
}

// What follows a tag that has this name and ends at `end`.
pub spec fn content_of(name: [u8], end: Int, dialect: Dialect) -> Mode {
  if dialect is :xml | :foreign { return :text }
  if name.equals_no_case_ascii("script") {
    return if dialect is :unsure { :raw_text(name) } else { :script(end, :plain) }
  }

  if name.equals_no_case_ascii("plaintext") {
    return if dialect is :unsure { :undecided } else { :plaintext }
  }

  is_raw = name.equals_no_case_ascii("title")
    or name.equals_no_case_ascii("textarea")
    or name.equals_no_case_ascii("style")
    or name.equals_no_case_ascii("xmp")
    or name.equals_no_case_ascii("iframe")
    or name.equals_no_case_ascii("noembed")
    or name.equals_no_case_ascii("noframes")
  if is_raw { :raw_text(name) } else { :text }
}

spec fn next_script_place(text: [u8], from: Int, at: Int, place: ScriptPlace) -> ScriptPlace {
  if ends_with(text, from, at + 1, "-->") { return :plain }
  match place {
    :plain if appears_at(text, "<!--", at) => :wrapped
    :wrapped if is_named(text, at, "<script") => :inner_script
    :inner_script if is_named(text, at, "</script") => :wrapped
    else => place
  }
}

pub spec fn is_closed_at(text: [u8], end: Int, mode: Mode, dialect: Dialect) -> Bool {
  match mode {
    :comment(start) => closes_comment(text, start, end, dialect)
    :until(from, closing) => ends_with(text, from, end, closing)
    else => false
  }
}

// Whether the comment that opens at `at` has a closing mark just before `end`.
pub spec fn closes_comment(text: [u8], at: Int, end: Int, dialect: Dialect) -> Bool {
  match dialect {
    :xml => end >= at + 7 and appears_at(text, "-->", end - 3)
    :html | :foreign | :unsure => (end >= at + 5 and appears_at(text, "-->", end - 3))
      or (end >= at + 8 and appears_at(text, "--!>", end - 4))
  }
}

pub spec fn ends_with(text: [u8], from: Int, end: Int, closing: [u8]) -> Bool {
  end - closing.size >= from and appears_at(text, closing, end - closing.size)
}

// Whether `name` is at `at`, in either case, and no more of a name follows it.
pub spec fn is_named(text: [u8], at: Int, name: [u8]) -> Bool {
  end = at + name.size
  0 <= at and end < text.size and ends_name(text[end]) and text[at..end].equals_no_case_ascii(name)
}

pub spec fn ends_name(char: u8) -> Bool { char is ' ' | '\t' | '\n' | '\r' | 0x0c | '/' | '>' }

spec fn begins_name(text: [u8], at: Int, dialect: Dialect) -> Bool {
  if at < 0 or at >= text.size { return false }
  text[at] is 'a'..='z' | 'A'..='Z' or (dialect is :xml and text[at] is '_' | ':' | 0x80..=0xff)
}

// Stands for a position that depends on which rules apply.
pub const undecided = -2

// Where markup is next seen, starting at `at` in `mode`. It's -1 if the text ends first, and it may
// be `undecided`.
pub spec fn resumes_at(text: [u8], at: Int, mode: Mode, dialect: Dialect) -> Int {
  decreases text.size - at
  claim result == -1 or result == undecided or at <= result

  if mode is :undecided { return undecided }
  if sees_markup(text, at, mode) { return at }
  if at < 0 or at >= text.size { return -1 }
  resumes_at(text, at + 1, next_mode(text, at, mode, dialect), dialect)
}
