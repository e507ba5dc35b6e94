// Finds the meta tags in markup, by stepping over everything that could hide one: comments, other
// tags and their attribute values, scripts and the like.

part proofs/markup

import ./attributes { closing_quote, is_quote, skip_to, tag_end, tag_name_stops, tokenized_end }
import ./nesting { Dialect, Nesting }
import ./proofs/tokenizer {
  closes_comment, ends_with, is_meta_tag, is_named, is_start_tag, is_undecided, mode_at,
  next_start_tag, opened, reading_at, resumes_at, sees_markup, undecided,
}

// `attributes` is the rest of the tag, after its name.
pub data MetaTag { at: Size, attributes: [u8] }

// `gave_up` says that the scan stopped where it couldn't tell which rules apply.
pub data Scan { tags: List<MetaTag>, gave_up: Bool }

// HTML's rules and the others could end a piece of markup in different places. What follows might
// then be inside a comment or an attribute value.
type UnclearEnd {}

const section_stops = ascii_set("[>")
const meta_opening = "<meta"
const xml_opening = "<?xml"
const cdata_opening = "<![CDATA["

// In HTML these hold plain text, up to their own end tag.
const raw_text_elements: List<Text> = [
  "style", "title", "textarea", "xmp", "iframe", "noembed", "noframes",
]

// A tag that the text ends in the middle of is left out. `dialect` is the one that it begins in.
pub fn meta_tags(text: [u8], dialect: Dialect) -> Scan {
  // These are the tags that reading one character at a time finds, in order, and no others.
  claim every tag in result.tags { tag.is_in(text, dialect) }
  claim every at in 0..text.size {
    if is_meta_tag(text, at, dialect) {
      any tag in result.tags { tag.at == at }
    }
  }

  claim every index in 1..result.tags.size { result.tags[index - 1].at < result.tags[index].at }
  claim result.gave_up == is_undecided(text, dialect)

  var tags = List<MetaTag>(), at = text.find_or_end('<')
  var nesting = Nesting(dialect), previous = 0
  proof tokenizer.stays_in_text(text, 0, at, dialect)
  while at < text.size {
    invariant 0 <= at <= text.size and (at == text.size or text[at] == '<')
    invariant sees_markup(text, at, mode_at(text, at, dialect))
    invariant 0 <= previous <= at and reading_at(text, at, dialect).opened_at == previous
    invariant reading_at(text, at, dialect).nesting == nesting
    invariant every tag in tags { tag.at < at and tag.is_in(text, dialect) }
    invariant every before in 0..at {
      if is_meta_tag(text, before, dialect) {
        any tag in tags { tag.at == before }
      }
    }

    nesting = nesting.after(text[previous..at])
    previous = at
    prove mode_at(text, at + 1, dialect) == opened(text, at, nesting.dialect())
    proof tokenizer.hides_until_resumed(text, at + 1, dialect)
    proof tokenizer.leaves_meta_tag(text, at, nesting.dialect())
    next = piece_end(text, at, nesting.dialect()) catch _ { return Scan { tags, gave_up: true } }
    end = next else break
    if has_tag(text, at, meta_opening) {
      tags.push(MetaTag { at, attributes: text[at..end][meta_opening.size..] })
    }

    at = end + text[end..].find_or_end('<')
    proof tokenizer.stays_in_text(text, end, at, dialect)
  }

  Scan { tags, gave_up: false }
}

// Returns where the first start tag that isn't hidden begins. The text may end in the middle of it.
pub fn first_start_tag(text: [u8], dialect: Dialect) -> Size? {
  claim (result else -1) == next_start_tag(text, 0, dialect)

  var at = text.find_or_end('<')
  spec var previous = 0
  proof tokenizer.stays_in_text(text, 0, at, dialect)
  while at < text.size {
    invariant 0 <= at <= text.size and (at == text.size or text[at] == '<')
    invariant sees_markup(text, at, mode_at(text, at, dialect))

    // The dialect can't change before a start tag, and the previous piece wasn't one.
    invariant reading_at(text, at, dialect).nesting == Nesting(dialect)
    invariant 0 <= previous <= at and reading_at(text, at, dialect).opened_at == previous
    invariant not text[previous..at].starts_with("<")
      or not (text.get(previous + 1) is some(second) and second.is_letter())
    invariant every before in 0..at { not is_start_tag(text, before, dialect) }

    if text.get(at + 1) is some(next) and starts_name(next, dialect) { return at }
    prove Nesting(dialect).after(text[previous..at]) == Nesting(dialect)
    spec previous = at
    prove reading_at(text, at + 1, dialect).nesting == Nesting(dialect)
    prove mode_at(text, at + 1, dialect) == opened(text, at, dialect)
    proof tokenizer.hides_until_resumed(text, at + 1, dialect)
    end = try (piece_end(text, at, dialect) catch _ { none })
    at = end + text[end..].find_or_end('<')
    proof tokenizer.stays_in_text(text, end, at, dialect)
  }

  none
}

// Returns the end of whatever the "<" at `at` opens, or none if the text ends first. In unsure
// markup, it fails if that depends on which rules apply.
fn piece_end(text: [u8], at: Size, dialect: Dialect) -> Size? {
  require at < text.size
  claim if succeeds and result is some(end) { at < end <= text.size }
  claim if text[at] == '<' {
    (if fails { undecided } else { result else -1 })
      == resumes_at(text, at + 1, opened(text, at, dialect), dialect)
  }

  // A comment runs to its first closing mark, whatever else is in it.
  spec is_comment = appears_at(text, "<!--", at)
  claim if is_comment and succeeds and result is some(end) {
    closes_comment(text, at, end, dialect)
  }

  claim every end in at..=text.size {
    if is_comment and closes_comment(text, at, end, dialect) {
      succeeds and result is some(first) and first <= end
    }
  }

  proof tokenizer.leaves_at_first_closing(text, at + 1, opened(text, at, dialect), dialect)
  match text[at + 1..] {
    ['!', '-', '-', ..] => {
      end = comment_end(text, at, dialect)
      proof tokenizer.stays_in(text, at + 1, (end else text.size + 1) - 1, :comment(at), dialect)
      end
    }
    [first, ..] if starts_name(first, dialect) => start_tag_end(text, at, dialect)
    ['/', first, ..] if starts_name(first, dialect) => {
      name_end = skip_to(text, at + 2, tag_name_stops)
      proof tokenizer.leaves_tag(text, at, name_end, dialect)
      tag_end(text, name_end)
    }
    // An XML declaration may lack its last "?", so it ends as a tag does.
    ['?', ..] if dialect is :xml and has_tag(text, at, xml_opening) => {
      proof tokenizer.leaves_tag(text, at, at + xml_opening.size, dialect)
      tag_end(text, at + xml_opening.size)
    }
    ['?', ..] if dialect is :xml => past(text, at + 2, "?>")
    ['!', '[', ..] if dialect is :xml => section_end(text, at)
    ['!', ..] if dialect is :xml => doctype_part_end(text, at)
    ['!', ..] if dialect is :foreign and text[at..].starts_with(cdata_opening) =>
      past(text, at + cdata_opening.size, "]]>")
    ['!', ..] if dialect is :unsure and text[at..].starts_with(cdata_opening) =>
      unsure_cdata_end(text, at)
    ['!' | '?' | '/', ..] => past(text, at + 2, ">")
    else => at + 1
  }
}

fn starts_name(byte: u8, dialect: Dialect) -> Bool {
  byte.is_letter() or (dialect is :xml and byte is '_' | ':' | 0x80..=0xff)
}

fn comment_end(text: [u8], at: Size, dialect: Dialect) -> Size? {
  require at + 4 <= text.size
  claim if result is some(end) { at < end <= text.size }

  if dialect is :xml { return past(text, at + 4, "-->") }
  for last in at + 4..text.size {
    if text[last] != '>' { continue }

    // HTML lets the hyphens that open a comment close it too, as in "<!-->".
    if text[at..last].ends_with("--") or text[at + 4..last].ends_with("--!") { return last + 1 }
  }

  none
}

// If the element holds plain text, this steps over that too, and stops at its end tag.
fn start_tag_end(text: [u8], at: Size, dialect: Dialect) -> Size? {
  require at + 1 < text.size and starts_name(text[at + 1], dialect)
  claim if succeeds and result is some(end) { at < end <= text.size }
  claim (if fails { undecided } else { result else -1 })
    == resumes_at(text, at + 1, :tag_name(at), dialect)

  name_end = skip_to(text, at + 1, tag_name_stops)
  proof tokenizer.leaves_tag(text, at, name_end, dialect)
  name = text[at + 1..name_end]
  end = try tag_end(text, name_end)
  if dialect is :xml | :foreign { return end }
  is_script = name.equals_no_case_ascii("script")
  if is_script and dialect is :html { return script_end(text, end) }
  proof tokenizer.stays_in(text, end, text.size, :plaintext, dialect)
  if name.equals_no_case_ascii("plaintext") {
    if dialect is :unsure { fail UnclearEnd {} }
    return none
  }

  if not is_script and not raw_text_elements.any(element => name.equals_no_case_ascii(element)) {
    return end
  }

  for index in end..text.size {
    invariant resumes_at(text, index, :raw_text(name), dialect)
      == resumes_at(text, end, :raw_text(name), dialect)

    if text[index..].starts_with("</") and has_tag(text, index + 2, name) { return index }
    if dialect is :unsure and text[index] == '<' and not is_cut_end_tag(text[index + 1..], name) {
      fail UnclearEnd {}
    }
  }

  none
}

// Whether `rest`, which is all the text after a "<", could yet become an end tag with this name.
fn is_cut_end_tag(rest: [u8], name: [u8]) -> Bool {
  seen = rest.strip_prefix("/") else return rest.is_empty()
  seen.equals_no_case_ascii(name.first_items(seen.size))
}

// Old pages wrap a script in "<!--" and "-->". Between those, it can write out a whole script
// element, whose end tag doesn't end the outer one.
pub type ScriptPlace = plain | wrapped | inner_script

fn script_end(text: [u8], from: Size) -> Size? {
  require from <= text.size
  claim if result is some(end) { from <= end < text.size }
  claim (result else -1) == resumes_at(text, from, :script(from, :plain), :html)

  var place = ScriptPlace.plain
  for at in from..text.size {
    invariant resumes_at(text, at, :script(from, place), :html)
      == resumes_at(text, from, :script(from, :plain), :html)

    if text[at] == '>' and text[from..at].ends_with("--") { place = :plain }
    if text[at] != '<' { continue }
    if has_tag(text, at, "</script") {
      if place is not :inner_script { return at }
      place = :wrapped
    } else if place is :plain and text[at..].starts_with("<!--") {
      place = :wrapped
    } else if place is :wrapped and has_tag(text, at, "<script") {
      place = :inner_script
    }
  }

  none
}

// A section such as CDATA has a second "[". Without one, this is a marker like "<![endif]>".
fn section_end(text: [u8], at: Size) -> Size? {
  require at + 3 <= text.size
  claim if result is some(end) { at < end <= text.size }
  claim (result else -1) == resumes_at(text, at + 1, :section_name(at + 3), :xml)

  stop = skip_to(text, at + 3, section_stops)
  proof tokenizer.stays_in(text, at + 1, stop, :section_name(at + 3), :xml)
  if (try text.get(stop)) == '>' { return stop + 1 }
  proof tokenizer.leaves_at_first_closing(text, stop + 1, :until(stop + 1, "]]>"), :xml)
  past(text, stop + 1, "]]>")
}

// HTML takes CDATA for a comment, which ends at its first ">".
fn unsure_cdata_end(text: [u8], at: Size) -> Size? {
  require at < text.size
  claim if succeeds and result is some(end) { at < end <= text.size }
  claim (if fails { undecided } else { result else -1 })
    == resumes_at(text, at + 1, :unsure_cdata, :unsure)

  bracket = skip_to(text, at + 1, ">")
  proof tokenizer.stays_in(text, at + 1, bracket, :unsure_cdata, :unsure)
  if bracket == text.size { return none }
  if not text[..bracket].ends_with("]]") { fail UnclearEnd {} }
  bracket + 1
}

// Stops after a "[" as well as a ">", so that the comments and definitions inside a DOCTYPE's
// brackets are read as pieces of their own.
fn doctype_part_end(text: [u8], start: Size) -> Size? {
  claim if result is some(end) { start < end <= text.size }
  claim (result else -1) == resumes_at(text, start, :doctype, :xml)

  var at = start
  while at < text.size {
    invariant resumes_at(text, at, :doctype, :xml) == resumes_at(text, start, :doctype, :xml)

    if text[at] is '>' | '[' { return at + 1 }
    proof tokenizer.stays_in(
      text,
      at + 1,
      closing_quote(text, at) else text.size,
      :doctype_string(text[at]),
      :xml,
    )
    at = 1 + if is_quote(text[at]) { try closing_quote(text, at) } else { at }
  }

  none
}

// Whether `opening` is at `at`, in either case, and the tag's name ends with it.
pub fn has_tag(text: [u8], at: Size, opening: [u8]) -> Bool {
  claim result == is_named(text, at, opening)

  next = text.get(at + opening.size) else return false
  tag_name_stops.has(next) and text[at..at + opening.size].equals_no_case_ascii(opening)
}

fn past(text: [u8], from: Size, closing: [u8]) -> Size? {
  require from <= text.size
  claim if result is some(end) { from + closing.size <= end <= text.size }
  claim if result is some(end) { ends_with(text, from, end, closing) }
  claim every end in 0..(result else text.size + 1) { not ends_with(text, from, end, closing) }

  from + (try text[from..].find_bytes(closing)) + closing.size
}
