// Slow, plain readers of coding comments and XML declarations, to compare the package with. They
// follow NOTES.md, and share no code with the package.

import ./helpers { Sighting }
import ./plain_html

fn is_indentation(char: u8) -> Bool { char is ' ' | '\t' | 0x0c }

fn is_in_label(char: u8) -> Bool {
  char.is_letter() or char.is_digit() or char is '-' | '_' | '.'
}

// Counts the bytes at the start that pass a test.
fn leading(bytes: [u8], passes: fn(u8) -> Bool) -> Int {
  bytes.find_where(byte => not passes(byte)) else bytes.size
}

fn coding_label(comment: [u8]) -> Text? {
  for at in 0..comment.size {
    if not ["coding:", "coding="].any(keyword => comment[at..].starts_with(keyword)) { continue }
    rest = comment[at + 7..]
    value = rest[leading(rest, is_indentation)..]
    var label = copy value[..leading(value, is_in_label)]
    while label.last() == '-' { _ = label.pop() }
    if not label.is_empty() { return label.utf8_lossy() }
  }

  none
}

fn begins_line_comment(text: [u8]) -> Bool {
  ["#", "//", "--", ";", "%"].any(opening => text.starts_with(opening))
}

fn has_code(line: [u8]) -> Bool {
  var at = 0, is_in_block = false
  while at < line.size {
    if line[at..].starts_with(if is_in_block { "*/" } else { "/*" }) {
      is_in_block = not is_in_block
      at += 2
    } else if is_in_block or is_indentation(line[at]) {
      at += 1
    } else {
      return not begins_line_comment(line[at..])
    }
  }

  false
}

pub fn coding_comments(source: [u8]) -> List<Sighting> {
  var found = List<Sighting>(), start = 0
  for _ in 0..2 {
    offset = start + leading(source[start..], is_indentation)
    line = source[offset..][..leading(source[offset..], char => char is not '\r' | '\n')]
    var comment = line
    if line.starts_with("/*") {
      if line[2..].find_bytes("*/") is some(size) { comment = line[..size + 2] }
    } else if not begins_line_comment(line) {
      comment = []
    }

    if coding_label(comment) is some(label) {
      found.push(Sighting { source: :coding_comment, offset, label })
    }

    if has_code(line) { break }
    end = offset + line.size
    start = min(end + if source[end..].starts_with("\r\n") { 2 } else { 1 }, source.size)
  }

  found
}

pub fn xml_declarations(document: [u8]) -> List<Sighting> {
  offset = leading(document, char => char.is_space())
  rest = document[offset..].strip_prefix("<?xml") else return []
  if not (rest.first() is some(next) and next.is_space()) { return [] }
  inside = rest[..rest.find('>') else return []]
  attributes = if inside.ends_with("?") { inside[..inside.size - 1] } else { inside }
  label = plain_html.attribute_value(attributes, "encoding") else return []
  [Sighting { source: :xml_declaration, offset, label: label.utf8_lossy() }]
}
