// Finds coding comments, as Python's PEP 263 defines them, in the first two lines of source code.

part proofs/coding_comment

import ./attributes { skip_to }
import ./evidence { Declaration }

const indentation = ascii_set(" \t\u{c}")
const line_ends = ascii_set("\r\n")
const label_chars = ascii_set_where(c => c is 'a'..='z' | 'A'..='Z' | '0'..='9' | '-' | '_' | '.')
const line_comment_openings: List<Text> = ["#", "//", "--", ";", "%"]
const comment_starts = ascii_set("#/-;%")  // The first character of each kind of comment.
const keyword = "coding"

// `is_cut_off` says that the document may go on after `text`.
pub fn find_all(text: [u8], is_cut_off: Bool) -> List<Declaration> {
  claim every each: Declaration { result.has(each) == is_declared(each, text, is_cut_off) }

  // A label that runs up to the cut might be only the start of one.
  whole = if is_cut_off { text.trim_end_chars(label_chars) } else { text }
  var found = List<Declaration>(), start = 0
  for line in 0..2 {
    invariant if line == 0 { start == 0 and found.is_empty() }
    invariant if line == 1 { second_line(whole) == start }
    invariant every each: Declaration {
      found.has(each)
        == ((line >= 1 and is_on_line(each, whole, 0))
          or (line >= 2 and is_on_first_lines(each, whole)))
    }

    at = whole.skip(start, indentation)
    end = skip_to(whole, at, line_ends)
    (comment, _) = split_line(whole[at..end])
    prove whole[at..end] == line_at(whole, start)
    if label_in(comment) is some(label) {
      found.push(Declaration { source: :coding_comment, at, label: label.utf8_lossy() })
    }

    // After code, what looks like a comment could be the inside of a string.
    if has_code(whole[at..end]) or end == whole.size { break }
    start = if whole[end] == '\r' and whole.get(end + 1) == '\n' { end + 2 } else { end + 1 }
  }

  found
}

// Whether a line has anything but comments. It's given without its indentation.
fn has_code(line: [u8]) -> Bool {
  claim result == not is_only_comments(line)

  var rest = line
  while not rest.is_empty() {
    invariant is_only_comments(rest) == is_only_comments(line)
    decreases rest.size

    (_, after) = split_line(rest)
    if after.size == rest.size { return true }
    rest = after[after.skip(0, indentation)..]
  }

  false
}

// Returns the comment that a line begins with, and the rest of the line. Either may be empty.
fn split_line(line: [u8]) -> ([u8], [u8]) {
  claim result == parts_of(line)

  if line_comment_openings.any(opening => line.starts_with(opening)) { return (line, []) }
  inside = line.strip_prefix("/*") else return ([], line)
  (comment, code) = inside.cut_bytes("*/")
  (comment, code else [])
}

fn label_in(comment: [u8]) -> [u8]? {
  claim result == label_from(comment, 0)

  var rest = comment
  while rest.find_bytes(keyword) is some(at) {
    invariant rest.size <= comment.size and rest == comment[comment.size - rest.size..]
    invariant label_from(comment, comment.size - rest.size) == label_from(comment, 0)

    spec from = comment.size - rest.size
    proof skips_to_keyword(comment, from, from + at)
    proof skips_to_keyword(comment, from + at + 1, from + at + keyword.size)
    rest = rest[at + keyword.size..]
    if rest.first() is some(':' | '=') {
      value = rest[rest.skip(1, indentation)..]

      // In "-*-coding:utf-8-*-", the last hyphen isn't part of the label.
      label = value[..value.skip(0, label_chars)].trim_end_chars("-")
      if not label.is_empty() { return label }
    }
  }

  proof skips_to_keyword(comment, comment.size - rest.size, comment.size)
  none
}

// Follows text as it arrives, to tell when no more of it could change what `find_all` returns.
pub type Stage = first_line | first_comment | after_return | second_line | second_comment | done

pub fn Stage.after(self, char: u8) -> Stage {
  match self {
    :first_line | :first_comment if char == '\r' => :after_return
    :first_line | :first_comment | :after_return if char == '\n' => :second_line
    :first_line if indentation.has(char) => :first_line
    :first_line if comment_starts.has(char) => :first_comment
    :first_comment => :first_comment
    :after_return | :second_line if indentation.has(char) => :second_line
    :after_return | :second_line if comment_starts.has(char) => :second_comment
    :second_comment if not line_ends.has(char) => :second_comment
    :first_line | :after_return | :second_line | :second_comment | :done => :done
  }
}
