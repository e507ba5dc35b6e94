// Proves that half a coding comment never counts.

part of coding_comment

// The sets are written out again here, so that a slip in the code's can't go unnoticed.
const blanks = ascii_set(" \t\u{c}")
const line_breaks = ascii_set("\r\n")
const allowed_in_label = ascii_set_where(c => c.is_letter() or c.is_digit() or c is '-' | '_' | '.')

// Cutting a text short can lose a declaration, but never changes one or makes one up.
pub proof fn cut_only_loses(cut: [u8], whole: [u8]) {
  require cut.is_prefix_of(whole)
  claim every found: Declaration {
    if is_declared(found, cut, true) { is_declared(found, whole, false) }
  }

  kept = cut.trim_end_chars(allowed_in_label)
  cut_keeps_line(kept, whole, 0)
  if second_line(kept) is some(start) {
    cut_keeps_line(kept, whole, start)
    prove if start < kept.size { second_line(whole) == start }
  }
}

pub spec fn is_declared(found: Declaration, text: [u8], is_cut_off: Bool) -> Bool {
  is_on_first_lines(found, if is_cut_off { text.trim_end_chars(allowed_in_label) } else { text })
}

spec fn is_on_first_lines(found: Declaration, text: [u8]) -> Bool {
  is_on_line(found, text, 0)
    or (second_line(text) is some(start) and is_on_line(found, text, start))
}

spec fn is_on_line(found: Declaration, text: [u8], start: Int) -> Bool {
  if start < 0 or start > text.size { return false }
  label = label_from(parts_of(line_at(text, start)).0, 0) else return false
  found.source is :coding_comment
    and found.at == text.skip(start, blanks)
    and found.label == label.utf8_lossy()
}

// The line that begins at `start`, without its indentation or its line break.
spec fn line_at(text: [u8], start: Int) -> [u8] {
  if start < 0 or start > text.size { return [] }
  rest = text[text.skip(start, blanks)..]
  rest[..rest.find_in_or_end(line_breaks)]
}

// Where the second line begins, if there is one and no code comes before it.
spec fn second_line(text: [u8]) -> Int? {
  line = line_at(text, 0)
  end = text.skip(0, blanks) + line.size
  if end == text.size or not is_only_comments(line) { return none }
  if appears_at(text, "\r\n", end) { end + 2 } else { end + 1 }
}

spec fn is_only_comments(line: [u8]) -> Bool {
  decreases line.size

  rest = parts_of(line).1
  if rest.size >= line.size { return line.size == 0 }
  is_only_comments(rest[rest.skip(0, blanks)..])
}

// The comment that a line begins with, and the rest of it.
spec fn parts_of(line: [u8]) -> ([u8], [u8]) {
  if line.size > 0 and line[0] is '#' | ';' | '%' { return (line, []) }
  if appears_at(line, "//", 0) or appears_at(line, "--", 0) { return (line, []) }
  if not appears_at(line, "/*", 0) { return ([], line) }
  end = block_end(line, 2)
  (line[2..end], line[min(end + 2, line.size)..])
}

spec fn block_end(line: [u8], at: Int) -> Int {
  require 0 <= at <= line.size
  decreases line.size - at
  claim at <= result <= line.size and (result == line.size or appears_at(line, "*/", result))
  claim every sooner in at..result { not appears_at(line, "*/", sooner) }

  if at == line.size or appears_at(line, "*/", at) { at } else { block_end(line, at + 1) }
}

spec fn is_cut_outside_labels(cut: [u8], whole: [u8]) -> Bool {
  cut.is_prefix_of(whole)
    and (cut.size == 0 or cut.size == whole.size or not allowed_in_label.has(cut[cut.size - 1]))
}

proof fn cut_keeps_line(cut: [u8], whole: [u8], start: Int) {
  require is_cut_outside_labels(cut, whole) and 0 <= start <= cut.size
  claim every found: Declaration {
    if is_on_line(found, cut, start) { is_on_line(found, whole, start) }
  }

  if cut.skip(start, blanks) < cut.size {
    cut_keeps_comment(line_at(cut, start), line_at(whole, start))
  }
}

proof fn cut_keeps_comment(cut: [u8], whole: [u8]) {
  require is_cut_outside_labels(cut, whole)
  claim if label_from(parts_of(cut).0, 0) is some(label) {
    label_from(parts_of(whole).0, 0) == label
  }

  (seen, all) = (parts_of(cut).0, parts_of(whole).0)
  if seen.size <= all.size {
    cut_keeps_label(seen, all, 0)
  } else {
    // The cut is between the two characters of "*/".
    star_is_ignored(all, seen, 0)
  }
}

proof fn cut_keeps_label(cut: [u8], whole: [u8], at: Int) {
  require is_cut_outside_labels(cut, whole) and 0 <= at
  claim if label_from(cut, at) is some(label) { label_from(whole, at) == label }
  decreases cut.size - at

  if at + 7 <= cut.size { cut_keeps_label(cut, whole, at + 1) }
}

proof fn star_is_ignored(comment: [u8], starred: [u8], at: Int) {
  require comment.is_prefix_of(starred) and starred.size == comment.size + 1 and 0 <= at
  require starred[comment.size] == '*'
  claim label_from(starred, at) == label_from(comment, at)
  decreases starred.size - at

  if at + 7 <= starred.size { star_is_ignored(comment, starred, at + 1) }
}

// The first label whose keyword is at or after `at`.
spec fn label_from(comment: [u8], at: Int) -> [u8]? {
  decreases comment.size - at
  claim if result is not none {
    any later in at..comment.size { comment[later] == 'c' }
  }

  if at < 0 or at + 7 > comment.size { return none }
  label = label_at(comment, at)
  if label.size > 0 { label } else { label_from(comment, at + 1) }
}

spec fn label_at(comment: [u8], at: Int) -> [u8] {
  if not appears_at(comment, "coding:", at) and not appears_at(comment, "coding=", at) { return [] }
  start = comment.skip(at + 7, blanks)
  comment[start..comment.skip(start, allowed_in_label)].trim_end_chars("-")
}

proof fn skips_to_keyword(comment: [u8], from: Int, to: Int) {
  require 0 <= from <= to <= comment.size
  require every at in from..to { not appears_at(comment, "coding", at) }
  claim label_from(comment, from) == label_from(comment, to)
  decreases to - from

  if from < to {
    prove label_at(comment, from).size == 0
    skips_to_keyword(comment, from + 1, to)
  }
}
