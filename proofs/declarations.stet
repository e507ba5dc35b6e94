// Defines which declarations a text has in each format, and proves that half of one never counts.

part of declarations

import ./bounds { max_list_size }

// Whether the text is a page in which a whole meta tag begins at `at`, outside every comment and
// every other tag.
pub spec fn has_meta_tag(text: [u8], at: Int, format: Format) -> Bool {
  is_page(text, format) and is_meta_tag(text, at, dialect_of(text, format))
}

// Whether the text is a page that can't be read to its end without knowing which rules apply.
pub spec fn is_undecided_page(text: [u8], format: Format) -> Bool {
  is_page(text, format) and tokenizer.is_undecided(text, dialect_of(text, format))
}

// The names are written out again here, so that a slip in the code's can't go unnoticed.
pub spec fn is_page(text: [u8], format: Format) -> Bool {
  opaque

  if format is not :unknown { return format is :html }
  if text.get(blank_end(text)) != '<' { return false }
  first = next_start_tag(text, 0, dialect_of(text, format))
  if dialect_of(text, format) is :xml { return is_named(text, first, "<html") }
  not (is_named(text, first, "<rss")
    or is_named(text, first, "<feed")
    or is_named(text, first, "<rdf:RDF")
    or is_named(text, first, "<xsl:stylesheet")
    or is_named(text, first, "<xsl:transform"))
}

pub spec fn is_declared(found: Declaration, text: [u8], format: Format, is_cut_off: Bool) -> Bool {
  opaque

  if format is :text { return false }
  if format is :css or (format is :unknown and text.get(0) == '@') {
    return text.size <= max_list_size and charset_rule.find(text) == found
  }

  if format is :source or (format is :unknown and text.get(blank_end(text)) != '<') {
    return coding_comment.is_declared(found, text, is_cut_off)
  }

  (text.size <= max_list_size and xml_declaration.find(text) == found)
    or (is_page(text, format) and meta_tag.is_declared(found, text, dialect_of(text, format)))
}

pub spec fn blank_end(text: [u8]) -> Int { text.skip(0, ascii_set(" \t\n\r\u{c}")) }

spec fn dialect_of(text: [u8], format: Format) -> Dialect {
  start = blank_end(text)
  is_xml = appears_at(text, "<?xml", start)
    and text.get(start + "<?xml".size) is some(next)
    and next.is_space()
  if format is :unknown and is_xml { :xml } else { :html }
}

pub proof fn cut_keeps_meta_tag(cut: [u8], whole: [u8], at: Int, format: Format) {
  require cut.is_prefix_of(whole) and has_meta_tag(cut, at, format)
  claim has_meta_tag(whole, at, format)
  claim blank_end(cut) < cut.size and dialect_of(cut, format) == dialect_of(whole, format)

  tokenizer.cut_keeps_meta_tag(cut, whole, at, dialect_of(cut, format))
  tokenizer.cut_keeps_first_tag(cut, whole, at, dialect_of(cut, format))
  prove cut[at..at + "<meta".size][0] == '<'
}

// Half a declaration never counts: whatever is found in a text that's been cut off is also found,
// in the same place and with the same label, in all of it.
pub proof fn cut_only_loses(cut: [u8], whole: [u8], format: Format) {
  require cut.is_prefix_of(whole)
  claim every found in declarations_in(cut, format, true).declarations {
    declarations_in(whole, format, false).declarations.has(found)
  }

  prove every found in declarations_in(cut, format, true).declarations {
    declarations_in(whole, format, false).declarations.has(found)
  } by {
    cut_keeps_declaration(cut, whole, found, format)
  }
}

proof fn cut_keeps_declaration(cut: [u8], whole: [u8], found: Declaration, format: Format) {
  require cut.is_prefix_of(whole) and whole.size <= max_list_size
  require is_declared(found, cut, format, true)
  claim is_declared(found, whole, format, false)

  coding_comment.cut_only_loses(cut, whole)
  meta_tag.cut_only_loses(cut, whole, dialect_of(cut, format))
  xml_declaration.cut_only_loses(cut, whole)
  if found.source is :meta_tag { cut_keeps_meta_tag(cut, whole, found.at, format) }
  prove if xml_declaration.find(cut) is not none { blank_end(cut) < cut.size }
  prove if coding_comment.is_declared(found, cut, true) { blank_end(cut) < cut.size }
  prove blank_end(cut) < cut.size
  prove blank_end(whole) == blank_end(cut)
}
