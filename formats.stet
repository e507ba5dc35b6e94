// Which declarations count in which kind of document.

import ./coding_comment
import ./evidence { Declaration }
import ./markup { Dialect }
import ./meta_tag
import ./tokenizer { is_meta_tag }
import ./xml_declaration

// An unknown document is markup if it begins with "<", after any whitespace, and otherwise source.
pub type Format = unknown | html | xml | source

// Returns the declarations in narrowed text, strongest first. `is_cut_off` says that the document
// may go on after `text`.
pub fn declarations_in(text: [u8], format: Format, is_cut_off: Bool) -> List<Declaration> {
  claim every found in result {
    found.source is :xml_declaration | :meta_tag | :coding_comment
  }

  claim every found in result {
    if found.source is :meta_tag { has_meta_tag(text, found.at, format) }
  }

  match format {
    // Browsers only fall back on the XML declaration of a page that's served as HTML.
    :html => meta_tag.find_all(text, :html) + prolog_of(text)
    :xml => prolog_of(text)
    :unknown if xml_declaration.start_of(text) is not none =>
      prolog_of(text) + meta_tag.find_all(text, :xml)
    :unknown if text.trim_start().starts_with("<") => meta_tag.find_all(text, :html)
    :unknown | :source => coding_comment.find_all(text, is_cut_off)
  }
}

// Whether a whole meta tag begins at `at`, outside every comment and every other tag.
pub spec fn has_meta_tag(text: [u8], at: Int, format: Format) -> Bool {
  is_meta_tag(text, at, dialect_of(text, format))
}

spec fn dialect_of(text: [u8], format: Format) -> Dialect {
  start = text.skip(0, ascii_set(" \t\n\r\u{c}"))
  is_xml =
    appears_at(text, "<?xml", start) and text.get(start + 5) is some(next) and next.is_space()
  if format is :unknown and is_xml { :xml } else { :html }
}

pub proof fn cut_keeps_meta_tag(cut: [u8], whole: [u8], at: Int, format: Format) {
  require cut.is_prefix_of(whole) and has_meta_tag(cut, at, format)
  claim has_meta_tag(whole, at, format)

  tokenizer.cut_keeps_meta_tag(cut, whole, at, dialect_of(cut, format))
  prove cut[at..at + 5][0] == '<'
  prove dialect_of(cut, format) == dialect_of(whole, format)
}

fn prolog_of(text: [u8]) -> List<Declaration> {
  if xml_declaration.find(text) is some(found) { [found] } else { [] }
}

// Follows text as it arrives, to tell when no more of it could change what `declarations_in`
// returns. That's never so of a page, where another meta tag can always follow.
pub type Progress =
  | blank(coding_comment.Stage)
  | source(coding_comment.Stage)
  | xml(xml_declaration.Stage)
  | page

pub table starting_progress(format: Format) -> Progress {
  :unknown => :blank(:first_line)
  :html    => :page
  :xml     => :xml(:before)
  :source  => :source(:first_line)
}

pub fn Progress.after(self, char: u8) -> Progress {
  match self {
    :blank(_) if char == '<' => :page
    :blank(stage) if char.is_space() => :blank(stage.after(char))
    :blank(stage) | :source(stage) => :source(stage.after(char))
    :xml(stage) => :xml(stage.after(char))
    :page => :page
  }
}

pub fn Progress.is_done(self) -> Bool { self is :source(:done) | :xml(:done) }
