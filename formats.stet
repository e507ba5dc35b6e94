// Which declarations count in which kind of document.

import ./coding_comment
import ./evidence { Declaration }
import ./meta_tag
import ./xml_declaration

// An unknown document is markup if it begins with "<", after any whitespace, and otherwise source.
pub type Format = unknown | html | xml | source

// Returns the declarations in narrowed text, strongest first. `is_cut_off` says that the document
// may go on after `text`.
pub fn declarations_in(text: [u8], format: Format, is_cut_off: Bool) -> List<Declaration> {
  match format {
    // Browsers only fall back on the XML declaration of a page that's served as HTML.
    :html => meta_tag.find_all(text, :html) + prolog_of(text)
    :xml => prolog_of(text)
    :unknown if xml_declaration.start_of(text) is not none =>
      prolog_of(text) + meta_tag.find_all(text, :xml)
    :unknown if text.trim_start().starts_with("<") => meta_tag.find_all(text, :html)
    :unknown | :source => coding_comment.find_all(text, is_cut_off)
  }
}

fn prolog_of(text: [u8]) -> List<Declaration> {
  if xml_declaration.find(text) is some(found) { [found] } else { [] }
}

// Follows text as it arrives, to tell when no more of it could change what `declarations_in`
// returns. That's never so of a page, where another meta tag can always follow.
pub type Progress =
  | blank(coding_comment.Stage)
  | source(coding_comment.Stage)
  | xml(xml_declaration.Stage)
  | page

pub table starting_progress(format: Format) -> Progress {
  :unknown => :blank(:first_line)
  :html    => :page
  :xml     => :xml(:before)
  :source  => :source(:first_line)
}

pub fn Progress.after(self, char: u8) -> Progress {
  match self {
    :blank(_) if char == '<' => :page
    :blank(stage) if char.is_space() => :blank(stage.after(char))
    :blank(stage) | :source(stage) => :source(stage.after(char))
    :xml(stage) => :xml(stage.after(char))
    :page => :page
  }
}

pub fn Progress.is_done(self) -> Bool { self is :source(:done) | :xml(:done) }
