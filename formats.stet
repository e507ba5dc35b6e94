// Which declarations count in which kind of document.

part proofs/formats

import ./charset_rule
import ./coding_comment
import ./evidence { Declaration, Search }
import ./markup { first_start_tag, has_tag }
import ./meta_tag
import ./nesting { Dialect }
import ./proofs/tokenizer { is_meta_tag, is_named, next_start_tag }
import ./xml_declaration

// An unknown document is markup if it begins with "<", after any whitespace, a stylesheet if its
// very first character is "@", and otherwise source.
pub type Format = unknown | html | xml | source | css | text

// A format that the caller names wins. The media type is in lowercase.
pub fn choose(named: Format, media_type: Str?) -> Format {
  claim if named is not :unknown or media_type is none { result == named }
  claim if named is :unknown { (result is :html) == (media_type == "text/html") }

  if named is not :unknown { return named }
  name = media_type else return :unknown
  match name {
    "text/html" => :html
    "text/xml" | "application/xml" => :xml
    "text/css" => :css
    "text/plain" | "text/csv" | "text/markdown" | "text/javascript" => :text
    "application/javascript" | "application/json" => :text
    _ if name.ends_with("+xml") => :xml
    _ if name.ends_with("+json") => :text
    else => :unknown
  }
}

// Feeds and stylesheets begin with these. They quote pages, whose meta tags don't speak for them.
const quoting_roots: List<Text> = ["<rss", "<feed", "<rdf:RDF", "<xsl:stylesheet", "<xsl:transform"]

// Returns the declarations in narrowed text, strongest first. `is_cut_off` says that the document
// may go on after `text`.
pub fn declarations_in(text: [u8], format: Format, is_cut_off: Bool) -> Search {
  claim every found in result.declarations {
    found.source is :xml_declaration | :meta_tag | :coding_comment | :charset_rule
  }

  claim every found in result.declarations {
    if found.source is :meta_tag { has_meta_tag(text, found.at, format) }
  }

  // They're all the declarations of the kinds that the format has.
  claim every found: Declaration {
    result.declarations.has(found) == is_declared(found, text, format, is_cut_off)
  }

  claim result.gave_up == is_undecided_page(text, format)

  prove text.trim_start().starts_with("<") == (text.get(blank_end(text)) == '<')
  prove (xml_declaration.start_of(text) is not none) == (dialect_of(text, :unknown) is :xml)
  match format {
    // Browsers only fall back on the XML declaration of a page that's served as HTML.
    :html => {
      search = meta_tag.find_all(text, :html)
      Search { ..search, declarations: search.declarations + prolog_of(text) }
    }
    :xml => Search { declarations: prolog_of(text) }
    :css => Search { declarations: rule_of(text) }
    :text => Search { declarations: [] }
    :unknown if text.starts_with("@") => Search { declarations: rule_of(text) }
    :unknown if xml_declaration.start_of(text) is not none => {
      search = meta_tags_if_page(text, :xml)
      Search { ..search, declarations: prolog_of(text) + search.declarations }
    }
    :unknown if text.trim_start().starts_with("<") => meta_tags_if_page(text, :html)
    :unknown | :source => Search { declarations: coding_comment.find_all(text, is_cut_off) }
  }
}

fn meta_tags_if_page(text: [u8], dialect: Dialect) -> Search {
  if looks_like_page(text, dialect) {
    meta_tag.find_all(text, dialect)
  } else {
    Search { declarations: [] }
  }
}

// Judges markup of an unknown format by its first start tag. Only HTML lets a page leave out its
// html tag.
fn looks_like_page(text: [u8], dialect: Dialect) -> Bool {
  first = first_start_tag(text, dialect) else return dialect is not :xml
  if dialect is :xml { return has_tag(text, first, "<html") }
  not quoting_roots.any(root => has_tag(text, first, root))
}

fn prolog_of(text: [u8]) -> List<Declaration> {
  if xml_declaration.find(text) is some(found) { [found] } else { [] }
}

fn rule_of(text: [u8]) -> List<Declaration> {
  if charset_rule.find(text) is some(found) { [found] } else { [] }
}

// Follows text as it arrives, to tell when no more of it could change what `declarations_in`
// returns. That's never so of a page, where another meta tag can always follow.
pub type Progress =
  | start
  | blank(coding_comment.Stage)
  | source(coding_comment.Stage)
  | xml(xml_declaration.Stage)
  | css(charset_rule.Stage)
  | page
  | text

pub table starting_progress(format: Format) -> Progress {
  :unknown => :start
  :html    => :page
  :xml     => :xml(:before)
  :source  => :source(:first_line)
  :css     => :css(:opening(0))
  :text    => :text
}

pub fn Progress.after(self, char: u8) -> Progress {
  match self {
    :start | :blank(_) if char == '<' => :page
    :start if char == '@' => :css(:opening(1))
    :start if char.is_space() => :blank(coding_comment.Stage.first_line.after(char))
    :start => :source(coding_comment.Stage.first_line.after(char))
    :blank(stage) if char.is_space() => :blank(stage.after(char))
    :blank(stage) | :source(stage) => :source(stage.after(char))
    :xml(stage) => :xml(stage.after(char))
    :css(stage) => :css(stage.after(char))
    :page | :text => self
  }
}

pub fn Progress.is_done(self) -> Bool { self is :source(:done) | :xml(:done) | :css(:done) | :text }
