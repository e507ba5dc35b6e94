// Searches a text for the declarations that count in its format.

part proofs/declarations

import ./charset_rule
import ./coding_comment
import ./evidence { Declaration, Search }
import ./formats { Format }
import ./markup { first_start_tag, has_tag }
import ./meta_tag
import ./nesting { Dialect }
import ./proofs/tokenizer { is_meta_tag, is_named, next_start_tag }
import ./xml_declaration

// Feeds and stylesheets begin with these. They quote pages, whose meta tags don't speak for them.
const quoting_roots: List<Text> = ["<rss", "<feed", "<rdf:RDF", "<xsl:stylesheet", "<xsl:transform"]

// Returns the declarations in narrowed text, strongest first. `is_cut_off` says that the document
// may go on after `text`.
pub fn declarations_in(text: [u8], format: Format, is_cut_off: Bool) -> Search {
  claim every found in result.declarations {
    found.source is :xml_declaration | :meta_tag | :coding_comment | :charset_rule
  }

  claim every found in result.declarations {
    if found.source is :meta_tag { has_meta_tag(text, found.at, format) }
  }

  // They're all the declarations of the kinds that the format has.
  claim every found: Declaration {
    result.declarations.has(found) == is_declared(found, text, format, is_cut_off)
  }

  claim result.gave_up == is_undecided_page(text, format)

  prove text.trim_start().starts_with("<") == (text.get(blank_end(text)) == '<')
  prove (xml_declaration.start_of(text) is not none) == (dialect_of(text, :unknown) is :xml)
  match format {
    // Browsers only fall back on the XML declaration of a page that's served as HTML.
    :html => {
      search = meta_tag.find_all(text, :html)
      Search { ..search, declarations: search.declarations + prolog_of(text) }
    }
    :xml => Search { declarations: prolog_of(text) }
    :css => Search { declarations: rule_of(text) }
    :text => Search { declarations: [] }
    :unknown if text.starts_with("@") => Search { declarations: rule_of(text) }
    :unknown if xml_declaration.start_of(text) is not none => {
      search = meta_tags_if_page(text, :xml)
      Search { ..search, declarations: prolog_of(text) + search.declarations }
    }
    :unknown if text.trim_start().starts_with("<") => meta_tags_if_page(text, :html)
    :unknown | :source => Search { declarations: coding_comment.find_all(text, is_cut_off) }
  }
}

fn meta_tags_if_page(text: [u8], dialect: Dialect) -> Search {
  if looks_like_page(text, dialect) {
    meta_tag.find_all(text, dialect)
  } else {
    Search { declarations: [] }
  }
}

// Judges markup of an unknown format by its first start tag. Only HTML lets a page leave out its
// html tag.
fn looks_like_page(text: [u8], dialect: Dialect) -> Bool {
  first = first_start_tag(text, dialect) else return dialect is not :xml
  if dialect is :xml { return has_tag(text, first, "<html") }
  not quoting_roots.any(root => has_tag(text, first, root))
}

fn prolog_of(text: [u8]) -> List<Declaration> {
  if xml_declaration.find(text) is some(found) { [found] } else { [] }
}

fn rule_of(text: [u8]) -> List<Declaration> {
  if charset_rule.find(text) is some(found) { [found] } else { [] }
}
