// Searches a text for the declarations that count in its format.

part proofs/declarations

import ./attributes { spaces }
import ./charset_rule
import ./coding_comment
import ./evidence { Declaration, Search }
import ./formats { Format, Guess }
import ./markup { first_start_tag, has_tag }
import ./meta_tag
import ./nesting { Dialect }
import ./proofs/tokenizer { is_meta_tag, is_named, next_start_tag }
import ./xml_declaration

// Feeds and stylesheets begin with these. They quote pages, whose meta tags don't speak for them.
const quoting_roots: List<Text> = ["<rss", "<feed", "<rdf:RDF", "<xsl:stylesheet", "<xsl:transform"]

// Returns the declarations in narrowed text, strongest first. `is_cut_off` says that the document
// may go on after `text`.
pub fn declarations_in(text: [u8], format: Format, is_cut_off: Bool) -> Search {
  // This follows from the next claim, but `conclude` needs it to prove `cites_only_real_tags`.
  claim every found in result.declarations {
    if found.source is :meta_tag { has_meta_tag(text, found.at, format) }
  }

  // They're all the declarations of the kinds that the format has.
  claim every found: Declaration {
    result.declarations.has(found) == is_declared(found, text, format, is_cut_off)
  }

  claim result.gave_up == is_undecided_page(text, format)

  prove (xml_declaration.start_of(text) is not none) == (dialect_of(text, :unknown) is :xml)
  match format {
    // Browsers only fall back on the XML declaration of a page that's served as HTML.
    :html => {
      search = meta_tag.find_all(text, :html)
      Search { ..search, declarations: search.declarations + listed(xml_declaration.find(text)) }
    }
    :xml => Search { declarations: listed(xml_declaration.find(text)) }
    :source => Search { declarations: coding_comment.find_all(text, is_cut_off) }
    :css => Search { declarations: listed(charset_rule.find(text)) }
    :text => Search { declarations: [] }
    :unknown => match guess_for(text) {
      :markup => search_unknown_markup(text)
      :stylesheet => Search { declarations: listed(charset_rule.find(text)) }
      :source => Search { declarations: coding_comment.find_all(text, is_cut_off) }
    }
  }
}

// A text that's all whitespace declares nothing, whatever it's taken for.
fn guess_for(text: [u8]) -> Guess {
  at = text.skip(0, spaces)
  formats.guess(text.get(at) else return :source, is_very_first: at == 0)
}

// An XML declaration has it read as XML, and then outranks its meta tags.
fn search_unknown_markup(text: [u8]) -> Search {
  if xml_declaration.start_of(text) is none { return meta_tags_if_page(text, :html) }
  search = meta_tags_if_page(text, :xml)
  Search { ..search, declarations: listed(xml_declaration.find(text)) + search.declarations }
}

fn meta_tags_if_page(text: [u8], dialect: Dialect) -> Search {
  if looks_like_page(text, dialect) {
    meta_tag.find_all(text, dialect)
  } else {
    Search { declarations: [] }
  }
}

// Judges markup of an unknown format by its first start tag. Only HTML lets a page leave out its
// html tag.
fn looks_like_page(text: [u8], dialect: Dialect) -> Bool {
  first = first_start_tag(text, dialect) else return dialect is not :xml
  if dialect is :xml { return has_tag(text, first, "<html") }
  not quoting_roots.any(root => has_tag(text, first, root))
}

fn listed(take found: Declaration?) -> List<Declaration> {
  if take found is some(declaration) { [declaration] } else { [] }
}
