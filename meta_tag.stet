// Reads the encoding in <meta charset="…">, or in a Content-Type that a meta tag gives.

part proofs/meta_tag

import ./attributes { closing_quote, is_quote, skip_to, spaces, value_of }
import ./evidence { Declaration, Search }
import ./markup { MetaTag, Scan }
import ./nesting { Dialect }
import ./proofs/tokenizer { is_meta_tag, is_undecided }

const keyword = "charset"
const parameter_stops = ascii_set(" \t\n\r\u{c};")

// A tag that has both forms gives two declarations, and its charset attribute comes first.
pub fn find_all(text: [u8], dialect: Dialect) -> Search {
  // It gives what each real tag says, and nothing else.
  claim every each: Declaration {
    result.declarations.has(each) == is_declared(each, text, dialect)
  }

  claim result.gave_up == is_undecided(text, dialect)

  var found = List<Declaration>()
  Scan { tags, gave_up } = markup.meta_tags(text, dialect)
  for index, tag in tags {
    invariant every each: Declaration {
      found.has(each) == any done in 0..index { declares(tags[done], each) }
    }

    for form in [value_of(tag.attributes, "charset"), content_type_label(tag.attributes)] {
      label = form else continue
      found.push(Declaration { source: :meta_tag, at: tag.at, label: label.utf8_lossy() })
    }
  }

  Search { declarations: found, gave_up }
}

fn content_type_label(attributes: [u8]) -> [u8]? {
  header = try value_of(attributes, "http-equiv")
  if not header.equals_no_case_ascii("content-type") { return none }
  charset_parameter(try value_of(attributes, "content"))
}

// This is HTML's algorithm for it, which is looser than the syntax of a media type.
fn charset_parameter(content: [u8]) -> [u8]? {
  for at in 0..=content.size - keyword.size {
    if not content[at..at + keyword.size].equals_no_case_ascii(keyword) { continue }
    equals = content.skip(at + keyword.size, spaces)
    if content.get(equals) != '=' { continue }
    start = content.skip(equals + 1, spaces)
    if is_quote(try content.get(start)) {
      return content[start + 1..try closing_quote(content, start)]
    }

    return content[start..skip_to(content, start, parameter_stops)]
  }

  none
}
