// With the format `:unknown`, a document's first start tag says whether it's a page.

import prescan { Finder, Format, Options }
import ./helpers {
  Writing, answer_both_ways, as_html, find_both_ways, placed_summary, sample_aliases, sightings,
}

const prolog = `<?xml version="1.0"?>`

test "a stylesheet doesn't take the encoding of the page that it writes" {
  stylesheet = `<xsl:stylesheet version="1.0"><xsl:template match="/">`
    + `<html><meta charset="koi8"/></html></xsl:template></xsl:stylesheet>`
  expect answer_both_ways(prolog + stylesheet) == "none"
  expect answer_both_ways(stylesheet) == "none"
  expect placed_summary(find_both_ways(`<?xml version="1.0" encoding="utf8"?>` + stylesheet))
    == "0: UTF-8 by xml_declaration"
}

test "a feed doesn't take the encoding of the page that it quotes" {
  feed = "<rss><item><![CDATA[<p>Hi</p><meta charset=koi8>]]></item></rss>"
  expect placed_summary(find_both_ways(feed, as_html)) == "29: KOI8-R by meta_tag"
  expect answer_both_ways(each("", "<!-- <html> -->") + feed) == "none"
}

test "only the first start tag that isn't hidden decides" {
  page = `<!DOCTYPE html><!-- <rss> --><HTML><meta charset="koi8"/>`
  expect placed_summary(find_both_ways(prolog + page)) == "56: KOI8-R by meta_tag"
  expect placed_summary(find_both_ways("<head><rss><meta charset=koi8>"))
    == "11: KOI8-R by meta_tag"
  expect answer_both_ways(prolog + `<book><html><meta charset="koi8"/>`) == "none"
}

test "markup that isn't a page is still read to the limit" {
  var finder = Finder(sample_aliases(), Options { limit: 12 })
  expect finder.push("<rss><item>") == :needs_more
  expect finder.push("a") is :settled(finding) and finding.reached_limit
}

// What a document whose first start tag has this name is taken for.
table Root   | text: Str        | is_page_after_prolog: Bool | is_page_otherwise: Bool {
  html       | "html"           | true                       | true
  rss        | "rss"            | false                      | false
  feed       | "feed"           | false                      | false
  rdf        | "rdf:RDF"        | false                      | false
  stylesheet | "xsl:stylesheet" | false                      | false
  transform  | "xsl:transform"  | false                      | false
  head       | "head"           | false                      | true
  meta       | "meta"           | false                      | true
  long_html  | "html5"          | false                      | true
  long_feed  | "feedback"       | false                      | true
  short_rdf  | "rdf"            | false                      | true
  template   | "xsl:template"   | false                      | true
}

// Markup that holds no start tag, by HTML's rules or XML's. A decoy's name replaces each "*".
table Preamble | text: Str {
  comment      | "<!-- > <*> -->"
  doctype      | "<!DOCTYPE *>"
  instruction  | "<?a <* ?>"
  cdata        | "<![CDATA[ <* ]]>"
  end_tag      | "</*>"
  value        | "</a b='> <*>'>"
  prose        | "< *> *\n"
}

type Preambles = List<Preamble> where it.size <= 4

test "meta tags count in just the documents that are pages" (
  preambles: Preambles,
  decoy: Root,
  writing: Writing,
  is_upper_case: Bool,
) {
  before = preambles.map(preamble => preamble.text.replace("*", decoy.text)).join("")
  for root in Root.all {
    name = if is_upper_case { root.text.upper_ascii() } else { root.text.lower_ascii() }
    for ending in [">", "/>", "\na='b'>"] {
      body = "{before}<{name}{ending}<{decoy.text}><meta charset='a'/>"
      expect_page_if(root.is_page_after_prolog, writing, prolog + body)
      expect_page_if(root.is_page_otherwise, writing, body)
    }
  }
}

// The text has one declaration, which is a meta tag. Only `:unknown` may go by its first tag.
fn expect_page_if(is_page: Bool, writing: Writing, text: Str) {
  for (format, counts) in [(Format.unknown, is_page), (Format.html, true), (Format.xml, false)] {
    found = sightings(writing.encode(text), Options { format, limit: 100_000 })
    expect (text, format, found.size) == (text, format, if counts { 1 } else { 0 })
  }
}

test "after an XML declaration, the first start tag is found by XML's rules" {
  hidden = each("<![CDATA[ > <a> ]]>", "<?a > <b> ?>", `<!DOCTYPE a [ <!ENTITY b "<c><d>"> ]>`)
  expect_page_if(true, :narrow, "{prolog}{hidden}<html><meta charset='a'/>")
  expect_page_if(false, :narrow, "{prolog}<{each("книга", "_a", ":a")}><html><meta charset='a'/>")
}
