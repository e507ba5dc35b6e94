// Which declarations count in which format.

import prescan { Format, Options }
import ./helpers { answer_both_ways, as_html }

test "a coding comment only counts in source code" {
  document = "#!/usr/bin/env python\n# coding: latin-1\n"
  expect answer_both_ways(document, Options { format: each(Format.source, :unknown) })
    == "ISO-8859-1 by coding_comment"
  expect answer_both_ways(document, Options { format: each(Format.xml, :html) }) == "none"
}

test "an XML declaration only counts in markup" {
  document = ` <?xml version="1.0" encoding="koi8"?>`
  expect answer_both_ways(document, Options { format: each(Format.xml, :html, :unknown) })
    == "KOI8-R by xml_declaration"
  expect answer_both_ways(document, Options { format: :source }) == "none"
}

test "plain text has no declarations" {
  document = each("<meta charset=koi8>", "<?xml encoding='koi8'?>", "# coding: koi8\n")
  expect answer_both_ways(document, Options { format: :text }) == "none"
}

test "a meta tag only counts in a web page" {
  document = "<!doctype html><meta charset=koi8>"
  expect answer_both_ways(document, Options { format: each(Format.html, :unknown) })
    == "KOI8-R by meta_tag"
  expect answer_both_ways(document, Options { format: each(Format.xml, :source) }) == "none"
}

test "a document that doesn't begin with a tag is only a page if the caller says so" {
  document = `print("<meta charset=koi8>")`
  expect answer_both_ways(document) == "none"
  expect answer_both_ways(document, as_html) == "KOI8-R by meta_tag"
}

test "the format settles a dispute between an XML declaration and a meta tag" {
  document = `<?xml version="1.0" encoding="koi8"?><html><meta charset="latin1"/>`
  expect answer_both_ways(document) == "KOI8-R by xml_declaration; meta_tag latin1 outranked"
  expect answer_both_ways(document, as_html)
    == "ISO-8859-1 by meta_tag; xml_declaration koi8 outranked"
  expect answer_both_ways(document, Options { format: :xml }) == "KOI8-R by xml_declaration"
}

test "a page that a feed quotes doesn't speak for the feed" {
  expect answer_both_ways(`<?xml version="1.0"?><rss><![CDATA[<head><meta charset="koi8">]]>`)
    == "none"
}

test "a conditional comment's marker isn't CDATA" {
  opening = `<?xml version="1.0"?><html><![if !IE]><link/><![endif]>`
  expect answer_both_ways("{opening}<meta charset=koi8>") == "KOI8-R by meta_tag"
  expect answer_both_ways("{opening}<!-- ]]> <meta charset=koi8> -->") == "none"
  expect answer_both_ways("{opening}<a b=']]> <meta charset=koi8>'>") == "none"
}

test "an XML declaration without its last question mark ends at its bracket" {
  expect answer_both_ways(`<?xml version="1.0"><!-- ?> <html><meta charset=koi8> -->`) == "none"
  expect answer_both_ways(`<?xml version="> <html><meta charset=koi8>"?>`) == "none"
  expect answer_both_ways(`<?xml encoding="utf8"><html><meta charset="koi8"/>`)
    == "UTF-8 by xml_declaration; meta_tag koi8 outranked"
}

test "under HTML's rules, an XML declaration hides tags only up to its first bracket" {
  expect answer_both_ways(`<?xml version="1.0" x="> <meta charset=koi8>"?>`, as_html)
    == "KOI8-R by meta_tag"
  expect answer_both_ways(`<?xml version="1.0" x="<meta charset=koi8>"?>`, as_html) == "none"
}
