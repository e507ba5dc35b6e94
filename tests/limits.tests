// The answers that README.md warns of under Limits, in its order. If one changes, so should the
// warning.

import prescan { Aliases, Options }
import ./helpers { Writing, answer_both_ways, as_html, find_both_ways, small_aliases, summary }

test "a feed with another prefix is taken for a page" {
  finding =
    find_both_ways("<atom:feed><![CDATA[<p><meta charset=koi8>]]>", aliases: small_aliases())
  expect summary(finding) == "KOI8-R by meta_tag" and finding.chosen?.offset == 23
}

test "after an XML declaration, a page without a plain html tag isn't taken for one" {
  page = `<?xml version="1.0"?>` + each("<head>", "<h:html>") + "<meta charset=koi8>"
  expect answer_both_ways(page) == "none"
  expect answer_both_ways(page, as_html) == "KOI8-R by meta_tag"
}

test "an unknown page that begins with text is read as source code" {
  expect answer_both_ways("Warning: x\n<html><meta charset=koi8>") == "none"
}

test "an unknown page with an XML declaration keeps to XML's rules, even if it breaks them" {
  page = `<?xml version="1.0"?><html><?xml:namespace prefix=o /><meta charset=koi8>`
  expect answer_both_ways(page, aliases: small_aliases()) == "none"
  finding = find_both_ways(page, as_html, small_aliases())
  expect summary(finding) == "KOI8-R by meta_tag" and finding.chosen?.offset == 54
}

test "a tag in a script counts in an unknown page with an XML declaration" {
  page = `<?xml version="1.0"?><html><script>"<meta charset=koi8>"</script>`
  expect answer_both_ways(page) == "KOI8-R by meta_tag"
  expect answer_both_ways(page, as_html) == "none"
}

test "a feed that's served as HTML takes the encoding of a page that it quotes" {
  feed = "<rss><![CDATA[<p><meta charset=koi8>]]>"
  finding = find_both_ways(feed, Options { content_type: "text/html" }, small_aliases())
  expect summary(finding) == "KOI8-R by meta_tag" and finding.chosen?.offset == 17
}

test "source code that's served as plain text has no coding comment read" {
  options = Options { content_type: "text/plain" }
  expect answer_both_ways("# coding: koi8\n", options) == "none"
  expect answer_both_ways("# coding: koi8\n", Options { ..options, format: :source })
    == "KOI8-R by coding_comment"
}

test "single quotes in a header hide nothing" {
  expect answer_both_ways("", Options { content_type: "text/html; name='a charset=koi8 b'" })
    == "KOI8-R by content_type"
}

test "a label with its byte order corrects zeros that mislead" {
  document = Writing.little16.encode("\u{3000}\u{3000}文")
  expect answer_both_ways(document) == "UTF-16BE by zero_spacing"
  expect answer_both_ways(document, Options { outside_labels: ["UTF-16"] })
    == "UTF-16BE by outside_label"
  expect answer_both_ways(document, Options { outside_labels: ["UTF-16LE"] })
    == "UTF-16LE by outside_label; zero_spacing UTF-16BE outranked"
}

test "UTF-16 with no mark gets no answer if it doesn't begin with Latin text" {
  expect answer_both_ways(each(Writing.little16, :big16).encode("Привет")) == "none"
}

test "only UTF-16 and UTF-32 are impossible in one-byte text" {
  name = each("UCS-2", "IBM037")
  expect prescan.find("<meta charset={name}>", Aliases([(name, [])])).encoding() == name
}

test "a template's own comment hides no tag" {
  expect answer_both_ways("<%-- <meta charset=koi8> --%>") == "KOI8-R by meta_tag"
}

test "prose or a #define line can pass for a coding comment" {
  line = each("# Helpers for encoding: koi8 and more", `#define FLAGS "-Dfile.encoding=koi8"`)
  expect answer_both_ways(line) == "KOI8-R by coding_comment"
}

test "a title inside a select holds plain text, as it does anywhere else" {
  finding =
    find_both_ways("<select><title><!-- </title><meta charset=koi8> -->", aliases: small_aliases())
  expect summary(finding) == "KOI8-R by meta_tag" and finding.chosen?.offset == 28
}
