// Documents that come with a Content-Type.

import prescan { Evidence, Format, Options }
import ./helpers {
  Writing, answer_both_ways, find_both_ways, settled_at, small_aliases, summary, utf8_tag,
}

test "a mark outranks the header's charset" {
  finding = find_both_ways("\u{feff}<p>", Options { content_type: "text/html; charset=koi8" })
  expect summary(finding) == "UTF-8 by byte_order_mark; content_type koi8 outranked"
  expect finding.skip == 3
}

test "an outside label outranks the header's charset" {
  options = Options { content_type: "text/html; charset=koi8", outside_labels: ["utf8"] }
  expect answer_both_ways("<p>", options) == "UTF-8 by outside_label; content_type koi8 outranked"
}

test "the header's charset outranks the zeros, but takes its byte order from them" {
  expect answer_both_ways([0, 0x61, 0, 0x62], Options { content_type: "text/plain; charset=koi8" })
    == "KOI8-R by content_type; zero_spacing UTF-16BE outranked"
  no_order = Options { content_type: "text/plain; charset=utf-16" }
  expect answer_both_ways([0, 0x61, 0, 0x62], no_order, small_aliases())
    == "UTF-16BE by content_type"
}

test "the header's charset is never impossible" {
  expect answer_both_ways("text", Options { content_type: "text/plain; charset=utf-16le" })
    == "UTF-16LE by content_type"
}

test "the header's charset counts whatever the format, and the header isn't held to the limit" {
  options = Options { content_type: `a/b; charset="ko\i8"`, format: each(Format.all), limit: 4 }
  expect find_both_ways("text", options).chosen
    == Evidence { source: :content_type, offset: none, label: "koi8", encoding: "KOI8-R" }
}

test "a header without a charset leaves the meta tag to govern" {
  content_type = each(
    "text/plain; charset=koi8, text/html",
    `text/html; charset="koi8`,
    "text/html; charset=",
    "",
  )
  expect answer_both_ways(utf8_tag, Options { content_type }) == "UTF-8 by meta_tag"
}

test "repeated headers are weighed from the last" {
  one_charset = Options { content_type: "text/html; charset=koi8, text/html, */*" }
  expect answer_both_ways(utf8_tag, one_charset)
    == "KOI8-R by content_type; meta_tag utf8 outranked"
  two_charsets = Options { content_type: "text/html;charset=utf8, text/html;charset=koi8" }
  expect answer_both_ways(utf8_tag, two_charsets)
    == "KOI8-R by content_type; content_type utf8 outranked; meta_tag utf8 outranked"
}

test "a page is read as one if it's served as one, however it begins" {
  document = "Warning{utf8_tag}"
  finding = find_both_ways(document, Options { content_type: `Text/HTML ; Charset = "ko\i8"` })
  expect summary(finding) == "KOI8-R by content_type; meta_tag utf8 outranked"
  expect finding.chosen?.label == "koi8" and finding.conflicts[0].evidence.offset == 7
  expect answer_both_ways(document, Options { content_type: "text/html" }) == "UTF-8 by meta_tag"
  expect answer_both_ways(document) == "none"
}

test "another parameter's quoted value gives neither the encoding nor the media type" {
  content_type = `text/plain; name="a\"; charset=utf8, text/html"; charset=bogus; charset=koi8`
  expect answer_both_ways(utf8_tag, Options { content_type })
    == "KOI8-R by content_type; content_type bogus unknown_label"
}

const koi8_tag = "<meta charset=koi8>"

test "a meta tag doesn't count in XML or text, unless the format is named as HTML" {
  content_type = each("application/xhtml+xml", "application/ld+json", "text/plain")
  expect answer_both_ways(koi8_tag, Options { content_type }) == "none"
  expect answer_both_ways(koi8_tag, Options { content_type, format: :html }) == "KOI8-R by meta_tag"
  expect answer_both_ways(koi8_tag, Options { content_type: "application/octet-stream" })
    == "KOI8-R by meta_tag"
}

test "a document that's served as text is settled by its fourth byte" {
  options = Options { content_type: "text/plain" }
  expect settled_at(koi8_tag, options) == 4 and not find_both_ways(koi8_tag, options).reached_limit
}

test "a stylesheet's rule is read with or without its media type" {
  options = each(Options { content_type: "text/css" }, Options {})
  document = `@charset "koi8";a{}`
  finding = find_both_ways(document, options)
  expect summary(finding) == "KOI8-R by charset_rule" and finding.chosen?.offset == 0
  expect settled_at(document, options) == 16

  cut = find_both_ways(document, Options { ..options, limit: 15 })
  expect summary(cut) == "none" and cut.reached_limit

  wide = find_both_ways(Writing.little16.encode("\u{feff}{document}"), options)
  expect summary(wide) == "UTF-16LE by byte_order_mark; charset_rule koi8 outranked"
  expect wide.conflicts[0].evidence.offset == 2
}

const media_types: List<(Format, Text)> = [
  (:html, "text/html"),
  (:xml, "text/xml application/xml image/svg+xml text/html+xml a/+xml a/b+json+xml"),
  (:css, "text/css"),
  (:text, "text/plain text/csv text/markdown text/javascript"),
  (:text, "application/javascript application/json application/ld+json"),
  (:unknown, "text/htm text/html5 a/html a/xml a/json a+xml/b a/b+xml2 text/x-python +xml */*"),
]

// No two formats give the same answers for all of these.
const telltales: List<Text> = [
  "a<meta charset=koi8>",
  "<meta charset=koi8>",
  "<?xml encoding='koi8'?>",
  `@charset "koi8";`,
  "# coding: koi8",
]

test "the media type sets the format, unless one is named" {
  (format, names) = each(media_types)
  named = each(Format.all)
  for name in names.words() {
    for header in ["{name}", name.upper_ascii()] {
      for document in telltales {
        expected = Options { format: if named is :unknown { format } else { named } }
        expect (header, find_both_ways(document, Options { format: named, content_type: header }))
          == (header, find_both_ways(document, expected))
      }
    }
  }
}

test "a sloppy header's charset governs" {
  content_type = each(
    "text/html charset=koi8",
    "text/html, charset=koi8",
    "text/html: CharSet = koi8",
    "text/html; level=1 charset=koi8",
    `; charset="ko\i8"`,
    "charset=koi8",
    "text/html charset=koi8 charset=bogus",
    "text/html charset=; charset=koi8",
  )
  finding = find_both_ways(utf8_tag, Options { content_type })
  expect summary(finding) == "KOI8-R by content_type; meta_tag utf8 outranked"
  expect finding.chosen
    == Evidence { source: :content_type, offset: none, label: "koi8", encoding: "KOI8-R" }
  expect finding.conflicts[0].evidence.offset == 0
}

test "the first sloppy label is the only one, even if the table lacks it" {
  options = Options { content_type: "text/html charset=bogus charset=koi8" }
  expect answer_both_ways(utf8_tag, options)
    == "UTF-8 by meta_tag; content_type bogus unknown_label"
}

test "what only looks like a sloppy charset leaves the meta tag to govern" {
  content_type = each(
    "text/html accept-charset=koi8",
    "text/html charset koi8",
    `text/html charset="koi8`,
    `text/html; name="a charset=koi8 b"`,
  )
  expect answer_both_ways(utf8_tag, Options { content_type }) == "UTF-8 by meta_tag"
}

test "a header that has a charset isn't read loosely, even if the table lacks that" {
  known = Options { content_type: "text/html; charset=utf8, charset=koi8" }
  expect answer_both_ways(utf8_tag, known) == "UTF-8 by content_type"
  unknown = Options { content_type: "text/html; charset=bogus, charset=koi8" }
  expect answer_both_ways(utf8_tag, unknown)
    == "UTF-8 by meta_tag; content_type bogus unknown_label"
}

test "a sloppy charset ranks as any other in the header does" {
  options = Options { content_type: "text/html charset=koi8" }
  marked = find_both_ways("\u{feff}<p>", options)
  expect summary(marked) == "UTF-8 by byte_order_mark; content_type koi8 outranked"
  expect marked.skip == 3
  expect answer_both_ways("<p>", Options { ..options, outside_labels: ["utf8"] })
    == "UTF-8 by outside_label; content_type koi8 outranked"
  no_order = Options { content_type: "text/plain charset=utf-16" }
  expect answer_both_ways([0, 0x61, 0, 0x62], no_order, small_aliases())
    == "UTF-16BE by content_type"
}

test "a sloppy header sets a format only if it has a sound media type" {
  document = "# coding: utf8\n"
  finding = find_both_ways(document, Options { content_type: "text/plain charset=koi8" })
  expect summary(finding) == "KOI8-R by content_type; coding_comment utf8 outranked"
  expect finding.conflicts[0].evidence.offset == 0

  options = Options { content_type: "text/plain, charset=koi8" }
  expect answer_both_ways(document, options) == "KOI8-R by content_type"
  expect settled_at(document, options) == 4
}

test "a line ending doesn't spoil the media type" {
  expect answer_both_ways(utf8_tag, Options { content_type: "text/plain\r\n" }) == "none"
  expect settled_at(utf8_tag, Options { content_type: "text/plain\r\n" }) == 4
  repeated = Options { content_type: "text/plain; charset=koi8, text/html\r\n" }
  expect answer_both_ways(utf8_tag, repeated) == "UTF-8 by meta_tag"
}

test "a line ending is no part of a label" {
  strict = find_both_ways(utf8_tag, Options { content_type: "text/plain; charset=koi8\r\n" })
  sloppy = find_both_ways(utf8_tag, Options { content_type: "text/html charset=koi8\r\n" })
  expect summary(strict) == "KOI8-R by content_type"
  expect summary(sloppy) == "KOI8-R by content_type; meta_tag utf8 outranked"
  expect strict.chosen?.label == "koi8" and sloppy.chosen?.label == "koi8"
  expect answer_both_ways(utf8_tag, Options { content_type: "text/html; charset=\r\n" })
    == "UTF-8 by meta_tag"
}

test "a quoted value says nothing, even if its parameter has lost the semicolon" {
  content_type = each(
    `text/html name="a charset=koi8 b"`,
    `text/html name="a, text/css; b"`,
    `text/html; a=1 name="a; charset=koi8; b"`,
    `text/html; a="1" name = "a\"; charset=koi8; b"`,
    `text/html name="a charset=koi8`,
  )
  expect answer_both_ways(utf8_tag, Options { content_type }) == "UTF-8 by meta_tag"
}

test "a charset counts after such a value, after a stray quote, and in quotes of its own" {
  content_type = each(
    `text/html name="a charset=utf8" charset=koi8`,
    `text/html; a=1 name="x;y"; charset=koi8`,
    `text/html; size=5"; charset=koi8`,
    `text/html charset="koi8"`,
  )
  expect answer_both_ways(utf8_tag, Options { content_type })
    == "KOI8-R by content_type; meta_tag utf8 outranked"
}

test "a label stops before another parameter's quoted value" {
  expect answer_both_ways(utf8_tag, Options { content_type: `text/html; charset=koi8 name="a"` })
    == "UTF-8 by meta_tag; content_type koi8 name= unknown_label"
}

test "part of a URL or a name isn't a sloppy charset" {
  content_type = each("text/html; profile=http://x/?charset=koi8", `text/html; x.charset="koi8"`)
  expect answer_both_ways(utf8_tag, Options { content_type }) == "UTF-8 by meta_tag"
}

test "a sloppy charset can follow a colon, a quoted value, or a URL that has the word" {
  content_type = each(
    "text/html:charset=koi8",
    `text/html; name="a"charset=koi8`,
    "text/html; u=x/?charset=utf8 charset=koi8",
  )
  expect answer_both_ways(utf8_tag, Options { content_type })
    == "KOI8-R by content_type; meta_tag utf8 outranked"
}

test "a feed's charset outranks its XML declaration, whose end settles the answer" {
  feed = `<?xml version="1.0" encoding="utf8"?><feed>`
  options = Options { content_type: "application/atom+xml; charset=koi8" }
  finding = find_both_ways(feed, options, small_aliases())
  expect summary(finding) == "KOI8-R by content_type; xml_declaration utf8 outranked"
  expect finding.conflicts[0].evidence.offset == 0
  expect settled_at(feed, options) == 37
}

test "a line ending is kept if a quote is left open into the next header" {
  options = Options { content_type: "text/html; charset=\"ko\r\n, i8\"" }
  expect answer_both_ways(utf8_tag, options, small_aliases())
    == "UTF-8 by meta_tag; content_type ko\r\n, i8 unknown_label"
}
