// A header's media type sets the format, unless the caller names one.

import prescan { Format, Options }
import ./helpers { answer_both_ways, find_both_ways, settled_at, small_aliases, summary, utf8_tag }

test "a page is read as one if it's served as one, however it begins" {
  document = "Warning{utf8_tag}"
  finding = find_both_ways(document, Options { content_type: `Text/HTML ; Charset = "ko\i8"` })
  expect summary(finding) == "KOI8-R by content_type; meta_tag utf8 outranked"
  expect finding.chosen?.label == "koi8" and finding.conflicts[0].evidence.offset == 7
  expect answer_both_ways(document, Options { content_type: "text/html" }) == "UTF-8 by meta_tag"
  expect answer_both_ways(document) == "none"
}

const koi8_tag = "<meta charset=koi8>"

test "a meta tag doesn't count in XML or text, unless the format is named as HTML" {
  content_type = each("application/xhtml+xml", "application/ld+json", "text/plain")
  expect answer_both_ways(koi8_tag, Options { content_type }) == "none"
  expect answer_both_ways(koi8_tag, Options { content_type, format: :html }) == "KOI8-R by meta_tag"
  expect answer_both_ways(koi8_tag, Options { content_type: "application/octet-stream" })
    == "KOI8-R by meta_tag"
}

test "a document that's served as text is settled by its fourth byte" {
  options = Options { content_type: "text/plain" }
  expect settled_at(koi8_tag, options) == 4 and not find_both_ways(koi8_tag, options).reached_limit
}

test "a feed's charset outranks its XML declaration, whose end settles the answer" {
  feed = `<?xml version="1.0" encoding="utf8"?><feed>`
  options = Options { content_type: "application/atom+xml; charset=koi8" }
  finding = find_both_ways(feed, options, small_aliases())
  expect summary(finding) == "KOI8-R by content_type; xml_declaration utf8 outranked"
  expect finding.conflicts[0].evidence.offset == 0
  expect settled_at(feed, options) == 37
}

const media_types: List<(Format, Text)> = [
  (:html, "text/html"),
  (:xml, "text/xml application/xml image/svg+xml text/html+xml a/+xml a/b+json+xml"),
  (:css, "text/css"),
  (:text, "text/plain text/csv text/markdown text/javascript"),
  (:text, "application/javascript application/json application/ld+json"),
  (:unknown, "text/htm text/html5 a/html a/xml a/json a+xml/b a/b+xml2 text/x-python +xml */*"),
]

// No two formats give the same answers for all of these.
const telltales: List<Text> = [
  "a<meta charset=koi8>",
  "<meta charset=koi8>",
  "<?xml encoding='koi8'?>",
  `@charset "koi8";`,
  "# coding: koi8",
]

test "the media type sets the format, unless one is named" {
  (format, names) = each(media_types)
  named = each(Format.all)
  for name in names.words() {
    for header in ["{name}", name.upper_ascii()] {
      for document in telltales {
        expected = Options { format: if named is :unknown { format } else { named } }
        expect (header, find_both_ways(document, Options { format: named, content_type: header }))
          == (header, find_both_ways(document, expected))
      }
    }
  }
}
