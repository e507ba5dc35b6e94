// Headers that only give a charset when they're read loosely.

import prescan { Evidence, Options }
import ./helpers { answer_both_ways, find_both_ways, settled_at, summary, utf8_tag }

test "a sloppy header's charset governs" {
  content_type = each(
    "text/html charset=koi8",
    "text/html, charset=koi8",
    "text/html: CharSet = koi8",
    "text/html; level=1 charset=koi8",
    `; charset="ko\i8"`,
    "charset=koi8",
    "text/html charset=koi8 charset=bogus",
    "text/html charset=; charset=koi8",
  )
  finding = find_both_ways(utf8_tag, Options { content_type })
  expect summary(finding) == "KOI8-R by content_type; meta_tag utf8 outranked"
  expect finding.chosen
    == Evidence { source: :content_type, offset: none, label: "koi8", encoding: "KOI8-R" }
  expect finding.conflicts[0].evidence.offset == 0
}

test "the first sloppy label is the only one, even if the table lacks it" {
  options = Options { content_type: "text/html charset=bogus charset=koi8" }
  expect answer_both_ways(utf8_tag, options)
    == "UTF-8 by meta_tag; content_type bogus unknown_label"
}

test "what only looks like a sloppy charset leaves the meta tag to govern" {
  content_type = each(
    "text/html accept-charset=koi8",
    "text/html charset koi8",
    `text/html charset="koi8`,
    `text/html; name="a charset=koi8 b"`,
  )
  expect answer_both_ways(utf8_tag, Options { content_type }) == "UTF-8 by meta_tag"
}

test "part of a URL or a name isn't a sloppy charset" {
  content_type = each("text/html; profile=http://x/?charset=koi8", `text/html; x.charset="koi8"`)
  expect answer_both_ways(utf8_tag, Options { content_type }) == "UTF-8 by meta_tag"
}

test "a sloppy charset can follow a colon, a quoted value, or a URL that has the word" {
  content_type = each(
    "text/html:charset=koi8",
    `text/html; name="a"charset=koi8`,
    "text/html; u=x/?charset=utf8 charset=koi8",
  )
  expect answer_both_ways(utf8_tag, Options { content_type })
    == "KOI8-R by content_type; meta_tag utf8 outranked"
}

test "a header that has a charset isn't read loosely, even if the table lacks that" {
  known = Options { content_type: "text/html; charset=utf8, charset=koi8" }
  expect answer_both_ways(utf8_tag, known) == "UTF-8 by content_type"
  unknown = Options { content_type: "text/html; charset=bogus, charset=koi8" }
  expect answer_both_ways(utf8_tag, unknown)
    == "UTF-8 by meta_tag; content_type bogus unknown_label"
}

test "a sloppy header sets a format only if it has a sound media type" {
  document = "# coding: utf8\n"
  finding = find_both_ways(document, Options { content_type: "text/plain charset=koi8" })
  expect summary(finding) == "KOI8-R by content_type; coding_comment utf8 outranked"
  expect finding.conflicts[0].evidence.offset == 0

  options = Options { content_type: "text/plain, charset=koi8" }
  expect answer_both_ways(document, options) == "KOI8-R by content_type"
  expect settled_at(document, options) == 4
}
