// Which evidence governs, and which is reported as a conflict.

import prescan { Aliases, Evidence, Options }
import ./helpers {
  Writing, answer_both_ways, find_both_ways, sample_aliases, small_aliases, summary,
}

test "with no evidence, nothing is chosen" {
  expect answer_both_ways(each("", "a", "plain text")) == "none"
}

test "a mark names its encoding, and is skipped" {
  writing = each(Writing.all)
  document = writing.encode("\u{feff}hi")
  finding = prescan.find(document, sample_aliases())
  expect summary(finding) == "{writing.encoding} by byte_order_mark"
  expect document[finding.skip..] == writing.encode("hi")
}

test "zeros name their encoding, and nothing is skipped" {
  writing = each(Writing.little16, :big16, :little32, :big32)
  finding = prescan.find(writing.encode("hi"), sample_aliases())
  expect summary(finding) == "{writing.encoding} by zero_spacing"
  expect finding.skip == 0
}

test "a mark's encoding is spelled as the table spells it" {
  expect prescan.find("\u{feff}", Aliases([("utf_8", ["utf-8"])])).encoding() == "utf_8"
  expect prescan.find("\u{feff}", Aliases([])).encoding() == "UTF-8"
}

test "a label that repeats the mark agrees with it, even if the table lacks both" {
  writing = each(Writing.all)
  document = writing.encode("\u{feff}<meta charset={writing.encoding.lower_ascii()}>")
  expect summary(prescan.find(document, Aliases([]))) == "{writing.encoding} by byte_order_mark"
}

test "a mark outranks an outside label" {
  expect answer_both_ways("\u{feff}hi", Options { outside_labels: ["latin1", "utf8"] })
    == "UTF-8 by byte_order_mark; outside_label latin1 outranked"
}

test "an outside label outranks zeros" {
  expect answer_both_ways(Writing.big16.encode("hi"), Options { outside_labels: ["utf8"] })
    == "UTF-8 by outside_label; zero_spacing UTF-16BE outranked"
}

test "the first outside label that the table knows governs" {
  expect answer_both_ways("hi", Options { outside_labels: ["klingon", "koi8", "latin1", "KOI8-R"] })
    == "KOI8-R by outside_label; outside_label klingon unknown_label; outside_label latin1 outranked"
  expect answer_both_ways("hi", Options { outside_labels: ["klingon"] })
    == "none; outside_label klingon unknown_label"
}

test "evidence keeps its label as it was written" {
  finding = prescan.find("", sample_aliases(), Options { outside_labels: [" Latin1"] })
  expect finding.chosen
    == Evidence { source: :outside_label, offset: none, label: " Latin1", encoding: "ISO-8859-1" }
}

test "UTF-16 takes its byte order from the bytes" {
  expect answer_both_ways(Writing.big16.encode("hi"), Options { outside_labels: ["UTF-16"] })
    == "UTF-16BE by outside_label"
  expect answer_both_ways(Writing.big16.encode("\u{feff}"), Options { outside_labels: ["utf-16"] })
    == "UTF-16BE by byte_order_mark"
  expect answer_both_ways(Writing.big32.encode("\u{feff}"), Options { outside_labels: ["utf-32"] })
    == "UTF-32BE by byte_order_mark"
  expect answer_both_ways(Writing.big16.encode("hi"), Options { outside_labels: [" utf-16\t"] })
    == "UTF-16BE by outside_label"
  expect answer_both_ways("hi", Options { outside_labels: ["utf-16"] })
    == "UTF-16LE by outside_label"
}

test "the wrong byte order or width is a conflict" {
  wrong_order = Options { outside_labels: ["utf-16le"] }
  expect answer_both_ways(Writing.big16.encode("\u{feff}"), wrong_order)
    == "UTF-16BE by byte_order_mark; outside_label utf-16le outranked"
  wrong_width = Options { outside_labels: ["utf-16"] }
  expect answer_both_ways(Writing.little32.encode("\u{feff}"), wrong_width)
    == "UTF-32LE by byte_order_mark; outside_label utf-16 outranked"
}

test "an alias of UTF-16 leaves the byte order open too" {
  aliases = Aliases([("UTF-16", ["ucs-2"])])
  options = Options { outside_labels: ["ucs-2"] }
  expect summary(prescan.find(Writing.big16.encode("\u{feff}"), aliases, options))
    == "UTF-16BE by byte_order_mark"
}

test "a mark outranks the header's charset" {
  finding = find_both_ways("\u{feff}<p>", Options { content_type: "text/html; charset=koi8" })
  expect summary(finding) == "UTF-8 by byte_order_mark; content_type koi8 outranked"
  expect finding.skip == 3
}

test "an outside label outranks the header's charset" {
  options = Options { content_type: "text/html; charset=koi8", outside_labels: ["utf8"] }
  expect answer_both_ways("<p>", options) == "UTF-8 by outside_label; content_type koi8 outranked"
}

test "the header's charset outranks the zeros, but takes its byte order from them" {
  expect answer_both_ways([0, 0x61, 0, 0x62], Options { content_type: "text/plain; charset=koi8" })
    == "KOI8-R by content_type; zero_spacing UTF-16BE outranked"
  no_order = Options { content_type: "text/plain; charset=utf-16" }
  expect answer_both_ways([0, 0x61, 0, 0x62], no_order, small_aliases())
    == "UTF-16BE by content_type"
}

test "a sloppy charset ranks as any other in the header does" {
  options = Options { content_type: "text/html charset=koi8" }
  marked = find_both_ways("\u{feff}<p>", options)
  expect summary(marked) == "UTF-8 by byte_order_mark; content_type koi8 outranked"
  expect marked.skip == 3
  expect answer_both_ways("<p>", Options { ..options, outside_labels: ["utf8"] })
    == "UTF-8 by outside_label; content_type koi8 outranked"
  no_order = Options { content_type: "text/plain charset=utf-16" }
  expect answer_both_ways([0, 0x61, 0, 0x62], no_order, small_aliases())
    == "UTF-16BE by content_type"
}

test "the header's charset is never impossible" {
  expect answer_both_ways("text", Options { content_type: "text/plain; charset=utf-16le" })
    == "UTF-16LE by content_type"
}

const koi8_prolog = `<?xml version="1.0" encoding="koi8"?>`

test "a declaration governs when there's nothing else" {
  expect answer_both_ways(koi8_prolog) == "KOI8-R by xml_declaration"
}

test "a mark outranks a declaration" {
  writing = each(Writing.all)
  expect answer_both_ways(writing.encode("\u{feff}{koi8_prolog}"))
    == "{writing.encoding} by byte_order_mark; xml_declaration koi8 outranked"
}

test "outside labels and zeros outrank a declaration" {
  expect answer_both_ways(koi8_prolog, Options { outside_labels: ["latin1"] })
    == "ISO-8859-1 by outside_label; xml_declaration koi8 outranked"
  expect answer_both_ways(Writing.big16.encode(koi8_prolog))
    == "UTF-16BE by zero_spacing; xml_declaration koi8 outranked"
}

test "a declaration of UTF-16 is only believed of wide text" {
  document = `<?xml version="1.0" encoding="UTF-16"?>`
  expect answer_both_ways(document) == "none; xml_declaration UTF-16 impossible"
  expect answer_both_ways(Writing.big16.encode(document)) == "UTF-16BE by zero_spacing"
}

test "one-byte text is never believed to be wide, however it says so" {
  label = each("UTF-16", "UTF-16LE", "UTF-16BE", "UTF-32", "UTF-32LE", "UTF-32BE")
  document = each("<?xml encoding='{label}'?>", "<meta charset={label}>", "# coding: {label}")
  finding = prescan.find(document, Aliases([(label, [])]))
  expect finding.chosen is none and finding.conflicts.map(each => each.reason) == [:impossible]
}

test "a declaration's offset counts the document's bytes" {
  writing = each(Writing.all)
  finding = prescan.find(writing.encode("\u{feff}\n\n{koi8_prolog}"), sample_aliases())
  expect finding.conflicts[0].evidence.offset == writing.encode("\u{feff}\n\n").size
}

test "the first of two coding comments governs" {
  expect answer_both_ways("# coding: koi8\n# coding: utf8\n")
    == "KOI8-R by coding_comment; coding_comment utf8 outranked"
}

test "the first usable meta tag governs, and the others are reported if they disagree" {
  document =
    ["x", "utf-16", "koi8", "KOI8-R", "utf8"].map(label => "<meta charset={label}>").join("")
  expect answer_both_ways(document).split_text("; ") == [
    "KOI8-R by meta_tag",
    "meta_tag x unknown_label",
    "meta_tag utf-16 impossible",
    "meta_tag utf8 outranked",
  ]
}

test "a meta tag's empty label is reported, and a character reference in one isn't decoded" {
  page = `<meta charset=""><meta charset="koi&#56;"><meta charset=koi8>`
  finding = find_both_ways(page, aliases: small_aliases())
  expect summary(finding)
    == "KOI8-R by meta_tag; meta_tag  unknown_label; meta_tag koi&#56; unknown_label"
  expect finding.chosen?.offset == 42
  expect finding.conflicts.map(conflict => conflict.evidence.offset) == [0, 17]
}
