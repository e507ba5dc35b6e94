import prescan { Format, Options }
import ./helpers { Writing, answer }

fn read_as(format: Format, document: [u8]) -> Text { answer(document, Options { format }) }

test "a coding comment only counts in source code" {
  document = "#!/usr/bin/env python\n# coding: latin-1\n"
  expect read_as(each(Format.source, :unknown), document) == "ISO-8859-1 by coding_comment"
  expect read_as(:xml, document) == "none"
}

test "an XML declaration only counts in markup" {
  document = ` <?xml version="1.0" encoding="koi8"?>`
  expect read_as(each(Format.xml, :unknown), document) == "KOI8-R by xml_declaration"
  expect read_as(:source, document) == "none"
}

test "a coding comment is read in every layout" {
  writing = each(Writing.all)
  expect answer(writing.encode("\u{feff}# привет, coding: koi8"))
    == "{writing.encoding} by byte_order_mark; coding_comment koi8 outranked"
}

test "the first of two coding comments governs" {
  expect answer("# coding: koi8\n# coding: utf8\n")
    == "KOI8-R by coding_comment; coding_comment utf8 outranked"
}
