// Reading coding comments and XML declarations. Comparing what `find` reports with a plain reading
// of the whole document also shows whether it settled too early.

import prescan { Options }
import random
import ./helpers {
  Writing, answer_both_ways, any_byte, find_both_ways, jumble, one_byte_edits, settled_at,
  sightings, small_aliases, summary,
}
import ./plain_openings { coding_comments, xml_declarations }

test "a coding comment is read in every layout" {
  writing = each(Writing.all)
  expect answer_both_ways(writing.encode("\u{feff}# привет, coding: koi8"))
    == "{writing.encoding} by byte_order_mark; coding_comment koi8 outranked"
}

test "a second comment on the first line isn't code" {
  first_line = each("/* a */ /* b */", "/* a */ // b")
  expect answer_both_ways("{first_line}\n// coding: koi8\n") == "KOI8-R by coding_comment"
}

test "the second line needs a comment's opening of its own, even inside a block comment" {
  starred = "/* a\n * coding: koi8 */"
  expect answer_both_ways(starred, aliases: small_aliases()) == "none"
  expect settled_at(starred, Options {}) == 7

  finding = find_both_ways("/* a\n// coding: koi8\n", aliases: small_aliases())
  expect summary(finding) == "KOI8-R by coding_comment" and finding.chosen?.offset == 5
}

// The document is in each comparison so that a failure shows it.
fn expect_as_source(source: [u8]) {
  shown = source.utf8_lossy()
  expect (shown, sightings(source, Options { format: :source })) == (shown, coding_comments(source))
  if not source.trim_start().starts_with("<") {
    expect (shown, sightings(source, Options {})) == (shown, coding_comments(source))
  }
}

fn expect_as_xml(document: [u8]) {
  shown = document.utf8_lossy()
  expect (shown, sightings(document, Options { format: :xml }))
    == (shown, xml_declarations(document))
}

test "source code with one byte wrong is read by the rules" {
  sample = each(
    " # coding: a-\r\n\t-- coding=b\n#coding:c",
    "/* coding:a */ \n ;coding:b",
    "// coding:- coding:a\r%coding:b",
    "\n/**/coding:a",
  )
  for source in one_byte_edits(sample, any_byte) { expect_as_source(source) }
}

const source_fragments: List<Text> = [
  "#",
  "//",
  "/*",
  "*/",
  "--",
  ";",
  "%",
  "/",
  "-",
  " ",
  "\t",
  "\u{c}",
  "\n",
  "\r",
  "coding",
  "coding:",
  "#coding=",
  "/* coding: ",
  "a",
  "_.",
  "é",
]

test "a jumble of comments is read by the rules" {
  var rng = random.new(1)
  for _ in 0..20_000 { expect_as_source(jumble(edit rng, source_fragments, 10)) }
}

// The parts that a first line is built from, so that it's known whether it has code.
table LinePart  | text: Str    | is_code: Bool {
  space         | " \t"        | false
  block         | "/* a */"    | false
  empty_block   | "/**/"       | false
  starred_block | "/*/ // **/" | false
  statement     | "a = `"      | true
  division      | "/ "         | true
}

test "the second line counts just when the first has no code" {
  parts = List.filled_by(3, _ => each(LinePart.all))
  last_comment = each("", "// a", "# */ a", "-- a", "; a", "% a")
  source = parts.map(part => part.text).join("") + last_comment + "\n// coding: b\n"
  labels = sightings(source, Options {}).map(found => found.label).join(" ")
  expect (source, labels) == (source, if parts.any(part => part.is_code) { "" } else { "b" })
}

test "an XML declaration with one byte wrong is read by the rules" {
  sample = each(` <?xml a="b" encoding='c'?>`, "<?xml Encoding = a?>", "<?xml a> encoding=b>")
  for document in one_byte_edits(sample, any_byte) { expect_as_xml(document) }
}

const xml_fragments: List<Text> = [
  " ", "\n", "encoding", " encoding=", "=", "a", "'a'", "'", "\"", "/", "?", "?>", ">",
]

test "a jumbled XML declaration is read by the rules" {
  var rng = random.new(1)
  for _ in 0..10_000 {
    expect_as_xml("<?xml" + jumble(edit rng, xml_fragments, 10) + ">")
  }
}
