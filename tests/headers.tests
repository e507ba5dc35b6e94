// Reading a Content-Type: repeated headers, the comparison with the plain reader, quoted values and
// line endings.

import prescan { Aliases, Evidence, Format, Options }
import random
import ./helpers {
  answer_both_ways, find_both_ways, jumble, one_byte_edits, pick, settled_at, sightings,
  small_aliases, summary, utf8_tag,
}
import ./plain_headers

test "a header without a charset leaves the meta tag to govern" {
  content_type = each(
    "text/plain; charset=koi8, text/html",
    `text/html; charset="koi8`,
    "text/html; charset=",
    "",
  )
  expect answer_both_ways(utf8_tag, Options { content_type }) == "UTF-8 by meta_tag"
}

test "the header's charset counts whatever the format, and the header isn't held to the limit" {
  options = Options { content_type: `a/b; charset="ko\i8"`, format: each(Format.all), limit: 4 }
  expect find_both_ways("text", options).chosen
    == Evidence { source: :content_type, offset: none, label: "koi8", encoding: "KOI8-R" }
}

test "repeated headers are weighed from the last" {
  one_charset = Options { content_type: "text/html; charset=koi8, text/html, */*" }
  expect answer_both_ways(utf8_tag, one_charset)
    == "KOI8-R by content_type; meta_tag utf8 outranked"
  two_charsets = Options { content_type: "text/html;charset=utf8, text/html;charset=koi8" }
  expect answer_both_ways(utf8_tag, two_charsets)
    == "KOI8-R by content_type; content_type utf8 outranked; meta_tag utf8 outranked"
}

// Only a document that's served as HTML has this tag read.
const document = "a<meta charset=tag>"

// The header is in the comparison so that a failure shows it.
fn expect_as_plain(content_type: Str) {
  labels = sightings(document, Options { content_type }).map(found => found.label)
  reading = plain_headers.read(content_type)
  var expected = copy reading.charsets
  if reading.media_type == "text/html" { expected.push("tag") }
  expect (content_type, labels) == (content_type, expected)
}

const ascii: List<u8> = List.filled_by(0x80, index => u8(index))

test "a header with one byte wrong is read by the rules" {
  sample = each(
    " text/html ; charset = a ;b;charset=c",
    `text/html;a="\";charset=b,c/d" e;charset="\f"`,
    "a/b;charset=c,text/html;charset=d,A/b",
    "text/html charset = a charset=b",
    `charset="",charset="\a;b" charset=c`,
    `a/b;c charset=d,text/html;e="f charset=g" charset=h`,
    `text/html;charset=a b= "c;charset=d" e="f,g/h";charset=i`,
    `a/b c="d charset=e,text/html" charset=f="g"`,
  )
  for header in one_byte_edits(sample, ascii) { expect_as_plain(header.utf8_lossy()) }
}

const fragments: List<Text> = [
  ",text/html",
  ",Text/HTML",
  ",a/b",
  ";charset=",
  ";CHARSET ",
  ";name=",
  `;name="`,
  ` name="`,
  `;charset="`,
  ";",
  ",",
  "=",
  `"`,
  `"`,
  `\`,
  " ",
  "\t",
  "\r",
  "\n",
  "/",
  "x",
  "м",
]

test "a jumbled header is read by the rules" {
  var rng = random.new(1)
  for _ in 0..20_000 {
    expect_as_plain("text/html" + jumble(edit rng, fragments, 12))
  }
}

const sloppy_fragments: List<Text> = [
  " charset=",
  "CharSet",
  `charset="`,
  "-",
  ":",
  "\n",
  "charset=",
]

test "a jumbled sloppy header is read by the rules" {
  pieces = fragments + sloppy_fragments + sloppy_fragments
  var rng = random.new(1)
  for _ in 0..20_000 { expect_as_plain(jumble(edit rng, pieces, 12)) }
}

test "any text at all is read as a header by the rules" (content_type: Text) {
  expect_as_plain(content_type)
}

test "another parameter's quoted value gives neither the encoding nor the media type" {
  content_type = `text/plain; name="a\"; charset=utf8, text/html"; charset=bogus; charset=koi8`
  expect answer_both_ways(utf8_tag, Options { content_type })
    == "KOI8-R by content_type; content_type bogus unknown_label"
}

test "a quoted value says nothing, even if its parameter has lost the semicolon" {
  content_type = each(
    `text/html name="a charset=koi8 b"`,
    `text/html name="a, text/css; b"`,
    `text/html; a=1 name="a; charset=koi8; b"`,
    `text/html; a="1" name = "a\"; charset=koi8; b"`,
    `text/html name="a charset=koi8`,
  )
  expect answer_both_ways(utf8_tag, Options { content_type }) == "UTF-8 by meta_tag"
}

test "a charset counts after a quoted value, after a stray quote, and in quotes of its own" {
  content_type = each(
    `text/html name="a charset=utf8" charset=koi8`,
    `text/html; a=1 name="x;y"; charset=koi8`,
    `text/html; size=5"; charset=koi8`,
    `text/html charset="koi8"`,
  )
  expect answer_both_ways(utf8_tag, Options { content_type })
    == "KOI8-R by content_type; meta_tag utf8 outranked"
}

test "a label stops before another parameter's quoted value" {
  expect answer_both_ways(utf8_tag, Options { content_type: `text/html; charset=koi8 name="a"` })
    == "UTF-8 by meta_tag; content_type koi8 name= unknown_label"
}

test "whatever another parameter quotes, the answer is as it would be without it" {
  aliases = Aliases([("X", [])])
  pieces = fragments + sloppy_fragments
  var rng = random.new(1)
  for _ in 0..5_000 {
    before = pick(edit rng, ["", "text/html", "a/b;charset=y", `a/b;charset="y"`, "*/*"])
    quoted = jumble(edit rng, pieces, 8).replace(`\`, `\\`).replace(`"`, `\"`)
    after = pick(edit rng, [";", ","]) + jumble(edit rng, pieces, 4)
    content_type = "{before}; name = \"{quoted}\"{after}"
    expect (content_type, prescan.find(document, aliases, Options { content_type }))
      == (content_type, prescan.find(document, aliases, Options { content_type: before + after }))
  }
}

test "what another parameter quotes doesn't matter, even if it has lost its semicolon" {
  aliases = Aliases([("X", [])])
  pieces = fragments + sloppy_fragments
  openings = ["", "text/html", "text/html;a=b", `text/html;a="b"`, "a/b;charset=y", "charset=y"]
  var rng = random.new(1)
  for _ in 0..10_000 {
    before = pick(edit rng, openings)
      + pick(edit rng, [" name", "name", "\r\nname ", ",name"])
      + pick(edit rng, ["=", "= ", "=\t\r\n"])
    quoted = jumble(edit rng, pieces, 8).replace(`\`, `\\`).replace(`"`, `\"`)
    after: Text = if rng.below(4) == 0 { "" } else { `"` + jumble(edit rng, pieces, 4) }
    (content_type, emptied) = ("{before}\"{quoted}{after}", "{before}\"{after}")
    expect (content_type, prescan.find(document, aliases, Options { content_type }))
      == (content_type, prescan.find(document, aliases, Options { content_type: emptied }))
  }
}

test "a line ending doesn't spoil the media type" {
  expect answer_both_ways(utf8_tag, Options { content_type: "text/plain\r\n" }) == "none"
  expect settled_at(utf8_tag, Options { content_type: "text/plain\r\n" }) == 4
  repeated = Options { content_type: "text/plain; charset=koi8, text/html\r\n" }
  expect answer_both_ways(utf8_tag, repeated) == "UTF-8 by meta_tag"
}

test "a line ending is no part of a label" {
  strict = find_both_ways(utf8_tag, Options { content_type: "text/plain; charset=koi8\r\n" })
  sloppy = find_both_ways(utf8_tag, Options { content_type: "text/html charset=koi8\r\n" })
  expect summary(strict) == "KOI8-R by content_type"
  expect summary(sloppy) == "KOI8-R by content_type; meta_tag utf8 outranked"
  expect strict.chosen?.label == "koi8" and sloppy.chosen?.label == "koi8"
  expect answer_both_ways(utf8_tag, Options { content_type: "text/html; charset=\r\n" })
    == "UTF-8 by meta_tag"
}

test "a line ending is kept if a quote is left open into the next header" {
  options = Options { content_type: "text/html; charset=\"ko\r\n, i8\"" }
  expect answer_both_ways(utf8_tag, options, small_aliases())
    == "UTF-8 by meta_tag; content_type ko\r\n, i8 unknown_label"
}

test "a line ending after a header never changes the answer" {
  ending = each("\r\n", "\n", "\r")
  aliases = Aliases([("X", [])])
  pieces = fragments + sloppy_fragments
  var rng = random.new(1)
  for _ in 0..10_000 {
    header = pick(edit rng, ["", "text/html"]) + jumble(edit rng, pieces, 6)

    // Another header may be joined to it. That has no quote, which could close one of the first's.
    next = pick(edit rng, ["", "", ", text/html", ", a/b;charset=y", ",charset=y"])
    content_type = header + ending + next
    expect (content_type, prescan.find(document, aliases, Options { content_type }))
      == (content_type, prescan.find(document, aliases, Options { content_type: header + next }))
  }
}
