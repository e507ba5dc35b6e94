// Documents that come with a Content-Type.

import prescan { Aliases, Evidence, Finder, Finding, Format, Options }
import ./helpers { summary }

fn aliases() -> Aliases {
  Aliases([("UTF-8", ["utf8"]), ("KOI8-R", ["koi8"]), ("UTF-16LE", []), ("UTF-16BE", [])])
}

// Expects the same finding when the bytes are pushed one at a time.
fn examine(document: [u8], options: Options) -> Finding {
  finding = prescan.find(document, aliases(), options)
  var finder = Finder(aliases(), options)
  for chunk in document.chunks(1) { _ = finder.push(chunk) }
  expect finder.finish() == finding
  finding
}

fn served(content_type: Str, document: [u8], format: Format = :unknown) -> Text {
  summary(examine(document, Options { content_type, format }))
}

const says_utf8 = "<meta charset=utf8>"

test "a mark outranks the header's charset" {
  finding = examine("\u{feff}<p>", Options { content_type: "text/html; charset=koi8" })
  expect summary(finding) == "UTF-8 by byte_order_mark; content_type koi8 outranked"
  expect finding.skip == 3
}

test "an outside label outranks the header's charset" {
  options = Options { content_type: "text/html; charset=koi8", outside_labels: ["utf8"] }
  expect summary(examine("<p>", options)) == "UTF-8 by outside_label; content_type koi8 outranked"
}

test "the header's charset outranks the zeros, but takes its byte order from them" {
  expect served("text/plain; charset=koi8", [0, 0x61, 0, 0x62])
    == "KOI8-R by content_type; zero_spacing UTF-16BE outranked"
  expect served("text/plain; charset=utf-16", [0, 0x61, 0, 0x62]) == "UTF-16BE by content_type"
}

test "the header's charset is never impossible" {
  expect served("text/plain; charset=utf-16le", "text") == "UTF-16LE by content_type"
}

test "the header's charset counts whatever the format, and the header isn't held to the limit" {
  options = Options { content_type: `a/b; charset="ko\i8"`, format: each(Format.all), limit: 4 }
  expect examine("text", options).chosen
    == Evidence { source: :content_type, offset: none, label: "koi8", encoding: "KOI8-R" }
}

test "a header without a charset leaves the meta tag to govern" {
  header = each(
    "text/plain; charset=koi8, text/html",
    "charset=koi8",
    `text/html; charset="koi8`,
    "text/html; charset=",
    "",
  )
  expect served(header, says_utf8) == "UTF-8 by meta_tag"
}

test "repeated headers are weighed from the last" {
  expect served("text/html; charset=koi8, text/html, */*", says_utf8)
    == "KOI8-R by content_type; meta_tag utf8 outranked"
  expect served("text/html;charset=utf8, text/html;charset=koi8", says_utf8)
    == "KOI8-R by content_type; content_type utf8 outranked; meta_tag utf8 outranked"
}
