// Reading a stylesheet's @charset rule.

import prescan { Format, Options }
import ./helpers {
  Sighting, Writing, answer_both_ways, any_byte, find_both_ways, one_byte_edits, placed_summary,
  settled_at, sightings, summary,
}

const rule = `@charset "koi8";`

test "a stylesheet's rule governs, and settles the answer at its semicolon" {
  format = each(Format.css, :unknown)
  expect placed_summary(find_both_ways(rule + "a\{}", Options { format }))
    == "0: KOI8-R by charset_rule"
  expect settled_at(rule + "a\{}", Options { format }) == 16
}

test "a stylesheet's rule is read with or without its media type" {
  options = each(Options { content_type: "text/css" }, Options {})
  document = `@charset "koi8";a{}`
  finding = find_both_ways(document, options)
  expect summary(finding) == "KOI8-R by charset_rule" and finding.chosen?.offset == 0
  expect settled_at(document, options) == 16

  cut = find_both_ways(document, Options { ..options, limit: 15 })
  expect summary(cut) == "none" and cut.reached_limit

  wide = find_both_ways(Writing.little16.encode("\u{feff}{document}"), options)
  expect summary(wide) == "UTF-16LE by byte_order_mark; charset_rule koi8 outranked"
  expect wide.conflicts[0].evidence.offset == 2
}

test "a rule is read in every layout" {
  (writing, format) = (each(Writing.all), each(Format.css, :unknown))
  document = writing.encode("\u{feff}{rule}")
  expect placed_summary(find_both_ways(document, Options { format }))
    == "0: {writing.encoding} by byte_order_mark; charset_rule koi8 outranked"
  expect settled_at(document, Options { format }) == document.size
  expect sightings(document, Options { format }).last()?.offset == writing.encode("\u{feff}").size
}

test "no other spelling counts, and the character that rules it out settles the answer" {
  (opening, rest) = each(
    ("@charset '", "koi8';"),
    ("@CHA", `RSET "koi8";`),
    (`@charset "koi8" `, ";"),
    ("/**/", rule),
    ("/* c", "oding: koi8 */"),
    (" @ch", `arset "koi8";`),
  )
  expect answer_both_ways(opening + rest, Options { format: :css }) == "none"
  expect settled_at(opening + rest, Options { format: :css }) == opening.size
}

test "a rule that names UTF-16 in one-byte text is impossible" {
  expect answer_both_ways(`@charset "utf-16le";`, Options { format: :css })
    == "none; charset_rule utf-16le impossible"
}

test "a label runs to the next quote, whatever it holds" {
  label = each("", "a;b", "a\nb", "a\\", "м")
  expect answer_both_ways("@charset \"{label}\";\";") == "none; charset_rule {label} unknown_label"
}

test "a rule only counts in a stylesheet" {
  expect answer_both_ways(rule, Options { format: each(Format.html, :xml, :source, :text) })
    == "none"
}

test "a stylesheet has no other declarations" {
  other = each("<meta charset=utf8>", "<?xml encoding='utf8'?>", "\n/* coding: utf8 */")
  expect answer_both_ways(other, Options { format: :css }) == "none"
  expect placed_summary(find_both_ways(rule + other)) == "0: KOI8-R by charset_rule"
}

test "an unknown document is only a stylesheet if its very first character is @" {
  document = each(" ", "\n", "#") + rule
  expect answer_both_ways(document) == "none"
  expect settled_at("\n   {rule}", Options {}) == 5
}

// Whether the text is a whole rule, and nothing more.
fn is_rule(text: [u8]) -> Bool {
  text.starts_with(`@charset "`)
    and text.ends_with(`";`)
    and text.count(c => c == '"') == 2
    and text.size >= 12
}

// Whether some more text would make it one.
fn is_unfinished(text: [u8]) -> Bool {
  any at in 0..rule.size { is_rule(concat([text, rule.bytes[at..]])) }
}

test "a rule with one byte wrong is read by the rules, and settled as soon as it can be" {
  options = Options { format: :css }
  for document in one_byte_edits(`@charset "ab";c";`, any_byte) {
    var end = 0
    while end < document.size and is_unfinished(document[..end]) { end += 1 }
    var expected = List<Sighting>()
    if is_rule(document[..end]) {
      label = document[10..end - 2].utf8_lossy()
      expected.push(Sighting { source: :charset_rule, offset: 0, label })
    }

    expect (document, sightings(document, options), settled_at(document, options))
      == (document, expected, max(end, 4))
  }
}
