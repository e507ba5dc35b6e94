// Helpers that the tests in this folder share.

import prescan { Aliases, Finder, Finding, Options, Source }
import random

// What a table is built from.
pub type Rows = List<(Text, List<Text>)>

pub fn sample_aliases() -> Aliases {
  Aliases([
    ("UTF-8", ["utf8"]),
    ("UTF-16LE", ["utf-16"]),
    ("UTF-16BE", []),
    ("ISO-8859-1", ["latin1", "latin-1"]),
    ("ISO-8859-15", []),
    ("KOI8-R", ["koi8"]),
  ])
}

// Unlike the sample table, this one has no label "UTF-16".
pub fn small_aliases() -> Aliases {
  Aliases([("UTF-8", ["utf8"]), ("KOI8-R", ["koi8"]), ("UTF-16LE", []), ("UTF-16BE", [])])
}

pub const utf8_tag = "<meta charset=utf8>"
pub const as_html = Options { format: :html }

// Puts a finding on one line: the choice, each conflict, and whether it gave up.
pub fn summary(finding: Finding) -> Text {
  var line: Text = "none"
  if finding.chosen is some(chosen) { line = "{chosen.encoding else "?"} by {chosen.source.name}" }
  for conflict in finding.conflicts {
    line.add("; {conflict.evidence.source.name} {conflict.evidence.label} {conflict.reason.name}")
  }

  if finding.gave_up { line.add("; gave up") }
  line
}

// Like `summary`, but it begins with the offset of the chosen evidence.
pub fn placed_summary(finding: Finding) -> Text {
  offset = finding.chosen?.offset else return summary(finding)
  "{offset}: {summary(finding)}"
}

// Like `find`, but it expects the same finding when the bytes are pushed one at a time.
pub fn find_both_ways(
  document: [u8],
  options: Options = Options {},
  aliases: Aliases = sample_aliases(),
) -> Finding {
  finding = prescan.find(document, aliases, options)
  var finder = Finder(aliases, options)
  for chunk in document.chunks(1) { _ = finder.push(chunk) }
  expect finder.finish() == finding
  finding
}

pub fn answer_both_ways(
  document: [u8],
  options: Options = Options {},
  aliases: Aliases = sample_aliases(),
) -> Text {
  summary(find_both_ways(document, options, aliases))
}

// Returns how many bytes it takes to settle the answer, or none if only the document's end does.
pub fn settled_at(document: [u8], options: Options) -> Int? {
  var finder = Finder(sample_aliases(), options)
  for index, byte in document {
    if finder.push([byte]) is :settled(_) { return index + 1 }
  }

  none
}

// A declaration that was found, whatever became of it.
pub data Sighting { source: Source, offset: Int?, label: Text }

// With an empty table no declaration can govern, so each is reported as a conflict.
pub fn sightings(document: [u8], options: Options) -> List<Sighting> {
  prescan.find(document, Aliases([]), options).conflicts.map(conflict => {
    evidence = conflict.evidence
    Sighting { source: evidence.source, offset: evidence.offset, label: evidence.label }
  })
}

pub fn gives_up(document: [u8], options: Options) -> Bool {
  prescan.find(document, Aliases([]), options).gave_up
}

// Zero and the bytes of a mark are left out, since they would change the layout.
pub const any_byte: List<u8> = List.filled_by(0xee, index => u8(index + 1))

// Returns each copy of a sample that has one byte removed, or one of `bytes` inserted or swapped
// in.
pub fn one_byte_edits(sample: [u8], bytes: [u8]) -> List<List<u8>> {
  var edits = List<List<u8>>()
  for at in 0..sample.size {
    edits.push(concat([sample[..at], sample[at + 1..]]))
    for byte in bytes {
      edits.push(concat([sample[..at], [byte], sample[at..]]))
      edits.push(concat([sample[..at], [byte], sample[at + 1..]]))
    }
  }

  edits
}

pub fn pick<T: Copy>(edit rng: random.Rng, items: [T]) -> T { items[rng.below(items.size)] }

// Random bytes seldom mean anything, so a random document is made of fragments that do.
pub fn jumble(edit rng: random.Rng, fragments: [Text], most: Int) -> Text {
  var document: Text = ""
  for _ in 0..=rng.below(most) { document.add(pick(edit rng, fragments)) }
  document
}

// The ways to write a document down.
pub table Writing | unit_size: Int | is_big_endian: Bool | encoding: Str {
  narrow          | 1              | false               | "UTF-8"
  little16        | 2              | false               | "UTF-16LE"
  big16           | 2              | true                | "UTF-16BE"
  little32        | 4              | false               | "UTF-32LE"
  big32           | 4              | true                | "UTF-32BE"
}

// Begin the text with U+FEFF to get a byte order mark.
pub fn Writing.encode(self, text: Str) -> List<u8> {
  if self is :narrow { return copy text.bytes }
  text.char_list().flat_map(char => @code_units(Int(char))).flat_map(value => {
    unit = copy u32(value).le_bytes()[..@unit_size]
    if @is_big_endian { unit.reversed() } else { unit }
  })
}

fn Writing.code_units(self, code_point: Int) -> List<Int> {
  excess = code_point - 0x10000
  if @unit_size == 4 or excess < 0 { return [code_point] }
  [0xd800 + excess / 0x400, 0xdc00 + excess % 0x400]
}
