// Tables that lack the standard labels of Unicode's forms, such as "UTF-16".

import prescan { Aliases, Options }
import random
import ./helpers { Rows, Writing, answer_both_ways, find_both_ways, pick, summary }

fn python_aliases() -> Aliases {
  Aliases([
    ("utf_8_sig", []),
    ("utf_8", ["utf8"]),
    ("utf_16", ["utf16"]),
    ("utf_16_le", []),
    ("utf_16_be", []),
    ("koi8_r", ["koi8"]),
  ])
}

test "one-byte text can't be in an encoding whose name spells UTF-16" {
  finding = find_both_ways("<meta charset=utf16><meta charset=koi8>", aliases: python_aliases())
  expect summary(finding) == "koi8_r by meta_tag; meta_tag utf16 impossible"
  expect finding.chosen?.offset == 20 and finding.conflicts[0].evidence.offset == 0
}

test "a mark names the encoding whose name spells its label" {
  finding = find_both_ways("\u{feff}<meta charset=utf8>", aliases: python_aliases())
  expect summary(finding) == "utf_8 by byte_order_mark" and finding.skip == 3
}

test "zeros name the encoding whose name spells their label, and give UTF-16 its byte order" {
  expect answer_both_ways(Writing.big16.encode("<meta charset=utf16>"), aliases: python_aliases())
    == "utf_16_be by zero_spacing"
}

test "a document can use a standard label that a name spells, but no other that the table lacks" {
  expect answer_both_ways("<meta charset=UTF-8>", aliases: python_aliases()) == "utf_8 by meta_tag"
  expect answer_both_ways("<meta charset=koi8-r>", aliases: python_aliases())
    == "none; meta_tag koi8-r unknown_label"
}

const standard_labels: List<Str> =
  "UTF-8 UTF-16 UTF-16LE UTF-16BE UTF-32 UTF-32LE UTF-32BE".words().list()

const other_labels: List<Str> =
  "UTF-7 UTF-8-SIG UTF-160 UTF-16L UTF.16 xUTF-32 UCS-2 KOI8-R".words().list()

// Changes the case of a label's letters, and its hyphens and underscores, at random.
fn respell(edit rng: random.Rng, label: Str) -> Text {
  var name: Text = ""
  for char in label.replace("-", "").chars {
    name.push_char(if rng.below(2) == 0 { char.lower_ascii() } else { char })
    if rng.below(4) == 0 { name.add(pick(edit rng, ["-", "_", "_-"])) }
  }

  name
}

// Returns a table whose names and labels are respelled ones, and the same table with each standard
// label that it lacks written into the first row whose name was made from that.
fn draw_tables(edit rng: random.Rng) -> (Rows, Rows) {
  labels = standard_labels + other_labels
  var rows: Rows = [], origins = List<Str>(), used = Set<Text>()
  for _ in 0..rng.below(10) {
    origin = pick(edit rng, labels)
    name = respell(edit rng, origin)
    other = pick(edit rng, labels)
    label: Text = if rng.below(2) == 0 { respell(edit rng, other) } else { other }
    if used.has(name.upper_ascii()) or used.has(label.upper_ascii()) { continue }
    used.extend([name.upper_ascii(), label.upper_ascii()])
    rows.push((name, [label]))
    origins.push(origin)
  }

  var written_out = copy rows
  for label in standard_labels {
    if not used.has(label) and origins.find(label) is some(at) { written_out[at].1.push(label) }
  }

  (rows, written_out)
}

test "a table has its own labels, the standard ones that its names spell, and no others" {
  var rng = random.new(1)
  for _ in 0..2_000 {
    (rows, written_out) = draw_tables(edit rng)
    aliases = Aliases(rows)
    own_labels = rows.flat_map(((name, labels)) => [name] + labels)
    for label in own_labels + (standard_labels + other_labels).map(each => "{each}") {
      row = written_out.first_where(((name, labels)) => {
        ([name] + labels).any(each => each.equals_no_case_ascii(label))
      })

      expect (rows, label, aliases.resolve(label) else "") == (rows, label, row?.0 else "")
    }
  }
}

test "every answer is as it would be if the table had its standard labels written out" {
  (writing, mark) = (each(Writing.all), each("", "\u{feff}"))
  var rng = random.new(1)
  for _ in 0..300 {
    (rows, written_out) = draw_tables(edit rng)
    (aliases, expected) = (Aliases(rows), Aliases(written_out))
    for label in rows.map(row => row.0[..]) + standard_labels {
      document = writing.encode("{mark}<meta charset={label}>")
      for options in [Options {}, Options { content_type: "a/b;charset={label}" }] {
        expect (rows, label, prescan.find(document, aliases, options))
          == (rows, label, prescan.find(document, expected, options))
      }
    }
  }
}
