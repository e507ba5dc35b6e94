// Tries every small mix of evidence, against a plain reading of README.md's "What governs".

import prescan { Aliases, Conflict, Evidence, Finding, Options, Reason, Source }
import ./helpers { Rows, Writing }

// These are like the web's table, like Python's, and one with no Unicode. In each, the wide
// encodings are those with 16 or 32 in their names.
const tables: List<Rows> = [
  [("UTF-8", []), ("UTF-16LE", ["utf-16", "ucs-2"]), ("UTF-16BE", []), ("KOI8-R", ["koi8"])],
  [
    ("u8", ["utf-8"]),
    ("u16", ["utf-16", "ucs-2"]),
    ("u16le", ["utf-16le"]),
    ("u16be", ["utf-16be"]),
    ("u32", ["utf-32"]),
    ("u32le", ["utf-32le"]),
    ("u32be", ["utf-32be"]),
  ],
  [("KOI8-R", ["koi8"])],
]

const labels: List<Str> =
  "koi8 utf-8 UTF-16 ucs-2 utf-16le utf-16be utf-32 utf-32le utf-32be x".words().list()

data World { rows: Rows, writing: Writing, has_mark: Bool }

fn World.look_up(self, label: Str) -> Text? {
  for (name, others) in @rows {
    if ([name] + others).any(each => each.equals_no_case_ascii(label)) { return name }
  }

  none
}

fn World.own_encoding(self) -> Text { @look_up(@writing.encoding) else @writing.encoding }

fn World.meaning(self, label: Str) -> Text? {
  if @writing is :narrow and not @has_mark { return @look_up(label) }
  spelling = label.upper_ascii()
  if spelling == @writing.encoding or spelling == "UTF-{8 * @writing.unit_size}" {
    return @own_encoding()
  }

  if @look_up(label) == "u{8 * @writing.unit_size}" { @own_encoding() } else { @look_up(label) }
}

fn World.evidence(self, source: Source, offset: Int?, label: Str) -> Evidence {
  Evidence { source, offset, label, encoding: @meaning(label) }
}

fn World.reason_against(self, evidence: Evidence) -> Reason {
  encoding = evidence.encoding else return :unknown_label
  is_declared = evidence.source is :xml_declaration | :meta_tag | :coding_comment
  is_wide = encoding.contains("16") or encoding.contains("32")
  if is_declared and is_wide and @writing is :narrow { :impossible } else { :outranked }
}

fn World.verdict(self, outside_labels: [Text], charsets: [Text], declared: [Evidence]) -> Finding {
  var ranked = outside_labels.map(label => @evidence(:outside_label, none, label))
  ranked.append(charsets.map(label => @evidence(:content_type, none, label)))
  if @has_mark {
    ranked.insert(0, @evidence(:byte_order_mark, 0, @writing.encoding))
  } else if @writing is not :narrow {
    ranked.push(@evidence(:zero_spacing, 0, @writing.encoding))
  }

  ranked.extend(declared)
  chosen: Evidence? = ranked.first_where(each => @reason_against(each) is :outranked)
  conflicts = ranked
    .filter(each => chosen is none or each.encoding != chosen?.encoding)
    .map(evidence => Conflict { evidence, reason: @reason_against(evidence) })
  skip = if @has_mark { @writing.encode("\u{feff}").size } else { 0 }
  Finding { chosen, skip, conflicts, reached_limit: false, gave_up: false }
}

fn line_declaring(source: Source, label: Str) -> Text {
  match source {
    :xml_declaration => "<?xml encoding='{label}'?>\n<html>"
    :meta_tag => "<meta charset='{label}'/>\n"
    else => "# coding: {label}\n"
  }
}

fn World.expect_verdict(
  self,
  outside_labels: [Text],
  lines: [(Source, Str)],
  charsets: [Text] = [],
) {
  var document = @writing.encode(if @has_mark { "\u{feff}" } else { "" })
  var declared = List<Evidence>()
  for (source, label) in lines {
    declared.push(@evidence(source, document.size, label))
    document.extend(@writing.encode(line_declaring(source, label)))
  }

  var options = Options { outside_labels }
  if not charsets.is_empty() {
    options.content_type = "a/b;charset=" + charsets.join(";charset=")
  }

  expect prescan.find(document, Aliases(@rows), options)
    == @verdict(outside_labels, charsets, declared)
}

test "every mix of a layout, outside labels and two declarations is weighed by the rules" {
  rows = each(tables)
  world = World { rows, writing: each(Writing.all), has_mark: each(false, true) }
  for a in labels {
    for b in labels {
      for (first, second) in [
        (Source.xml_declaration, Source.meta_tag),
        (:meta_tag, :meta_tag),
        (:coding_comment, :coding_comment),
      ] {
        world.expect_verdict([], [(first, a), (second, b)])
        world.expect_verdict([a], [(first, b)])
        world.expect_verdict([a, b], [(first, "koi8")])
      }
    }
  }
}

test "every mix with a header's charsets is weighed by the rules" {
  rows = each(tables)
  world = World { rows, writing: each(Writing.all), has_mark: each(false, true) }
  for a in labels {
    for b in labels {
      world.expect_verdict([], [(:meta_tag, b)], charsets: [a])
      world.expect_verdict([], [(:meta_tag, "koi8")], charsets: [a, b])
      world.expect_verdict([a], [(:meta_tag, "koi8")], charsets: [b])
    }
  }
}
