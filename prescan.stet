// Finds which character encoding governs a document, from its first bytes, any outside labels and
// its Content-Type.

pub module

part proofs/laws, proofs/prescan

import ./aliases
import ./content_type { ContentType }
import ./declarations { declarations_in }
import ./evidence { Outside }
import ./formats
import ./layout { layout_of }
import ./window { Window }

must not panic

pub type Aliases = aliases.Aliases
pub type AmbiguousLabel = aliases.AmbiguousLabel
pub type Conflict = evidence.Conflict
pub type Evidence = evidence.Evidence
pub type Finding = evidence.Finding
pub type Format = formats.Format
pub type Limit = window.Limit
pub type Reason = evidence.Reason
pub type Source = evidence.Source

// HTML requires a page to declare its encoding within this many bytes.
pub const default_limit = 1024

pub data Options {
  // If this is left unknown, the Content-Type's media type may set it.
  format: Format = :unknown,
  // Labels from outside the document, such as one that a user chose, most trusted first.
  outside_labels: List<Text> = [],
  // The most bytes to examine, counting any byte order mark.
  limit: Limit = default_limit,
  // The value of the Content-Type header that the document came with. Join repeated ones by commas.
  content_type: Text? = none,
}

fn Options.header(self) -> ContentType { content_type.parse(@content_type else "") }

// Returns the answer for a whole document. For one that's still arriving, use a Finder.
pub fn find(document: [u8], table: Aliases, options: Options = Options {}) -> Finding {
  claim terminates
  claim obeys_mark(result, document, table)
  claim cites_only_real_tags(result, document, layout_of(document), options.read_as())
  claim obeys_outside_labels(result, options.outside_labels, table)
  claim obeys_charsets(result, options.header().charsets, table)
  claim if rules_out_meta_tags(options) { result.chosen?.source is not some(:meta_tag) }
  claim is_readable_as_declared(result, layout_of(document), table)

  var finder = Finder(table, options)
  _ = finder.push(document)
  prove layout_of(finder.opening.bytes) == layout_of(document)
  proof cut_keeps_real_tags(finder.opening.bytes, document, layout_of(document), options.read_as())
  finder.finish()
}

pub type Status = needs_more | settled(Finding)

// Works out the answer for one document, as its chunks arrive.
pub type Finder { table: Aliases, outside: Outside, opening: Window, answer: Finding? }
  claim if @answer is some(finding) { finding == conclude(@opening, @outside, @table) }

pub fn Finder.new(table: Aliases, options: Options = Options {}) -> Finder {
  claim terminates
  claim result.opening.format == options.read_as()
    and result.outside.charsets == options.header().charsets

  ContentType { media_type, charsets } = options.header()
  opening = Window(formats.choose(options.format, media_type), options.limit)
  outside = Outside { labels: options.outside_labels, charsets }
  Finder { table, outside, opening, answer: none }
}

// Reads the document's next bytes. Once the answer is settled, it ignores them and repeats that.
pub fn Finder.push(edit self, chunk: [u8]) -> Status {
  claim terminates
  claim if old @answer is some(finding) {
    result == :settled(finding) and identical(self, old self)
  }

  claim @is_set_up_as(old self)
  claim if old @answer is none {
    @opening.is_opening_of(old @opening.bytes + chunk)
      and (@answer is none) == not @opening.is_full()
  }

  claim if result is :settled(finding) { @answer == finding } else { @answer is none }

  if @answer is some(finding) { return :settled(finding) }
  @opening.fill(chunk)
  if not @opening.is_full() { return :needs_more }
  :settled(@finish())
}

// Says that the document has ended, which settles the answer if it wasn't already.
pub fn Finder.finish(edit self) -> Finding {
  claim terminates
  claim if old @answer is some(finding) { result == finding and identical(self, old self) }
  claim identical(self, Finder { ..old self, answer: result })

  if @answer is some(finding) { return finding }
  finding = conclude(@opening, @outside, @table)
  @answer = finding
  finding
}

fn conclude(opening: Window, outside: Outside, table: Aliases) -> Finding {
  spec bytes = opening.bytes
  claim obeys_mark(result, bytes, table)
  claim cites_only_real_tags(result, bytes, layout_of(bytes), opening.format)
  claim obeys_outside_labels(result, outside.labels, table)
  claim obeys_charsets(result, outside.charsets, table)
  claim is_readable_as_declared(result, layout_of(bytes), table)
  claim misses_no_tag_silently(result, bytes, layout_of(bytes), opening.format, table)

  layout = layout_of(opening.bytes)
  is_cut_off = opening.is_cut_off()
  search = declarations_in(layout.narrow(opening.bytes), opening.format, is_cut_off)
  ranked = evidence.rank(layout, outside, search.declarations, table)
  prove if layout is :plain {
    every each in ranked {
      each.source is :outside_label | :content_type or each.source.is_declaration
    }
  }

  finding = evidence.weigh(ranked, layout, table, is_cut_off, search.gave_up)
  prove every index, found in search.declarations {
    evidence.has_weighed(finding, found, layout, table)
  } by {
    prove ranked.has(ranked[ranked.size - search.declarations.size + index])
  }

  finding
}
