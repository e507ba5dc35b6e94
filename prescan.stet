// Finds which character encoding governs a document, from its first bytes, any outside labels and
// its Content-Type.

pub module

part laws

import ./aliases
import ./content_type { ContentType }
import ./evidence { Declaration }
import ./formats
import ./layout { Layout, layout_of }
import ./window { Window }

must not panic

pub type Aliases = aliases.Aliases
pub type AmbiguousLabel = aliases.AmbiguousLabel
pub type Conflict = evidence.Conflict
pub type Evidence = evidence.Evidence
pub type Finding = evidence.Finding
pub type Format = formats.Format
pub type Limit = window.Limit
pub type Reason = evidence.Reason
pub type Source = evidence.Source

// HTML requires a page to declare its encoding within this many bytes.
pub const default_limit = 1024

pub data Options {
  // If this is left unknown, the Content-Type's media type may set it.
  format: Format = :unknown,
  // Labels from outside the document, such as one that a user chose, most trusted first.
  outside_labels: List<Text> = [],
  // The most bytes to examine, counting any byte order mark.
  limit: Limit = default_limit,
  // The value of the Content-Type header that the document came with. Join repeated ones by commas.
  content_type: Text? = none,
}

fn Options.header(self) -> ContentType { content_type.parse(@content_type else "") }

spec fn Options.read_as(self) -> Format { formats.choose(@format, @header().media_type) }

// Returns the answer for a whole document. For one that's still arriving, use a Finder.
pub fn find(document: [u8], table: Aliases, options: Options = Options {}) -> Finding {
  claim terminates
  claim obeys_mark(result, document, table)
  claim cites_only_real_tags(result, document, layout_of(document), options.read_as())
  claim obeys_outside_labels(result, options.outside_labels, table)
  claim obeys_charsets(result, options.header().charsets, table)
  claim if rules_out_meta_tags(options) { result.chosen?.source is not some(:meta_tag) }
  claim is_readable_as_declared(result, layout_of(document), table)

  var finder = Finder(table, options)
  _ = finder.push(document)
  prove layout_of(finder.opening.bytes) == layout_of(document)
  proof cut_keeps_real_tags(finder.opening.bytes, document, layout_of(document), options.read_as())
  finder.finish()
}

pub type Status = needs_more | settled(Finding)

// Works out the answer for one document, as its chunks arrive.
pub type Finder {
  table: Aliases,
  outside_labels: List<Text>,
  charsets: List<Text>,
  opening: Window,
  answer: Finding?,
}
  claim if @answer is some(finding) {
    finding == conclude(
      @opening.bytes,
      @opening.is_cut_off(),
      @opening.format,
      @outside_labels,
      @charsets,
      @table,
    )
  }

pub fn Finder.new(table: Aliases, options: Options = Options {}) -> Finder {
  claim terminates
  claim result.opening.format == options.read_as() and result.charsets == options.header().charsets

  ContentType { media_type, charsets } = options.header()
  opening = Window(formats.choose(options.format, media_type), options.limit)
  Finder { table, outside_labels: options.outside_labels, charsets, opening, answer: none }
}

// Reads the document's next bytes. Once the answer is settled, it ignores them and repeats that.
pub fn Finder.push(edit self, chunk: [u8]) -> Status {
  claim terminates
  claim if old @answer is some(finding) {
    result == :settled(finding) and identical(self, old self)
  }

  claim @is_set_up_as(old self)
  claim if old @answer is none {
    @opening.is_opening_of(old @opening.bytes + chunk)
      and (@answer is none) == not @opening.is_full()
  }

  claim if result is :settled(finding) { @answer == finding } else { @answer is none }

  if @answer is some(finding) { return :settled(finding) }
  @opening.fill(chunk)
  if not @opening.is_full() { return :needs_more }
  :settled(@finish())
}

// Says that the document has ended, which settles the answer if it wasn't already.
pub fn Finder.finish(edit self) -> Finding {
  claim terminates
  claim if old @answer is some(finding) { result == finding and identical(self, old self) }
  claim identical(self, Finder { ..old self, answer: result })

  if @answer is some(finding) { return finding }
  finding = conclude(
    @opening.bytes,
    @opening.is_cut_off(),
    @opening.format,
    @outside_labels,
    @charsets,
    @table,
  )
  @answer = finding
  finding
}

spec fn Finder.is_set_up_as(self, other: Finder) -> Bool {
  identical(@table, other.table)
    and @outside_labels == other.outside_labels
    and @charsets == other.charsets
    and @opening.format == other.opening.format
    and @opening.limit == other.opening.limit
}

fn conclude(
  bytes: [u8],
  is_cut_off: Bool,
  format: Format,
  outside_labels: [Text],
  charsets: [Text],
  table: Aliases,
) -> Finding {
  claim obeys_mark(result, bytes, table)
  claim cites_only_real_tags(result, bytes, layout_of(bytes), format)
  claim obeys_outside_labels(result, outside_labels, table)
  claim obeys_charsets(result, charsets, table)
  claim is_readable_as_declared(result, layout_of(bytes), table)
  claim misses_no_tag_silently(result, bytes, layout_of(bytes), format, table)

  layout = layout_of(bytes)
  search = formats.declarations_in(layout.narrow(bytes), format, is_cut_off)
  ranked = evidence.rank(layout, outside_labels, charsets, search.declarations, table)
  prove if layout is :plain {
    every each in ranked {
      each.source is :outside_label | :content_type or each.source.is_declaration
    }
  }

  finding = evidence.weigh(ranked, layout, table, is_cut_off, search.gave_up)
  prove every index, found in search.declarations {
    evidence.has_weighed(finding, found, layout, table)
  } by {
    prove ranked.has(ranked[ranked.size - search.declarations.size + index])
  }

  finding
}

// The marks are written out again here, so that a slip in layout.stet can't go unnoticed.
spec fn obeys_mark(finding: Finding, document: [u8], table: Aliases) -> Bool {
  if appears_at(document, [0xef, 0xbb, 0xbf], 0) { return is_by_mark(finding, "UTF-8", 3, table) }
  if appears_at(document, [0xff, 0xfe, 0, 0], 0) {
    return is_by_mark(finding, "UTF-32LE", 4, table)
  }

  if appears_at(document, [0, 0, 0xfe, 0xff], 0) {
    return is_by_mark(finding, "UTF-32BE", 4, table)
  }

  if appears_at(document, [0xff, 0xfe], 0) { return is_by_mark(finding, "UTF-16LE", 2, table) }
  if appears_at(document, [0xfe, 0xff], 0) { return is_by_mark(finding, "UTF-16BE", 2, table) }
  finding.skip == 0
}

spec fn is_by_mark(finding: Finding, label: Str, size: Int, table: Aliases) -> Bool {
  finding.skip == size
    and finding.chosen is some(chosen)
    and chosen.source is :byte_order_mark
    and chosen.encoding == (table.resolve(label) else label)
}

// Only a mark lets a document override a known label that it's served with.
spec fn obeys_outside_labels(finding: Finding, labels: [Text], table: Aliases) -> Bool {
  labels.all(label => table.resolve(label) is none)
    or finding.chosen?.source is some(:byte_order_mark | :outside_label)
}

// Only a mark or the caller's own label overrides a known charset in the header.
spec fn obeys_charsets(finding: Finding, charsets: [Text], table: Aliases) -> Bool {
  charsets.all(label => table.resolve(label) is none)
    or finding.chosen?.source is some(:byte_order_mark | :outside_label | :content_type)
}

// Whether a document is served as XML, CSS or text, and the caller hasn't said that it's HTML. The
// media types are written out again here, so that a slip in formats.stet can't go unnoticed.
spec fn rules_out_meta_tags(options: Options) -> Bool {
  name = options.header().media_type else return false
  options.format is not :html
    and (name.ends_with("+xml")
      or name.ends_with("+json")
      or name == "text/xml"
      or name == "application/xml"
      or name == "text/css"
      or name == "text/plain"
      or name == "text/csv"
      or name == "text/markdown"
      or name == "text/javascript"
      or name == "application/javascript"
      or name == "application/json")
}

// A declaration never has one-byte text decoded as UTF-16 or UTF-32.
spec fn is_readable_as_declared(finding: Finding, layout: Layout, table: Aliases) -> Bool {
  chosen = finding.chosen else return true
  if layout is not :plain or chosen.source is :outside_label | :content_type { return true }
  chosen.encoding is some(encoding) and not evidence.is_utf_16_or_32(encoding, table)
}

// A tag inside a comment or an attribute value is neither chosen nor reported, and nor is any in a
// document that isn't a page.
spec fn cites_only_real_tags(
  finding: Finding,
  document: [u8],
  layout: Layout,
  format: Format,
) -> Bool {
  (finding.chosen is not some(chosen) or is_real(chosen, document, layout, format))
    and every conflict in finding.conflicts { is_real(conflict.evidence, document, layout, format) }
}

// Every meta tag is weighed up to the first place where it's unknown what's hidden, and the answer
// says whether there is such a place.
spec fn misses_no_tag_silently(
  finding: Finding,
  document: [u8],
  layout: Layout,
  format: Format,
  table: Aliases,
) -> Bool {
  text = layout.characters(document)
  finding.gave_up == formats.is_undecided_page(text, format) and every found: Declaration {
    if found.source is :meta_tag and formats.is_declared(found, text, format, false) {
      evidence.has_weighed(finding, found, layout, table)
    }
  }
}

spec fn is_real(cited: Evidence, document: [u8], layout: Layout, format: Format) -> Bool {
  if cited.source is not :meta_tag { return true }
  offset = cited.offset else return false
  past_mark = offset - layout.mark_size()
  past_mark % layout.unit_size() == 0
    and formats.has_meta_tag(layout.characters(document), past_mark / layout.unit_size(), format)
}

proof fn cut_keeps_real_tags(cut: [u8], whole: [u8], layout: Layout, format: Format) {
  require cut.is_prefix_of(whole)
  claim every cited: Evidence {
    if is_real(cited, cut, layout, format) { is_real(cited, whole, layout, format) }
  } by {
    if cited.source is :meta_tag and cited.offset is some(offset) {
      formats.cut_keeps_meta_tag(
        layout.characters(cut),
        layout.characters(whole),
        (offset - layout.mark_size()) / layout.unit_size(),
        format,
      )
    }
  }
}
