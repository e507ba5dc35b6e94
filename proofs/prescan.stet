// Defines what the claims on `find` and Finder say of an answer.

part of prescan

import ../evidence { Declaration }
import ../layout { Layout }

spec fn Options.read_as(self) -> Format { formats.choose(@format, @header().media_type) }

spec fn Finder.is_set_up_as(self, other: Finder) -> Bool {
  identical(@table, other.table)
    and @outside == other.outside
    and @opening.format == other.opening.format
    and @opening.limit == other.opening.limit
}

// The marks are written out again here, so that a slip in layout.stet can't go unnoticed.
spec fn obeys_mark(finding: Finding, document: [u8], table: Aliases) -> Bool {
  if appears_at(document, [0xef, 0xbb, 0xbf], 0) { return is_by_mark(finding, "UTF-8", 3, table) }
  if appears_at(document, [0xff, 0xfe, 0, 0], 0) {
    return is_by_mark(finding, "UTF-32LE", 4, table)
  }

  if appears_at(document, [0, 0, 0xfe, 0xff], 0) {
    return is_by_mark(finding, "UTF-32BE", 4, table)
  }

  if appears_at(document, [0xff, 0xfe], 0) { return is_by_mark(finding, "UTF-16LE", 2, table) }
  if appears_at(document, [0xfe, 0xff], 0) { return is_by_mark(finding, "UTF-16BE", 2, table) }
  finding.skip == 0
}

spec fn is_by_mark(finding: Finding, label: Str, size: Int, table: Aliases) -> Bool {
  finding.skip == size
    and finding.chosen is some(chosen)
    and chosen.source is :byte_order_mark
    and chosen.encoding == (table.resolve(label) else label)
}

// Only a mark lets a document override a known label that it's served with.
spec fn obeys_outside_labels(finding: Finding, labels: [Text], table: Aliases) -> Bool {
  labels.all(label => table.resolve(label) is none)
    or finding.chosen?.source is some(:byte_order_mark | :outside_label)
}

// Only a mark or the caller's own label overrides a known charset in the header.
spec fn obeys_charsets(finding: Finding, charsets: [Text], table: Aliases) -> Bool {
  charsets.all(label => table.resolve(label) is none)
    or finding.chosen?.source is some(:byte_order_mark | :outside_label | :content_type)
}

// Whether a document is served as XML, CSS or text, and the caller hasn't said that it's HTML. The
// media types are written out again here, so that a slip in formats.stet can't go unnoticed.
spec fn rules_out_meta_tags(options: Options) -> Bool {
  name = options.header().media_type else return false
  options.format is not :html
    and (name.ends_with("+xml")
      or name.ends_with("+json")
      or name == "text/xml"
      or name == "application/xml"
      or name == "text/css"
      or name == "text/plain"
      or name == "text/csv"
      or name == "text/markdown"
      or name == "text/javascript"
      or name == "application/javascript"
      or name == "application/json")
}

// A declaration never has one-byte text decoded as UTF-16 or UTF-32.
spec fn is_readable_as_declared(finding: Finding, layout: Layout, table: Aliases) -> Bool {
  chosen = finding.chosen else return true
  if layout is not :plain or chosen.source is :outside_label | :content_type { return true }
  chosen.encoding is some(encoding) and not evidence.is_utf_16_or_32(encoding, table)
}

// A tag inside a comment or an attribute value is neither chosen nor reported, and nor is any in a
// document that isn't a page.
spec fn cites_only_real_tags(
  finding: Finding,
  document: [u8],
  layout: Layout,
  format: Format,
) -> Bool {
  (finding.chosen is not some(chosen) or is_real(chosen, document, layout, format))
    and every conflict in finding.conflicts { is_real(conflict.evidence, document, layout, format) }
}

// Every meta tag is weighed up to the first place where it's unknown what's hidden, and the answer
// says whether there is such a place.
spec fn misses_no_tag_silently(
  finding: Finding,
  document: [u8],
  layout: Layout,
  format: Format,
  table: Aliases,
) -> Bool {
  text = layout.characters(document)
  finding.gave_up == declarations.is_undecided_page(text, format) and every found: Declaration {
    if found.source is :meta_tag and declarations.is_declared(found, text, format, false) {
      evidence.has_weighed(finding, found, layout, table)
    }
  }
}

spec fn is_real(cited: Evidence, document: [u8], layout: Layout, format: Format) -> Bool {
  if cited.source is not :meta_tag { return true }
  offset = cited.offset else return false
  past_mark = offset - layout.mark_size()
  past_mark % layout.unit_size() == 0
    and declarations.has_meta_tag(
      layout.characters(document),
      past_mark / layout.unit_size(),
      format,
    )
}

proof fn cut_keeps_real_tags(cut: [u8], whole: [u8], layout: Layout, format: Format) {
  require cut.is_prefix_of(whole)
  claim every cited: Evidence {
    if is_real(cited, cut, layout, format) { is_real(cited, whole, layout, format) }
  } by {
    if cited.source is :meta_tag and cited.offset is some(offset) {
      declarations.cut_keeps_meta_tag(
        layout.characters(cut),
        layout.characters(whole),
        (offset - layout.mark_size()) / layout.unit_size(),
        format,
      )
    }
  }
}
