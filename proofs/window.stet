// Proves that a window never stops short of the limit in a page.

part of window

// The characters that `advanced` has accounted for.
spec fn followed(bytes: [u8]) -> [u8] {
  if bytes.size < signature_size { [] } else { layout_of(bytes).characters(bytes) }
}

// A page is never settled early. `within` is the part of a document that's within the limit.
pub proof fn holds_all_of_page(opening: Window, within: [u8]) {
  require opening.is_opening_of(within) and within.size <= opening.limit

  spec layout = layout_of(within)
  claim opening.bytes == within
    or (not is_page(layout.characters(opening.bytes), opening.format)
      and not is_page(layout.characters(within), opening.format))

  follows_text(opening.format, opening.bytes)
  if opening.progress.is_done() and opening.format is :unknown {
    formats.source_is_no_page(
      opening.progress,
      layout.characters(opening.bytes),
      layout.characters(within),
    )
  }
}

proof fn follows_text(format: Format, bytes: [u8]) {
  claim if format is :html { progress_after(format, bytes) is :page }
  claim if format is :unknown { progress_after(format, bytes).fits(followed(bytes)) }
  decreases bytes.size

  if bytes.size > 0 { follows_text(format, bytes[..bytes.size - 1]) }
}
