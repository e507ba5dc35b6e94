// Proves that a window stops at the same byte however it's filled, and never early in a page.

part of window

import ../declarations { is_page }
import ./bounds { max_list_size }

// Where following these bytes leads, one at a time from the start.
spec fn progress_after(format: Format, bytes: [u8]) -> Progress {
  if bytes.size > max_list_size { return :page }
  if bytes.size == 0 { return starting_progress(format) }
  advanced(progress_after(format, bytes[..bytes.size - 1]), bytes)
}

// Whether the window has all that it needs of a document.
pub spec fn Window.is_opening_of(self, document: [u8]) -> Bool {
  @bytes.is_prefix_of(document) and (@is_full() or @bytes.size == document.size)
}

pub proof fn opening_is_unique(a: Window, b: Window, document: [u8]) {
  require a.format == b.format and a.limit == b.limit
  require a.is_opening_of(document) and b.is_opening_of(document)
  claim identical(a, b)

  size = min(a.bytes.size, b.bytes.size)
  prove a.bytes[..size] == b.bytes[..size]
}

// The characters that `advanced` has accounted for.
spec fn followed(bytes: [u8]) -> [u8] {
  if bytes.size < signature_size { [] } else { layout_of(bytes).characters(bytes) }
}

// A page is never settled early. `within` is the part of a document that's within the limit.
pub proof fn holds_all_of_page(opening: Window, within: [u8]) {
  require opening.is_opening_of(within) and within.size <= opening.limit

  spec layout = layout_of(within)
  claim opening.bytes == within
    or (not is_page(layout.characters(opening.bytes), opening.format)
      and not is_page(layout.characters(within), opening.format))

  follows_text(opening.format, opening.bytes)
  if opening.progress.is_done() and opening.format is :unknown {
    progress.done_is_no_page(
      opening.progress,
      layout.characters(opening.bytes),
      layout.characters(within),
    )
  }
}

proof fn follows_text(format: Format, bytes: [u8]) {
  claim if format is :html { progress_after(format, bytes) is :page }
  claim if format is :unknown { progress_after(format, bytes).fits(followed(bytes)) }
  decreases bytes.size

  if bytes.size > 0 { follows_text(format, bytes[..bytes.size - 1]) }
}
