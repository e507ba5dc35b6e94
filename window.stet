// Collects a document's opening bytes, and stops at the first one after which no more are needed.
// It stops at the same byte however the document is split into chunks.

part proofs/window

import ./formats { Format }
import ./layout { layout_of, signature_size }
import ./progress { Progress, starting_progress, still_fits }

// A smaller limit could cut a byte order mark in two.
pub type Limit = Int where it >= signature_size

pub type Window {
  pub readonly format: Format,
  pub readonly limit: Limit,
  pub readonly bytes: List<u8>,
  progress: Progress,
}
  claim @bytes.size <= @limit
  claim @progress == progress_after(@format, @bytes)

  // It never takes a byte that it doesn't need.
  claim every size in signature_size..@bytes.size {
    not progress_after(@format, @bytes[..size]).is_done()
  }

pub fn Window.new(format: Format, limit: Limit) -> Window {
  claim result.format == format and result.limit == limit and result.bytes.is_empty()

  Window { format, limit, bytes: [], progress: starting_progress(format) }
}

// Takes as much of the chunk as is needed.
pub fn Window.fill(edit self, chunk: [u8]) {
  claim @format == old @format and @limit == old @limit
  claim @is_opening_of(old @bytes + chunk)

  for byte in chunk {
    if @is_full() { break }
    @bytes.push(byte)
    @progress = advanced(@progress, @bytes)
  }
}

pub fn Window.is_full(self) -> Bool { @has_enough() or @bytes.size >= @limit }

// Whether the limit was reached while more bytes could still have mattered.
pub fn Window.is_cut_off(self) -> Bool { @is_full() and not @has_enough() }

// Even a format with no declarations needs the bytes that tell its layout.
fn Window.has_enough(self) -> Bool { @progress.is_done() and @bytes.size >= signature_size }

// Accounts for the last of `bytes`. The first few have to wait until the layout is known.
fn advanced(progress: Progress, bytes: [u8]) -> Progress {
  claim never panics
  claim terminates
  claim if progress is :page or bytes.size < signature_size { result == progress }
  claim if bytes.size > 0 and progress.fits(followed(bytes[..bytes.size - 1])) {
    result.fits(followed(bytes))
  }

  if bytes.size < signature_size { return progress }
  layout = layout_of(bytes)
  first_end = if bytes.size == signature_size { 1 } else { bytes.size }
  var next = progress
  for end in first_end..=bytes.size {
    invariant if progress.fits(followed(bytes[..bytes.size - 1])) {
      next.fits(layout.characters(bytes[..end - 1]))
    }

    if layout.last_unit(bytes[..end]) is some(char) {
      proof still_fits(next, layout.characters(bytes[..end - 1]), char)
      next = next.after(char)
    }
  }

  next
}
