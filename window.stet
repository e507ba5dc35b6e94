// Collects a document's opening bytes, and stops at the first one after which no more are needed.
// It stops at the same byte however the document is split into chunks.

import ./formats { Format, Progress, starting_progress }
import ./layout { layout_of, signature_size }

// A smaller limit could cut a byte order mark in two.
pub type Limit = Int where it >= signature_size

pub type Window {
  pub readonly format: Format,
  pub readonly limit: Limit,
  pub readonly bytes: List<u8>,
  progress: Progress,
}

pub fn Window.new(format: Format, limit: Limit) -> Window {
  Window { format, limit, bytes: [], progress: starting_progress(format) }
}

// Takes as much of the chunk as is needed.
pub fn Window.fill(edit self, chunk: [u8]) {
  for byte in chunk {
    if @is_full() { break }
    @bytes.push(byte)
    @progress = advanced(@progress, @bytes)
  }
}

pub fn Window.is_full(self) -> Bool { @progress.is_done() or @bytes.size >= @limit }

// Whether the limit was reached while more bytes could still have mattered.
pub fn Window.is_cut_off(self) -> Bool { @is_full() and not @progress.is_done() }

// Accounts for the last of `bytes`. The first few have to wait until the layout is known.
fn advanced(progress: Progress, bytes: [u8]) -> Progress {
  if bytes.size < signature_size { return progress }
  layout = layout_of(bytes)
  first_end = if bytes.size == signature_size { 1 } else { bytes.size }
  var next = progress
  for end in first_end..=bytes.size {
    if layout.last_unit(bytes[..end]) is some(char) { next = next.after(char) }
  }

  next
}
