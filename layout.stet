// What a document's first four bytes say about how its characters are laid out.

part proofs/layout

// The number of bytes that it takes to tell every mark and spacing from the others.
pub const signature_size = 4

// A form of Unicode. Its family is the label that leaves the byte order open.
pub table Form | label: Str | family: Str | unit_size: Int | mark_size: Int | is_big_endian: Bool {
  utf_8        | "UTF-8"    | "UTF-8"     | 1              | 3              | false
  utf_16le     | "UTF-16LE" | "UTF-16"    | 2              | 2              | false
  utf_16be     | "UTF-16BE" | "UTF-16"    | 2              | 2              | true
  utf_32le     | "UTF-32LE" | "UTF-32"    | 4              | 4              | false
  utf_32be     | "UTF-32BE" | "UTF-32"    | 4              | 4              | true
}

// A plain layout has no sign of its encoding, so ASCII is taken to be one byte to a character.
pub type Layout = marked(Form) | spaced(Form) | plain

pub fn layout_of(bytes: [u8]) -> Layout {
  match bytes {
    [0xef, 0xbb, 0xbf, ..] => :marked(:utf_8)
    // This could also be UTF-16LE's mark and then a NUL, but text doesn't begin with one.
    [0xff, 0xfe, 0, 0, ..] => :marked(:utf_32le)
    [0, 0, 0xfe, 0xff, ..] => :marked(:utf_32be)
    [0xff, 0xfe, ..] => :marked(:utf_16le)
    [0xfe, 0xff, ..] => :marked(:utf_16be)
    [1..=255, 0, 0, 0, ..] => :spaced(:utf_32le)
    [0, 0, 0, 1..=255, ..] => :spaced(:utf_32be)
    [1..=255, 0, 1..=255, 0, ..] => :spaced(:utf_16le)
    [0, 1..=255, 0, 1..=255, ..] => :spaced(:utf_16be)
    else => :plain
  }
}

pub fn Layout.form(self) -> Form? {
  match self {
    :marked(form) | :spaced(form) => form
    :plain => none
  }
}

pub fn Layout.mark_size(self) -> Size {
  if self is :marked(form) { form.mark_size } else { 0 }
}

pub fn Layout.unit_size(self) -> Int { @form()?.unit_size else 1 }

// Stands for any wide code unit that isn't ASCII. No declaration's syntax gives it a meaning.
const not_ascii: u8 = 0xff

// Returns one byte for each whole code unit after the mark, so that parsers needn't know the
// layout.
pub fn Layout.narrow(self, bytes: [u8]) -> List<u8> {
  require @mark_size() <= bytes.size
  claim result == @characters(bytes)

  units = bytes[@mark_size()..]
  form = @form() else return copy units
  size = form.unit_size
  if size == 1 { return copy units }
  List.filled_by(units.size / size, index => form.narrow_unit(units[index * size..][..size]))
}

// Returns the narrowed code unit that ends where the bytes do, or none if no unit ends there.
pub fn Layout.last_unit(self, bytes: [u8]) -> u8? {
  claim if bytes.size > 0 {
    @characters(bytes)
      == @characters(bytes[..bytes.size - 1]) + if result is some(char) { [char] } else { [] }
  }

  past_mark = bytes.size - @mark_size()
  size = @unit_size()
  if past_mark < size or past_mark % size != 0 { return none }
  unit = bytes[bytes.size - size..]
  if @form() is some(form) and size > 1 { form.narrow_unit(unit) } else { unit[0] }
}

fn Form.narrow_unit(self, unit: [u8]) -> u8 {
  require unit.size > 0

  last = unit.size - 1
  (low, rest) = if @is_big_endian { (unit[last], unit[..last]) } else { (unit[0], unit[1..]) }
  if low < 0x80 and rest.all(byte => byte == 0) { low } else { not_ascii }
}

// Turns a position in the narrowed text into one in the document's bytes.
pub fn Layout.offset_of(self, index: Size) -> Int { @mark_size() + index * @unit_size() }
