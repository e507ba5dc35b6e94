// Defines which characters a document's bytes stand for.

part of layout

// What `narrow` returns, worked out from the value of each code unit.
pub spec fn Layout.characters(self, bytes: [u8]) -> [u8] {
  count = max(bytes.size - @mark_size(), 0) / @unit_size()
  range_list(0, count).map(index => @character(bytes, @mark_size() + index * @unit_size()))
}

spec fn Layout.character(self, bytes: [u8], at: Int) -> u8 {
  if at < 0 or at + @unit_size() > bytes.size { return 0 }
  value = match @form() else :utf_8 {
    :utf_8 => return bytes[at]
    :utf_16le => little_endian(bytes[at..at + 2])
    :utf_16be => big_endian(bytes[at..at + 2])
    :utf_32le => little_endian(bytes[at..at + 4])
    :utf_32be => big_endian(bytes[at..at + 4])
  }

  if 0 <= value < 0x80 { u8(value) } else { 0xff }
}
