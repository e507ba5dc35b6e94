test layout_of {
  [0xef, 0xbb, 0xbf]    => :marked(:utf_8)
  [0xff, 0xfe]          => :marked(:utf_16le)
  [0xff, 0xfe, 0]       => :marked(:utf_16le)
  [0xff, 0xfe, 0, 0x4e] => :marked(:utf_16le)
  [0xfe, 0xff, 0, 0]    => :marked(:utf_16be)
  [0xff, 0xfe, 0, 0]    => :marked(:utf_32le)
  [0, 0, 0xfe, 0xff]    => :marked(:utf_32be)
  ['<', 0, '?', 0]      => :spaced(:utf_16le)
  [0, '#', 0, ' ']      => :spaced(:utf_16be)
  ['<', 0, 0, 0]        => :spaced(:utf_32le)
  [0, 0, 0, '<']        => :spaced(:utf_32be)
  []                    => :plain
  [0xef, 0xbb]          => :plain
  ['<', 0, '?']         => :plain
  ['<', 0, 0, '?']      => :plain
  [0, 0, 0, 0]          => :plain
}

test "only where the zeros are matters, and not what's between them" {
  bytes = List.filled_by(4, _ => u8(each(0, 1, 0x80, 0xff)))
  expected: Layout = match bytes.map(byte => if byte == 0 { "0" } else { "x" }).join("") {
    "x0x0" => :spaced(:utf_16le)
    "0x0x" => :spaced(:utf_16be)
    "x000" => :spaced(:utf_32le)
    "000x" => :spaced(:utf_32be)
    else => :plain
  }

  expect layout_of(bytes) == expected
}

fn narrowed(bytes: [u8]) -> List<u8> { layout_of(bytes).narrow(bytes) }

test narrowed {
  ['a', 0xe9]                       => ['a', 0xe9]
  [0xef, 0xbb, 0xbf, 'a']           => ['a']
  [0xff, 0xfe, 'a', 0, 'b', 0, 'c'] => ['a', 'b']
  [0, 'a', 0, 'b']                  => ['a', 'b']
  ['a', 0, 0, 0, 'b', 0, 0]         => ['a']
  [0, 0, 0xfe, 0xff, 0, 0, 0, 'a']  => ['a']
}

test "a wide character isn't mistaken for the ASCII in one of its bytes" {
  expect narrowed([0xff, 0xfe, '<', 0x04, 0, '<', 0xe9, 0]) == [not_ascii, not_ascii, not_ascii]
  expect narrowed([0, 0, 0xfe, 0xff, 0, 1, 0, '<']) == [not_ascii]
}
