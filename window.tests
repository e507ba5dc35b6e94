fn kept(format: Format, document: Str) -> Text? {
  var window = Window(format, 24)
  window.fill(document)
  if window.is_full() { window.bytes.utf8_lossy() } else { none }
}

test kept {
  :xml, "<?xml a?><b>"                   => "<?xml a?>"
  :xml, "<?xml a?"                       => none
  :xml, "\n\n\n<feed>"                   => "\n\n\n<f"
  :xml, "\u{feff}<feed>"                 => "\u{feff}<f"
  :source, "#!/bin/sh\r\n# a\nb"         => "#!/bin/sh\r\n# a\n"
  :source, "# a\r# b\rc"                 => "# a\r# b\r"
  :source, "# a\n  import b"             => "# a\n  i"
  :source, "import a"                    => "impo"
  :source, "a\n"                         => none
  :source, "\n\n\n\n\n"                  => "\n\n\n\n"
  :unknown, "\n\n\n\n\n"                 => none
  :unknown, "\n\n\n\n\n# a"              => "\n\n\n\n\n#"
  :unknown, "\n\n\n\n\n<p>a"             => none
  :text, "<me"                           => none
  :text, "<meta charset=koi8>"           => "<met"
  :html, "<meta charset=koi8>"           => none
  :html, "<meta charset=koi8><p>one two" => "<meta charset=koi8><p>on"
}

test "source code is settled by a line's first character, unless that could begin a comment" {
  char = Char(u8(each(1..0x80)))
  could_go_on = " \t\u{c}\r\n#/-;%".contains("{char}")
  expect (kept(:source, "    {char}") is none) == could_go_on
}

// Random bytes seldom mean anything, so a document is made of these.
const fragments: List<Text> = [
  " ",
  "\t",
  "\u{b}",
  "\u{c}",
  "\n",
  "\r",
  "#",
  "//",
  "/*",
  "*/",
  "--",
  ";",
  "%",
  "coding:",
  "coding: a",
  "x",
  "<",
  "<?xml ",
  "encoding='a'",
  "?>",
  ">",
  "<meta charset=a>",
  "@",
  `@charset "`,
  `";`,
]

test "the bytes that a window leaves out couldn't have mattered" (format: Format, picks: List<u8>) {
  document = picks.map(pick => fragments[Int(pick) % fragments.size]).join("")
  expect_same_declarations(format, document)
}

test "the bytes that a window leaves out of any short document couldn't have mattered" {
  for a in fragments {
    for b in fragments {
      for c in fragments {
        for format in Format.all {
          expect_same_declarations(format, "{a}{b}{c}coding: b encoding='b'>")
        }
      }
    }
  }
}

fn expect_same_declarations(format: Format, document: Str) {
  var window = Window(format, Int.max_value())
  window.fill(document)
  expect declarations.declarations_in(window.bytes, format, false)
    == declarations.declarations_in(document, format, false)
}
