fn resolved(label: Str) -> Text? {
  aliases = Aliases([("UTF-8", ["utf8"]), ("KOI8-R", ["koi8", "csKOI8R"])])
  try aliases.resolve(label)
}

test resolved {
  "UTF-8"       => "UTF-8"
  "utf-8"       => "UTF-8"
  " \tUTF8\n"   => "UTF-8"
  "cskoi8r"     => "KOI8-R"
  "utf_8"       => none
  "utf 8"       => none
  ""            => none
  "\u{212a}oi8" => none
}

test "a label can't mean two encodings" {
  expect Aliases([("latin-1", ["L1"]), ("cp1252", ["l1"])]) fails AmbiguousLabel {
    label: "l1",
    first: "latin-1",
    second: "cp1252",
  }

  expect Aliases([("cp1252", ["ascii"]), ("ASCII", [])]) fails AmbiguousLabel { .. }
}

test "an ambiguous label says what it clashed with" {
  expect "{AmbiguousLabel { label: "l1", first: "a", second: "b" }}"
    == "the label l1 means both a and b"
}

test "a label can be listed twice for one encoding" {
  aliases = Aliases([("UTF-8", ["utf-8", "utf8"]), ("UTF-8", ["UTF8"])])
  expect aliases.resolve("utf8") == "UTF-8"
}
