// The caller's table of encodings, and of the labels that mean them.

// The map is frozen so that each search can keep the table without copying it.
pub type Aliases { encodings: Frozen<Map<Text, Text>> }

// A table gave one label to two encodings.
pub data AmbiguousLabel { label: Text, first: Text, second: Text }

pub AmbiguousLabel is Shown {
  fn text(self) -> Text { "the label {@label} means both {@first} and {@second}" }
}

// Each row has an encoding's name, as answers should spell it, and then its other labels.
// A standard label that the table lacks, such as "UTF-16", goes to the first name that spells it.
pub fn Aliases.new(rows: [(Text, List<Text>)]) -> Aliases fails AmbiguousLabel {
  var encodings = Map<Text, Text>()
  for (encoding, labels) in rows {
    define(edit encodings, encoding, encoding)
    for label in labels { define(edit encodings, label, encoding) }
  }

  // This comes last, so that the table's own labels keep their meaning.
  for (encoding, _) in rows {
    label = standard_label_spelled_by(encoding) else continue
    if not encodings.has(label) { encodings[label] = encoding }
  }

  Aliases { encodings: Frozen.of(encodings) }
}

// Returns the name of the encoding that a label means, or none if the table doesn't have it.
// ASCII case, and ASCII whitespace around the label, are ignored.
pub fn Aliases.resolve(self, label: Str) -> Str? { try @encodings.get(key_of(label)) }

fn define(edit encodings: Map<Text, Text>, label: Str, encoding: Str) {
  known = encodings.get_or_insert(key_of(label), encoding)
  if known != encoding {
    fail AmbiguousLabel { label, first: known, second: encoding }
  }
}

fn key_of(label: Str) -> Text { label.trim().lower_ascii() }

// These labels are how the forms of Unicode are recognized in a table. The result is in lowercase.
fn standard_label_spelled_by(name: Str) -> Str? {
  match name.replace("-", "").replace("_", "").lower_ascii() {
    "utf8" => "utf-8"
    "utf16" => "utf-16"
    "utf16le" => "utf-16le"
    "utf16be" => "utf-16be"
    "utf32" => "utf-32"
    "utf32le" => "utf-32le"
    "utf32be" => "utf-32be"
    else => none
  }
}
