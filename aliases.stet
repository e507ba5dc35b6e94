// The caller's table of encodings, and of the labels that mean them.

import ./layout { Form }

// The forms of Unicode are recognized in a table by these labels. This has each one's key, under
// its spelling.
const standard_keys: Map<Text, Text> = Map.of(
  Form.all.flat_map(form => [form.label, form.family]),
  label => (spelling_of(label), key_of(label)),
)

// The map is frozen so that each search can keep the table without copying it.
pub type Aliases { encodings: Frozen<Map<Text, Text>> }

// A table gave one label to two encodings.
pub data AmbiguousLabel { label: Text, first: Text, second: Text }

pub AmbiguousLabel is Shown {
  fn text(self) -> Text { "the label {@label} means both {@first} and {@second}" }
}

// Each row has an encoding's name, as answers should spell it, and then its other labels.
// A standard label that the table lacks, such as "UTF-16", goes to the first name that spells it.
pub fn Aliases.new(rows: [(Text, List<Text>)]) -> Aliases fails AmbiguousLabel {
  var encodings = Map<Text, Text>()
  for (encoding, labels) in rows {
    define(edit encodings, encoding, encoding)
    for label in labels { define(edit encodings, label, encoding) }
  }

  // This comes last, so that the table's own labels keep their meaning.
  for (encoding, _) in rows {
    key = standard_keys.get(spelling_of(encoding)) else continue
    if not encodings.has(key) { encodings[key] = encoding }
  }

  Aliases { encodings: Frozen.of(encodings) }
}

// Returns the name of the encoding that a label means, or none if the table doesn't have it.
// ASCII case, and ASCII whitespace around the label, are ignored.
pub fn Aliases.resolve(self, label: Str) -> Str? { try @encodings.get(key_of(label)) }

fn define(edit encodings: Map<Text, Text>, label: Str, encoding: Str) {
  known = encodings.get_or_insert(key_of(label), encoding)
  if known != encoding {
    fail AmbiguousLabel { label, first: known, second: encoding }
  }
}

fn key_of(label: Str) -> Text { label.trim().lower_ascii() }

// Two names spell the same label if this is the same for both.
fn spelling_of(name: Str) -> Text { name.replace("-", "").replace("_", "").lower_ascii() }
