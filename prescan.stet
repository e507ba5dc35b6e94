// Finds which character encoding governs a document, from its first bytes and any outside labels.

pub module

import ./aliases
import ./evidence { Declaration }
import ./layout { layout_of }
import ./xml_declaration

must not panic

pub type Aliases = aliases.Aliases
pub type AmbiguousLabel = aliases.AmbiguousLabel
pub type Conflict = evidence.Conflict
pub type Evidence = evidence.Evidence
pub type Finding = evidence.Finding
pub type Reason = evidence.Reason
pub type Source = evidence.Source

pub data Options {
  // Labels from outside the document, such as a Content-Type's charset, most trusted first.
  outside_labels: List<Text> = [],
}

// Returns the answer for a whole document.
pub fn find(document: [u8], table: Aliases, options: Options = Options {}) -> Finding {
  layout = layout_of(document)
  declarations = declarations_in(layout.narrow(document))
  evidence.weigh(evidence.rank(layout, options.outside_labels, declarations, table), layout, table)
}

fn declarations_in(text: [u8]) -> List<Declaration> {
  if xml_declaration.find(text) is some(found) { [found] } else { [] }
}
