// Finds which character encoding governs a document, from its first bytes and any outside labels.

pub module

import ./aliases
import ./evidence
import ./formats
import ./layout { layout_of }

must not panic

pub type Aliases = aliases.Aliases
pub type AmbiguousLabel = aliases.AmbiguousLabel
pub type Conflict = evidence.Conflict
pub type Evidence = evidence.Evidence
pub type Finding = evidence.Finding
pub type Format = formats.Format
pub type Reason = evidence.Reason
pub type Source = evidence.Source

pub data Options {
  format: Format = :unknown,
  // Labels from outside the document, such as a Content-Type's charset, most trusted first.
  outside_labels: List<Text> = [],
}

// Returns the answer for a whole document.
pub fn find(document: [u8], table: Aliases, options: Options = Options {}) -> Finding {
  layout = layout_of(document)
  declarations = formats.declarations_in(layout.narrow(document), options.format, false)
  evidence.weigh(evidence.rank(layout, options.outside_labels, declarations, table), layout, table)
}
