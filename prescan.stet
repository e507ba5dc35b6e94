// Finds which character encoding governs a document, from its first bytes and any outside labels.

pub module

import ./aliases
import ./evidence
import ./layout { layout_of }

must not panic

pub type Aliases = aliases.Aliases
pub type AmbiguousLabel = aliases.AmbiguousLabel
pub type Conflict = evidence.Conflict
pub type Evidence = evidence.Evidence
pub type Finding = evidence.Finding
pub type Reason = evidence.Reason
pub type Source = evidence.Source

pub data Options {
  // Labels from outside the document, such as a Content-Type's charset, most trusted first.
  outside_labels: List<Text> = [],
}

// Returns the answer for a whole document.
pub fn find(document: [u8], table: Aliases, options: Options = Options {}) -> Finding {
  layout = layout_of(document)
  evidence.weigh(evidence.rank(layout, options.outside_labels, [], table), layout, table)
}
