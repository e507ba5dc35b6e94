// Finds which character encoding governs a document, from its first bytes and any outside labels.

pub module

import ./aliases

must not panic

pub type Aliases = aliases.Aliases
pub type AmbiguousLabel = aliases.AmbiguousLabel
