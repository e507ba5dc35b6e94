// Defines what the claims say of evidence that has been weighed.

part of evidence

// Whether a declaration names the encoding that was chosen, or else is reported as a conflict.
pub spec fn has_weighed(
  finding: Finding,
  found: Declaration,
  layout: Layout,
  aliases: Aliases,
) -> Bool {
  accounts_for(
    finding,
    of_label(found.source, layout.offset_of(found.at), found.label, layout, aliases),
  )
}

spec fn accounts_for(finding: Finding, evidence: Evidence) -> Bool {
  (finding.chosen is some(winner) and winner.encoding == evidence.encoding)
    or any conflict in finding.conflicts { conflict.evidence == evidence }
}

// The labels are written out again here, so that a slip in the table of forms can't go unnoticed.
pub spec fn is_utf_16_or_32(encoding: Str, aliases: Aliases) -> Bool {
  aliases.resolve("UTF-16") == encoding
    or aliases.resolve("UTF-16LE") == encoding
    or aliases.resolve("UTF-16BE") == encoding
    or aliases.resolve("UTF-32") == encoding
    or aliases.resolve("UTF-32LE") == encoding
    or aliases.resolve("UTF-32BE") == encoding
}
