// Weighs what the bytes, the outside labels, the Content-Type and the document's declarations say.

part proofs/evidence

import ./aliases { Aliases }
import ./layout { Form, Layout }

pub table Source  | is_declaration: Bool {
  byte_order_mark | false
  outside_label   | false
  content_type    | false
  zero_spacing    | false
  xml_declaration | true
  meta_tag        | true
  coding_comment  | true
  charset_rule    | true
}

// One statement of a document's encoding.
pub data Evidence {
  source: Source,
  // Where it begins in the document's bytes. An outside label or a header's charset has none.
  offset: Int?,
  // The label as it was written, which is untrusted text.
  label: Text,
  // What the label means, or none if the table doesn't have it.
  encoding: Text?,
}

// Why some evidence was set aside. A declaration is impossible if it names UTF-16 or UTF-32, but
// is itself written with one byte to a character.
pub type Reason = outranked | unknown_label | impossible

pub data Conflict { evidence: Evidence, reason: Reason }

pub data Finding {
  // The evidence that governs, or none if nothing named a usable encoding.
  chosen: Evidence?,
  // The size of the byte order mark, which isn't part of the text.
  skip: Size,
  // All the evidence that doesn't name the chosen encoding, strongest first.
  conflicts: List<Conflict>,
  // Whether the limit ended the search, so that a later declaration may have been missed.
  reached_limit: Bool,
  // Whether the search for meta tags stopped because it couldn't tell which rules apply, so that a
  // later tag may have been missed.
  gave_up: Bool,
}

pub fn Finding.encoding(self) -> Str? { try @chosen?.encoding }

// A label that a parser found. `at` is where its declaration begins in the narrowed text.
pub data Declaration { source: Source, at: Size, label: Text }

// What a search of the text found, strongest first. `gave_up` is as in a Finding.
pub data Search { declarations: List<Declaration>, gave_up: Bool = false }

// What's said of a document from outside it. Each list is strongest first.
pub data Outside { labels: List<Text>, charsets: List<Text> }

// Lists all the evidence, strongest first. The labels and the declarations keep their own order.
pub fn rank(
  layout: Layout,
  outside: Outside,
  declarations: [Declaration],
  aliases: Aliases,
) -> List<Evidence> {
  // Every position is accounted for, so nothing is left out, made up or moved. The sources are in
  // the order that README.md gives.
  spec first_label = if layout is :marked(_) { 1 } else { 0 }
  spec first_charset = first_label + outside.labels.size
  spec first_declaration = outside.labels.size
    + outside.charsets.size
    + if layout is :plain { 0 } else { 1 }
  claim result.size == first_declaration + declarations.size
  claim if layout is :marked(form) {
    result.size > 0 and result[0] == of_bytes(:byte_order_mark, form, aliases)
  }

  claim every index, label in outside.labels {
    result[first_label + index] == of_label(:outside_label, none, label, layout, aliases)
  }

  claim every index, label in outside.charsets {
    result[first_charset + index] == of_label(:content_type, none, label, layout, aliases)
  }

  claim if layout is :spaced(form) {
    result[outside.labels.size + outside.charsets.size] == of_bytes(:zero_spacing, form, aliases)
  }

  claim every index, found in declarations {
    result[first_declaration + index]
      == of_label(found.source, layout.offset_of(found.at), found.label, layout, aliases)
  }

  var ranked = List<Evidence>()
  if layout is :marked(form) { ranked.push(of_bytes(:byte_order_mark, form, aliases)) }
  for label in outside.labels {
    ranked.push(of_label(:outside_label, none, label, layout, aliases))
  }

  for label in outside.charsets {
    ranked.push(of_label(:content_type, none, label, layout, aliases))
  }

  // This comes after the labels, or an upload could override the label that it's served with.
  if layout is :spaced(form) { ranked.push(of_bytes(:zero_spacing, form, aliases)) }
  for found in declarations {
    ranked.push(of_label(found.source, layout.offset_of(found.at), found.label, layout, aliases))
  }

  ranked
}

// Chooses the first evidence that's usable, and reports whatever disagrees with it.
pub fn weigh(
  ranked: [Evidence],
  layout: Layout,
  aliases: Aliases,
  reached_limit: Bool,
  gave_up: Bool,
) -> Finding {
  claim result.chosen == ranked.first_where(each => objection(each, layout, aliases) is none)
  claim if result.chosen is some(winner) { winner.encoding is not none }
  claim result.conflicts.map(conflict => conflict.evidence)
    == ranked.filter(each => result.chosen is none or each.encoding != result.chosen?.encoding)
  claim every each in ranked { accounts_for(result, each) }
  claim result.gave_up == gave_up

  chosen: Evidence? = ranked.first_where(each => objection(each, layout, aliases) is none)
  conflicts = ranked.filter(each => not agrees(each, chosen)).map(each => Conflict {
    evidence: each,
    reason: objection(each, layout, aliases) else :outranked,
  })

  Finding { chosen, skip: layout.mark_size(), conflicts, reached_limit, gave_up }
}

fn agrees(evidence: Evidence, chosen: Evidence?) -> Bool {
  chosen is some(winner) and evidence.encoding == winner.encoding
}

// Returns the reason that some evidence can't govern, even if there's nothing stronger.
fn objection(evidence: Evidence, layout: Layout, aliases: Aliases) -> Reason? {
  encoding = evidence.encoding else return :unknown_label
  is_written_narrow = evidence.source.is_declaration and layout.unit_size() == 1
  if is_written_narrow and is_wide(encoding, aliases) { :impossible } else { none }
}

fn of_bytes(source: Source, form: Form, aliases: Aliases) -> Evidence {
  Evidence { source, offset: 0, label: form.label, encoding: name_of(form.label, aliases) }
}

fn of_label(
  source: Source,
  offset: Int?,
  label: Str,
  layout: Layout,
  aliases: Aliases,
) -> Evidence {
  encoding: Text? = if layout.form() is some(form) and means_form(label, form, aliases) {
    name_of(form.label, aliases)
  } else {
    aliases.resolve(label)
  }

  Evidence { source, offset, label, encoding }
}

// Whether a label is the form's own, or one like "UTF-16", which leaves the byte order to the
// bytes. The spelling is tested as well as the table, which may lack the form, or like the web's
// make "UTF-16" an alias of UTF-16LE.
fn means_form(label: Str, form: Form, aliases: Aliases) -> Bool {
  name = label.trim()
  if name.equals_no_case_ascii(form.label) or name.equals_no_case_ascii(form.family) { return true }
  encoding = aliases.resolve(label) else return false
  is_meant_by(encoding, form.family, aliases)
    and not Form.all.any(other => is_meant_by(encoding, other.label, aliases))
}

fn is_wide(encoding: Str, aliases: Aliases) -> Bool {
  claim result == is_utf_16_or_32(encoding, aliases)

  Form.all.any(form => {
    form.unit_size > 1
      and (is_meant_by(encoding, form.label, aliases)
        or is_meant_by(encoding, form.family, aliases))
  })
}

fn is_meant_by(encoding: Str, standard_label: Str, aliases: Aliases) -> Bool {
  aliases.resolve(standard_label) == encoding
}

// The bytes name their encoding even if the table leaves it out.
fn name_of(standard_label: Str, aliases: Aliases) -> Text {
  aliases.resolve(standard_label) else standard_label
}
