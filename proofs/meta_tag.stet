// Defines what a text's meta tags declare, and proves that half a tag never counts.

part of meta_tag

import ./bounds { max_list_size }

// Whether this is what one of the text's meta tags says.
pub spec fn is_declared(found: Declaration, text: [u8], dialect: Dialect) -> Bool {
  if text.size > max_list_size or not is_meta_tag(text, found.at, dialect) { return false }
  end = attributes.tokenized_end(text, found.at + "<meta".size, :between)
  found.at + "<meta".size < end <= text.size
    and declares(MetaTag { at: found.at, attributes: text[found.at + "<meta".size..end] }, found)
}

spec fn declares(tag: MetaTag, found: Declaration) -> Bool {
  if found.source is not :meta_tag or found.at != tag.at { return false }
  (value_of(tag.attributes, "charset") is some(label) and found.label == label.utf8_lossy())
    or (content_type_label(tag.attributes) is some(other) and found.label == other.utf8_lossy())
}

// Cutting a text short can lose a declaration, but never changes one or makes one up.
pub proof fn cut_only_loses(cut: [u8], whole: [u8], dialect: Dialect) {
  require cut.is_prefix_of(whole) and whole.size <= max_list_size
  claim every found: Declaration {
    if is_declared(found, cut, dialect) { is_declared(found, whole, dialect) }
  } by {
    tokenizer.cut_keeps_meta_tag(cut, whole, found.at, dialect)
  }
}
