// Proves that half an XML declaration never counts.

part of xml_declaration

import ./bounds { max_list_size }

// Cutting a text short can lose the declaration, but never changes it or makes one up.
pub proof fn cut_only_loses(cut: [u8], whole: [u8]) {
  require cut.is_prefix_of(whole) and whole.size <= max_list_size
  claim if find(cut) is some(found) { find(whole) == found }
}
