// Proves that half an XML declaration never counts.

part of xml_declaration

// Cutting a text short can lose the declaration, but never changes it or makes one up.
pub proof fn cut_only_loses(cut: [u8], whole: [u8]) {
  require cut.is_prefix_of(whole) and whole.size <= 1 << 48
  claim if find(cut) is some(found) { find(whole) == found }
}
