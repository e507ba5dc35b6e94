// Defines what it is for a text to have a meta tag that the scan returns.

part of markup

pub spec fn MetaTag.is_in(self, text: [u8], dialect: Dialect) -> Bool {
  end = tokenized_end(text, @at + 5, :between)
  is_meta_tag(text, @at, dialect)
    and @at + 5 < end <= text.size
    and @attributes == text[@at + 5..end]
}
