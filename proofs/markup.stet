// Defines what it is for a text to have a meta tag that the scan returns.

part of markup

pub spec fn MetaTag.is_in(self, text: [u8], dialect: Dialect) -> Bool {
  end = tokenized_end(text, @at + "<meta".size, :between)
  is_meta_tag(text, @at, dialect)
    and @at + "<meta".size < end <= text.size
    and @attributes == text[@at + "<meta".size..end]
}
