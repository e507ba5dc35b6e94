// The kinds of document, and how one is chosen.

// An unknown document is markup if it begins with "<", after any whitespace, a stylesheet if its
// very first character is "@", and otherwise source.
pub type Format = unknown | html | xml | source | css | text

// A format that the caller names wins. The media type is in lowercase.
pub fn choose(named: Format, media_type: Str?) -> Format {
  claim if named is not :unknown or media_type is none { result == named }
  claim if named is :unknown { (result is :html) == (media_type == "text/html") }

  if named is not :unknown { return named }
  name = media_type else return :unknown
  match name {
    "text/html" => :html
    "text/xml" | "application/xml" => :xml
    "text/css" => :css
    "text/plain" | "text/csv" | "text/markdown" | "text/javascript" => :text
    "application/javascript" | "application/json" => :text
    _ if name.ends_with("+xml") => :xml
    _ if name.ends_with("+json") => :text
    else => :unknown
  }
}

pub type Guess = markup | stylesheet | source

// What a document of an unknown format is taken for, by its first character that isn't whitespace.
// `declarations_in` and `Progress.after` both go by this. If they disagreed, the answer could be
// settled before the bytes that the search needs had arrived.
pub table guess(char: u8, is_very_first: Bool) -> Guess {
  '<' | _    => :markup
  '@' | true => :stylesheet
  _   | _    => :source
}
