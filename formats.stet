// The kinds of document, and how one is chosen.

// An unknown document is markup if it begins with "<", after any whitespace, a stylesheet if its
// very first character is "@", and otherwise source.
pub type Format = unknown | html | xml | source | css | text

// A format that the caller names wins. The media type is in lowercase.
pub fn choose(named: Format, media_type: Str?) -> Format {
  claim if named is not :unknown or media_type is none { result == named }
  claim if named is :unknown { (result is :html) == (media_type == "text/html") }

  if named is not :unknown { return named }
  name = media_type else return :unknown
  match name {
    "text/html" => :html
    "text/xml" | "application/xml" => :xml
    "text/css" => :css
    "text/plain" | "text/csv" | "text/markdown" | "text/javascript" => :text
    "application/javascript" | "application/json" => :text
    _ if name.ends_with("+xml") => :xml
    _ if name.ends_with("+json") => :text
    else => :unknown
  }
}
