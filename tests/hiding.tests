// Builds pages whose real meta tags are known, and fills their comments and attribute values with
// whatever might fool a parser.

import prescan { Aliases, Format, Options }
import ./helpers { Writing }

table Bait      | text: Str {
  meta          | "<meta charset=hidden>"
  open_tag      | "<a b="
  close_tag     | ">"
  single_quote  | "'"
  double_quote  | `"`
  open_comment  | "<!--"
  close_comment | "-->"
  open_cdata    | "<![CDATA["
  close_cdata   | "]]>"
  question_mark | "?>"
  hyphen        | "-"
  slash         | "/"
  space         | " "
  letter        | "м"
}

type Baits = List<Bait> where it.size <= 8

// Markup that isn't a tag or a comment, and hides nothing that follows it.
table Marker  | text: Str {
  condition   | "<![if !IE]>"
  end_if      | "<![endif]>"
  stray_end   | "<![endif]-->"
  nameless    | "<![>"
  doctype     | "<!DOCTYPE html>"
  instruction | "<?a b?>"
  empty_cdata | "<![CDATA[]]>"
}

type Part =
  | meta
  | comment(Baits)
  | single_quoted(Baits)
  | double_quoted(Baits)
  | inside_meta(Baits)
  | marker(Marker)
  | section(Baits)
  | text

type Parts = List<Part> where it.size <= 12

// Joins the baits, and breaks up each `closing` that would end the part early.
fn without(baits: Baits, closing: Str) -> Text {
  baits.map(bait => bait.text).join("").replace(closing, "_")
}

test "exactly the real meta tags count" (parts: Parts, writing: Writing, is_xhtml: Bool) {
  format = each(Format.unknown, :html)
  var page: Text = if is_xhtml { `<?xml version="1.0"?><html>` } else { "<!doctype html>" }
  var expected = List<(Text, Int?)>()
  for index, part in parts {
    match part {
      :meta => {
        expected.push(("real{index}", writing.encode(page).size))
        page.add("<meta charset='real{index}'/>")
      }
      :comment(baits) => page.add("<!-- {without(baits, "-->")}-->")
      :single_quoted(baits) => page.add("<p a='{without(baits, "'")}'>")
      :double_quoted(baits) => page.add("</p a = \"{without(baits, `"`)}\">")
      :inside_meta(baits) => page.add("<meta content='{without(baits, "'")}'>")
      :marker(marker) => page.add(marker.text)
      :section(baits) => {
        // HTML has no sections, and takes one for a comment that ends at its first ">".
        closing = if is_xhtml and format is :unknown { "]]>" } else { ">" }
        page.add(
          "<![{if index % 2 == 0 { "CDATA" } else { " IGNORE " }}[{without(baits, closing)}]]>"
        )
      }
      :text => page.add("it's < \"--> ")
    }
  }

  // With an empty table, every declaration is reported as unknown.
  options = Options { format, limit: 100_000 }
  found = prescan.find(writing.encode(page), Aliases([]), options).conflicts
  expect found.map(conflict => (conflict.evidence.label, conflict.evidence.offset)) == expected
}
