// The search for meta tags says so when it stops because it can't tell which rules apply.

import prescan { Format, Options }
import ./helpers {
  Writing, answer_both_ways, as_html, find_both_ways, gives_up, placed_summary, sample_aliases,
}

test "a search that ends early doesn't look like a page that declares nothing" {
  page = "<div><svg></div><script>a<b</script><meta charset=koi8>"
  expect prescan.find(page, sample_aliases(), as_html)
    != prescan.find("<div></div>", sample_aliases(), as_html)
}

test "after misnested SVG, the search gives up at a script that might hold markup" {
  unclear = "<div><svg></div><script>a<b</script><meta charset=koi8>"
  expect answer_both_ways(unclear, as_html) == "none; gave up"
  harmless = "<div><svg></div><script>a>b</script><meta charset=koi8>"
  expect placed_summary(find_both_ways(harmless, as_html)) == "36: KOI8-R by meta_tag"
}

test "running out of bytes isn't giving up" {
  opening = each("<!-- ", "<plaintext>", "<script>", "<title>", "<svg><![CDATA[ >")
  expect answer_both_ways("{opening}<meta charset=koi8>", as_html) == "none"
}

const misnested = "<div><svg></div>"

test "earlier evidence still counts, and the search says that it gave up whatever was chosen" {
  page = "<meta charset=koi8>{misnested}<script>a<b</script>"
  expect answer_both_ways(page) == "KOI8-R by meta_tag; gave up"
  expect answer_both_ways("\u{feff}{page}")
    == "UTF-8 by byte_order_mark; meta_tag koi8 outranked; gave up"
  expect answer_both_ways(page, Options { outside_labels: ["koi8"] })
    == "KOI8-R by outside_label; gave up"
  expect answer_both_ways("<?xml encoding='utf8'?>{page}", as_html)
    == "KOI8-R by meta_tag; xml_declaration utf8 outranked; gave up"
}

test "the search never gives up where meta tags don't count, or in XML" {
  (format, opening) = each(
    (Format.xml, ""),
    (Format.source, ""),
    (Format.unknown, "a"),
    (Format.unknown, "<feed>"),
    (Format.unknown, "<?xml ?><book>"),
    (Format.unknown, "<?xml ?><html>"),
  )
  expect answer_both_ways("{opening}{misnested}<script>a<b</script>", Options { format }) == "none"
}

// After each of these, it's unknown which rules apply.
const doubtful_openings: List<Text> = [
  misnested,
  "<svg><desc>",
  "<math><mi><b>",
  "<frameset>",
  "<template><col>",
]

// A "|" follows the first character that makes it matter which rules apply, if any does.
const continuations: List<Text> = [
  "<script>a<b|</script>",
  "<style><!|-- a -->",
  "<title>a<<|/title>",
  "<title>a</tix|le>",
  "<title>a</titles|>",
  "<xmp/></>|",
  "<plaintext a='>'>|a",
  "<![CDATA[ ]>| ]]>",
  "<script>a > b</SCRIPT a='<b>'>",
  "<textarea>a</textarea>",
  "<![CDATA[ <a ]]>",
  "<!-- <title><a> -->",
  "<a b='<title><a>'>",
]

test "the search gives up from the byte at which the rules matter, and not if it's cut off sooner" {
  (writing, format) = (each(Writing.all), each(Format.html, :unknown))
  for continuation in continuations {
    (before, after) = continuation.cut('|')
    for opening in doubtful_openings
        + ["<p>", "<svg>", "<svg></svg>", "<col><template>", "<select>"] {
      document = writing.encode("{opening}{before}{after else ""}<p>")
      is_unclear = after is not none and doubtful_openings.has(opening)
      size = writing.encode(opening + before).size
      for limit in 4..=document.size {
        expected = (opening, continuation, limit, is_unclear and limit >= size)
        expect (opening, continuation, limit, gives_up(document, Options { format, limit }))
          == expected
        expect (opening, continuation, limit, gives_up(document[..limit], Options { format }))
          == expected
      }
    }
  }
}
