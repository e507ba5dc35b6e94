// Holds the whole scan of a page to HTML's rules, however malformed its markup is.

import prescan { Options }
import random
import ./helpers { jumble, one_byte_edits, sightings }
import ./page_helpers { expect_all_real_tags }

// Each has a tag that a slip would hide or reveal.
const samples: List<Text> = [
  "<meta charset=a><META/CharSet = 'b'x=y>",
  `<meta a="b"charset="c" charset=d>`,
  "<meta http-equiv=Content-Type content='charset charset = a b;c'>",
  `<meta content='CHARSET="a"' http-equiv=content-type charset=b>`,
  `<a b="><meta charset=a>"><meta charset=b>`,
  "</a b='><meta charset=a>'><meta charset=b>",
  "<a b=c d = '><meta charset=a>'><meta charset=b>",
  "<!-- ><meta charset=a>--><meta charset=b>-->",
  "<!---><meta charset=a><!----!><meta charset=b>",
  "<?a <meta charset=a></ <meta charset=b><!a <meta charset=c>",
  "<xmp><meta charset=a></xmp a='><meta charset=b>'><meta charset=c>",
  "<script><!--<script></script><meta charset=a></script><meta charset=b>",
  "<script><!--<script>--></script><meta charset=a>",
  "<script><!--><script></script><meta charset=a>",
  "<plaintext></plaintext><meta charset=a>",
]

// Each byte that has a meaning in markup, and some near misses.
const stray_bytes: List<u8> = concat([" \t\n\r\u{b}\u{c}\u{0}<>/=\"'`!?-[;:_aZ1", [0xa0]])

test "a page with one byte wrong is read as HTML says" {
  for page in one_byte_edits(each(samples), stray_bytes) { expect_all_real_tags(page) }
}

test "just the elements that hold plain text hide a tag" {
  hiders = "script style title textarea xmp iframe noembed noframes"
  others = "a div head noscript object pre template titles"
  for name in "{hiders} {others}".words() {
    page = "<{name}><meta charset=a></{name.upper_ascii()}><meta charset=b>"
    labels = sightings(page, Options {}).map(found => found.label).join(" ")
    expect labels == if hiders.words().has(name) { "b" } else { "a b" }
    expect_all_real_tags(page)
  }
}

const tag_fragments: List<Text> = [
  "<a", "</a", "<meta", "<meta charset=a>", "<meta charset=b>", ">", "><meta charset=c>", " ", "\n",
  "/", "=", "=", "'", "\"", "='", "=\"", "b", " charset", "<", "<!--", "-->",
]

const comment_fragments: List<Text> = [
  "<!--", "<!-", "<!", "<?", "</", "<![CDATA[", "<!DOCTYPE", "-", "--", "!", ">", ">", "?", "]]",
  "'", " ", "<meta charset=a>",
]

const raw_text_fragments: List<Text> = [
  "<script>", "<SCRIPT", "</script>", "</script", "<title>", "</Title", "<!--", "<!", "--", "-",
  ">", "<", " ", "/", "s", " a='", "'", "<meta charset=a>",
]

test "a jumble of tags, comments or scripts is read as HTML says" {
  fragments = each(tag_fragments, comment_fragments, raw_text_fragments)
  var rng = random.new(1)
  for _ in 0..10_000 {
    expect_all_real_tags(jumble(edit rng, fragments, 14) + "<meta charset=z>")
  }
}

const content_fragments: List<Text> = [
  "charset", "charset=", "CHARSET", "char", "=", " ", "\t", "\n", ";", ",", "'", "a", "text/html",
]

test "a jumbled Content-Type is read as HTML says" {
  var rng = random.new(1)
  for _ in 0..5000 {
    content = jumble(edit rng, content_fragments, 8)
    expect_all_real_tags("<meta http-equiv=content-type content=\"{content}\">")
  }
}
