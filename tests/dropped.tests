// In a frameset, or among a template's columns, a browser drops most tags. A title or a script that
// it drops holds markup and not plain text.

import prescan { Format, Options }
import random
import ./helpers { answer_both_ways, as_html, find_both_ways, jumble, pick, placed_summary }
import ./page_helpers { expect_all_real_tags_if_tidy, probes }

test "a title that's dropped doesn't expose a tag in a comment or an attribute value" {
  page = each(
    "<frameset><title><!-- </title><meta charset=koi8> -->",
    `<frameset><title><a b="</title><meta charset=koi8>">`,
    "<template><col><title><!-- </title><meta charset=koi8> -->",
  )
  expect answer_both_ways(page, as_html) == "none; gave up"
}

test "the search goes on while it can't matter what's dropped" {
  with_frameset = "<frameset><title>a</title><meta charset=koi8>"
  expect placed_summary(find_both_ways(with_frameset, as_html)) == "26: KOI8-R by meta_tag"
  with_table = "<table><col></table><script>a<b</script><meta charset=koi8>"
  expect placed_summary(find_both_ways(with_table, as_html)) == "40: KOI8-R by meta_tag"
}

test "a tag before a frameset still counts" {
  page = "<meta charset=koi8><frameset><noframes><p>Hi</p></noframes></frameset>"
  expect answer_both_ways(page, Options { format: :xml }) == "none"
  expect placed_summary(find_both_ways(page, as_html)) == "0: KOI8-R by meta_tag; gave up"
}

const fragments: List<Text> = [
  "<frameset>", "<FrameSet a=b/>", "</frameset>", "<template>", "<TEMPLATE/>", "</template>",
  "<col>", "<Col/>", "</col>", "<colgroup>", "<frame>", "<body>", "<p>", "</p>", "<svg>", "</svg>",
  "<desc>", "<select>", "<noframes>", "</noframes>", "<!-- ", " -->", "<meta charset=c>",
]

test "whatever is dropped, no hidden tag counts, and no other is missed in silence" {
  var rng = random.new(1)
  for _ in 0..20_000 {
    expect_all_real_tags_if_tidy(jumble(edit rng, fragments, 6) + pick(edit rng, probes))
  }
}

const unclear_ending = "<script>a<b</script><meta charset=koi8>"

test "nothing ends the doubt about dropped tags, or makes a template's start tag be forgotten" {
  between = each("", "</template>", "</frameset>", "<svg></svg>", "<svg><p>", "<math>", "<table>")
  page = each(
    "<frameset>{between}",
    "<template>{between}<col>",
    "<template><col>{between}",
    "<svg><frameset></svg>{between}",
    "<svg><template></svg>{between}<col>",
  )
  expect answer_both_ways(page + unclear_ending, Options { format: each(Format.html, :unknown) })
    == "none; gave up"
}

test "a tag that's hidden or out of order raises no doubt, and nor does a select or XML" {
  page = each(
    "<!-- <frameset> -->",
    "<title><template></title><col>",
    "</frameset></template><col>",
    "<col><template></col><colgroup>",
    "<select>",
  )
  expect answer_both_ways(page + unclear_ending) == "KOI8-R by meta_tag"
  xhtml = "<?xml ?><html><frameset><template><col><title><b/></title><meta charset='koi8'/>"
  expect answer_both_ways(xhtml) == "KOI8-R by meta_tag"
}
