// Inside inline SVG and MathML, a title, a style or a script holds markup and not plain text.

import random
import ./helpers {
  Writing, answer_both_ways, as_html, find_both_ways, jumble, one_byte_edits, pick, placed_summary,
}
import ./page_helpers {
  expect_all_real_tags, expect_all_real_tags_if_tidy, expect_only_real_tags, probes,
}
import ./plain_tree

test "a comment, an attribute value or CDATA hides a tag in SVG and MathML too" {
  page = each(
    "<svg><title><!-- </title><meta charset=koi8> --></title></svg>",
    "<svg><style><a b='</style><meta charset=koi8>'></a></style></svg>",
    "<math><style><!-- </style><meta charset=koi8> --></style></math>",
    "<svg><![CDATA[ > <meta charset=koi8> ]]></svg>",
  )
  expect answer_both_ways("{page}<meta charset=utf8>") == "UTF-8 by meta_tag"
}

test "an empty element in an icon doesn't hide the rest of the page" {
  element = each("<title/>", "<style />", "<script href='a.js'/>")
  expect answer_both_ways("<svg>{element}</svg><meta charset=koi8>") == "KOI8-R by meta_tag"
}

test "once it's unclear whether an SVG is open, the search only goes on while that can't matter" {
  opening = each(
    "<div><svg></div>",
    "<svg><foreignObject><p>a</p></foreignObject></svg>",
    "<math><annotation-xml encoding=text/html>",
  )
  harmless = each("<p>", "<script>a > b</script>", "<title>a</title>", "<![CDATA[ <p ]]>")
  expect answer_both_ways("{opening}{harmless}<meta charset=koi8>") == "KOI8-R by meta_tag"
  unclear = each("<script>a<b</script>", "<title/>", "<![CDATA[ > ]]>", "<![CDATA[]>")
  expect answer_both_ways("{opening}{unclear}<meta charset=koi8>") == "none; gave up"
}

test "another SVG doesn't make unclear rules clear again" {
  page = "<svg><desc><a></a><svg><p></p></desc><style><!-- </style><meta charset=koi8> -->"
  expect answer_both_ways(page) == "none; gave up"
}

test "an end tag whose name isn't ASCII makes the rules unclear, in wide text as in UTF-8" {
  page = each(
    "<x-ü><svg><x-é></x-ü><![CDATA[><!--]]><meta charset=koi8>-->",
    `<x-ü><svg><x-é></x-ü><script>"<meta charset=koi8>"</script>`,
    "<x-ü><svg><x-é></x-ü><![CDATA[><meta charset=koi8>",
    "<svg><x-é></x-é><![CDATA[>]]></svg><meta charset=koi8>",
  )
  expect answer_both_ways(page, as_html) == "none; gave up"
  expect placed_summary(find_both_ways(Writing.little16.encode(page), as_html))
    == "0: UTF-16LE by zero_spacing; gave up"
}

test "a tag still counts after an end tag whose name isn't ASCII, if the rules don't matter" {
  expect placed_summary(find_both_ways("<svg><x-é></x-é></svg><meta charset=koi8>", as_html))
    == "24: KOI8-R by meta_tag"
}

test "in XML, an SVG is read like any other element" {
  page = `<?xml version="1.0"?><html><svg><desc><p/></desc></svg><title/><meta charset="koi8"/>`
  expect answer_both_ways(page) == "KOI8-R by meta_tag"
}

const tidy_fragments: List<Text> = [
  "<svg>", "<svg>", "<SVG a=b/>", "<svg a/>", "<math>", "</svg>", "</Math>", "<g>", "</g>", "<g/>",
  "<title>a</title>", "<title/>", "<style>", "</style>", "<p>", "<meta charset=c>", "<!-- ", " -->",
  "<![CDATA[", "]]>", "<a b='", "'>",
]

const untidy_fragments: List<Text> = [
  "<svg>", "<svg>", "<math>", "</svg>", "</math>", "<title>", "</title>", "<desc>", "</desc>",
  "<mi>", "</mi>", "<a>", "</a>", "<b>", "</b>", "</p>", "<font>", "<font size>", "</font>",
  "<style>", "</style>", "<![CDATA[]]>",
]

test "a jumble of SVG, MathML and HTML is read as HTML says" {
  var rng = random.new(1)
  for _ in 0..10_000 {
    expect_all_real_tags_if_tidy(jumble(edit rng, tidy_fragments, 8) + pick(edit rng, probes))
  }
}

test "however SVG, MathML and HTML are misnested, no hidden tag counts" {
  var rng = random.new(1)
  for _ in 0..20_000 {
    expect_only_real_tags(jumble(edit rng, untidy_fragments, 8) + pick(edit rng, probes))
  }
}

test "no hidden tag counts in SVG or MathML whose elements' names aren't all ASCII" {
  fragments: List<Text> = ["<svg>", "<math>", "</svg>", "<xé>", "</xé>", "<xü>", "</xü>", "</XÉ>"]
  var rng = random.new(1)
  for _ in 0..5_000 {
    expect_all_real_tags_if_tidy(jumble(edit rng, fragments, 6) + pick(edit rng, probes))
  }
}

test "an SVG's opening with one byte wrong is read as HTML says" {
  opening = each("<svg a='b'/>", "<svg a=b />", "<svg><![CDATA[ > <p> ]]>")
  for edited in one_byte_edits(opening[1..], " />='a[]") {
    page = "<{edited.utf8_lossy()}{probes[0]}"
    expect_all_real_tags_if_tidy(page)
  }
}

test "just HTML's own elements end an SVG" {
  for name in plain_tree.breakouts + "a button circle h7 input link section text".words().list() {
    for probe in probes { expect_all_real_tags("<svg><g><{name}>{probe}") }
  }
}

test "no hidden tag counts inside an element that may hold HTML" {
  root = each("svg", "math")
  for name in "foreignObject desc title mi mo mn ms mtext".words() {
    for probe in probes { expect_only_real_tags("<{root}><{name}>{probe}") }
  }
}
