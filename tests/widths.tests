// Wide text is narrowed before it's searched, which loses every character that isn't ASCII. That
// mustn't change what's hidden.

import prescan { Format, Options }
import random
import ./helpers {
  Writing, find_both_ways, gives_up, jumble, pick, sightings, small_aliases, summary,
}
import ./page_helpers { probes }

test "in wide text, each code unit of a label that isn't ASCII is reported as U+FFFD" {
  (writing, choice, label) = each(
    (Writing.narrow, "none", "к😀"),
    (Writing.little16, "UTF-16LE by zero_spacing", "\u{fffd}\u{fffd}\u{fffd}"),
    (Writing.big32, "UTF-32BE by zero_spacing", "\u{fffd}\u{fffd}"),
  )
  finding = find_both_ways(writing.encode("<meta charset=к😀>"), aliases: small_aliases())
  expect summary(finding) == "{choice}; meta_tag {label} unknown_label"
  expect finding.conflicts[0].evidence.offset == 0
}

// These take one to four bytes in UTF-8. Some are spaces or change case outside ASCII, and some
// have a byte in their code unit that would be markup.
const characters: List<Char> = "aéüÉÿк文\u{a0}\u{85}\u{212a}\u{13c}\u{3e3e}😀😁".char_list()

// Each "*" is replaced by one of two characters, so that names often match and often just differ.
const nesting_fragments: List<Text> = [
  "<svg>", "<svg>", "<math>", "</svg>", "<x*>", "<x*>", "</x*>", "</x*>", "<x**>", "</x**>",
  "<x*/>", "<svg*>", "<desc>", "<p*>", "*",
]

const hiding_fragments: List<Text> = [
  "<svg>", "<frameset>", "<*", "</*", "<a*b='", "'*", "<!--*", "-*-", "-->", "<![CDATA[*", "]*]",
  "]]>", "<?*", "?>", "<!*", "<title>", "</title*", "</ti*", "<script>", "</script*", ">", "*",
  "<meta*charset=c>", "<meta charset=c *>",
]

fn draw_page(edit rng: random.Rng, fragments: [Text]) -> Text {
  pair = List.filled_by(2, _ => pick(edit rng, characters))
  var page: Text = ""
  for char in jumble(edit rng, fragments, 8).chars {
    page.push_char(if char == '*' { pick(edit rng, pair) } else { char })
  }

  page + pick(edit rng, probes)
}

// Returns whether the search gave up, and the text that comes before each tag that it found.
fn outcome(writing: Writing, text: Str, format: Format) -> (Bool, List<Text>) {
  document = writing.encode(text)
  options = Options { format, limit: 100_000 }
  openings = sightings(document, options).filter(found => found.source is :meta_tag).map(found => {
    var opening: Text = "", size = 0
    for char in text.chars {
      if size == found.offset { break }
      opening.push_char(char)
      size += writing.encode("{char}").size
    }

    opening
  })

  (gives_up(document, options), openings)
}

test "a page has the same tags hidden, and gives up alike, in every layout" {
  fragments = each(nesting_fragments, hiding_fragments)
  (format, opening) =
    each((Format.html, "\u{feff}"), (Format.unknown, "<p>"), (Format.unknown, "<?xml ?><html>"))
  var rng = random.new(1)
  for _ in 0..1_500 {
    page = opening + draw_page(edit rng, fragments)
    expected = outcome(:narrow, page, format)
    for writing in [Writing.little16, :big16, :little32, :big32] {
      expect (page, writing, outcome(writing, page, format)) == (page, writing, expected)
    }
  }
}
