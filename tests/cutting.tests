// Half a declaration never counts, wherever the limit cuts a document.

import prescan { Aliases, Format, Options, Source }
import random
import ./helpers { Sighting, Writing, jumble, pick, sightings }

// Ways to write a declaration. It counts from the last character of `closing`, and no sooner.
table Spelling | source: Source   | opening: Str                     | closing: Str                 | rest: Str {
  bare         | :meta_tag        | "<meta charset="                 | ">"                          | ""
  quoted       | :meta_tag        | `<meta a=">" charset="`          | `" b='>'/>`                  | "<!-- > -->"
  content      | :meta_tag        | "<meta content='a;charset="      | "' http-equiv=content-type>" | "м"
  xml          | :xml_declaration | `<?xml version="1.0" encoding="` | `" a="b"?>`                  | "\n<html>"
  bare_xml     | :xml_declaration | "<?xml encoding="                | "?>"                         | "<html>"
  python       | :coding_comment  | "# coding: "                     | "\r"                         | "\n"
  emacs        | :coding_comment  | ";-*-coding:"                    | "-*"                         | "-\n"
  block        | :coding_comment  | "/* м coding="                   | "*"                          | "/\n"
}

// Whether a declaration can count as a document's second, after one from `first`.
fn can_follow(first: Source, second: Source) -> Bool {
  second == if first is :coding_comment { Source.coding_comment } else { :meta_tag }
}

test "a declaration counts from the byte that completes it" {
  (writing, mark) = (each(Writing.all), each("", "\u{feff}"))
  for first in Spelling.all {
    for second in Spelling.all {
      if can_follow(first.source, second.source) {
        expect_at_each_limit(writing, mark, [(first, "iso-8859-15"), (second, "ANSI_X3.4-1968")])
      }
    }
  }
}

fn expect_at_each_limit(writing: Writing, mark: Str, declarations: [(Spelling, Str)]) {
  var document = writing.encode(mark), ends = List<(Sighting, Int)>()
  for (spelling, label) in declarations {
    sighting = Sighting { source: spelling.source, offset: document.size, label }
    document.extend(writing.encode("{spelling.opening}{label}{spelling.closing}"))
    ends.push((sighting, document.size))
    document.extend(writing.encode(spelling.rest))
  }

  for limit in 4..=document.size + 1 {
    complete = ends.filter(((_, end)) => end <= limit).map(((sighting, _)) => sighting)
    expect (limit, sightings(document, Options { limit })) == (limit, complete)
  }
}

const markup_fragments: List<Text> = [
  "<meta charset=ab>", "<meta charset=", "<meta ", "<?xml ", "encoding=", "<!--", "-->", "<xmp>",
  "</xmp", "<![", "]]>", "ab", "'", " ", "?", ">", ">",
]

const source_fragments: List<Text> = [
  "# coding:", "/*coding=", "coding=", "--", "*/", "a", "-", "_.", " ", "\r", "\n", "м",
]

const rule_fragments: List<Text> = ["ab", "м", " ", ";", `"`, `";`]

test "a limit only ever leaves declarations out, and says when it may have" {
  (opening, fragments) = each(
    ("", markup_fragments),
    ("<?xml ", markup_fragments),
    ("<?xml ?><html ", markup_fragments),
    ("<rss", markup_fragments),
    ("", source_fragments),
    (`@charset "`, rule_fragments),
  )
  format = each(Format.all)
  var rng = random.new(1)
  for _ in 0..300 {
    writing = pick(edit rng, Writing.all)
    text = pick(edit rng, ["", "\u{feff}"]) + opening + jumble(edit rng, fragments, 8)
    document = writing.encode(text)
    whole = sightings(document, Options { format })
    for limit in 4..=document.size {
      options = Options { format, limit }
      seen = sightings(document, options)
      is_cut_off = prescan.find(document, Aliases([]), options).reached_limit
      kept = if is_cut_off { whole.filter(found => seen.has(found)) } else { whole }
      expect (text, limit, seen) == (text, limit, kept)
    }
  }
}
