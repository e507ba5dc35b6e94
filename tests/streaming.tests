// Chunks, the limit, and the byte at which an answer settles.

import prescan { Finder, Format, Options }
import ./helpers {
  Writing, answer_both_ways, find_both_ways, sample_aliases, small_aliases, summary,
}

const samples: List<Text> = [
  `<?xml version="1.0" encoding="koi8"?><html><meta charset="utf8"/>`,
  "<!-- <meta charset=utf8> --><meta http-equiv=content-type content='a;charset=koi8'>",
  "#!/bin/sh\r\n# coding: iso-8859-15\r\necho",
  "# coding: koi8",
  `@charset "iso-8859-15"; a {}`,
  "",
]

test "chunks don't change the answer, and nor does anything after it's settled" {
  writing = each(Writing.all)
  document = writing.encode(each("", "\u{feff}") + each(samples))
  for format in Format.all {
    for limit in [4, 41, 1024] {
      for chunk_size in [1, 3, 50] {
        expect_as_whole(document, chunk_size, Options { format, limit })
      }
    }
  }
}

fn expect_as_whole(document: [u8], chunk_size: Int, options: Options) {
  whole = prescan.find(document, sample_aliases(), options)
  var finder = Finder(sample_aliases(), options), pushed = 0, is_settled = false
  for chunk in document.chunks(chunk_size) {
    pushed += chunk.size
    match finder.push(chunk) {
      :needs_more => expect pushed < options.limit and not is_settled
      :settled(finding) => {
        expect finding == whole
        is_settled = true
      }
    }
  }

  expect finder.finish() == whole
  expect finder.push("<meta charset=latin1>") == :settled(whole)
  expect finder.finish() == whole
}

test "UTF-32's mark isn't taken for UTF-16's while it arrives" {
  var finder = Finder(sample_aliases(), Options { limit: 4 })
  expect finder.push([0xff, 0xfe]) == :needs_more
  expect finder.push([]) == :needs_more
  expect finder.push([0, 0]) is :settled(finding) and finding.encoding() == "UTF-32LE"
}

test "an XML document is settled by the end of its declaration, in any layout" {
  document = each(Writing.all).encode("\u{feff}<?xml encoding='koi8'?>")
  var finder = Finder(sample_aliases(), Options { format: :xml })
  expect finder.push(document[..document.size - 1]) == :needs_more
  expect finder.push(document[document.size - 1..]) is :settled(finding)
    and not finding.reached_limit
}

test "plain text is settled by its fourth byte, in any layout" {
  writing = each(Writing.all)
  document = writing.encode("\u{feff}<meta charset=koi8>")
  var finder = Finder(sample_aliases(), Options { format: :text, limit: each(4, 1024) })
  expect finder.push([]) == :needs_more
  expect finder.push(document[..3]) == :needs_more
  expect finder.push(document[3..4]) is :settled(finding)
    and summary(finding) == "{writing.encoding} by byte_order_mark"
    and not finding.reached_limit
}

test "a page is read past its mark, for the conflicts" {
  var finder = Finder(sample_aliases())
  expect finder.push("\u{feff}<html>") == :needs_more
  expect finder.push("<meta charset=koi8>") == :needs_more
  expect summary(finder.finish()) == "UTF-8 by byte_order_mark; meta_tag koi8 outranked"
}

test "a declaration counts only if all of it is within the limit" {
  (format, declaration) = each(
    (Format.html, "<meta charset=iso-8859-15>"),
    (Format.xml, "<?xml encoding='iso-8859-15'?>"),
    (Format.source, "# coding: iso-8859-15\n"),
    (Format.css, `@charset "iso-8859-15";`),
  )
  document = each(Writing.all).encode(declaration)
  for limit in 4..=document.size {
    options = Options { format, limit }
    finding = prescan.find(document, sample_aliases(), options)
    labels = finding.conflicts.map(conflict => conflict.evidence.label)
    is_seen = labels == ["iso-8859-15"] or finding.encoding() == "ISO-8859-15"
    if limit == document.size {
      expect is_seen
    } else {
      expect finding.reached_limit and labels.is_empty()
      expect finding.chosen?.source is none | some(:zero_spacing)
    }
  }
}

test "the default limit is 1024 bytes" {
  tag = "<meta charset=koi8>"
  expect answer_both_ways(tag.pad_start(1024)) == "KOI8-R by meta_tag"
  expect answer_both_ways(tag.pad_start(1025)) == "none"
  expect answer_both_ways(tag.pad_start(1025), Options { limit: 2000 }) == "KOI8-R by meta_tag"
}

test "the end of the document isn't the limit" {
  finding = prescan.find("# coding: koi8", sample_aliases())
  expect finding.encoding() == "KOI8-R" and not finding.reached_limit
}

test "a document that's exactly as long as the limit is treated as cut off" {
  cut = find_both_ways("# coding: koi8", Options { limit: 14 }, small_aliases())
  expect summary(cut) == "none" and cut.reached_limit
  whole = find_both_ways("# coding: koi8", Options { limit: 15 }, small_aliases())
  expect summary(whole) == "KOI8-R by coding_comment" and not whole.reached_limit
}

test "a copy of a Finder goes on by itself" {
  var first = Finder(small_aliases())
  _ = first.push("<meta charset=")
  var second = copy first
  _ = first.push("koi8>")
  _ = second.push("utf8>")
  expect summary(first.finish()) == "KOI8-R by meta_tag"
  expect summary(second.finish()) == "UTF-8 by meta_tag"
}
