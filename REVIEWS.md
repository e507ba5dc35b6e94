# Reviews

## 2027-01-09, at 32c56df
No bug found.

### What I tried
- 400,000 generated cases against a separate model of README.md and NOTES.md, each whole and a byte
  at a time. They mixed strict and sloppy headers, pages built from a known answer, source code and
  stylesheets, with every format, mark and width, four tables and random limits. None differed.
- 2,039 real Python files against Python's pattern for coding comments, and 304 real pages against
  its HTML parser. None differed.
- 17 more hostile documents and headers of 2 to 6 MB, with the largest limit. Each took under 0.5 s.
- The demo, with empty and endless input, control codes in a label and an argument that isn't UTF-8.
- The gaps under Limits in README.md, and the open questions in NOTES.md.

### For the owner to decide
Each of these follows README.md or NOTES.md, but could garble a document. In 1 to 4, the document is
`<meta charset=utf8>`. The format is `:unknown` unless one is named.
1. **Should quotes hide a value that has lost its `;`?** `text/html name="a charset=koi8 b"` gives
   KOI8-R, as do `text/html; a=1 name="a charset=koi8 b"` and `text/html; name='a charset=koi8 b'`.
   The media type is open to this too, which Limits doesn't say:
   `text/html name="a, text/css; b"` is read as CSS, so nothing is chosen or reported.
2. **Should the looser reading look "anywhere", as its ticket says?** It doesn't look in
   `text/html; name="a charset=koi8 b"`, which gives UTF-8 with no conflict. That seems safer.
3. **Should a sloppy label be read after a `;` too?** `text/html charset=koi8 x` gives KOI8-R, but
   `text/html; charset=koi8 x` gives UTF-8, with `koi8 x` as an unknown label. So does
   `text/html; charset='koi8'`, with `'koi8'`. The ticket asks that these stay as they were.
4. **Should rule 12 cover all text and XML?** Served as `text/x-python`, `text/xsl` or
   `text/plain charset=bogus`, the document takes UTF-8 from its meta tag.
5. **Should a quoted page speak for what quotes it?** Each of these gives KOI8-R, with no warning:
   - `<atom:feed><![CDATA[<p><meta charset=koi8>]]>`, and the same in `<rss>` served as `text/html`
   - `<?xml version="1.0"?><html><script>"<meta charset=koi8>"</script><meta charset=utf8>`, where
     the real tag is reported as outranked
   - `<select><title><!-- </title><meta charset=koi8> -->`, where older browsers see a comment
6. **Should a page's tag be missed with no warning?** Each of these gives nothing, and neither
   `gave_up` nor `reached_limit` is set:
   - `Warning: x`, a line feed and `<html><meta charset=koi8>`, which is taken for source code
   - `<?xml version="1.0"?><head><meta charset=koi8>`
   - `<?xml version="1.0"?><html><?xml:namespace prefix=o /><meta charset=koi8>`
7. **Are four bytes enough for the zeros?** UTF-16LE with no mark that begins with two ideographic
   spaces gives UTF-16BE, with no conflict. It still does with `charset=utf-16` and a table in which
   that means UTF-16LE. `Привет` in UTF-16LE gives nothing.
8. **Should prose count as a coding comment?** `# Helpers for encoding: latin1 and more` gives
   Latin-1, and `# decoding: fast, -*- coding: koi8 -*-` gives only the unknown label `fast`. Python
   reads both that way.
9. **Where does an XML declaration end under `:html`?** NOTES.md says at the first `>` outside a
   quoted value, and also that markup is read as a browser reads it. The program follows the
   browser, so `<?xml version="1.0" x="> <meta charset=koi8>"?>` gives KOI8-R under `:html`.

### What's called proved
The order of the evidence and the list of conflicts are proved of two steps, but not of the answer
that's made from them. In a scratch copy, all 153 claims were still proved with the outside labels
reversed in `conclude`, and again with every conflict dropped when there's no declaration. The
committed program does neither, and its tests cover both.

## 2027-01-09, at df49ae8
One small bug. It needs rare markup, and changes `conflicts` and `gave_up`, but not the encoding.

### Bug: in UTF-16 or UTF-32, a commented tag can count, and a real one can be missed in silence
It shows when an end tag inside SVG differs from an open element's name only in letters that aren't
ASCII. Encode each of these as UTF-16 or UTF-32, with or without a mark, and read it as `:html`.

| Document | What the program did in UTF-16LE, with no mark |
|-|-|
| `<x-ü><svg><x-é></x-ü><![CDATA[><!--]]><meta charset=koi8>-->` | Reported the commented tag at byte 76 as outranked |
| `<x-ü><svg><x-é></x-ü><script>"<meta charset=koi8>"</script>` | Reported the script's tag at byte 60 as outranked |
| `<x-ü><svg><x-é></x-ü><![CDATA[><meta charset=koi8>` | Missed the tag, which HTML doesn't hide |

`gave_up` was false each time. The right answer to all three is no conflict, with `gave_up` true,
which is what the same text gives in UTF-8. `</x-ü>` closes none of SVG's elements, so NOTES.md has
the search give up at the CDATA or in the script. By HTML's rules, that end tag closes the SVG. So
the first answer also breaks SPEC.md's rule that a tag in a comment never counts, and the third
breaks rule 9. The first also shows in the demo, through `iconv -f UTF-8 -t UTF-16LE`.

### What I tried
- The package as a dependency, by `stet add`: both of README.md's examples, a release of the caller,
  200 tasks sharing a table, a copied `Finder`, and pushes after `finish`. All were right.
- 100,000 generated XML documents against Expat, with DTDs, processing instructions and CDATA, in
  UTF-8 and UTF-16. Also the XML declarations of 1,898 real files. None differed.
- 100,000 generated headers, each single and sound, against Node's `MIMEType`. None differed.
- 100,000 generated texts, in UTF-8 and again in a wide form. Three differed, all by the bug above.
- The openings of 69,270 real files of all kinds. None gave up, or gave a label that's no encoding.
- Python's table of aliases, and a small one with IANA's names.
- Ten more hostile inputs at two sizes, such as a huge winning label with many ties or conflicts,
  500,000 outside labels and a table of 260,000 rows. Each took linear time, and under a second.
  A stream of 2.2 GB, with the largest limit, was answered rightly in 40 s.

### For the owner to decide
These go on from the nine above. Each follows README.md or NOTES.md, but could garble a document.

10. **Should more declarations be impossible?** Only encodings that the table labels `UTF-16`,
    `UTF-32LE` and so on are. If the table has rows for them, ASCII text that declares
    `ISO-10646-UCS-2` or `IBM037` gets that encoding, with no warning. So does
    `<meta charset=utf16>` with Python's aliases, which spell it `utf_16`. With those, a UTF-8 mark
    also outranks `<meta charset=utf8>` as though they disagreed. Limits doesn't say that a table
    needs the standard labels.
11. **Should a sloppy charset count inside another parameter's unquoted value?**
    `text/html; profile=http://x/?charset=koi8` gives KOI8-R, above the page's own tag.
12. **Should a line ending spoil the media type?** `text/plain` followed by CR LF, as a caller might
    cut it from a response, sets no format, so a meta tag in that text governs.
13. **Should a template's own comments hide a tag?** Each of these gives KOI8-R, above a real tag
    that follows it: `<%-- <meta charset=koi8> --%>` and
    `<?php echo $a->b; /* <meta charset=koi8> */ ?>`.
14. **Should a line that's no comment in its own language count as one?** C's
    `#define FLAGS "-Dfile.encoding=koi8"` gives KOI8-R.
