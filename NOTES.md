# Notes

## Rules that must always hold
1. A byte order mark decides the encoding, whatever the document says, and exactly its bytes are
   skipped.
2. I'm told of all the evidence that disagrees with the answer, and of none that agrees.
3. A settled answer never changes, and doesn't depend on how my bytes were split into chunks.
4. I have an answer by the time my limit is reached, and no byte past it is looked at.
5. Half a declaration never counts: `iso-8859-15` cut off by the limit isn't `iso-8859-1`.
6. No document can crash or hang my program.
7. A tag inside a markup comment or an attribute value never counts.
8. A document that isn't a page never takes its encoding from a meta tag. One that's served as XML,
   CSS or text isn't a page, unless I name the format `:html`.
9. Unless the answer says that it gave up, every meta tag of a page that's whole within the limit,
   and isn't hidden, has been weighed.
10. The same text, whole within the limit, has the same tags hidden and the same `gave_up` in UTF-8
    and in recognized UTF-16 or UTF-32.
11. If my table knows the header's charset, only a byte order mark or my own outside label can
    override it.
12. Nothing inside another parameter's quoted value ever gives the encoding or the media type,
    whether or not that parameter has its `;`.
13. The looser reading of a header can only add a charset where the strict one gives none, known or
    not. It never changes which declarations are read, or the byte at which the answer settles.
14. A line ending after a header never changes the answer, with one exception. A quote that one
    header leaves open runs on into any that's joined to it, so a line ending between them is inside
    the value, and is kept.

## Other rules
These are the ones that neither SPEC.md nor README.md gives.

### Labels
- Labels match without regard to ASCII case or surrounding whitespace. Any other spelling, such as
  `utf_8` or Emacs's `utf-8-unix`, has to be in the table. A table can't give a label two meanings.
- A mark or zeros name their encoding even if the table lacks it, as `UTF-8`, `UTF-16LE` and so on.
  A label that's spelled the same then agrees with them.
- Wherever they're given, the labels `UTF-16` and `UTF-32` take their byte order from the mark or
  the zeros, if those are of that width. Otherwise they mean what the table says.

### Marks and wide text
- `FF FE 00 00` is UTF-32's mark. Zeros aren't looked for after a mark.
- Only the mark or the zeros decide how declarations are read, so none is found in EBCDIC, or in
  wide text that has neither.
- In wide text, each code unit of a label that isn't ASCII is reported as U+FFFD.

### Settling and the limit
- An answer includes its conflicts. So the search goes on after a mark, and a page is read to its
  end or the limit. So is markup of an unknown format that turns out not to be a page.
- Nothing is settled before four bytes have arrived, unless the document ends. A mark's bytes count
  among those.
- A document that's exactly as long as the limit is treated as cut off there.
- A meta tag or an XML declaration counts only if its `>` is within the limit, and an `@charset`
  rule only if its `;` is. A coding comment needs a character after its label, or the document's
  end.

### Markup
- Markup is read as a browser with scripts turned off reads HTML, so a tag in a script, a style or a
  title doesn't count. In inline SVG and MathML those hold ordinary markup, and CDATA hides a tag.
- In markup that's read as XML, CDATA hides a tag, and a marker such as `<![endif]>` ends at its
  `>`.
- Whitespace may come before an XML declaration, and its quotes and last `?` may be missing.
  Under `:html` it hides tags only up to its first `>`, as in a browser. In markup that's read as
  XML, it hides them up to the first `>` outside a quoted value, as a tag does.
- An unknown document's first start tag is found by the rules that the rest of it is read by. So
  with no XML declaration, CDATA or a DOCTYPE only hides tags up to its first `>`.
- A meta tag counts anywhere in a page. Its `content` needs `http-equiv="content-type"`, and ranks
  below its `charset`. Character references in a label aren't decoded.

### Giving up
It's better to miss a tag than to count a hidden one, so the search for meta tags gives up where
unclear rules would matter. It never does in markup that's read as XML.
- The rules are unclear for good after any of these:
  - HTML inside an SVG or MathML element.
  - An end tag there that closes none of theirs. One whose name isn't all ASCII never closes any.
  - A `<frameset>`, or a `<col>` that comes anywhere after a `<template>`. These three tags count
    even inside SVG or MathML.
- From then on, the search gives up at a `<` inside a script, a style or the like, at a `>` inside
  CDATA, and at any `<plaintext>`, even one that no `<` follows. But it doesn't if the bytes run out
  in what could still be the element's end tag, as in `<title>a</ti`. So if it gives up under one
  limit, it does under every larger one.

### Coding comments and stylesheets
- A coding comment begins its line with `#`, `//`, `/*`, `--`, `;` or `%`, and has `coding:` or
  `coding=` and then the label. Only a line's first label is read. The second line needs such a
  beginning of its own even inside a `/*` comment, so ` * coding: x` doesn't count there.
- An `@charset` rule's label runs up to the next `"`. It can hold anything else, has no escapes, and
  is reported even if it's empty.

### Reading a header strictly
- A Content-Type is a media type, and then parameters, each after a `;`, as `name=value`. Blanks
  around those three are ignored, unless they're inside quotes. A blank is a space, a tab, CR or LF,
  and other whitespace is kept. A parameter with no `=` is ignored. Media types and names match in
  any ASCII case.
- Outside a quoted value, a `"` opens one wherever it follows an `=`, with only blanks between. It
  runs to the closing quote, and a backslash in it escapes the next character. A quote that's never
  closed hides the rest and gives no value, but what came before it still counts. Anywhere else, a
  quote or a backslash is an ordinary character.
- A comma outside a quoted value begins another header. A header is sound if its media type is two
  names joined by `/`, each of one or more ASCII letters, digits or `!#$&^_.+-`. The last sound one
  gives the media type, and unsound ones are ignored.
- Each `charset` that isn't empty is evidence, whatever the format. Within a header they keep their
  order.
- A quoted value is a label only if its `=` is the charset's own. A label with no quotes stops
  before one, so `;charset=koi8 name="a"` gives `koi8 name=`. What follows a parameter's quoted
  value is dropped, up to the next `;` or `,` that's outside one.

### Reading a header loosely
- The headers are searched from first to last, including unsound ones. The word `charset` may be in
  any ASCII case, and its `=` may have blanks on either side.
- Every quoted value is passed over, closed or not. But one that directly follows the word and its
  `=` is the charset's own, so `text/html; x charset="koi8"` gives `koi8`.
- A label that begins with `"` is read as a quoted value, even past a `;` or a `,`. If that's never
  closed, it gives nothing and ends the search. Any other runs up to a blank, a `;`, a `,`, a quoted
  value or the end. An empty one is passed over.

### The demo
- It joins repeated `--content-type` arguments with commas, as repeated headers are joined.
