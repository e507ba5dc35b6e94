# Notes

## Open questions about the spec
None.

## Rules that must always hold
1. A byte order mark decides the encoding, whatever the document says, and exactly its bytes are
   skipped.
2. A tag inside a markup comment or an attribute value never counts.
3. A settled answer never changes, and doesn't depend on how my bytes were split into chunks.
4. I have an answer by the time my limit is reached, and no byte past it is looked at.
5. I'm told of all the evidence that disagrees with the answer, and of none that agrees.
6. Half a declaration never counts: `iso-8859-15` cut off by the limit isn't `iso-8859-1`.
7. No document can crash or hang my program.
8. A document that isn't a page never takes its encoding from a meta tag.
9. Unless the answer says that it gave up, every meta tag of a page that's whole within the limit,
   and isn't hidden, has been weighed.
10. Nothing inside another parameter's quoted value ever gives the encoding or the media type,
    whether or not that parameter has its `;`.
11. If my table knows the header's charset, only a byte order mark or my own outside label can
    override it.
12. A document served as XML, CSS or text never takes its encoding from a meta tag, unless I name
    the format `:html`.
13. A header that gives a charset when it's read strictly, known or not, gives just that answer. The
    looser reading adds nothing to it.
14. The looser reading never changes which declarations are read, or the byte at which the answer
    settles.
15. A line ending after a header never changes the answer.
16. The same text, whole within the limit, has the same tags hidden and the same `gave_up` in UTF-8
    and in recognized UTF-16 or UTF-32.

## Other rules
- Outside labels rank below a byte order mark. The Content-Type's charsets come next, above the
  zeros, and are otherwise treated as outside labels are.
- An answer includes its conflicts. So the search goes on after a mark, and a page is read to its
  end or the limit. So is markup of an unknown format that turns out not to be a page.
- With no usable evidence, none is chosen, and the default is left to the caller.
- The zeros are judged on the first four bytes.
- Labels match without regard to ASCII case or surrounding whitespace. Any other spelling, such as
  `utf_8` or Emacs's `utf-8-unix`, has to be in the table. A table can't give a label two meanings.
- If a table lacks the label `UTF-8`, `UTF-16`, `UTF-16LE`, `UTF-16BE`, `UTF-32`, `UTF-32LE` or
  `UTF-32BE`, the first row whose name spells it has it, in every way. That spelling ignores ASCII
  case, `-` and `_`, and nothing else. A row's other labels aren't looked at, and no other is added.
- A mark or zeros name their encoding even if the table lacks it, as `UTF-8`, `UTF-16LE` and so on.
  A label that's spelled the same then agrees with them.
- The labels `UTF-16` and `UTF-32` take their byte order from the mark or the zeros, if those are of
  that width. Otherwise they mean what the table says.
- `FF FE 00 00` is UTF-32's mark. Zeros aren't looked for after a mark.
- Only the mark or the zeros decide how declarations are read, so none is found in EBCDIC, or in
  wide text that has neither.
- Nothing is settled before four bytes have arrived, unless the document ends.
- A document that's exactly as long as the limit is treated as cut off there.
- A meta tag or an XML declaration counts only if its `>` is within the limit. A coding comment
  needs a character after its label, or the document's end.
- Whitespace may come before an XML declaration, and its quotes and last `?` may be missing.
  Under `:html` it hides tags only up to its first `>`, as in a browser. In markup that's read as
  XML, it hides them up to the first `>` outside a quoted value, as a tag does.
- Markup is read as a browser with scripts turned off reads HTML, so a tag in a script, a style or a
  title doesn't count. In inline SVG and MathML those hold ordinary markup, and CDATA hides a tag.
- It's better to miss a tag than to count a hidden one. It's unclear which rules apply after HTML
  inside an SVG or MathML element, an end tag there that closes none of theirs, a `<frameset>`, or a
  `<col>` that comes anywhere after a `<template>`. From then on, the search gives up at a `<` inside
  a script, a style or the like, at a `>` inside CDATA, and at any `<plaintext>`. It never gives up
  in markup that's read as XML.
- In every layout, an end tag whose name isn't all ASCII closes no SVG or MathML element, so inside
  one it makes the rules unclear.
- A `<frameset>`, `<template>` or `<col>` counts for that rule even inside an SVG or MathML element,
  and the search gives up at a doubtful `<plaintext>` even if no `<` follows.
- Bytes that run out in what could still be such an element's end tag, as in `<title>a</ti`, don't
  make the search give up. So if it gives up under one limit, it does under every larger one.
- An unknown document that begins with an XML declaration keeps to XML's rules, even if it isn't
  well formed. There CDATA hides a tag, and a marker such as `<![endif]>` ends at its `>`.
- An unknown document's first start tag is found by the rules that the rest of it is read by. So
  with no XML declaration, CDATA or a DOCTYPE only hides tags up to its first `>`.
- A meta tag counts anywhere in a page. Its `content` needs `http-equiv="content-type"`, and ranks
  below its `charset`. Character references in a label aren't decoded.
- A coding comment begins its line with `#`, `//`, `/*`, `--`, `;` or `%`, and has `coding:` or
  `coding=` and then the label. Only a line's first label is read. The second line needs such a
  beginning of its own even inside a `/*` comment, so ` * coding: x` doesn't count there.
- In wide text, each code unit of a label that isn't ASCII is reported as U+FFFD.
- `:text` has no declarations, and settles at the fourth byte, even if that only ends a mark.
- A stylesheet's one declaration is exactly `@charset "`, a label up to the next `"`, and at once
  `;`. It begins the document, after any mark, and counts only if its `;` is within the limit. The
  label can hold anything but a `"`, has no escapes, and is reported even if it's empty.
- A stylesheet settles at the character that completes its rule or rules it out. An unknown document
  is one if its very first character after any mark is `@`.
- A Content-Type is a media type, and then parameters, each after a `;`, as `name=value`. Blanks
  around those three are ignored, unless they're inside quotes. A blank is a space, a tab, CR or LF,
  and other whitespace is kept. A parameter with no `=` is ignored. Media types and names match in
  any ASCII case.
- Outside a quoted value, a `"` opens one wherever it follows an `=`, with only blanks between. It
  runs to the closing quote, and a backslash in it escapes the next character. A quote that's never
  closed hides the rest and gives no value, but what came before it still counts. Anywhere else, a
  quote or a backslash is an ordinary character, and so is a single quote.
- A quoted value is a label only if its `=` is the charset's own. A label with no quotes, strict or
  sloppy, stops before one, so `;charset=koi8 name="a"` gives `koi8 name=`. The strict reading drops
  what follows a parameter's quoted value, up to the next `;` or `,` that's outside one.
- A quote that one header leaves open runs on into any that's joined to it. A line ending between
  them is then inside the value, and is kept.
- A comma outside a quoted value begins another header. A header is sound if its media type is two
  names joined by `/`, each of one or more ASCII letters, digits or `!#$&^_.+-`. The last sound one
  gives the media type, and headers that are unsound or have another are ignored.
- Each `charset` that isn't empty is evidence. A later header's come first, and within a header they
  keep their order.
- That's the strict reading. If it gives no charset, a looser one looks for a sloppy charset: the
  word `charset`, in any ASCII case, and then `=`, with any blanks on either side of it.
  The word counts only at the very start, or directly after a blank, a `;`, a `,`, a `:` or a quoted
  value's closing quote.
- A sloppy label that begins with `"` is read as a quoted value, even past a `;` or a `,`. If that's
  never closed, it gives nothing and ends the search. Any other runs up to a blank, a `;`, a `,`, a
  quoted value or the end. Only the first that isn't empty is evidence, even if the table lacks it.
- The looser reading searches the headers from first to last, including unsound ones. It passes over
  sound ones that have another media type, and over every quoted value, closed or not. But one that
  directly follows the word and its `=` is the charset's own, so `text/html; x charset="koi8"` gives
  `koi8`.
- The media type sets the format only if that's `:unknown`. The charset counts whatever the format.
- The demo joins repeated `--content-type` arguments with commas, as repeated headers are joined.
