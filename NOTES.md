# Notes

## Open questions about the spec
- **Where do outside labels rank?** The spec only puts a byte order mark above a declaration. We
  follow HTML and RFC 7303: the mark, then outside labels, then the spacing of zeros, then
  declarations.
- **Is the answer settled as soon as the encoding is?** We take the answer to include its conflicts.
  So the search goes on after a byte order mark, and a web page is read to its end or the limit.
- **What if nothing names a usable encoding?** We choose none, and leave the default to the caller.

## Rules that must always hold
1. A byte order mark decides the encoding, whatever the document says, and exactly its bytes are
   skipped.
2. A tag inside a markup comment or an attribute value never counts.
3. A settled answer never changes, and doesn't depend on how my bytes were split into chunks.
4. I have an answer by the time my limit is reached, and no byte past it is looked at.
5. I'm told of all the evidence that disagrees with the answer, and of none that agrees.
6. Half a declaration never counts: `iso-8859-15` cut off by the limit isn't `iso-8859-1`.
7. No document can crash or hang my program.
