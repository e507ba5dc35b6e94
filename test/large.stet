// Gives the package hostile documents, a byte at a time and with a limit far above the default.
// Then it does the same with headers. Anything that took quadratic time would run for hours.

import prescan { Aliases, Finder, Format, Options }

const document_size = 4_000_000

// Each document is an opening, a filler that's repeated, and an ending. It declares KOI8-R.
const documents: List<(Format, Text, Text, Text)> = [
  (:unknown, "", " ", "<meta charset=koi8>"),
  (:html, "", "<", "<meta charset=koi8>"),
  (:html, "", "<!-- -->", "<meta charset=koi8>"),
  (:html, "<!--", "->", "--><meta charset=koi8>"),
  (:html, "<script>", "<!--<script></scrip", "--></script><meta charset=koi8>"),
  (:html, "<title>", "</titl", "</title><meta charset=koi8>"),
  (:html, "<svg>", "<g>", "</svg><meta charset=koi8>"),
  (:html, "<svg>", "<g><g></g>", "</a><meta charset=koi8>"),
  (:html, "<svg></a>", "<![CDATA[]]><xmp></xmp>", "<meta charset=koi8>"),
  (:html, "<template>", "<svg><p>", "<col><meta charset=koi8>"),
  (:html, "<frameset>", "<title>a</title>", "<meta charset=koi8>"),
  (:html, "<meta charset=koi8><frameset><title>", "</titl", ""),
  (:html, "</a", "='", "><meta charset=koi8>"),
  (:html, "<meta ", "a='' ", "charset=koi8>"),
  (:html, "<meta http-equiv=content-type content='", "charset ", "=koi8'>"),
  (:html, "", "<meta charset=x>", "<meta charset=koi8>"),
  (:unknown, "<?xml ?>", "<![CDATA[]]><!a[", "<html><meta charset=koi8>"),
  (:unknown, "", "<?xml a='>'>", "<html><meta charset=koi8>"),
  (:unknown, "", "<!-- <rss> --></rss>", "<meta charset=koi8>"),
  (:xml, "<?xml ", "a ", "encoding='koi8'?>"),
  (:source, "#", "coding: - ", "coding: koi8"),
  (:source, "", "/**/ ", "\n# coding: koi8"),
  (:unknown, `@charset "`, " ", `koi8";`),
]

// Each header is built in the same way, and names KOI8-R.
const headers: List<(Text, Text, Text)> = [
  ("", ",", "a/b;charset=koi8"),
  ("", "a/b;charset=x,", "a/b;charset=koi8"),
  ("a/b", ";charset=x", ";charset=koi8"),
  ("a/b", ";", "charset=koi8"),
  ("a/", "b", ";charset=koi8"),
  ("a/b;charset=\"", `\ `, `koi8"`),
  ("a/b;charset=koi8;name=\"", `;a=\"`, ""),
  ("", ",", "charset=koi8"),
  ("", "c/d;charset=x,", "a/b,charset=koi8"),
  ("a/", "b", ",charset=koi8"),
  ("a/b", ";", "x charset=koi8"),
  ("", "charset ", "=koi8"),
  ("", "charset=;", "charset=koi8"),
  ("", `charset=""`, "charset=koi8"),
  ("charset", " ", "charset=koi8"),
  ("charset=", " ", "koi8"),
  ("charset=\"", `\ `, `koi8"`),
  ("a/b", `;a="charset=x"`, "charset=koi8"),
  ("a/b", ` a="; charset=x,"`, " charset=koi8"),
  ("a/b;a", `=""`, ";charset=koi8"),
  ("a/b;charset=koi8", `;charset=x="y"`, ""),
  ("", "=", " charset=koi8"),
  ("", ` "`, " charset=koi8"),
  ("a=", "\r\n", `"" charset=koi8`),
]

fn main() -> u8 {
  aliases = Aliases([("KOI8-R", ["koi8"])])
  for (format, opening, filler, ending) in documents {
    document = opening + filler.repeat(document_size / filler.size) + ending
    started = Clock.monotonic()
    var finder = Finder(aliases, Options { format, limit: 2 * document_size })
    for chunk in document.bytes.chunks(1) { _ = finder.push(chunk) }
    finding = finder.finish()
    Console.print("{opening}{filler}…: {Clock.monotonic() - started}")
    if finding.encoding() != "KOI8-R" { return 1 }
  }

  for (opening, filler, ending) in headers {
    content_type = opening + filler.repeat(document_size / filler.size) + ending
    started = Clock.monotonic()
    var finder = Finder(aliases, Options { content_type })
    for _ in 1..prescan.default_limit { _ = finder.push(" ") }
    finding = finder.finish()
    Console.print("{opening}{filler}…: {Clock.monotonic() - started}")
    if finding.encoding() != "KOI8-R" { return 1 }
  }

  0
}
