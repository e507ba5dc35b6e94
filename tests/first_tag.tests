// With the format `:unknown`, a document's first start tag says whether it's a page.

import ./helpers { placed_answer }

const prolog = `<?xml version="1.0"?>`

test "a stylesheet doesn't take the encoding of the page that it writes" {
  stylesheet = `<xsl:stylesheet version="1.0"><xsl:template match="/">`
    + `<html><meta charset="koi8"/></html></xsl:template></xsl:stylesheet>`
  expect placed_answer(:unknown, prolog + stylesheet) == "none"
  expect placed_answer(:unknown, stylesheet) == "none"
  expect placed_answer(:unknown, `<?xml version="1.0" encoding="utf8"?>` + stylesheet)
    == "0: UTF-8 by xml_declaration"
}

test "a feed doesn't take the encoding of the page that it quotes" {
  feed = "<rss><item><![CDATA[<p>Hi</p><meta charset=koi8>]]></item></rss>"
  expect placed_answer(:html, feed) == "29: KOI8-R by meta_tag"
  expect placed_answer(:unknown, each("", "<!-- <html> -->") + feed) == "none"
}

test "only the first start tag that isn't hidden decides" {
  page = `<!DOCTYPE html><!-- <rss> --><HTML><meta charset="koi8"/>`
  expect placed_answer(:unknown, prolog + page) == "56: KOI8-R by meta_tag"
  expect placed_answer(:unknown, "<head><rss><meta charset=koi8>") == "11: KOI8-R by meta_tag"
  expect placed_answer(:unknown, prolog + `<book><html><meta charset="koi8"/>`) == "none"
}
