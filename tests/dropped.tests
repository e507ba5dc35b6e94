// In a frameset, or among a template's columns, a browser drops most tags. A title or a script that
// it drops holds markup and not plain text.

import ./helpers { placed_answer }

test "a title that's dropped doesn't expose a tag in a comment or an attribute value" {
  page = each(
    "<frameset><title><!-- </title><meta charset=koi8> -->",
    `<frameset><title><a b="</title><meta charset=koi8>">`,
    "<template><col><title><!-- </title><meta charset=koi8> -->",
  )
  expect placed_answer(:html, page) == "none; gave up"
}

test "the search goes on while it can't matter what's dropped" {
  expect placed_answer(:html, "<frameset><title>a</title><meta charset=koi8>")
    == "26: KOI8-R by meta_tag"
  expect placed_answer(:html, "<table><col></table><script>a<b</script><meta charset=koi8>")
    == "40: KOI8-R by meta_tag"
}

test "a tag before a frameset still counts" {
  page = "<meta charset=koi8><frameset><noframes><p>Hi</p></noframes></frameset>"
  expect placed_answer(:xml, page) == "none"
  expect placed_answer(:html, page) == "0: KOI8-R by meta_tag; gave up"
}
