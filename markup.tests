// Each sample marks the meta tags that should count with the attribute `yes`.
fn attributes_in(text: Str, dialect: Dialect) -> List<Text> {
  meta_tags(text, dialect).tags.map(tag => tag.attributes.utf8_lossy())
}

test "a meta tag is found in either case, and only once it's closed" {
  expect attributes_in("a < b <META a><meta/b><metal c><meta d='>", each(Dialect.all))
    == [" a>", "/b>"]
}

test "comments and attribute values hide a tag" {
  hidden = each(
    "<!-- <meta no> -->",
    "<!-- > -- > -> <meta no> --->",
    "<!--!> <meta no> -->",
    `<a title="<meta no>">`,
    `<a title="> <meta no>">`,
    `<a b='"' c = '> <meta no>'>`,
    `<a title=<meta no>`,
    `</a title="> <meta no>">`,
    `<a title="<!--">`,
    `<!-- <a title=" -->`,
    `<a don't>`,
  )
  expect attributes_in("{hidden}<meta yes>", each(Dialect.all)) == [" yes>"]
}

test "an end tag's name isn't read as an attribute" {
  hidden = each(`</a=b/c="> <meta no>">`, `</a ="><!-- "> <meta no> -->`, `</a=">`)
  expect attributes_in("{hidden}<meta yes>", each(Dialect.all)) == [" yes>"]
}

test "what's never closed hides all that follows" {
  expect attributes_in(each("<!--", `<a b="`, "<a b='") + " > <meta no>", each(Dialect.all)) == []
  expect attributes_in(
    each("<![CDATA[ >", "<![if ", "<?php >", "<!DOCTYPE a '>") + "<meta no>",
    :xml,
  ) == []
  expect attributes_in("<!DOCTYPE a", :xml) == []
  expect attributes_in(each("<script>", "<title>", "<plaintext>") + "<meta no>", :html) == []
}

test "HTML's own ways to hide a tag, and to stop hiding" {
  hidden = each(
    "<!-->",
    "<!--->",
    "<!-- <meta no> --!>",
    "<!DOCTYPE <meta no>",
    "<?php <meta no>",
    "<![CDATA[ <meta no>",
    "<title><meta no></titles><meta no></TITLE>",
    `<style>a<b c="</style>`,
    `<script>write("<meta no>")</script >`,
    "<script><!-- <meta no> </script>",
    "<script><!-- <script></script><meta no> --></script>",
    "<script><!-- --> <script></script>",
  )
  expect attributes_in("{hidden}<meta yes>", :html) == [" yes>"]
}

test "XML's own ways to hide a tag, and to stop hiding" {
  hidden = each(
    "<!--> <meta no> --!> <meta no> -->",
    "<![CDATA[ <p><meta no> ]]>",
    "<![if <meta no>",
    "<?php > <meta no> ?>",
    `<!DOCTYPE a [ <!-- it's > <meta no> --> <!ENTITY b "<p><meta no>"> ]>`,
    `<é title="> <meta no>">`,
    "<script/>",
    "<title><!-- </title><meta no> --></title>",
  )
  expect attributes_in("{hidden}<meta yes>", :xml) == [" yes>"]
}
