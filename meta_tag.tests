fn labels_in(text: Str) -> List<Text> {
  find_all(text, :html).declarations.map(found => found.label)
}

test "the usual spellings of a meta tag are read" {
  text = each(
    `<meta charset="koi8">`,
    `<META CHARSET=koi8>`,
    `<meta/charset = 'koi8'/>`,
    `<meta name="x"charset="koi8" charset="utf8">`,
    `<meta http-equiv="Content-Type" content="text/html; charset=koi8">`,
    `<meta content='text/html;Charset = "koi8"' http-equiv=content-type>`,
    `<meta http-equiv=content-type content="charset charset=koi8; x=y">`,
    `<meta http-equiv=Content-Type content=text/html; charset=koi8>`,
  )
  expect labels_in(text) == ["koi8"]
}

test "a mention of a charset isn't a declaration" {
  text = each(
    `<meta name="description" content="how to write charset=koi8">`,
    `<meta http-equiv="refresh" content="0; url=/?charset=koi8">`,
    `<meta http-equiv="content-type" content="text/html">`,
    `<meta http-equiv="content-type" content="charset=">`,
    `<meta http-equiv="content-type" content="charset='koi8">`,
    `<meta name="<meta charset=koi8>">`,
    `<meta data-charset="koi8">`,
    `<script charset="koi8"></script>`,
    `<meta charset="koi8"`,
  )
  expect labels_in(text) == []
}

test "every declaration is found, and a tag's charset comes before its content" {
  expect labels_in("<meta http-equiv=content-type content='charset=b' charset=a><meta charset=c>")
    == ["a", "b", "c"]
}
