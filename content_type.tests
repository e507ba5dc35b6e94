// Puts the media type and then the charsets on one line.
fn reading(header: Str) -> Text {
  ContentType { media_type, charsets } = parse(header)
  ([media_type else "none"] + charsets).join("|")
}

test "case is ignored in media types and names, and so are spaces and tabs" {
  expect reading(" \tText/HTML\t ; \tCharSet\t = \tKoi8 R\t ") == "text/html|Koi8 R"
  expect reading(`a/b;charset= " x " `) == "a/b| x "
  expect reading("a/b;\ncharset=x;charset=\ny") == "a/b|\ny"
}

test "only a charset with a value counts" {
  parameter = each("", "charset", "charset=", "charset= ", `charset=""`, "=x", "xcharset=x")
  expect reading("a/b;{parameter};charset=y") == "a/b|y"
}

test "a quoted value loses its quotes and escapes, and whatever follows it" {
  expect reading(`a/b;charset="k\o\"i\\8\м"x"y;charset=z`) == `a/b|ko"i\8м|z`
  expect reading(`a/b;charset="x;y,c/d"`) == "a/b|x;y,c/d"
}

test "a quote that's never closed hides the rest, and gives no value" {
  rest = each("", "y", `y\`, `y\"`, "y;charset=z,c/d")
  expect reading("a/b;charset=x;{each("charset", "name")}=\"{rest}") == "a/b|x"
}

test "a quote or a backslash anywhere else is an ordinary character" {
  expect reading(`a/b;charset=x\"y;charset='z'`) == `a/b|x\"y|'z'`
  expect reading(`a/b;"name;charset=x;a=b="c;charset=y`) == "a/b|x|y"
  expect reading(`a="b,c/d`) == "c/d"
}

test "a sound media type is two names joined by a slash" {
  expect reading("azAZ09!#$&^_.+-/+") == "azaz09!#$&^_.+-/+"
  unsound = each("", "a", "a/", "/b", "a/b/c", "a /b", "*/*", "a/é", "a/b\n", `"a/b"`)
  expect reading("{unsound};charset=x") == "none"
  expect reading("c/d;charset=y,{unsound};charset=x") == "c/d|y"
}

test "a later header's charsets come first, and another media type's are ignored" {
  expect reading("a/b;charset=1;charset=2, c/d;charset=3, A/B;charset=4;charset=5, a/b,")
    == "a/b|4|5|1|2"
}

test "a quoted value hides its commas even in a header that's ignored" {
  expect reading(`a/b, ;name="x, c/d;charset=y"`) == "a/b"
}
