// Puts the media type and then the charsets on one line.
fn reading(header: Str) -> Text {
  ContentType { media_type, charsets } = parse(header)
  ([media_type else "none"] + charsets).join("|")
}

test "case is ignored in media types and names, and so are spaces and tabs" {
  expect reading(" \tText/HTML\t ; \tCharSet\t = \tKoi8 R\t ") == "text/html|Koi8 R"
  expect reading(`a/b;charset= " x " `) == "a/b| x "
  expect reading("a/b;\u{c}charset=x;charset=\u{c}y") == "a/b|\u{c}y"
}

test "CR and LF are ignored as spaces are, and kept inside quotes" {
  expect reading("\r\na/b\r\n;\r\ncharset\r\n=\r\nx\r\n;charset=\r\n\"\ry\n\"") == "a/b|x|\ry\n"
  expect reading("charset\r\n=\r\nx") == "none|x"
}

test "only a charset with a value counts" {
  parameter = each("", "charset", "charset=", "charset= ", `charset=""`, "=x", "xcharset=x")
  expect reading("a/b;{parameter};charset=y") == "a/b|y"
}

test "a quoted value loses its quotes and escapes, and whatever follows it" {
  expect reading(`a/b;charset="k\o\"i\\8\м"x"y;charset=z`) == `a/b|ko"i\8м|z`
  expect reading(`a/b;charset="x;y,c/d"`) == "a/b|x;y,c/d"
}

test "a quote that's never closed hides the rest, and gives no value" {
  rest = each("", "y", `y\`, `y\"`, "y;charset=z,c/d")
  expect reading("a/b;charset=x;{each("charset", "name")}=\"{rest}") == "a/b|x"
}

test "a quote or a backslash anywhere else is an ordinary character" {
  expect reading(`a/b;charset=x\"y;charset='z'`) == `a/b|x\"y|'z'`
  expect reading(`a/b;"name;charset=x;a=b"c;charset=y`) == "a/b|x|y"
  expect reading(each(`a"b,c/d`, `a='b,c/d`, `a=\"b,c/d`, `a=""",c/d`, "a=\u{c}\"b,c/d")) == "c/d"
}

test "a sound media type is two names joined by a slash" {
  expect reading("azAZ09!#$&^_.+-/+") == "azaz09!#$&^_.+-/+"
  unsound = each("", "a", "a/", "/b", "a/b/c", "a /b", "*/*", "a/é", "a/b\u{c}", `"a/b"`)
  expect parse_strictly("{unsound};charset=x") == ContentType { media_type: none, charsets: [] }
  expect reading("{unsound};charset=x") == "none|x"
  expect reading("c/d;charset=y,{unsound};charset=x") == "c/d|y"
}

test "a later header's charsets come first, and another media type's are ignored" {
  expect reading("a/b;charset=1;charset=2, c/d;charset=3, A/B;charset=4;charset=5, a/b,")
    == "a/b|4|5|1|2"
}

test "a quoted value hides its commas even in a header that's ignored" {
  expect reading(`a/b, ;name="x, c/d;charset=y"`) == "a/b"
}

test "a sloppy charset is a word of its own" {
  before = each("", " ", "\t", "\r", "\n", ";", ",", ":", `a="b"`, `charset=""`)
  expect reading("{before}charSET\t =\t x") == "none|x"
  joined = each("a", "Z", "0", "-", "_", ".", "/", "?", "=", "\u{c}", "é", `"`, `a="b""`, "a='b'")
  expect reading("{joined}charset=x") == "none"
  expect reading("charset{each("", "s=x", "\u{c}=x", " x", ";=x", ",=x")}") == "none"
}

test "a sloppy label with no quotes ends at a space, a tab, CR, LF, a semicolon or a comma" {
  expect reading("charset=x{each("", " y", "\ty", "\ry", "\ny", ";y", ",y")}") == "none|x"
  expect reading("charset='x\"\u{c}=м") == "none|'x\"\u{c}=м"
  expect reading("charset= charset=x") == "none|charset=x"
}

test "a sloppy label in quotes runs to the closing one, or else ends the search" {
  expect reading(`charset=" x\";y,z"w`) == `none| x";y,z`
  expect reading(`charset="` + each("", `x\"`, "x charset=y", "x, charset=y")) == "none"
}

test "only the first sloppy label that isn't empty is taken" {
  empty = each("charset=;", "charset= ,", `charset=""`, `a/b;charset="" `)
  expect parse("{empty}charset=x charset=y, charset=z").charsets == ["x"]
}

test "a sound header with another media type isn't searched" {
  expect reading(`c/d;e charset=x, c/d;e=f charset="y", A/B;e charset=z, a/b`) == "a/b|z"
  expect reading("c/d;charset=x, c/d charset=y, a/b") == "a/b|y"
}

test "another parameter's quoted value isn't searched, but what's around it is" {
  start = each("a/b", "a/b, unsound", "a/b,")
  quoted = each("charset=x", "a charset=x b", `\"; charset=x`, `a, charset=\"x\"`)
  expect reading("{start};name = \"{quoted}\"") == "a/b"
  expect reading("{start};name = \"{quoted}") == "a/b"
  expect reading("{start};name = \"{quoted}\"charset=y") == "a/b|y"
  expect reading("{start};e charset=y;name = \"{quoted}") == "a/b|y"
}

test "a quoted value that directly follows the word is the charset's own" {
  expect reading(`a/b;e charset="x"`) == "a/b|x"
  expect reading(`a/b;charset e="x"`) == "a/b"
}

test "a sloppy label's stray quote doesn't take in another parameter's quoted value" {
  expect reading(`a/b charset="x;name="y"`) == "none|x;name="
}

test "a quote opens a value after any equals sign" {
  expect reading(`a/b;charset=x;a=b="c;charset=y`) == "a/b|x"
  expect reading(`a="b,c/d`) == "none"
  expect reading(`c/d;e charset=x, c/d;e=f charset="y, A/B;e charset=z, a/b`) == "c/d|x"
  expect reading(`a/b name="e charset=x f"`) == "none"
  expect reading(`a/b;e=f name="g charset=x h"`) == "a/b"
}

test "a label with no quotes stops before a quoted value, closed or not" {
  value = each("", " ", "\r\n") + each(`"y" z`, `"y`)
  expect reading("a/b;charset=x={value}") == "a/b|x="
  expect reading("a/b;charset=={value}") == "a/b|="
  expect reading("charset=x={value}") == "none|x="
}
