// Answers that README.md warns of under Limits. If one changes, so should the warning.

import prescan { Aliases, Options }
import ./helpers { answer }

test "only UTF-16 and UTF-32 are impossible in one-byte text" {
  name = each("UCS-2", "IBM037")
  expect prescan.find("<meta charset={name}>", Aliases([(name, [])])).encoding() == name
}

test "a template's own comment hides no tag" {
  expect answer("<%-- <meta charset=koi8> --%>") == "KOI8-R by meta_tag"
}

test "prose or a #define line can pass for a coding comment" {
  line = each("# Helpers for encoding: koi8 and more", `#define FLAGS "-Dfile.encoding=koi8"`)
  expect answer(line) == "KOI8-R by coding_comment"
}

test "an unknown page that begins with text is read as source code" {
  expect answer("Warning: x\n<html><meta charset=koi8>") == "none"
}

test "single quotes in a header hide nothing" {
  expect answer("", Options { content_type: "text/html; name='a charset=koi8 b'" })
    == "KOI8-R by content_type"
}
