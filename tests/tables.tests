// Tables that lack the standard labels of Unicode's forms, such as "UTF-16".

import prescan { Aliases, Finding }
import ./helpers { Writing, find_both_ways, summary }

fn with_python_names(document: [u8]) -> Finding {
  aliases = Aliases([
    ("utf_8_sig", []),
    ("utf_8", ["utf8"]),
    ("utf_16", ["utf16"]),
    ("utf_16_le", []),
    ("utf_16_be", []),
    ("koi8_r", ["koi8"]),
  ])
  find_both_ways(document, aliases)
}

test "one-byte text can't be in an encoding whose name spells UTF-16" {
  finding = with_python_names("<meta charset=utf16><meta charset=koi8>")
  expect summary(finding) == "koi8_r by meta_tag; meta_tag utf16 impossible"
  expect finding.chosen?.offset == 20 and finding.conflicts[0].evidence.offset == 0
}

test "a mark names the encoding whose name spells its label" {
  finding = with_python_names("\u{feff}<meta charset=utf8>")
  expect summary(finding) == "utf_8 by byte_order_mark" and finding.skip == 3
}

test "so do the zeros, which give that UTF-16 its byte order" {
  expect summary(with_python_names(Writing.big16.encode("<meta charset=utf16>")))
    == "utf_16_be by zero_spacing"
}

test "a document can use such a label, but no other that the table lacks" {
  expect summary(with_python_names("<meta charset=UTF-8>")) == "utf_8 by meta_tag"
  expect summary(with_python_names("<meta charset=koi8-r>"))
    == "none; meta_tag koi8-r unknown_label"
}
