fn labels_in(text: Str) -> Text { find_all(text, false).map(found => found.label).join(" ") }

test "the usual spellings of a coding comment are read" {
  text = each(
    "# -*- coding: koi8-r -*-\n",
    "#-*-coding:koi8-r-*-",
    "# vim: set fileencoding=koi8-r :",
    "# This file's encoding:\tkoi8-r",
    " \t# coding=koi8-r",
    "// coding: koi8-r",
    "/* coding: koi8-r*/",
    "-- coding: koi8-r",
    ";; -*- mode: lisp; coding: koi8-r; -*-",
    "% coding: koi8-r",
    "# coding style, coding: ?, coding: koi8-r",
  )
  expect labels_in(text) == "koi8-r"
}

test "a label has letters, digits, hyphens, underscores and dots" {
  label = each("utf_8", "ANSI_X3.4-1968", "azAZ09")
  expect labels_in("# coding: {label}{each("", " x", ";x", ":x", "/x", "-*-")}") == label
}

test "a comment begins after its line's indentation" {
  expect find_all("  # coding: a\r\n\t// coding: b", false).map(found => found.at) == [2, 16]
}

test "only the first two lines count, however they end" {
  end = each("\n", "\r\n", "\r")
  expect labels_in("#!/bin/sh{end}# coding: a{end}") == "a"
  expect labels_in("{end}# coding: a") == "a"
  expect labels_in("# coding: a{end}# coding: b{end}# coding: c") == "a b"
  expect labels_in("{end}{end}# coding: a") == ""
  expect labels_in("# coding:{end}a") == ""
}

test "code isn't a comment, and ends the search" {
  text = each(
    "coding: a",
    "open(name, encoding=a)",
    "x = 1  # coding: a",
    "x = '''\n# coding: a",
    "- coding: a",
    "/* */ coding=a",
    "/* */ x = `\n// coding: a",
  )
  expect labels_in(text) == ""
}

test "a label that may have been cut short doesn't count" {
  expect find_all("# coding: iso-8859-1", true).is_empty()
  expect find_all("# coding: iso-8859-1 ", true).map(found => found.label) == ["iso-8859-1"]
}
