// Says which encoding governs the document on standard input, and reads no more of it than it has
// to. --content-type=VALUE gives its Content-Type. Any other arguments are outside labels, most
// trusted first.

import io
import prescan { Aliases, Evidence, Finder, Finding, Options }
import printf

// A real program lists the encodings that it can decode, under the names that its decoder uses.
fn known_encodings() -> Aliases {
  Aliases([
    ("UTF-8", ["utf8"]),
    ("UTF-16LE", ["utf-16"]),
    ("UTF-16BE", []),
    ("windows-1252", ["cp1252", "iso-8859-1", "latin1", "latin-1", "us-ascii"]),
    ("KOI8-R", ["koi8"]),
    ("Shift_JIS", ["sjis", "shift-jis"]),
  ])
}

fn options_from_arguments() -> Options {
  var outside_labels = List<Text>(), headers = List<Text>()
  for argument in Env.args() {
    if argument.strip_prefix("--content-type=") is some(header) {
      headers.push(header)
    } else {
      outside_labels.push(copy Str(argument))
    }
  }

  Options { outside_labels, content_type: headers.join(", ") }
}

fn examine_input(options: Options) -> Finding {
  var finder = Finder(known_encodings(), options)
  while io.read_stdin_chunk() is some(chunk) {
    if finder.push(chunk) is :settled(finding) { return finding }
  }

  finder.finish()
}

fn describe(evidence: Evidence) -> Text {
  place: Text = if evidence.offset is some(offset) { " at byte {offset}" } else { "" }

  // The label came from the document, so it could hold a terminal's control codes.
  "{evidence.source.name}{place} says \"{printf.replace_control_chars(evidence.label)}\""
}

fn main() {
  finding = examine_input(options_from_arguments())
  Console.print("encoding: {finding.encoding() else "not declared"}")
  if finding.chosen is some(chosen) { Console.print("because: {describe(chosen)}") }
  Console.print("skip: {finding.skip}")
  for conflict in finding.conflicts {
    Console.print("conflict: {describe(conflict.evidence)} ({conflict.reason.name})")
  }

  if finding.reached_limit { Console.print("stopped after {prescan.default_limit} bytes") }
  if finding.gave_up {
    Console.print("gave up on unclear markup, so a meta tag may have been missed")
  }
}
