// Follows a page into and out of inline SVG and MathML, where markup is read by other rules.
// It keeps no tree of the HTML around them, so where that would matter it becomes unsure for good.
// It does the same where a browser may have begun to drop tags.

import ./attributes { is_self_closing, skip_to, tag_name_stops }

// `foreign` is the standard's word for SVG and MathML in a page. They have CDATA, and no element of
// theirs holds plain text. `unsure` markup could be that, or HTML, or HTML whose tags are dropped,
// so that a title or a script holds markup.
pub type Dialect = html | xml | foreign | unsure

// `open` has the names of the foreign elements that are open, outermost first. `has_template` says
// that a template's start tag has been seen, even if it's since been closed.
pub type Nesting { outside: Dialect, open: List<List<u8>>, has_template: Bool = false }

// A browser closes every foreign element when it meets one of these.
const html_elements: List<Text> = [
  "b", "big", "blockquote", "body", "br", "center", "code", "dd", "div", "dl", "dt", "em", "embed",
  "h1", "h2", "h3", "h4", "h5", "h6", "head", "hr", "i", "img", "li", "listing", "menu", "meta",
  "nobr", "ol", "p", "pre", "ruby", "s", "small", "span", "strong", "strike", "sub", "sup", "table",
  "tt", "u", "ul", "var",
]

// Whether these hold HTML depends on their namespace and their attributes.
const possible_html_holders: List<Text> = [
  "foreignobject", "desc", "title", "mi", "mo", "mn", "ms", "mtext", "annotation-xml",
]

pub fn Nesting.new(outside: Dialect) -> Nesting { Nesting { outside, open: [] } }

// How the next piece of markup is read.
pub fn Nesting.dialect(self) -> Dialect {
  innermost = @open.last() else return @outside
  if is_among(innermost, possible_html_holders) { :unsure } else { :foreign }
}

// Accounts for the tag that `markup` begins with, if it's one.
pub fn Nesting.after(take self, markup: [u8]) -> Nesting {
  claim never panics
  claim terminates

  if @outside is not :html { return self }
  match markup {
    ['<', first, ..] if first.is_letter() => {
      name_end = skip_to(markup, 1, tag_name_stops)
      @after_start_tag(markup[1..name_end], is_self_closing(markup[name_end..]))
    }
    ['<', '/', first, ..] if first.is_letter() =>
      @after_end_tag(markup[2..skip_to(markup, 2, tag_name_stops)])
    else => self
  }
}

fn Nesting.after_start_tag(take self, name: [u8], is_empty: Bool) -> Nesting {
  if @may_start_dropping(name) { return Nesting(:unsure) }
  if name.equals_no_case_ascii("template") { @has_template = true }
  if @open.is_empty() {
    if not is_among(name, ["svg", "math"]) { return self }
  } else if @dialect() is :unsure or name.equals_no_case_ascii("font") {
    // A font is HTML's or SVG's, depending on its attributes.
    return Nesting(:unsure)
  } else if is_among(name, html_elements) {
    return Nesting { ..self, open: [] }
  }

  if not is_empty { @open.push(copy name) }
  self
}

// A browser drops most tags after a frameset, and after a col that begins a template's contents.
fn Nesting.may_start_dropping(self, name: [u8]) -> Bool {
  name.equals_no_case_ascii("frameset") or (@has_template and name.equals_no_case_ascii("col"))
}

fn Nesting.after_end_tag(take self, name: [u8]) -> Nesting {
  if @open.is_empty() { return self }

  // Wide text is narrowed, so there's no telling such names apart. Every layout has to agree.
  if not name.is_ascii() { return Nesting(:unsure) }

  // Any other end tag either closes some HTML around the foreign elements, or is ignored.
  at = @open.find_last_where(each => each.equals_no_case_ascii(name)) else return Nesting(:unsure)
  @open.truncate(at)
  self
}

fn is_among(name: [u8], names: [Text]) -> Bool {
  names.any(each => name.equals_no_case_ascii(each))
}
