// Enough of HTML's tree builder to say whether an element is HTML, SVG or MathML, for the plain
// tokenizer. It has the standard's rules for foreign content. Of those for the body, it only has
// that an end tag closes the nearest element of its name. It also drops the tags that the standard
// drops in a frameset and among a template's columns, but knows fewer ways to stop those beginning.

type Namespace = html | svg | math

data Element { name: Text, namespace: Namespace, holds_columns: Bool = false }

pub type Tree {
  open: List<Element> = [],
  has_body: Bool = false,
  has_template: Bool = false,
  has_frameset: Bool = false,
  // Whether SVG and MathML have so far held only their own elements, and closed only those, by
  // names in ASCII, and there's been no frameset tag, nor a col tag after a template tag.
  pub readonly is_tidy: Bool = true,
}

pub fn Tree.new() -> Tree { Tree {} }

pub const breakouts: List<Str> = """
  b big blockquote body br center code dd div dl dt em embed h1 h2 h3 h4 h5 h6 head hr i img li
  listing menu meta nobr ol p pre ruby s small span strong strike sub sup table tt u ul var
  """.words()
  .list()

fn Element.is_integration_point(self) -> Bool {
  match @namespace {
    :html => false
    :svg => ["foreignobject", "desc", "title"].has(@name)
    :math => ["mi", "mo", "mn", "ms", "mtext"].has(@name)
  }
}

pub fn Tree.is_in_foreign_element(self) -> Bool { @open.last()?.namespace is some(:svg | :math) }

fn Tree.takes_html(self) -> Bool {
  current = @open.last() else return true
  current.namespace is :html or current.is_integration_point()
}

fn Tree.is_among_columns(self) -> Bool { @open.last()?.holds_columns == true }

// Returns whether the tag opens an element of HTML's. `has_color` says that it has a color, a face
// or a size.
pub fn Tree.start(edit self, name: Str, is_self_closing: Bool, has_color: Bool) -> Bool {
  if name == "frameset" or (name == "col" and @has_template) { @is_tidy = false }
  if name == "template" { @has_template = true }
  if name == "body" { @has_body = true }
  if @has_frameset { return name == "noframes" }
  if @is_among_columns() and name != "template" { return false }
  if @is_in_foreign_element() and (@takes_html() or name == "font") { @is_tidy = false }
  if breakouts.has(name) or (name == "font" and has_color) { @break_out() }
  namespace: Namespace = match name {
    _ if not @takes_html() => @open[@open.size - 1].namespace
    "svg" => :svg
    "math" => :math
    else => :html
  }

  if namespace is :html and name == "frameset" and not @has_body and not @has_template {
    @has_frameset = true
    @open.clear()
  }

  if name == "col" and @open.last() == Element { name: "template", namespace: :html } {
    @open[@open.size - 1].holds_columns = true
  }

  is_empty = if namespace is :html { name is "meta" | "col" } else { is_self_closing }
  if not is_empty { @open.push(Element { name, namespace }) }
  namespace is :html
}

pub fn Tree.end(edit self, name: Str) {
  if @is_among_columns() and name != "template" { return }
  if @is_in_foreign_element() and not name.is_ascii() { @is_tidy = false }
  var at = @open.size
  while at > 0 and @open[at - 1].namespace is not :html {
    at -= 1
    if @open[at].name == name {
      @open.truncate(at)
      return
    }
  }

  if @is_in_foreign_element() { @is_tidy = false }
  if name == "p" or name == "br" { @break_out() }
  for index, element in reverse copy @open {
    if element.is_integration_point() { return }
    if element.namespace is :html and element.name == name {
      @open.truncate(index)
      return
    }
  }
}

fn Tree.break_out(edit self) {
  while not @takes_html() { _ = @open.pop() }
}
