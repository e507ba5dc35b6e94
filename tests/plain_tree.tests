// Enough of HTML's tree builder to say whether an element is HTML, SVG or MathML, for the plain
// tokenizer. It has the standard's rules for foreign content. Of those for the body, it only has
// that an end tag closes the nearest element of its name.

type Namespace = html | svg | math

data Element { name: Text, namespace: Namespace }

pub type Tree {
  open: List<Element> = [],
  // Whether SVG and MathML have so far held only their own elements, and closed only those.
  pub readonly is_tidy: Bool = true,
}

pub fn Tree.new() -> Tree { Tree {} }

pub const breakouts: List<Str> = """
  b big blockquote body br center code dd div dl dt em embed h1 h2 h3 h4 h5 h6 head hr i img li
  listing menu meta nobr ol p pre ruby s small span strong strike sub sup table tt u ul var
  """.words()
  .list()

fn Element.is_integration_point(self) -> Bool {
  match @namespace {
    :html => false
    :svg => ["foreignobject", "desc", "title"].has(@name)
    :math => ["mi", "mo", "mn", "ms", "mtext"].has(@name)
  }
}

pub fn Tree.is_in_foreign_element(self) -> Bool { @open.last()?.namespace is some(:svg | :math) }

fn Tree.takes_html(self) -> Bool {
  current = @open.last() else return true
  current.namespace is :html or current.is_integration_point()
}

// Returns whether the element is HTML's. `has_color` says that it has a color, a face or a size.
pub fn Tree.start(edit self, name: Str, is_self_closing: Bool, has_color: Bool) -> Bool {
  if @is_in_foreign_element() and (@takes_html() or name == "font") { @is_tidy = false }
  if breakouts.has(name) or (name == "font" and has_color) { @break_out() }
  namespace: Namespace = match name {
    _ if not @takes_html() => @open[@open.size - 1].namespace
    "svg" => :svg
    "math" => :math
    else => :html
  }

  is_empty = if namespace is :html { name == "meta" } else { is_self_closing }
  if not is_empty { @open.push(Element { name, namespace }) }
  namespace is :html
}

pub fn Tree.end(edit self, name: Str) {
  var at = @open.size
  while at > 0 and @open[at - 1].namespace is not :html {
    at -= 1
    if @open[at].name == name {
      @open.truncate(at)
      return
    }
  }

  if @is_in_foreign_element() { @is_tidy = false }
  if name == "p" or name == "br" { @break_out() }
  for index, element in reverse copy @open {
    if element.is_integration_point() { return }
    if element.namespace is :html and element.name == name {
      @open.truncate(index)
      return
    }
  }
}

fn Tree.break_out(edit self) {
  while not @takes_html() { _ = @open.pop() }
}
