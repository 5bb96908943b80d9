// Writes a tree as UTF-8 XML.
import ./dom { Document, Element, Node }

// A node's XML: each attribute and each child once, in order.
spec fn spelled(node: Node) -> [u8] {
  match node {
    :element(element) if element.children.is_empty() => tag_start(element) + "/>"
    :element(element) => tag_start(element)
      + ">"
      + element.children.flat_map(child => spelled(child))
      + "</"
      + element.name
      + ">"
    :text(text) => escape(text)
    :cdata(text) => "<![CDATA[" + text + "]]>"
    :markup(source) => source
  }
}

// The same, but with each child on a line of its own where that's allowed.
spec fn laid_out(element: Element, depth: Int, may_indent: fn(Element) -> Bool) -> [u8] {
  if not may_indent(element) or element.children.is_empty() { return spelled(:element(element)) }
  lines = element.children.flat_map(child => line_of(child, depth + 1, may_indent))
  tag_start(element) + ">" + lines + margin(depth) + "</" + element.name + ">"
}

spec fn line_of(node: Node, depth: Int, may_indent: fn(Element) -> Bool) -> [u8] {
  match node {
    :element(element) => margin(depth) + laid_out(element, depth, may_indent)
    :text(text) => if text.is_blank() { [] } else { margin(depth) + escape(text.trim()) }
    :cdata(_) | :markup(_) => margin(depth) + spelled(node)
  }
}

spec fn margin(depth: Int) -> [u8] { "\n" + repeated_byte(' ', 2 * max(depth, 0)) }

spec fn tag_start(element: Element) -> [u8] {
  "<"
    + element.name
    + element.attributes.flat_map(each => " " + each.name + "=\"" + escape_value(each.value) + "\"")
}

// `may_indent` says whether the whitespace directly inside an element means nothing. Every other
// element's contents are written exactly as they are.
pub fn write(document: Document, may_indent: fn(Element) -> Bool) -> Text {
  // Between what came before and after the root, it's the whole tree and nothing else.
  claim result
    == document.before_root.flat_map(piece => declared(piece) + "\n")
      + laid_out(document.root, 0, may_indent)
      + "\n"
      + document.after_root.flat_map(piece => piece + "\n")

  var out = ""
  for piece in document.before_root { out.add("{declared(piece)}\n") }
  add_indented(edit out, document.root, 0, may_indent)
  out.push('\n')
  for piece in document.after_root { out.add("{piece}\n") }
  out
}

// The old declaration may name another encoding.
fn declared(piece: Str) -> Text {
  if piece.words().first() == "<?xml" { `<?xml version="1.0" encoding="UTF-8"?>` } else { piece }
}

fn add_indented(edit out: Text, element: Element, depth: Size, may_indent: fn(Element) -> Bool) {
  claim out == old out + laid_out(element, depth, may_indent)

  if not may_indent(element) or element.children.is_empty() {
    return add_element(edit out, element)
  }

  add_tag_start(edit out, element)
  out.push('>')
  spec opened = out
  for at, child in element.children {
    invariant out
      == opened + element.children[..at].flat_map(each => line_of(each, depth + 1, may_indent))

    if child is :text(text) and text.is_blank() { continue }
    start_line(edit out, depth + 1)
    match child {
      :element(inner) => add_indented(edit out, inner, depth + 1, may_indent)
      :text(text) => out.add(escape(text.trim()))
      :cdata(_) | :markup(_) => add_node(edit out, child)
    }
  }

  start_line(edit out, depth)
  out.add("</{element.name}>")
}

fn start_line(edit out: Text, depth: Size) {
  claim out == old out + margin(depth)

  out.add("\n{" ".repeat(2 * depth)}")
}

fn add_element(edit out: Text, element: Element) {
  claim out == old out + spelled(:element(element))

  add_tag_start(edit out, element)
  if element.children.is_empty() { return out.add("/>") }
  out.push('>')
  for child in element.children { add_node(edit out, child) }
  out.add("</{element.name}>")
}

fn add_tag_start(edit out: Text, element: Element) {
  claim out == old out + tag_start(element)

  out.add("<{element.name}")
  for attribute in element.attributes {
    out.add(" {attribute.name}=\"{escape_value(attribute.value)}\"")
  }
}

fn add_node(edit out: Text, node: Node) {
  claim out == old out + spelled(node)

  match node {
    :element(element) => add_element(edit out, element)
    :text(text) => out.add(escape(text))
    :cdata(text) => out.add("<![CDATA[{text}]]>")
    :markup(source) => out.add(source)
  }
}

fn escape(text: Str) -> Text {
  text.replace("&", "&amp;").replace("<", "&lt;").replace(">", "&gt;").replace("\r", "&#13;")
}

fn escape_value(value: Str) -> Text {
  escape(value).replace("\"", "&quot;").replace("\n", "&#10;").replace("\t", "&#9;")
}
